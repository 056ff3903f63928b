// What the screens share.
import avatar { Avatar }
import icons { Icon }
import router
import widgets/dialog
import ../../src/account
import ../../src/house
import ../../src/jobs
import ./contact
import ./sign_in { SignInAgain }
import ./unsaved { SetAsideDrafts }

// Goes around every screen.
pub view Layout(children: view()) {
  <title>"What Is Behind This Wall"</title>
  if Server.session_ended { <SignInAgain/> }

  // An invisible screen keeps its typing and its scroll position.
  <div class.signed-out={Server.session_ended}>children()</div>

  // The last title wins, and the screen's may be private.
  if Server.session_ended { <title>"Sign in again"</title> }
}

// Goes around the screens that a visitor may open.
pub view Porch(children: view()) in Layout { <main class="flow narrow">children()</main> }

// Goes around the screens that need an account.
pub view Shell(children: view()) in Layout {
  live name = await Server.account.my_name()
  live is_owner = await Server.account.is_owner()
  live my_jobs = await Server.jobs.mine()
  live pulse = await Server.house.pulse()
  live not_briefed = @my_jobs.count(job => job.status is not :briefed)
  live section = Text(router.segments().first() else "walls")

  // A briefing that's left open has to show a note that someone else has just added.
  task live { await Server.follow_changes() }

  <div class="shell">
    <header>
      <a class="brand" href="/"><Icon name={icons.scan_search}/>"Behind This Wall"</a>
      <nav>
        <a href="/" aria-current={if @section is "walls" | "notes" { "page" }}>
          <Icon name={icons.brick_wall}/>"Walls"
        </a>
        <a href="/jobs" aria-current={if @section == "jobs" { "page" }}>
          <Icon name={icons.drill}/>"Jobs"
          if @not_briefed > 0 {
            <span class="badge danger" title="Jobs of yours that aren't briefed">
              "{@not_briefed}"
            </span>
          }
        </a>
        <a href="/log" aria-current={if @section == "log" { "page" }}>
          <Icon name={icons.notebook_text}/>"Log"
        </a>
        if @is_owner {
          <a href="/people" aria-current={if @section == "people" { "page" }}>
            <Icon name={icons.users}/>"People"
          </a>
        }
      </nav>
      <div class="row">
        <a class="account-link" href="/account" aria-label="Your account">
          <Avatar name={@name}/>
          <span class="wide-only">{@name}</span>
        </a>
        <button class="ghost small" on.click={Server.sign_out("/")}>"Sign out"</button>
      </div>
    </header>
    <main class="flow"><SetAsideDrafts/> children()</main>
  </div>
  <dialog.ConfirmDialog/>
  <contact.Listener pulse={@pulse}/>
}

// An input and its label. If what's typed is refused, Stet puts the reason after the label, inside
// the div.
pub view Field(label: Str, ...input) {<div><label>{label} <input .../></label></div>}

pub view LengthField(label: Str, is_optional: Bool = false, ...input) {
  <div>
    <label>
      if is_optional { "{label} (optional)" } else { {label} }
      <span class="input">
        <input
          aria-label="{label} in mm"
          inputmode="numeric"
          autocomplete="off"
          required={not is_optional}
          ...
        />
        <span aria-hidden="true">"mm"</span>
      </span>
    </label>
  </div>
}
