// The first screen, which has every wall of the house.
import icons { Icon }
import ../../share/geometry { Face }
import ../../share/names { is_same_name }
import ../../src/account
import ../../src/go_aheads
import ../../src/house { WallSummary }
import ../../src/jobs
import ./drawing { Mark, Picture }
import ./go_ahead_parts { RequestList }
import ./job_parts { JobList }
import ./layout { Shell }
import ./rooms
import ./words

view HomeScreen(edit room: Text = "") at "/" in Shell {
  live overview = await Server.house.overview()
  live my_jobs = await Server.jobs.mine()
  live requests = await Server.go_aheads.waiting()
  live is_owner = await Server.account.is_owner()

  if not @my_jobs.is_empty() {
    <div class="card my-jobs"><h2>"Your jobs"</h2><JobList listed={@my_jobs}/></div>
  }
  if not @requests.is_empty() {
    <div class="card my-jobs">
      <h2>"Go-aheads that you could give"</h2><RequestList requests={@requests}/>
    </div>
  }
  <header>
    <hgroup>
      <h1>"What is behind this wall?"</h1>
      <p>"Choose the room that you're in, to see its walls from your side."</p>
    </hgroup>
    if @is_owner {
      <a class="button primary" href="/walls/new"><Icon name={icons.plus}/>"Add a wall"</a>
    }
  </header>
  if @overview.is_empty() {
    <p class="empty">
      if @is_owner {
        "Start by adding the walls that will be worked on. Then invite your tradespeople."
      } else {
        "The owners haven't listed any walls yet."
      }
    </p>
  } else {
    <div class="rooms" role="group" aria-label="Room">
      <button aria-pressed={@room.is_empty()} on.click={@room = ""}>"Whole house"</button>
      for name in rooms.listed(@overview.map(it => it.wall)) key name {
        <button
          aria-pressed={not @room.is_empty() and is_same_name(@room, name)}
          on.click={@room = name}
        >
          {name}
        </button>
      }
    </div>
  }
  <ul class="wall-cards">
    for summary in @overview key summary.wall.id {
      face = if @room.is_empty() {
        some(Face.front)
      } else {
        rooms.face_toward(@room, summary.wall)
      }
      if face is some(shown) { <WallCard summary={summary} face={shown}/> }
    }
  </ul>
}

view WallCard(summary: WallSummary, face: Face) {
  live wall = summary.wall.details
  live not_briefed = summary.jobs.count(job => job.status is :not_briefed)
  live held_up = summary.jobs.count(job => job.status is :needs_go_ahead)

  <li class="wall-card">
    <div class="thumbnail">
      <Picture
        wall={@wall}
        face={face}
        marks={summary.notes.map(note => Mark(note))}
        targets={summary.jobs.map(job_parts.target)}
      />
    </div>
    <div>
      <h3><a href="/walls/{summary.wall.id}?side={face.name}">{@wall.name}</a></h3>
      <p class="sides">
        <strong>{@wall.room(face)}</strong>", with {@wall.room(face.other())} behind"
      </p>
      <p class="byline">
        "{words.size(@wall.size)} · {summary.notes.size.with_noun("note", "notes")}"
      </p>
      if @not_briefed > 0 {
        <span class="badge danger">"{@not_briefed.with_noun("job", "jobs")} not briefed"</span>
      }
      if @held_up > 0 {
        <span class="badge danger">
          "{@held_up.with_noun("job needs", "jobs need")} a go-ahead"
        </span>
      }
    </div>
  </li>
}
