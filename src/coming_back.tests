// Leaving a form before it's saved, and coming back to it.
import test_tabs { BrowserTab, css, open_tab }
import server/scenarios { wait }
import ../share/depths { Depth }
import ../share/details { NoteDetails }
import ../share/geometry { Rect }
import ./account { sign_in_by_form }
import ./farmhouse { Site, box, deep_pipe, job_by_deep_pipe, owner, reaching_shelf, thick_wall }
import ./main { play }
import ./notes

with scenarios, test_tabs

type Way = reload | back

fn come_back(tab: BrowserTab, way: Way) {
  match way {
    :reload => tab.reload()
    :back => {
      tab.click("Log")
      tab.back()
    }
  }
}

fn saved_notes(site: Site) -> List<NoteDetails> {
  site.pia.send(Server.notes.on_wall(site.wall_id)).map(note => note.details)
}

test "a job's figures come back with a corner that was chosen after them" {
  set_time_limit(120s)
  play(() => {
    site = job_by_deep_pipe(reaching_shelf)
    tab = site.open_as(site.carl)
    tab.click("Change")
    tab.type("From the left in mm", "900")
    tab.type("From the floor in mm", "1150")
    tab.type("Measuring from", "Top right")
    come_back(tab, each(Way.all))
    expect tab.value("From the right in mm") == "900" and tab.value("From the top in mm") == "1150"

    tab.click("Save")
    expect tab.texts(css(".caption"))
      == ["Drilling 2,700–3,100 mm from the left, 1,200–1,250 mm up, to a depth of 100 mm"]
    expect tab.is_visible("Don't drill yet.")
  })
}

test "a note's figure comes back with a corner that was chosen after it" {
  set_time_limit(120s)
  play(() => {
    site = job_by_deep_pipe(reaching_shelf)
    tab = site.pia.open_tab("/notes/{site.note_id}/edit")
    tab.type("From the left in mm", "2950")
    tab.type("Measuring from", "Bottom right")
    come_back(tab, each(Way.all))
    tab.click("Save")
    place = saved_notes(site)[0].place
    expect place.seen_from(:front, thick_wall.size)
      == Rect { left: 1028, right: 1050, bottom: 0, top: 2400 }
    expect site.hazards()[0].permission is :waiting
  })
}

test "a new note comes back with its depth, or with half of it" {
  set_time_limit(120s)
  play(() => {
    site = job_by_deep_pipe(reaching_shelf)
    tab = site.pia.open_tab("/walls/{site.wall_id}/notes/new")
    typed: List<(Text, Text)> = [
      ("What is it?", "Cold feed"),
      ("From the left in mm", "1100"),
      ("From the floor in mm", "0"),
      ("Width in mm", "22"),
      ("Height in mm", "2400"),
      ("What should the next person know?", "Stopcock is under the stairs"),
      ("Depth starts at in mm", "30"),
      ("Depth ends at in mm", each("52", "")),
    ]

    for (label, text) in typed { tab.type(label, text) }
    come_back(tab, each(Way.all))
    for (label, text) in typed { expect tab.value(label) == text }

    if tab.value("Depth ends at in mm").is_empty() {
      tab.click("Pin it to the wall")
      expect tab.is_visible("This is required.") and saved_notes(site).size == 1
      tab.type("Depth ends at in mm", "52")
    }

    tab.click("Pin it to the wall")
    expect saved_notes(site)[1] == NoteDetails {
      kind: :pipe,
      title: "Cold feed",
      place: box(:front, 1100, 0, 22, 2400),
      remarks: "Stopcock is under the stairs",
      depth: Depth { start: 30, end: 52 },
    }
  })
}

test "a changed note comes back with its depth cleared, and is saved with none" {
  set_time_limit(120s)
  play(() => {
    site = job_by_deep_pipe(reaching_shelf)
    tab = site.pia.open_tab("/notes/{site.note_id}/edit")
    typed = [
      ("What is it?", "Old feed"),
      ("Depth starts at in mm", ""),
      ("Depth ends at in mm", ""),
    ]
    for (label, text) in typed { tab.type(label, text) }
    come_back(tab, each(Way.all))
    for (label, text) in typed { expect tab.value(label) == text }

    tab.click("Save")
    expect saved_notes(site) == [NoteDetails { ..deep_pipe, title: "Old feed", depth: none }]
  })
}

test "a job that was begun in the other room is offered, and continues from there" {
  set_time_limit(120s)
  play(() => {
    site = job_by_deep_pipe(reaching_shelf)
    tab = site.carl.open_tab("/walls/{site.wall_id}?side=back")
    tab.click("Plan to drill")
    figures = [
      ("From the left in mm", "2700"),
      ("From the floor in mm", "1200"),
      ("Width in mm", "400"),
      ("Height in mm", "50"),
    ]

    tab.type("What's the job?", "Rail")
    for (label, text) in figures { tab.type(label, text) }
    for link in ["Walls", "Sink wall", "Plan to drill"] { tab.click(link) }
    expect tab.is_visible("Seen from the Kitchen side, with Pantry behind")
    for (label, _) in figures { expect tab.value(label) == "" }
    expect tab.has_text(css("main"), "Rail") and tab.has_text(css("main"), "2700")

    tab.click("Continue here")
    expect tab.is_visible("Seen from the Pantry side, with Kitchen behind")
    for (label, text) in figures { expect tab.value(label) == text }
    tab.click("Post the job")
    expect tab.is_visible("Don't drill yet. You have 1 note to acknowledge.")
  })
}

test "an unsaved note comes back only on its own wall, and for its own author" {
  set_time_limit(120s)
  play(() => {
    site = job_by_deep_pipe(reaching_shelf)
    door_wall = farmhouse.add_wall(farmhouse.between("Door wall", "Kitchen", "Hall"))
    (tab, address) = (open_tab("/"), "/walls/{site.wall_id}/notes/new")
    sign_in_by_form(tab, "pia", "a-password")
    tab.visit(address)
    tab.type("What is it?", "Cold feed")
    tab.visit("/walls/{door_wall}/notes/new")
    expect tab.value("What is it?") == ""

    for (name, title) in [("carl", ""), ("pia", "Cold feed")] {
      tab.click("Sign out")
      sign_in_by_form(tab, name, "a-password")
      tab.visit(address)
      expect tab.value("What is it?") == title
      if name == "carl" { expect not tab.has_text(css("body"), "Cold feed") }
    }
  })
}

// ## Every form, however it's filled in

type Form = new_note | changed_note | new_job | changed_job | new_wall | changed_wall

fn Form.open(self, site: Site) -> BrowserTab {
  match self {
    :new_note => site.pia.open_tab("/walls/{site.wall_id}/notes/new")
    :changed_note => site.pia.open_tab("/notes/{site.note_id}/edit")
    :new_job => site.carl.open_tab("/walls/{site.wall_id}/jobs/new?side=back")
    :changed_job => site.carl.open_tab("/jobs/{site.job_id}/edit")
    :new_wall => owner().open_tab("/walls/new")
    :changed_wall => owner().open_tab("/walls/{site.wall_id}/edit")
  }
}

// A control, and what might be entered in it.
data Control { target: Text, entries: List<Text> }

fn wording(label: Str) -> Control { Control { target: label, entries: ["Tom’s", "", " "] } }

fn length(target: Str) -> Control { Control { target, entries: ["900", "", "4o", "30"] } }

fn Form.controls(self) -> List<Control> {
  place: List<Control> = [
    length(css("[aria-label^='From the left'], [aria-label^='From the right']")),
    length(css("[aria-label^='From the floor'], [aria-label^='From the top']")),
    length("Width in mm"),
    length("Height in mm"),
    Control { target: "Standing in", entries: ["Pantry", "Kitchen"] },
    Control {
      target: "Measuring from",
      entries: geometry.Corner.all.reversed().map(it => it.label),
    },
  ]

  match self {
    :new_note | :changed_note => place + [
      Control { target: "Kind", entries: ["Cable", "Pipe"] },
      wording("What is it?"),
      length("Depth starts at in mm"),
      length("Depth ends at in mm"),
      wording("What should the next person know?"),
    ]
    :new_job | :changed_job => place + [
      wording("What's the job?"),
      length("Deepest hole in mm"),
      length("Safety margin in mm"),
      Control { target: "Day (optional)", entries: ["2027-03-19", ""] },
    ]
    :new_wall | :changed_wall => [
      wording("Name"),
      wording("Room on one side"),
      wording("Room on the other"),
      length("Width in mm"),
      length("Height in mm"),
      length("Thickness in mm"),
      wording("Built of (optional)"),
    ]
  }
}

fn Form.contents(self, tab: BrowserTab) -> List<Text> {
  // A control that's added to a form has to be listed above.
  expect tab.count(css("form :is(input, select, textarea)")) == @controls().size
  @controls().map(control => tab.value(control.target))
}

fn Form.fill_in(self, tab: BrowserTab) {
  for control in @controls() { tab.type(control.target, control.entries[0]) }
}

fn Form.expect_kept(self, tab: BrowserTab, way: Way) {
  left = @contents(tab)
  come_back(tab, way)
  expect @contents(tab) == left
}

type Step = enter(control: u8, entry: u8) | leave(Way)
type Steps = List<Step> where it.size <= 12

test "a form comes back as it was left, in whatever order it was filled in" (
  form: Form,
  steps: Steps,
  last_way: Way,
) {
  set_time_limit(120s)
  play(() => {
    (tab, controls) = (form.open(job_by_deep_pipe(reaching_shelf)), form.controls())
    for step in steps {
      match step {
        :enter(at, entry) => {
          control = controls[Int(at) % controls.size]
          tab.type(control.target, control.entries[Int(entry) % control.entries.size])
        }
        :leave(way) => form.expect_kept(tab, way)
      }
    }

    form.expect_kept(tab, last_way)
  })
}

test "each form comes back with every control changed, and Cancel forgets it all" {
  set_time_limit(120s)
  play(() => {
    form = each(Form.all)
    tab = form.open(job_by_deep_pipe(reaching_shelf))
    (address, fresh) = (tab.address(), form.contents(tab))
    form.fill_in(tab)
    for way in Way.all { form.expect_kept(tab, way) }

    tab.click("Cancel")
    tab.visit(address)
    expect form.contents(tab) == fresh and not tab.has_text(css("main"), "You typed this")
  })
}

test "a form that has added something opens blank the next time" {
  set_time_limit(120s)
  play(() => {
    form = each(Form.new_note, Form.new_job, Form.new_wall)
    tab = form.open(job_by_deep_pipe(reaching_shelf))
    (address, fresh) = (tab.address(), form.contents(tab))
    form.fill_in(tab)
    if form is :new_note {
      tab.type("Depth starts at in mm", "30")
      tab.type("Depth ends at in mm", "52")
    }

    if form is :new_wall { tab.type("Room on the other", "Hall") }
    tab.click(css("form .primary"))
    expect tab.address() != address
    tab.visit(address)
    expect form.contents(tab) == fresh and not tab.has_text(css("main"), "You typed this")
  })
}

test "a rectangle that was dragged out comes back" {
  set_time_limit(120s)
  play(() => {
    form = each(Form.changed_job, Form.new_note)
    tab = form.open(job_by_deep_pipe(reaching_shelf))
    tab.point_at(css(".sketchpad"), 400.0, 600.0)
    tab.pointer_down()
    tab.point_at(css(".sketchpad"), 2000.0, 1200.0)
    tab.pointer_up()
    expect tab.value("Width in mm") == "1600"
    for way in Way.all { form.expect_kept(tab, way) }
  })
}

// Changes a part of the record that the next test doesn't type in.
fn change_on_another_device(site: Site, form: Form) {
  if form is :changed_job {
    site.change_job(plan => { plan.area.corner = :bottom_right })
  } else if form is :changed_note {
    site.change_note(note => { note.place.corner = :bottom_right })
  } else {
    farmhouse.change_wall(site.wall_id, wall => { wall.size.height = 2500 })
  }
}

const started_afresh =
  "This has changed since you typed what's below, so the form has started afresh."

test "a form whose record has changed meanwhile starts wholly afresh, and says so" {
  set_time_limit(120s)
  play(() => {
    (site, form) = (
      job_by_deep_pipe(reaching_shelf),
      each(Form.changed_job, Form.changed_note, Form.changed_wall),
    )
    tab = form.open(site)
    tab.type("Width in mm", "4321")
    if each(Way.all) is :back {
      tab.click("Log")
      change_on_another_device(site, form)
      tab.back()
    } else {
      change_on_another_device(site, form)
      wait(each(0s, 5s))
      tab.reload()
    }

    expect tab.is_visible(started_afresh) and tab.has_text(css("main"), "4321")
    contents = form.contents(tab)
    tab.click("Discard")
    expect not tab.is_visible(started_afresh) and contents == form.contents(form.open(site))
  })
}
