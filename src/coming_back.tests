// Leaving a form before it's saved, and coming back to it.
import test_tabs { BrowserTab, css }
import server/scenarios
import ../share/depths { Depth }
import ../share/details { NoteDetails }
import ../share/geometry { Rect }
import ./farmhouse { Site, box, deep_pipe, deep_shelf, job_by_deep_pipe, thick_wall }
import ./main { play }
import ./notes

with scenarios, test_tabs

const shelf = deep_shelf(100)

type Way = reload | back

fn come_back(tab: BrowserTab, way: Way) {
  match way {
    :reload => tab.reload()
    :back => {
      tab.click("Log")
      tab.back()
    }
  }
}

fn saved_notes(site: Site) -> List<NoteDetails> {
  site.pia.send(Server.notes.on_wall(site.wall_id)).map(note => note.details)
}

test "a job's figures come back with a corner that was chosen after them" {
  set_time_limit(120s)
  play(() => {
    site = job_by_deep_pipe(shelf)
    tab = site.open_as(site.carl)
    tab.click("Change")
    tab.type("From the left in mm", "900")
    tab.type("From the floor in mm", "1150")
    tab.type("Measuring from", "Top right")
    come_back(tab, each(Way.all))
    expect tab.value("From the right in mm") == "900" and tab.value("From the top in mm") == "1150"

    tab.click("Save")
    expect tab.texts(css(".caption"))
      == ["Drilling 2,700–3,100 mm from the left, 1,200–1,250 mm up, to a depth of 100 mm"]
    expect tab.is_visible("Don't drill yet.")
  })
}

test "a note's figure comes back with a corner that was chosen after it" {
  set_time_limit(120s)
  play(() => {
    site = job_by_deep_pipe(shelf)
    tab = site.pia.open_tab("/notes/{site.note_id}/edit")
    tab.type("From the left in mm", "2950")
    tab.type("Measuring from", "Bottom right")
    come_back(tab, each(Way.all))
    tab.click("Save")
    place = saved_notes(site)[0].place
    expect place.seen_from(:front, thick_wall.size)
      == Rect { left: 1028, right: 1050, bottom: 0, top: 2400 }
    expect site.hazards()[0].permission is :waiting
  })
}

test "a new note comes back with its depth, or with half of it" {
  set_time_limit(120s)
  play(() => {
    site = job_by_deep_pipe(shelf)
    tab = site.pia.open_tab("/walls/{site.wall_id}/notes/new")
    typed: List<(Text, Text)> = [
      ("What is it?", "Cold feed"),
      ("From the left in mm", "1100"),
      ("From the floor in mm", "0"),
      ("Width in mm", "22"),
      ("Height in mm", "2400"),
      ("What should the next person know?", "Stopcock is under the stairs"),
      ("Depth starts at in mm", "30"),
      ("Depth ends at in mm", each("52", "")),
    ]

    for (label, text) in typed { tab.type(label, text) }
    come_back(tab, each(Way.all))
    for (label, text) in typed { expect tab.value(label) == text }

    if tab.value("Depth ends at in mm").is_empty() {
      tab.click("Pin it to the wall")
      expect tab.is_visible("This is required.") and saved_notes(site).size == 1
      tab.type("Depth ends at in mm", "52")
    }

    tab.click("Pin it to the wall")
    expect saved_notes(site)[1] == NoteDetails {
      kind: :pipe,
      title: "Cold feed",
      place: box(:front, 1100, 0, 22, 2400),
      remarks: "Stopcock is under the stairs",
      depth: Depth { start: 30, end: 52 },
    }
  })
}

test "a changed note comes back with its depth cleared, and is saved with none" {
  set_time_limit(120s)
  play(() => {
    site = job_by_deep_pipe(shelf)
    tab = site.pia.open_tab("/notes/{site.note_id}/edit")
    typed = [
      ("What is it?", "Old feed"),
      ("Depth starts at in mm", ""),
      ("Depth ends at in mm", ""),
    ]
    for (label, text) in typed { tab.type(label, text) }
    come_back(tab, each(Way.all))
    for (label, text) in typed { expect tab.value(label) == text }

    tab.click("Save")
    expect saved_notes(site) == [NoteDetails { ..deep_pipe, title: "Old feed", depth: none }]
  })
}
