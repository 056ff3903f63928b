import test_tabs { BrowserTab, css }
import server/scenarios
import ../share/depths { Hole }
import ../share/details { JobPlan, NoteDetails }
import ./farmhouse {
  box, change_wall, deep_pipe, deep_shelf, job_by_deep_pipe, kitchen_wall, shallow_shelf,
}
import ./main { play }
import ./notes
import ./jobs

with scenarios, test_tabs

fn soundings(tab: BrowserTab) -> List<Text> { tab.texts(css(".note :is(.depth, .reach)")) }

fn from_kitchen(hole: Hole?) -> JobPlan {
  JobPlan { ..deep_shelf(hole), area: box(:front, 900, 1200, 400, 50) }
}

test "a pipe that's out of reach is still listed, and has to be acknowledged" {
  set_time_limit(120s)
  play(() => {
    site = job_by_deep_pipe(shallow_shelf)
    tab = site.open_as(site.carl)
    expect tab.texts(css(".gap")) == ["In the drilling area"]
    expect soundings(tab)
      == ["98–120 mm deep from the Pantry side", "Out of reach by 48 mm, with a hole of 50 mm."]
    expect tab.has_text(css(".caption"), "1,200–1,250 mm up, to a depth of 50 mm")
    expect tab.is_visible("Don't drill yet. You have 1 note to acknowledge.")
    tab.click("Acknowledge Hot feed")
    expect tab.is_visible("Briefed.")
  })
}

test "the same hole reaches that pipe from the other room" {
  set_time_limit(120s)
  play(() => {
    site = job_by_deep_pipe(from_kitchen(50))
    expect soundings(site.open_as(site.carl))
      == ["30–52 mm deep from the Kitchen side", "Within reach of a hole of 50 mm."]
  })
}

test "a hole has to stop more than 10 mm short, and changing it is a change of area" {
  set_time_limit(120s)
  play(() => {
    site = job_by_deep_pipe(deep_shelf(87))
    tab = site.open_as(site.carl)
    tab.click("Acknowledge Hot feed")
    expect tab.is_visible("Out of reach by 11 mm, with a hole of 87 mm.")
    expect site.status() is :briefed

    tab.click("Change")
    for outside in ["0", "2001"] {
      tab.type("Deepest hole in mm", outside)
      tab.click("Save")
      expect tab.is_visible("Enter whole millimeters, from 1 to 2,000.")
    }

    (typed, reach) = each(
      ("88", "Within reach of a hole of 88 mm."),
      ("2000", "Within reach of a hole of 2,000 mm."),
      ("", "May be within reach of the hole. The hole's depth is missing."),
    )

    tab.type("Deepest hole in mm", typed)
    tab.click("Save")
    expect tab.texts(css(".reach")) == [reach] and site.hazards()[0].standing is :lapsed
  })
}

test "with no thickness, a depth is known only from its own side" {
  set_time_limit(120s)
  play(() => {
    site = job_by_deep_pipe(deep_shelf(10), wall: kitchen_wall)
    tab = site.open_as(site.carl)
    expect soundings(tab) == [
      "Depth from the Pantry side isn't known without the wall's thickness",
      "May be within reach of a hole of 10 mm. The wall's thickness is missing.",
    ]

    tab.visit("/jobs/{site.carl.send(Server.jobs.post(site.wall_id, from_kitchen(19)))}")
    expect soundings(tab)
      == ["30–52 mm deep from the Kitchen side", "Out of reach by 11 mm, with a hole of 19 mm."]
  })
}

test "a briefing names every figure that's missing, and no other" {
  set_time_limit(120s)
  play(() => {
    site = job_by_deep_pipe(deep_shelf(none), wall: kitchen_wall)
    for place in [box(:front, 1000, 0, 22, 2400), box(:back, 2978, 0, 22, 2400)] {
      _ = site.pia.send(Server.notes.add(site.wall_id, NoteDetails {
        ..deep_pipe,
        place,
        depth: none,
      }))
    }

    start = "May be within reach of the hole. The hole's depth is missing."
    expect site.open_as(site.carl).texts(css(".reach")) == [
      "{start} The wall's thickness is missing.",
      "{start} The note's depth is missing. The wall's thickness is missing.",
      "{start} The note's depth is missing.",
    ]
  })
}

// Where a part of the section starts and ends, in millimeters from the left of a wall of 150. This
// goes by where the browser has laid things out, so it covers the style sheet too.
fn in_section(tab: BrowserTab, part: Str) -> (F64, F64) {
  (wall, found) = (tab.bounding_box(css(".core")), tab.bounding_box(css(".section {part}")))
  (start, scale) = (found.x - wall.x, 150.0 / wall.width)
  ((start * scale).round(), ((start + found.width) * scale).round())
}

test "a section has both rooms, the hole and the notes within the margin, from the worker's side" {
  set_time_limit(120s)
  play(() => {
    (plan, rooms, pipe, label) = each(
      (shallow_shelf, ["Pantry", "Kitchen"], (98.0, 120.0), "1. Hot feed, 98–120 mm"),
      (from_kitchen(50), ["Kitchen", "Pantry"], (30.0, 52.0), "1. Hot feed, 30–52 mm"),
    )

    site = job_by_deep_pipe(plan)
    cable = NoteDetails { kind: :cable, title: "Lights", place: box(:front, 1100, 1300, 10, 10) }
    far_off = NoteDetails { ..deep_pipe, place: box(:front, 0, 0, 10, 10) }
    for note in [cable, far_off] { _ = site.pia.send(Server.notes.add(site.wall_id, note)) }

    tab = site.open_as(site.carl)
    expect tab.is_visible("Section through the wall, 150 mm thick")
    expect tab.texts(css(".lane")) == ["Hole, 50 mm", label, "2. Lights, depth unknown"]
    (near, far) = (css(".room", text: rooms[0]), css(".room", text: rooms[1]))
    expect tab.bounding_box(near).x < tab.bounding_box(css(".core")).x < tab.bounding_box(far).x
    expect in_section(tab, ".area .bar") == (0.0, 50.0) and in_section(tab, ".swept") == (0.0, 50.0)
    expect in_section(tab, ".kind-pipe .bar") == pipe
    expect in_section(tab, ".kind-cable .unknown") == (0.0, 150.0)
  })
}

test "a section shows a hole that goes right through, or may, and needs a thickness" {
  set_time_limit(120s)
  play(() => {
    (plan, label) = each(
      (deep_shelf(2000), "Hole, 2,000 mm, right through"),
      (deep_shelf(none), "Hole, depth unknown"),
    )

    site = job_by_deep_pipe(plan)
    tab = site.open_as(site.carl)
    expect tab.texts(css(".lane.area")) == [label] and in_section(tab, ".area .bar") == (0.0, 150.0)
    change_wall(site.wall_id, wall => { wall.size.thickness = none })
    tab.reload()
    expect tab.count(css(".section")) == 0
  })
}
