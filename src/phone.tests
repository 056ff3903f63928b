// How the screens are laid out on a phone. These run in Chromium.
import test_tabs { BrowserTab, css }
import server/scenarios
import ../share/details { NoteDetails }
import ./farmhouse { Site, box, finish, job_by_deep_pipe, shallow_shelf }
import ./main { play }
import ./notes

with scenarios, test_tabs

const lights = NoteDetails {
  kind: :cable,
  title: "Lights",
  place: box(:front, 400, 1210, 1700, 20),
}

fn shelf_by_pipe_and_cable() -> Site {
  site = job_by_deep_pipe(shallow_shelf)
  _ = site.pia.send(Server.notes.add(site.wall_id, lights))
  site
}

fn expect_pins_apart(tab: BrowserTab, count: Int) {
  pins = tab.bounding_boxes(css(".face .pin"))
  expect pins.size == count and pins.all(a => pins.count(b => a.overlaps(b)) == 1)
}

test "a pipe and a cable that cross both show their numbers whole" {
  set_time_limit(120s)
  play(() => {
    site = shelf_by_pipe_and_cable()
    tab = site.open_as(site.carl)
    for width in [390, 360, 1200] {
      tab.resize(width, 800)
      expect_pins_apart(tab, 2)
    }
  })
}

test "the pins of four notes in one place turn aside, and each still points at it" {
  set_time_limit(120s)
  play(() => {
    (olga, wall_id) = (farmhouse.owner(), farmhouse.add_wall())
    nail = NoteDetails { ..lights, place: box(:front, 1000, 1000, 1, 1) }
    for _ in 0..4 { _ = olga.send(Server.notes.add(wall_id, nail)) }
    tab = olga.open_tab("/walls/{wall_id}")
    tab.resize(390, 800)
    expect_pins_apart(tab, 4)
    mark = tab.bounding_boxes(css(".mark rect"))[0]
    for pin in tab.bounding_boxes(css(".face .pin")) {
      expect [pin.x, pin.x + pin.width].any(x => (x - mark.x).abs() < 1.0)
      expect [pin.y, pin.y + pin.height].any(y => (y - mark.y).abs() < 1.0)
    }
  })
}

fn expect_whole_ranges(tab: BrowserTab) {
  ranges = tab.bounding_boxes(css(".range"))
  dashes = tab.texts(css("main"))[0].split_text("–").list().size - 1
  expect dashes > 0 and ranges.size == dashes
  expect ranges.all(range => range.height < 25.0) and not tab.overflows_horizontally(css("html"))
}

test "no range breaks across lines" {
  set_time_limit(120s)
  play(() => {
    site = shelf_by_pipe_and_cable()
    tab = site.open_as(site.carl)
    tab.resize(each(390, 320), 800)
    expect_whole_ranges(tab)
    farmhouse.brief(site.carl, site.job_id)
    finish(site.carl, site.job_id)
    for address in [
      "/jobs/{site.job_id}",
      "/walls/{site.wall_id}",
      "/notes/{site.note_id}",
      "/notes/{site.note_id}/edit",
    ] {
      tab.visit(address)
      expect_whole_ranges(tab)
    }
  })
}

fn expect_level_depths(tab: BrowserTab) {
  (start, end) =
    (tab.bounding_box("Depth starts at in mm"), tab.bounding_box("Depth ends at in mm"))
  expect start.y == end.y and start.height == end.height and start.x < end.x
}

test "a note's two depth boxes are level, even while one has a message" {
  set_time_limit(120s)
  play(() => {
    site = job_by_deep_pipe(shallow_shelf)
    tab = site.pia.open_tab("/notes/{site.note_id}/edit")
    tab.resize(each(320, 390, 1200), 800)
    expect_level_depths(tab)
    tab.type("Depth ends at in mm", "deep")
    tab.click("Save")
    expect tab.attribute("Depth ends at in mm", "aria-invalid") == "true"
    expect_level_depths(tab)
  })
}
