// Each screen is read from both rooms. One that's given from the wrong face looks right, and would
// send a drill to the mirror image of a safe spot.
import test_tabs { BrowserTab, css }
import server/scenarios { TestClient }
import ../share/details { JobPlan, NoteDetails, WallDetails }
import ../share/geometry { Face, Measurement }
import ./farmhouse { add_wall, box, cold_feed, drawn, kitchen_wall, owner, shelf }
import ./jobs
import ./main { play }
import ./notes

with scenarios, test_tabs

// How the same pipe, cable and shelf look from one room, worked out by hand.
data Sight {
  face: Face,
  room: Text,
  behind: Text,
  shelf_area: Measurement,
  pipe: Text,
  cable: Text,
  area: Text,
  pipe_words: Text,
  cable_words: Text,
  area_words: Text,
}

const kitchen = Sight {
  face: :front,
  room: "Kitchen",
  behind: "Pantry",
  shelf_area: box(:front, 1000, 1200, 800, 100),
  pipe: "1000 900 20 1500",
  cable: "300 200 900 30",
  area: "1000 1100 800 100",
  pipe_words: "1,000–1,020 mm from the left, 0–1,500 mm up",
  cable_words: "300–1,200 mm from the left, 2,170–2,200 mm up",
  area_words: "1,000–1,800 mm from the left, 1,200–1,300 mm up",
}

const pantry = Sight {
  face: :back,
  room: "Pantry",
  behind: "Kitchen",
  shelf_area: shelf.area,
  pipe: "2980 900 20 1500",
  cable: "2800 200 900 30",
  area: "2200 1100 800 100",
  pipe_words: "2,980–3,000 mm from the left, 0–1,500 mm up",
  cable_words: "2,800–3,700 mm from the left, 2,170–2,200 mm up",
  area_words: "2,200–3,000 mm from the left, 1,200–1,300 mm up",
}

const lights = NoteDetails {
  kind: :cable,
  title: "Lights",
  place: Measurement { ..box(:back, 300, 200, 900, 30), corner: :top_right },
}

data Scene { olga: TestClient, wall_id: Text, pipe_id: Text, cable_id: Text, job_id: Text }

// The pipe is measured in the Kitchen, the cable in the Pantry, and the shelf in the given room.
// The retired note is within the shelf's margin, and mustn't show anywhere.
fn set_up(worker: Sight) -> Scene {
  (olga, wall_id) = (owner(), add_wall())
  pipe_id = olga.send(Server.notes.add(wall_id, cold_feed))
  cable_id = olga.send(Server.notes.add(wall_id, lights))
  rot = NoteDetails { ..cold_feed, kind: :weak_spot }
  farmhouse.retire(olga, olga.send(Server.notes.add(wall_id, rot)))
  job_id = olga.send(Server.jobs.post(wall_id, JobPlan { ..shelf, area: worker.shelf_area }))
  Scene { olga, wall_id, pipe_id, cable_id, job_id }
}

fn expect_picture(tab: BrowserTab, sight: Sight) {
  expect tab.name_of(css(".picture")) == "Sink wall, from the {sight.room} side"
  expect drawn(tab, ".kind-pipe") == sight.pipe and drawn(tab, ".kind-cable") == sight.cable
  expect tab.count(css(".mark")) == 2
}

// This goes by where the browser has laid things out, so it covers the style sheet too.
fn expect_drawing(tab: BrowserTab, sight: Sight) {
  expect_picture(tab, sight)
  for (kind, number) in [("pipe", "1"), ("cable", "2")] {
    pin = tab.bounding_box(css(".face .pin.kind-{kind}", text: number))
    (x, y) = (pin.x, pin.y + pin.height)  // A pin's point is its bottom left corner.
    mark = tab.bounding_box(css(".mark.kind-{kind} rect"))
    expect mark.x - 1.0 <= x <= mark.x + mark.width + 1.0
    expect mark.y - 1.0 <= y <= mark.y + mark.height + 1.0
  }

  // The rulers start at the bottom left corner.
  wall = tab.bounding_box(css(".plaster"))
  (x, _) = middle(tab, css(".tick.across", text: "1,000"))
  (_, y) = middle(tab, css(".tick.upward", text: "500"))
  expect (x - wall.x - wall.width * 1000.0 / 4000.0).abs() < 3.0
  expect (y - wall.y - wall.height * 1900.0 / 2400.0).abs() < 3.0
}

fn middle(tab: BrowserTab, target: Str) -> (F64, F64) {
  found = tab.bounding_box(target)
  (found.x + found.width / 2.0, found.y + found.height / 2.0)
}

fn expect_viewpoint(tab: BrowserTab, sight: Sight) {
  expect tab.is_visible("Seen from the {sight.room} side, with {sight.behind} behind")
  expect_drawing(tab, sight)
}

fn expect_wall_screen(tab: BrowserTab, sight: Sight) {
  expect tab.texts(css(".segmented [aria-pressed=true]")) == [sight.room]
  expect_drawing(tab, sight)
}

test "a thumbnail is drawn from the chosen room, and opens its wall from there" {
  set_time_limit(120s)
  play(() => {
    (sight, worker) = each((kitchen, pantry), (pantry, kitchen))
    tab = set_up(worker).olga.open_tab("/")
    expect tab.texts(css(".sides")) == ["Kitchen, with Pantry behind"]
    expect_picture(tab, kitchen)
    expect tab.texts(css(".jobs small")) == ["Sink wall, {worker.room} side"]

    tab.click(sight.room)
    expect tab.texts(css(".sides")) == ["{sight.room}, with {sight.behind} behind"]
    expect_picture(tab, sight)
    expect drawn(tab, ".area") == sight.area

    tab.click("Sink wall")
    expect_wall_screen(tab, sight)
    expect drawn(tab, ".area") == sight.area
    expect tab.texts(css(".note .position")) == [sight.pipe_words, sight.cable_words]
    expect tab.texts(css(".note .byline")) == [
      "Pipe · measured by Owner from the Kitchen side",
      "Cable · measured by Owner from the Pantry side",
    ]
  })
}

test "all of a briefing is from its worker's side, whichever that is" {
  set_time_limit(120s)
  play(() => {
    sight = each(kitchen, pantry)
    tab = set_up(sight).olga.open_tab("/jobs")
    expect tab.texts(css("td")).has(sight.room)
    tab.click("Jam shelf")
    expect_viewpoint(tab, sight)
    expect drawn(tab, ".area") == sight.area and tab.is_visible("Drilling {sight.area_words}")
    tab.click("1 note further off")
    expect tab.texts(css(".note .position")) == [sight.pipe_words, sight.cable_words]

    tab.click("Change")
    expect_viewpoint(tab, sight)
    tab.click("Cancel")
    tab.click("Sink wall")
    expect_wall_screen(tab, sight)
  })
}

test "a closed job's record is from its worker's side, whichever that is" {
  set_time_limit(120s)
  play(() => {
    sight = each(kitchen, pantry)
    scene = set_up(sight)
    farmhouse.brief(scene.olga, scene.job_id)
    tab = scene.olga.open_tab("/jobs/{scene.job_id}")
    tab.click("Mark done")
    tab.click("It's finished")
    expect tab.texts(css(".record .position")) == [sight.pipe_words]
    expect tab.is_visible("Pipe · seen from the {sight.room} side")
  })
}

test "a briefing opens another wall from its worker's room, whichever way round that's listed" {
  set_time_limit(120s)
  play(() => {
    (sight, first) = (each(kitchen, pantry), each(kitchen, pantry))
    scene = set_up(sight)
    _ = add_wall(WallDetails {
      ..kitchen_wall,
      name: "Pier",
      front_room: first.room,
      back_room: first.behind,
    })

    tab = scene.olga.open_tab("/jobs/{scene.job_id}")
    tab.click("Pier")
    expect tab.texts(css(".segmented [aria-pressed=true]")) == [sight.room]
  })
}

test "a note's own page is drawn from where it was measured, and gives its place on both sides" {
  set_time_limit(120s)
  play(() => {
    (scene, sight) = (set_up(pantry), each(kitchen, pantry))
    (id, facts) = if sight.face is :front {
      (
        scene.pipe_id,
        [
          kitchen.pipe_words,
          pantry.pipe_words,
          "1,000 mm across and 0 mm up from the bottom left corner of the Kitchen side",
        ],
      )
    } else {
      (
        scene.cable_id,
        [
          kitchen.cable_words,
          pantry.cable_words,
          "300 mm across and 200 mm down from the top right corner of the Pantry side",
        ],
      )
    }

    tab = scene.olga.open_tab("/notes/{id}")
    expect_viewpoint(tab, sight)
    expect tab.texts(css("dt"))[..3] == ["On the Kitchen side", "On the Pantry side", "As measured"]
    expect tab.texts(css("dd"))[..3] == facts

    tab.click("Change")
    expect_viewpoint(tab, sight)
    tab.click("Cancel")
    tab.click("Sink wall")
    expect_wall_screen(tab, sight)
  })
}

test "a form starts on the side that was being looked at, and follows the room that's chosen" {
  set_time_limit(120s)
  play(() => {
    (sight, other) = each((kitchen, pantry), (pantry, kitchen))
    scene = set_up(pantry)
    tab = scene.olga.open_tab("/walls/{scene.wall_id}")
    tab.click(sight.room)
    tab.click(each("Record a note", "Plan to drill"))
    expect_viewpoint(tab, sight)
    tab.type("Standing in", other.room)
    expect_viewpoint(tab, other)
    tab.click("Cancel")
    expect_wall_screen(tab, sight)
  })
}
