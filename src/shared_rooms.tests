// Walls that lie between the same two rooms, which may be one wall that's listed twice.
import calls { Edit, Seen }
import test_tabs { BrowserTab, css }
import server/scenarios { becomes_true, wait }
import ../share/details { WallDetails, unconfirmed_wall }
import ../share/geometry { WallSize }
import ./farmhouse {
  add_wall, between, change_wall, cold_feed, finish, kitchen_wall, log_lines, owner, shelf,
}
import ./jobs
import ./main { play }
import ./notes
import ./people { invited }
import ./walls { Wall }

with scenarios, test_tabs

const small = WallSize { width: 3000, height: 2300 }
const shelf_wall = between("Shelf wall", "pantry", "KITCHEN", size: small)
const door_wall = between("Door wall", "Kitchen", "Hall", size: small)
const nook_wall = between("Nook wall", "Kitchen", "Pantry", size: small)

fn listed() -> List<WallDetails> { owner().send(Server.walls.list()).map(wall => wall.details) }

const labels: List<Text> = [
  "Name", "Room on one side", "Room on the other", "Width in mm", "Height in mm",
]

fn entries(wall: WallDetails) -> List<Text> {
  [wall.name, wall.front_room, wall.back_room, "{wall.size.width}", "{wall.size.height}"]
}

fn try_to_add(wall: WallDetails) -> BrowserTab {
  tab = owner().open_tab("/walls/new")
  for i, entry in entries(wall) { tab.type(labels[i], entry) }
  tab.click("Add the wall")
  tab
}

fn asks_about(tab: BrowserTab, others: Str) -> Bool {
  tab.is_visible("Is this a different wall?")
    and tab.has_text(css("dialog"), ":\n{others}\n\nIf one wall")
}

const sink = "“Sink wall”, 4,000 × 2,400 mm"
const nook_and_sink = "“Nook wall”, 3,000 × 2,300 mm\n{sink}"

test "a second wall between two rooms is saved only once the owner says that it's different" {
  set_time_limit(120s)
  play(() => {
    _ = add_wall()
    tab = try_to_add(shelf_wall)
    expect asks_about(tab, sink)
    tab.click("Go back")
    expect listed() == [kitchen_wall] and log_lines().size == 1
    expect labels.map(label => tab.value(label)) == entries(shelf_wall)
    expect tab.count(css(".form-error")) == 0

    tab.click("Add the wall")
    expect asks_about(tab, sink)
    tab.set_network(each(:ok, :lost_reply(1)))
    tab.click("It's a different wall")
    expect becomes_true(45s, () => tab.texts(css("h1")) == ["Shelf wall"])
    expect listed() == [shelf_wall, kitchen_wall] and log_lines().size == 2

    // Neither a new height nor a new spelling moves it to other rooms.
    tab.click("Change")
    tab.type("Height in mm", "2350")
    tab.type("Room on the other", "Kitchen")
    tab.click("Save")
    expect tab.is_visible("3,000 × 2,350 mm") and listed()[0].back_room == "Kitchen"
  })
}

test "changing a wall's room asks too, and asks again if another wall appears meanwhile" {
  set_time_limit(120s)
  play(() => {
    (_, (otto, _)) = (add_wall(), invited("otto", :owner))
    tab = try_to_add(door_wall)
    tab.click("Change")
    tab.type("Room on the other", "Pantry")
    tab.click("Save")
    expect asks_about(tab, sink)

    _ = otto.send(Server.walls.add(nook_wall, otto.send(Server.walls.list())))
    wait(each(0s, 5s))
    expect asks_about(tab, sink)
    tab.click("It's a different wall")
    expect asks_about(tab, nook_and_sink)
    expect listed() == [door_wall, nook_wall, kitchen_wall] and log_lines().size == 3

    if each(true, false) {
      tab.click("Go back")
      expect tab.value("Room on the other") == "Pantry" and listed()[0] == door_wall
      tab.click("Save")
      expect asks_about(tab, nook_and_sink)
    }

    tab.click("It's a different wall")
    expect tab.texts(css("h1")) == ["Door wall"] and listed()[0].back_room == "Pantry"
  })
}

test "a confirmation doesn't save over a change that another owner made meanwhile" {
  set_time_limit(120s)
  play(() => {
    (_, id) = (add_wall(), add_wall(door_wall))
    tab = owner().open_tab("/walls/{id}/edit")
    tab.type("Room on the other", "Pantry")
    tab.click("Save")
    brick = WallDetails { ..door_wall, construction: "Brick" }
    change_wall(id, wall => { wall = brick })
    wait(each(0s, 5s))
    tab.click("It's a different wall")
    expect listed()[0] == brick and tab.value("Room on the other") == "Pantry"

    tab.click("Save")
    expect tab.is_visible("This changed while you were editing.")
    tab.click("Save")
    tab.click("It's a different wall")
    expect listed()[0] == WallDetails { ..brick, back_room: "Pantry" }
  })
}

test "a name that's refused is said at once, with no question" {
  play(() => {
    _ = add_wall()
    tab = try_to_add(WallDetails { ..shelf_wall, name: "sink wall" })
    expect tab.is_visible("Another wall already has that name.")
    expect not tab.is_visible("Is this a different wall?")
  })
}

test "a confirmation covers a wall only with the name and size that were shown" {
  play(() => {
    (id, olga) = (add_wall(), owner())
    adding = Server.walls.add(shelf_wall, olga.send(Server.walls.list()))
    (changed, is_covered) = each(
      (WallDetails { ..kitchen_wall, name: "Range wall" }, false),
      (WallDetails { ..kitchen_wall, size: shelf_wall.size }, false),
      (WallDetails { ..kitchen_wall, construction: "Brick" }, true),
      (WallDetails { ..kitchen_wall, name: "Range wall", back_room: "Hall" }, true),
    )

    change_wall(id, wall => { wall = changed })
    expect is_covered != (olga.send(adding) fails e and e.code == unconfirmed_wall)
    expect listed().has(shelf_wall) == is_covered
  })
}

test "a confirmation doesn't pass to a new wall that looks like a removed one" {
  play(() => {
    (shown, olga) = (Wall { id: add_wall(), details: kitchen_wall }, owner())
    olga.send(Server.walls.remove(Seen.of(shown)))
    _ = add_wall()
    expect olga.send(Server.walls.add(shelf_wall, [shown])) fails e and e.code == unconfirmed_wall
  })
}

test "of two walls that are put between the same rooms at once, only the first is saved" {
  set_time_limit(120s)
  play(() => {
    shown = Wall { id: add_wall(), details: kitchen_wall }
    (door_id, olga) = (add_wall(door_wall), owner())
    moving = Edit.of(door_wall, WallDetails { ..door_wall, back_room: "Pantry" })
    replies = farmhouse.race(2, i => match i {
      0 => olga.post_call(Server.walls.add(shelf_wall, [shown]))
      else => olga.post_call(Server.walls.change(door_id, moving, [shown]))
    })

    expect replies.count(reply => reply.status() == 200) == 1
    expect replies.count(reply => reply.contains(unconfirmed_wall)) == 1
    expect listed().count(wall => wall.has_same_rooms(kitchen_wall)) == 2
  })
}

test "an open job's briefing links the other walls between its rooms, and is briefed all the same" {
  set_time_limit(120s)
  play(() => {
    (sink_id, shelf_id, olga) = (add_wall(), add_wall(shelf_wall), owner())
    _ = add_wall(door_wall)
    _ = olga.send(Server.notes.add(sink_id, cold_feed))
    job_id = olga.send(Server.jobs.post(shelf_id, shelf))
    tab = olga.open_tab("/jobs/{job_id}")
    expect tab.is_visible("Briefed.")
      and tab.texts(css(".other-walls")) == [
        "Also between pantry and KITCHEN: Sink wall. Notes there aren't included in this briefing.",
      ]

    _ = add_wall(nook_wall)
    expect becomes_true(10s, () => tab.texts(css(".other-walls a")) == ["Sink wall", "Nook wall"])
    expect tab.is_visible("Briefed.")
    tab.click("Sink wall")
    expect tab.texts(css("h1")) == ["Sink wall"] and tab.is_visible("Cold feed")

    finish(olga, job_id)
    tab.visit("/jobs/{job_id}")
    expect tab.is_visible("Done") and tab.count(css(".other-walls")) == 0
  })
}

test "a briefing says nothing of a wall that shares only one of its rooms" {
  play(() => {
    (wall_id, _) = (add_wall(), add_wall(door_wall))
    tab = owner().open_tab("/jobs/{owner().send(Server.jobs.post(wall_id, shelf))}")
    expect tab.is_visible("Briefed.") and tab.count(css(".other-walls")) == 0
  })
}
