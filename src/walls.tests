import test_tabs { css }
import server/scenarios { anonymous, kill, start }
import ../share/details { Name }
import ./account { joined }
import ./farmhouse {
  acknowledge_all, add_wall, between, change_wall, cold_feed, drawn, kitchen_wall, log_lines, owner,
  shelf, shelf_behind_pipe,
}
import ./jobs
import ./main { play }
import ./notes

with scenarios

test "only an owner adds a wall, and a visitor sees none" {
  play(() => {
    pia = joined("pia")
    expect pia.send(Server.walls.add(kitchen_wall)) fails e and e.kind is :forbidden
    _ = add_wall()
    expect pia.send(Server.walls.list()).size == 1
    expect anonymous().send(Server.walls.list()) fails e and e.kind is :signed_out
  })
}

test "names that could be mixed up are refused" {
  play(() => {
    _ = add_wall()
    expect add_wall(WallDetails { ..kitchen_wall, name: " sink  WALL" }) fails e
      and e.message == "Another wall already has that name."
    expect add_wall(WallDetails { ..kitchen_wall, name: "Pier", back_room: "kitchen " }) fails e
      and e.message.starts_with("Give the two sides different names")
  })
}

test "the walls are listed by name" with test_tabs {
  play(() => {
    _ = add_wall()
    _ = add_wall(WallDetails { ..kitchen_wall, name: "dresser wall" })
    expect joined("pia").open_tab("/").texts(css(".wall-card h3")) == ["dresser wall", "Sink wall"]
  })
}

test "choosing a room shows just its walls, from its side" with test_tabs {
  play(() => {
    (wall_id, pia) = (add_wall(), joined("pia"))
    _ = add_wall(WallDetails {
      ..kitchen_wall,
      name: "Door wall",
      front_room: "kitchen",
      back_room: "Hall",
    })

    _ = pia.send(Server.notes.add(wall_id, cold_feed))
    farmhouse.retire(pia, pia.send(Server.notes.add(wall_id, cold_feed)))

    tab = pia.open_tab("/")
    expect tab.texts(css(".rooms button")) == ["Whole house", "Hall", "kitchen", "Pantry"]
    tab.click("kitchen")
    expect tab.count(css(".wall-card")) == 2
    tab.click("Pantry")
    expect tab.texts(css(".wall-card p"))
      == ["Pantry, with Kitchen behind", "4,000 × 2,400 mm · 1 note"]
    expect drawn(tab, ".mark") == "2980 900 20 1500" and not tab.is_visible("Add a wall")
    tab.click("Sink wall")
    expect drawn(tab, ".mark") == "2980 900 20 1500"
  })
}

test "an owner adds a wall, after typing its width in meters by mistake" with test_tabs {
  play(() => {
    tab = owner().open_tab("/")
    expect tab.has_text(css("main"), "Start by adding the walls")
    tab.click("Add a wall")
    tab.type("Name", "Sink wall")
    tab.type("Room on one side", "Kitchen")
    tab.type("Room on the other", "Pantry")
    tab.type("Width in mm", "4")
    tab.type("Height in mm", "2400")
    tab.click("Add the wall")
    expect tab.is_visible("Enter whole millimeters, from 100 to 50,000.")
    tab.type("Width in mm", "4000")
    tab.click("Add the wall")
    expect tab.is_visible("4,000 × 2,400 mm")
    expect owner().send(Server.walls.list())[0].details == kitchen_wall
  })
}

test "correcting a wall's width keeps each measurement from its own corner, and ends briefings"
    with test_tabs {
  play(() => {
    site = shelf_behind_pipe()
    farmhouse.brief(site.carl, site.job_id)
    tab = owner().open_tab("/walls/{site.wall_id}/edit")
    tab.type("Built of (optional)", "Brick")
    tab.click("Save")
    expect site.status() is :briefed

    tab.click("Change")
    tab.type("Width in mm", "4100")
    tab.click("Save")
    expect drawn(tab, ".mark") == "1000 900 20 1500" and drawn(tab, ".area") == "1100 1100 800 100"
    expect site.status() is :not_briefed and site.hazards()[0].gap == 80
  })
}

test "a wall's thickness is optional, and giving or clearing it is a change of size"
    with test_tabs {
  set_time_limit(120s)
  play(() => {
    site = shelf_behind_pipe()
    acknowledge_all(site.carl, site.job_id)
    tab = owner().open_tab("/walls/{site.wall_id}/edit")
    for outside in ["9", "2001"] {
      tab.type("Thickness in mm", outside)
      tab.click("Save")
      expect tab.is_visible("Enter whole millimeters, from 10 to 2,000.")
    }

    tab.type("Thickness in mm", "150")
    tab.click("Save")
    expect tab.is_visible("4,000 × 2,400 mm, 150 mm thick")
      and site.hazards()[0].standing is :lapsed
    expect log_lines()[0] == "Owner changed “Sink wall”, which is 4000 × 2400 mm, 150 mm thick"

    acknowledge_all(site.carl, site.job_id)
    tab.click("Change")
    tab.type("Thickness in mm", "")
    tab.click("Save")
    expect tab.is_visible("4,000 × 2,400 mm") and site.hazards()[0].standing is :lapsed
  })
}

test "a wall can't shrink past a note or a job, swap its rooms, or be removed from under them" {
  play(() => {
    (id, olga) = (shelf_behind_pipe().wall_id, owner())
    expect change_wall(id, wall => { wall.size.height = 1499 }) fails e
      and e.message == "At that size, the note “Cold feed” would be off the wall."
    expect change_wall(id, wall => { wall.size.width = 2999 }) fails e
      and e.message == "At that size, the job “Jam shelf” would be off the wall."
    expect change_wall(id, wall => { wall = between("Sink wall", "pantry", "Hall") }) fails e
      and e.message.starts_with("A room can't change sides")
    expect olga.send(Server.walls.remove(Seen.of(Wall { id, details: kitchen_wall }))) fails e
      and e.message == "This wall has notes or jobs, so it stays in the record."
  })
}

test "a room can't change sides by way of other names, but may have its old name back" {
  play(() => {
    id = shelf_behind_pipe().wall_id
    change_wall(id, wall => { wall = between("Sink wall", "X", "Y") })
    change_wall(id, wall => { wall = between("Sink wall", "Scullery", "Larder") })
    kill()
    start([])
    for (front, back) in [("Pantry", "Kitchen"), (" PANTRY", "Larder"), ("Scullery", "x")] {
      expect change_wall(id, wall => { wall = between("Sink wall", front, back) }) fails e
        and e.message.starts_with("A room can't change sides")
    }

    change_wall(id, wall => { wall = between("Sink wall", "Kitchen", "Pantry") })
    expect owner().send(Server.walls.one(id)).details == kitchen_wall
  })
}

test "a name that's pasted with a no-break space is still the same name" {
  play(() => {
    id = add_wall(WallDetails { ..kitchen_wall, front_room: "Back kitchen" })
    expect change_wall(id, wall => {
      wall = between("Sink wall", "Hall", "Back\u{a0}kitchen")
    }) fails e and e.message.starts_with("A room can't change sides")

    expect add_wall(WallDetails { ..kitchen_wall, name: "Sink\u{a0}wall" }) fails e
      and e.message == "Another wall already has that name."
  })
}

fn in_the_snug(name: Name) -> WallDetails { between(name, "Hall", "Snug") }

fn now_called(name: Str) -> Text {
  "The wall that's now called “{name}” used to have that name. Choose another, so that nobody mixes them up."
}

test "a wall can't take a name that another has had, but may take back its own" {
  play(() => {
    sink = add_wall()
    change_wall(sink, wall => { wall.name = "Range wall" })
    expect add_wall(in_the_snug("sink  wall")) fails e and e.message == now_called("Range wall")
    other = add_wall(in_the_snug("Door wall"))
    expect change_wall(other, wall => { wall.name = "Sink wall" }) fails e
      and e.message == now_called("Range wall")
    kill()
    start([])
    expect change_wall(other, wall => { wall.name = "Sink wall" }) fails e
      and e.message == now_called("Range wall")

    change_wall(sink, wall => { wall.name = "Sink wall" })
    expect change_wall(other, wall => { wall.name = "Range wall" }) fails e
      and e.message == now_called("Sink wall")
    change_wall(sink, wall => { wall.name = "Pier" })
    for name in ["Sink wall", "Range wall"] {
      expect change_wall(other, wall => { wall.name = name }) fails e
        and e.message == now_called("Pier")
    }
  })
}

test "a removed wall's names are free again" {
  play(() => {
    id = add_wall(in_the_snug("Spare"))
    change_wall(id, wall => { wall.name = "Extra" })
    owner().send(Server.walls.remove(Seen.of(Wall { id, details: in_the_snug("Extra") })))
    name: Name = each("Spare", "Extra")
    expect owner().send(Server.walls.one(add_wall(in_the_snug(name)))).details.name == name
  })
}

test "a wall stays in the record for a retired note alone, or for a canceled job" {
  play(() => {
    (id, olga) = (add_wall(), owner())
    if each(true, false) {
      farmhouse.retire(olga, olga.send(Server.notes.add(id, cold_feed)))
    } else {
      farmhouse.cancel(olga, olga.send(Server.jobs.post(id, shelf)))
    }

    expect olga.send(Server.walls.remove(Seen.of(Wall { id, details: kitchen_wall }))) fails e
      and e.message == "This wall has notes or jobs, so it stays in the record."
  })
}

test "a retired note isn't brought back to a wall that has shrunk past it" {
  play(() => {
    site = shelf_behind_pipe()
    farmhouse.retire(site.pia, site.note_id)
    change_wall(site.wall_id, wall => { wall.size.height = 1499 })
    expect farmhouse.restore(site.pia, site.note_id) fails e and e.message.contains("runs off")
  })
}

test "only an owner changes or removes a wall" with test_tabs {
  play(() => {
    (id, pia) = (add_wall(), joined("pia"))
    expect not pia.open_tab("/walls/{id}").is_visible("Change")
    thickening = Edit.of(kitchen_wall, farmhouse.thick_wall)
    expect pia.send(Server.walls.change(id, thickening)) fails e and e.kind is :forbidden
    expect pia.send(Server.walls.remove(Seen.of(Wall { id, details: kitchen_wall }))) fails e
      and e.kind is :forbidden

    tab = owner().open_tab("/walls/{id}/edit")
    tab.click("Remove the wall")
    tab.click("Remove it")
    expect tab.address() == "/" and pia.send(Server.walls.list()).is_empty()
  })
}
