// Names that differ only in spaces, apostrophes, quotation marks, hyphens or dashes.
import test_tabs { css }
import server/scenarios
import ../share/details { unconfirmed_wall }
import ./farmhouse { add_wall, between, change_wall, owner, shelf }
import ./jobs
import ./main { play }
import ./walls

with scenarios, test_tabs

const toms_wall = between("Tom's wall", "Tom's room", "En-suite 2")

test "a wall can't take a look-alike of another's name, but another word is another wall" {
  play(() => {
    _ = add_wall(toms_wall)
    for name in ["Tom’s wall", "Toms wall", "TOM'SWALL"] {
      expect add_wall(between(name, "Hall", "Snug")) fails e
        and e.message == "Another wall already has that name."
    }

    expect owner()
      .send(Server.walls.add(between("Tim's wall", "Tim's room", "En-suite 2"))) succeeds
  })
}

test "identical names are refused, even where a stray accent keeps them from being the same" {
  play(() => {
    _ = add_wall(between("Cafe´\u{301}", "Hall", "Snug"))
    expect add_wall(between("Cafe\u{1ffd}\u{301}", "Hall", "Porch")) fails e
      and e.message == "Another wall already has that name."
  })
}

test "a wall between look-alike rooms is asked about, and its jobs link the other" {
  set_time_limit(120s)
  play(() => {
    (_, olga) = (add_wall(toms_wall), owner())
    bath_wall = between("Bath wall", "Ensuite2", "Tom’s room")
    expect olga.send(Server.walls.add(bath_wall)) fails e and e.code == unconfirmed_wall

    tab = olga.open_tab("/walls/new")
    tab.type("Name", "Bath wall")
    tab.type("Room on one side", "Ensuite2")
    tab.type("Room on the other", "Tom’s room")
    tab.type("Width in mm", "4000")
    tab.type("Height in mm", "2400")
    tab.click("Add the wall")
    expect tab.has_text(css("dialog"), "“Tom's wall”, 4,000 × 2,400 mm")
    tab.click("It's a different wall")

    bath_id = copy olga.send(Server.walls.list())[0].id
    tab.visit("/jobs/{olga.send(Server.jobs.post(bath_id, shelf))}")
    tab.click("Tom's wall")
    expect tab.texts(css(".segmented [aria-pressed=true]")) == ["Tom's room"]
    tab.click("Walls")
    expect tab.texts(css(".rooms button")) == ["Whole house", "Ensuite2", "Tom’s room"]
    tab.click("Ensuite2")
    expect tab.texts(css(".sides strong")) == ["Ensuite2", "En-suite 2"]
  })
}

test "rooms can't swap sides under look-alike names, but one can be typed another way" {
  set_time_limit(120s)
  play(() => {
    (id, swapped) = (add_wall(toms_wall), between("Tom's wall", "En suite 2", "Tom’s room"))
    expect change_wall(id, wall => { wall = swapped }) fails e
      and e.message.starts_with("A room can't change sides")
    expect add_wall(between("Stud wall", "Bedroom 2", "Bedroom2")) fails e
      and e.message.starts_with("Give the two sides different names")

    change_wall(id, wall => { wall.front_room = "Tom’s room" })
    expect owner().open_tab("/").texts(css(".sides")) == ["Tom’s room, with En-suite 2 behind"]
  })
}

test "the marks still count in the order of walls, and a room of marks alone isn't the whole house" {
  set_time_limit(120s)
  play(() => {
    for name in ["Bedroom wall", "Bed wall"] { _ = add_wall(between(name, "Hall", "—")) }
    tab = owner().open_tab("/")
    expect tab.texts(css(".wall-card h3")) == ["Bed wall", "Bedroom wall"]
    expect tab.texts(css(".rooms [aria-pressed=true]")) == ["Whole house"]
  })
}
