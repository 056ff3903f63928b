import test_tabs { css }
import server/scenarios { anonymous }
import ./account { joined }
import ./farmhouse { add_wall, kitchen_wall, owner }
import ./main { play }

with scenarios

test "only an owner adds a wall, and a visitor sees none" {
  play(() => {
    pia = joined("pia")
    expect pia.send(Server.walls.add(kitchen_wall)) fails e and e.kind is :forbidden
    _ = add_wall()
    expect pia.send(Server.walls.list()).size == 1
    expect anonymous().send(Server.walls.list()) fails e and e.kind is :signed_out
  })
}

test "names that could be mixed up are refused" {
  play(() => {
    _ = add_wall()
    expect add_wall(WallDetails { ..kitchen_wall, name: " sink  WALL" }) fails e
      and e.message == "Another wall already has that name."
    expect add_wall(WallDetails { ..kitchen_wall, name: "Pier", back_room: "kitchen " }) fails e
      and e.message.starts_with("Give the two sides different names")
  })
}

test "the walls are listed by name" with test_tabs {
  play(() => {
    _ = add_wall()
    _ = add_wall(WallDetails { ..kitchen_wall, name: "dresser wall" })
    expect joined("pia").open_tab("/").texts(css(".wall-card h3")) == ["dresser wall", "Sink wall"]
  })
}
