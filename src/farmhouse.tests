// The house that the scenes work on.
import server/scenarios { TestClient }
import ../share/details { WallDetails }
import ../share/geometry { WallSize }
import ./account { signed_in }
import ./walls

pub const kitchen_wall = WallDetails {
  name: "Sink wall",
  size: WallSize { width: 4000, height: 2400 },
  front_room: "Kitchen",
  back_room: "Pantry",
}

pub fn owner() -> TestClient { signed_in("admin") }

pub fn add_wall(details: WallDetails = kitchen_wall) -> Text {
  owner().send(Server.walls.add(details))
}
