// The walls of the house, which the owners list.
import calls
import server/backend { Staff, Tx, User }
import ../share/details { WallDetails, is_same_name, name_key }
import ../share/geometry { Measurement, WallSize }
import ./access
import ./state { State }

pub data Wall { key id: Text, details: WallDetails }

export query list(user: User, db: State) -> List<Wall> {
  found = access.walls(db, user).map(((id, saved)) => Wall { id, details: saved.details })
  found.sorted_by(wall => name_key(wall.details.name))
}

export query one(user: User, db: State, id: Text) -> Wall {
  Wall { id, details: access.wall(db, user, id).details }
}

export mutation add(_: Staff, edit db: State, edit tx: Tx, details: WallDetails) -> Text {
  id = tx.new_id()
  check_names(db, id, details)
  db.walls.insert(id, state.Wall { details })
  id
}

// People tell walls and their sides apart by these names, so a repeated one could send them to the
// wrong place.
fn check_names(db: State, id: Str, details: WallDetails) {
  if is_same_name(details.front_room, details.back_room) {
    fail calls.invalid("Give the two sides different names, so that nobody mixes them up.")
  }

  for row in db.walls.all() {
    if row.key() != id and is_same_name(row.value().details.name, details.name) {
      fail calls.invalid("Another wall already has that name.")
    }
  }
}

pub fn check_fits(place: Measurement, size: WallSize) {
  if not place.fits(size) {
    fail calls.invalid(
      "That runs off the wall, which is {size.width} mm wide and {size.height} mm high."
    )
  }
}
