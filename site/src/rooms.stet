// There's no list of rooms to keep up. A room exists while a wall names it.
import ../../share/geometry { Face }
import ../../share/names { is_identical, is_same_name, sort_key }
import ../../src/walls { Wall }

pub fn listed(all_walls: [Wall]) -> List<Text> {
  var found = List<Text>()
  for wall in all_walls {
    for face in Face.all {
      room = wall.details.room(face)
      if not found.any(other => is_same_name(other, room)) { found.push(room) }
    }
  }

  found.sorted_by(name => sort_key(name))
}

// Old data can have look-alikes on both sides of a wall, and then this prefers the identical one.
pub fn face_toward(room: Str, wall: Wall) -> Face? {
  facing = Face.all.filter(face => is_same_name(wall.details.room(face), room))
  facing.first_where(face => is_identical(wall.details.room(face), room)) else try facing.first()
}
