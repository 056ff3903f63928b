// There's no list of rooms to keep up. A room exists while a wall names it.
import ../../share/details { is_same_name, is_same_spelling, spelling }
import ../../share/geometry { Face }
import ../../src/walls { Wall }

pub fn names(all_walls: [Wall]) -> List<Text> {
  var found = List<Text>()
  for wall in all_walls {
    for face in Face.all {
      room = wall.details.room(face)
      if not found.any(other => is_same_name(other, room)) { found.push(room) }
    }
  }

  found.sorted_by(name => spelling(name))
}

// Only their spelling tells the sides apart if an earlier release gave both the same name.
pub fn face_toward(room: Str, wall: Wall) -> Face? {
  facing = Face.all.filter(face => is_same_name(wall.details.room(face), room))
  facing.first_where(face => is_same_spelling(wall.details.room(face), room))
    else try facing.first()
}
