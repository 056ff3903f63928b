// What people type into the forms. A form shows the message that follows each `where`.
import time
import ./depths { Depth, Hole, Sounding, Span }
import ./geometry { Face, Margin, Measurement, WallSize }
import ./names { is_same_name }

pub type Name = Text
  where not it.is_blank() and it.char_count() <= 80, "Enter a few words, up to 80 characters."

pub type Remarks = Text where it.char_count() <= 1_000, "Keep this to 1,000 characters."

pub data WallDetails {
  name: Name,
  size: WallSize,
  front_room: Name,
  back_room: Name,
  construction: Remarks = "",
}

pub fn WallDetails.room(self, face: Face) -> Str {
  match face {
    :front => @front_room
    :back => @back_room
  }
}

// Whether every measurement means the same on both.
pub fn WallDetails.has_same_layout(self, other: WallDetails) -> Bool {
  @size == other.size and @front_room == other.front_room and @back_room == other.back_room
}

// Whether both lie between the same two rooms, either way round.
pub fn WallDetails.has_same_rooms(self, other: WallDetails) -> Bool {
  claim result
    == (@faces(other.front_room)
      and @faces(other.back_room)
      and other.faces(@front_room)
      and other.faces(@back_room))

  (is_same_name(@front_room, other.front_room) and is_same_name(@back_room, other.back_room))
    or (is_same_name(@front_room, other.back_room) and is_same_name(@back_room, other.front_room))
}

spec fn WallDetails.faces(self, room: Str) -> Bool {
  is_same_name(@front_room, room) or is_same_name(@back_room, room)
}

// The code of a refusal that an owner gets past by confirming that their wall is a different one.
pub const unconfirmed_wall = "unconfirmed_wall"

pub table Kind | label: Str {
  pipe         | "Pipe"
  cable        | "Cable"
  weak_spot    | "Weak spot"
}

pub data NoteDetails {
  kind: Kind,
  title: Name,
  place: Measurement,
  remarks: Remarks = "",
  depth: Depth? = none,
}

pub fn NoteDetails.fits(self, wall: WallSize) -> Bool {
  @place.fits(wall) and depths.fits(@depth, wall)
}

pub fn NoteDetails.depth_from(self, face: Face, wall: WallSize) -> Span? {
  depths.seen_from(@depth, @place.face, face, wall)
}

pub data JobPlan {
  title: Name,
  area: Measurement,
  margin: Margin = 150,
  day: time.Date? = none,
  hole: Hole? = none,
}

pub fn JobPlan.sounding(self, note: NoteDetails, wall: WallSize) -> Sounding {
  depths.sounding(note.depth, note.place.face, @hole, @area.face, wall)
}
