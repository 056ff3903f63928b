// How sizes and distances are put into words.
import ../../share/depths { Sounding }
import ../../share/geometry { Measurement, WallSize }

pub fn mm(length: Int) -> Text { "{length.with_commas()} mm" }

pub fn size(wall: WallSize) -> Text {
  face = "{wall.width.with_commas()} × {mm(wall.height)}"
  if wall.thickness is some(thickness) { "{face}, {mm(thickness)} thick" } else { face }
}

// The numbers that were read off the tape.
pub fn as_measured(place: Measurement, room: Str) -> Text {
  direction = if place.corner.is_top { "down" } else { "up" }
  corner = "the {place.corner.label.lower_ascii()} corner of the {room} side"
  "{mm(place.across)} across and {mm(place.up_or_down)} {direction} from {corner}"
}

pub fn gap(length: Int) -> Text {
  if length == 0 { "In the drilling area" } else { "{mm(length)} away" }
}

pub fn reach(sounding: Sounding) -> Text {
  hole = if sounding.hole is some(deepest) { "a hole of {mm(deepest)}" } else { "the hole" }
  match sounding.reach {
    :out_of_reach(short_by) => "Out of reach by {mm(short_by)}, with {hole}."
    :within_reach => "Within reach of {hole}."
    :unknown(missing) => {
      var text = "May be within reach of {hole}."
      if missing.hole { text.add(" The hole's depth is missing.") }
      if missing.note_depth { text.add(" The note's depth is missing.") }
      if missing.thickness { text.add(" The wall's thickness is missing.") }
      text
    }
  }
}
