// Depths into a wall, in whole millimeters.
import ./geometry { Face, WallSize }

pub type Inset = Int where 0 <= it <= 2_000, "Enter whole millimeters, from 0 to 2,000."

// How far in a note starts and ends, from the face that it was measured from.
pub data Depth { start: Inset, end: Inset }
  where start < end, "It has to end deeper than it starts."

// A depth as it's seen from one face.
pub data Span { start: Int, end: Int }

// A depth that isn't given fits any wall, and a wall with no thickness takes any depth.
pub fn fits(depth: Depth?, wall: WallSize) -> Bool {
  claim result == every face: Face {
    if seen_from(depth, :front, face, wall) is some(span) {
      0 <= span.start and span.end <= (wall.thickness else 2_000)
    }
  }

  measured = depth else return true
  thickness = wall.thickness else return true
  measured.end <= thickness
}

// How deep it lies for someone who is looking at `face`, or none if that isn't known.
pub fn seen_from(depth: Depth?, measured_from: Face, face: Face, wall: WallSize) -> Span? {
  claim (result is none) == (depth is none or (face != measured_from and wall.thickness is none))
  claim if face == measured_from { result?.start == depth?.start and result?.end == depth?.end }

  measured = try depth
  if face == measured_from { return Span { start: measured.start, end: measured.end } }
  thickness = try wall.thickness
  Span { start: thickness - measured.end, end: thickness - measured.start }
}

// ## What's proved about them together

// A point that's `inset` from one face is the rest of the thickness from the other. It's in the
// note from both, or from neither.
pub proof fn sides_agree(depth: Depth, measured_from: Face, wall: WallSize, inset: Int) {
  claim if wall.thickness is some(thickness) {
    seen_from(depth, measured_from, :front, wall) is some(front)
      and seen_from(depth, measured_from, :back, wall) is some(back)
      and (front.start <= inset <= front.end) == (back.start <= thickness - inset <= back.end)
  }
}
