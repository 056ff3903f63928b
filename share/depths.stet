// Depths into a wall, in whole millimeters.
import ./geometry { Face, WallSize }

pub type Inset = Int where 0 <= it <= 2_000, "Enter whole millimeters, from 0 to 2,000."

// How far in a note starts and ends, from the face that it was measured from.
pub data Depth { start: Inset, end: Inset }
  where start < end, "It has to end deeper than it starts."

// A depth as it's seen from one face.
pub data Span { start: Int, end: Int }

// A depth that isn't given fits any wall, and a wall with no thickness takes any depth.
pub fn fits(depth: Depth?, wall: WallSize) -> Bool {
  claim result == every face: Face {
    if seen_from(depth, :front, face, wall) is some(span) {
      0 <= span.start and span.end <= (wall.thickness else 2_000)
    }
  }

  measured = depth else return true
  thickness = wall.thickness else return true
  measured.end <= thickness
}

// How deep it lies for someone who is looking at `face`, or none if that isn't known.
pub fn seen_from(depth: Depth?, measured_from: Face, face: Face, wall: WallSize) -> Span? {
  claim (result is none) == (depth is none or (face != measured_from and wall.thickness is none))
  claim if face == measured_from { result?.start == depth?.start and result?.end == depth?.end }

  measured = try depth
  if face == measured_from { return Span { start: measured.start, end: measured.end } }
  thickness = try wall.thickness
  Span { start: thickness - measured.end, end: thickness - measured.start }
}

// ## Reach

// A job's deepest hole, which may go right through.
pub type Hole = Int where 1 <= it <= 2_000, "Enter whole millimeters, from 1 to 2,000."

// A hole has to stop more than this far short of a note.
pub const clearance = 10

pub data Missing { hole: Bool, note_depth: Bool, thickness: Bool }

pub type Reach = out_of_reach(short_by: Int) | within_reach | unknown(Missing)

// How a hole and a note compare, from the face that's being drilled.
pub data Sounding { depth: Span?, hole: Hole?, reach: Reach }

pub fn sounding(
  depth: Depth?,
  measured_from: Face,
  hole: Hole?,
  drilled_from: Face,
  wall: WallSize,
) -> Sounding {
  claim result.hole == hole and result.depth == seen_from(depth, measured_from, drilled_from, wall)
  claim (result.reach is :unknown(_)) == (hole is none or result.depth is none)
  claim if hole is some(deepest) and result.depth is some(span) {
    if deepest + 10 < span.start {
      result.reach is :out_of_reach(short_by) and deepest + short_by == span.start
    } else {
      result.reach is :within_reach
    }
  }

  // It names every figure that it would need, and no other.
  claim if result.reach is :unknown(missing) {
    missing.hole == (hole is none)
      and missing.note_depth == (depth is none)
      and missing.thickness == (drilled_from != measured_from and wall.thickness is none)
  }

  seen = seen_from(depth, measured_from, drilled_from, wall)
  reach: Reach = if hole is some(deepest) and seen is some(span) {
    short_by = span.start - deepest
    if short_by > clearance { :out_of_reach(short_by) } else { :within_reach }
  } else {
    :unknown(Missing {
      hole: hole is none,
      note_depth: depth is none,
      thickness: drilled_from != measured_from and wall.thickness is none,
    })
  }

  Sounding { depth: seen, hole, reach }
}

// ## What's proved about them together

// A point that's `inset` from one face is the rest of the thickness from the other. It's in the
// note from both, or from neither.
pub proof fn sides_agree(depth: Depth, measured_from: Face, wall: WallSize, inset: Int) {
  claim if wall.thickness is some(thickness) {
    seen_from(depth, measured_from, :front, wall) is some(front)
      and seen_from(depth, measured_from, :back, wall) is some(back)
      and (front.start <= inset <= front.end) == (back.start <= thickness - inset <= back.end)
  }
}

// This is the harm to rule out. A worker who reads "out of reach" has given a hole, and the note
// has a depth. Wherever the tip of the bit then is, no part of the note is within 10 mm of it,
// going by the note's own face.
pub proof fn bit_stops_short(
  depth: Depth?,
  measured_from: Face,
  hole: Hole?,
  drilled_from: Face,
  wall: WallSize,
  tip: Int,
  part: Int,
) {
  require sounding(depth, measured_from, hole, drilled_from, wall).reach is :out_of_reach(_)
  claim hole is some(deepest)
    and depth is some(measured)
    and if 0 <= tip <= deepest and measured.start <= part <= measured.end {
      if drilled_from == measured_from {
        part - tip > 10
      } else {
        wall.thickness is some(thickness) and (thickness - tip) - part > 10
      }
    }
}
