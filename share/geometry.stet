// Places on a wall, in whole millimeters.

pub type WallLength = Int where 100 <= it <= 50_000, "Enter whole millimeters, from 100 to 50,000."
pub type Thickness = Int where 10 <= it <= 2_000, "Enter whole millimeters, from 10 to 2,000."

pub data WallSize { width: WallLength, height: WallLength, thickness: Thickness? = none }

// The two sides of a wall. People only ever see the name of the room that each one faces.
pub type Face = front | back

pub table Face.other(self) -> Face {
  :front => :back
  :back  => :front
}

// Left and right are those of someone who is looking at the face.
pub table Corner | is_right: Bool | is_top: Bool | label: Str {
  bottom_left    | false          | false        | "Bottom left"
  bottom_right   | true           | false        | "Bottom right"
  top_left       | false          | true         | "Top left"
  top_right      | true           | true         | "Top right"
}

pub type Offset = Int where 0 <= it <= 50_000, "Enter whole millimeters, from 0 to 50,000."
pub type Extent = Int where 1 <= it <= 50_000, "Enter whole millimeters, from 1 to 50,000."
pub type Margin = Int where 0 <= it <= 2_000, "Enter whole millimeters, from 0 to 2,000."

// A rectangle as someone measured it. `across` and `up_or_down` run from the corner to its nearest
// edges.
pub data Measurement {
  face: Face,
  corner: Corner,
  across: Offset,
  up_or_down: Offset,
  width: Extent,
  height: Extent,
}

// A rectangle as it's seen on one face, from that face's bottom left corner. Its edges are part of
// it.
pub data Rect { left: Int, right: Int, bottom: Int, top: Int }

pub fn Measurement.fits(self, wall: WallSize) -> Bool {
  claim every face: Face { result == is_on_wall(@seen_from(face, wall), wall) }

  @across + @width <= wall.width and @up_or_down + @height <= wall.height
}

// Where the rectangle is for someone who is looking at `face`.
pub fn Measurement.seen_from(self, face: Face, wall: WallSize) -> Rect {
  claim result.right - result.left == @width and result.top - result.bottom == @height

  // On the face that it was measured on, a tape from the same corner reads the same numbers.
  claim if face == @face {
    @across
      == (if @corner is :bottom_left | :top_left { result.left } else { wall.width - result.right })
  }

  claim @up_or_down
    == (if @corner is :bottom_left | :bottom_right {
      result.bottom
    } else {
      wall.height - result.top
    })

  // One face's left end is the other's right end.
  is_from_right = @corner.is_right == (face == @face)
  left = if is_from_right { wall.width - @across - @width } else { @across }
  bottom = if @corner.is_top { wall.height - @up_or_down - @height } else { @up_or_down }
  Rect { left, right: left + @width, bottom, top: bottom + @height }
}

// Measures a rectangle that's seen on `face`.
pub fn Rect.measured_from(self, face: Face, corner: Corner, wall: WallSize) -> Measurement? {
  claim if is_on_wall(self, wall) and @left < @right and @bottom < @top { result is not none }
  claim if result is some(measured) {
    measured.face == face and measured.corner == corner and measured.seen_from(face, wall) == self
  }

  Measurement {
    face,
    corner,
    across: try Offset.of(if corner.is_right { wall.width - @right } else { @left }),
    up_or_down: try Offset.of(if corner.is_top { wall.height - @top } else { @bottom }),
    width: try Extent.of(@right - @left),
    height: try Extent.of(@top - @bottom),
  }
}

pub fn Rect.grown_by(self, margin: Margin) -> Rect {
  Rect {
    left: @left - margin,
    right: @right + margin,
    bottom: @bottom - margin,
    top: @top + margin,
  }
}

// The least margin round one rectangle that touches the other. It's 0 if they touch or overlap.
pub fn gap(a: Measurement, b: Measurement, wall: WallSize) -> Int {
  claim result >= 0
  claim every face: Face {
    every reach: Int {
      if reach >= 0 {
        (result <= reach) == is_in_reach(a.seen_from(face, wall), b.seen_from(face, wall), reach)
      }
    }
  }

  (one, other) = (a.seen_from(:front, wall), b.seen_from(:front, wall))
  sideways = max(one.left - other.right, other.left - one.right)
  upward = max(one.bottom - other.top, other.bottom - one.top)
  max(0, max(sideways, upward))
}

pub fn is_within_margin(
  note: Measurement,
  area: Measurement,
  margin: Margin,
  wall: WallSize,
) -> Bool {
  // It's just the notes that touch the margin as it's drawn, on either face.
  claim every face: Face {
    result == share_a_point(note.seen_from(face, wall), area.seen_from(face, wall).grown_by(margin))
  }

  gap(note, area, wall) <= margin
}

// ## What's proved about them together

spec fn is_on_wall(rect: Rect, wall: WallSize) -> Bool {
  0 <= rect.left and rect.right <= wall.width and 0 <= rect.bottom and rect.top <= wall.height
}

spec fn has_point(rect: Rect, x: Int, y: Int) -> Bool {
  rect.left <= x <= rect.right and rect.bottom <= y <= rect.top
}

spec fn share_a_point(a: Rect, b: Rect) -> Bool {
  a.left <= b.right and b.left <= a.right and a.bottom <= b.top and b.bottom <= a.top
}

spec fn is_in_reach(a: Rect, b: Rect, reach: Int) -> Bool {
  a.left <= b.right + reach
    and b.left - reach <= a.right
    and a.bottom <= b.top + reach
    and b.bottom - reach <= a.top
}

// This is the harm to rule out. A worker who reads "150 mm away" is told the truth: no point of
// their area is any nearer to any point of the note, in a straight line.
pub proof fn gap_never_overstates(
  note: Measurement,
  area: Measurement,
  wall: WallSize,
  hole: (Int, Int),
  slip: (Int, Int),
) {
  require has_point(area.seen_from(area.face, wall), hole.0, hole.1)
  require has_point(note.seen_from(area.face, wall), hole.0 + slip.0, hole.1 + slip.1)

  spec shown = gap(note, area, wall)
  claim shown * shown <= slip.0 * slip.0 + slip.1 * slip.1

  // A straight line is at least as long as its longer side.
  spec longer = max(slip.0.abs(), slip.1.abs())
  prove 0 <= shown <= longer
  prove shown * shown <= longer * longer
}

// A rectangle can be measured afresh from any corner of either face, just if it's on the wall. The
// new figures then give the same place on both.
pub proof fn corners_agree(place: Measurement, face: Face, corner: Corner, wall: WallSize) {
  spec again = place.seen_from(face, wall).measured_from(face, corner, wall)
  claim (again is some(measured) and measured.fits(wall)) == place.fits(wall)
  claim if again is some(measured) {
    measured.face == face and measured.corner == corner and every side: Face {
      measured.seen_from(side, wall) == place.seen_from(side, wall)
    }
  }
}

// A drill that goes in through a rectangle on one face comes out through it on the other.
pub proof fn faces_agree(place: Measurement, wall: WallSize, x: Int, y: Int) {
  claim has_point(place.seen_from(:front, wall), x, y)
    == has_point(place.seen_from(:back, wall), wall.width - x, y)
}

// This is the harm to rule out. Someone drills a hole anywhere in their area, and a pipe that
// was recorded in the other room is no more than their margin away from where the bit would come
// out, in any direction. They're warned.
pub proof fn warns_through_the_wall(
  pipe: Measurement,
  area: Measurement,
  margin: Margin,
  wall: WallSize,
  hole: (Int, Int),
  slip: (Int, Int),
) {
  require pipe.face != area.face and has_point(area.seen_from(area.face, wall), hole.0, hole.1)
  require slip.0 * slip.0 + slip.1 * slip.1 <= margin * margin
  require has_point(pipe.seen_from(pipe.face, wall), wall.width - hole.0 + slip.0, hole.1 + slip.1)
  claim is_within_margin(pipe, area, margin, wall)

  // The circle lies inside the square.
  prove -margin <= slip.0 <= margin and -margin <= slip.1 <= margin
}
