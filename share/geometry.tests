const wall = WallSize { width: 4001, height: 2400 }

fn box(face: Face, corner: Corner, across: Offset, up_or_down: Offset) -> Measurement {
  Measurement { face, corner, across, up_or_down, width: 100, height: 50 }
}

test "one spot, measured from each of the eight corners, is the same place" {
  spot = each(
    box(:front, :bottom_left, 1000, 300),
    box(:front, :bottom_right, 2901, 300),
    box(:front, :top_left, 1000, 2050),
    box(:front, :top_right, 2901, 2050),
    box(:back, :bottom_left, 2901, 300),
    box(:back, :bottom_right, 1000, 300),
    box(:back, :top_left, 2901, 2050),
    box(:back, :top_right, 1000, 2050),
  )

  expect spot.seen_from(:front, wall) == Rect { left: 1000, right: 1100, bottom: 300, top: 350 }
  expect spot.seen_from(:back, wall) == Rect { left: 2901, right: 3001, bottom: 300, top: 350 }
  expect spot.seen_from(:back, wall).measured_from(:back, :top_left, wall)
    == box(:back, :top_left, 2901, 2050)
}

test "a rectangle may reach the wall's edge, but not pass it" {
  (face, corner) = (each(Face.all), each(Corner.all))
  expect box(face, corner, 3901, 2350).fits(wall)
  expect not box(face, corner, 3902, 2350).fits(wall)
  expect not box(face, corner, 3901, 2351).fits(wall)
}

test "a note that just touches the margin is included, on each side and at a corner" {
  area = box(:front, :bottom_left, 1000, 300)
  note = each(
    box(:back, :bottom_right, 750, 300),
    box(:back, :bottom_right, 1250, 300),
    box(:back, :bottom_right, 1000, 100),
    box(:back, :bottom_right, 1000, 500),
    box(:back, :bottom_right, 1250, 500),
  )

  expect is_within_margin(note, area, 150, wall)
  expect not is_within_margin(note, area, 149, wall)
}

test "the same numbers from the other room are a different place" {
  (area, note) = (box(:front, :bottom_left, 1000, 300), box(:back, :bottom_left, 1000, 300))
  expect gap(note, area, wall) == 1801
}

test "a pipe that crosses the area is included, though none of its corners is near" {
  pipe = Measurement { ..box(:front, :bottom_left, 1040, 0), width: 15, height: 2400 }
  expect is_within_margin(pipe, box(:front, :bottom_left, 1000, 300), 0, wall)
}
