const wall = WallSize { width: 4000, height: 2400 }

// These all start within a pin's width of each other.
type Inset = Int where 0 <= it <= 400
type Length = Int where 1 <= it <= 1000
data Sample { number: u8, across: Inset, up: Inset, width: Length, height: Length }

fn Sample.note(self) -> NumberedRect {
  NumberedRect {
    number: @number,
    rect: Rect { left: @across, right: @across + @width, bottom: @up, top: @up + @height },
  }
}

// On a screen that's 390 pixels wide, a pin covers 370 mm of this wall.
fn covered(spot: Spot) -> Rect {
  left = spot.x - (if spot.is_turned_left { 370 } else { 0 })
  bottom = spot.y - (if spot.is_turned_down { 370 } else { 0 })
  Rect { left, right: left + 370, bottom, top: bottom + 370 }
}

fn are_all_apart(notes: [NumberedRect]) -> Bool {
  pins = arrange(notes, wall).map(covered)
  pins.all(
    a => 1 == pins.count(
      b => a.left < b.right and b.left < a.right and a.bottom < b.top and b.bottom < a.top
    )
  )
}

test "each pin points at its own note, however crowded the wall is" (samples: List<Sample>) {
  notes = samples.map(it => it.note())
  spots = arrange(notes, wall)
  expect spots.size == notes.size
  for at, note in notes {
    expect note.rect.left <= spots[at].x <= note.rect.right
    expect note.rect.bottom <= spots[at].y <= note.rect.top
  }
}

test "two pins never overlap" (a: Sample, b: Sample) {
  expect are_all_apart([a.note(), b.note()])
  expect are_all_apart([a, b].map(it => Sample { ..it, width: 1, height: 1 }.note()))
}

fn side_by_side(count: Size, spacing: Int, width: Int, height: Int) -> List<NumberedRect> {
  List.filled_by(count, i => NumberedRect {
    number: i + 1,
    rect: Rect {
      left: 1000 + i * spacing,
      right: 1000 + i * spacing + width,
      bottom: 0,
      top: height,
    },
  })
}

test "there's room for the pins of six pipes, a row of sockets, or four notes in one place" {
  expect are_all_apart(side_by_side(6, 50, 22, 2400))
  expect are_all_apart(side_by_side(4, 100, 86, 86))
  expect are_all_apart(side_by_side(4, 0, 1, 1))
}

test "pins that are already apart stay where they were" {
  expect arrange(side_by_side(3, 50, 22, 2400), wall)
    == [Spot { x: 1011, y: 1200 }, Spot { x: 1061, y: 1800 }, Spot { x: 1111, y: 600 }]
}
