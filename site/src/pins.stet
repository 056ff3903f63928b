// Where a drawing's pins go, so that they seldom cover each other's numbers.
import ../../share/geometry { Rect, WallSize }

// The pin points at (x, y). It stands above that and to the right, unless it's turned.
pub data Spot { x: Int, y: Int, is_turned_left: Bool = false, is_turned_down: Bool = false }

pub data NumberedRect { number: Int, rect: Rect }

// A spot for each note. A pin that overlaps another moves if it can get clear of them all.
pub fn arrange(notes: [NumberedRect], size: WallSize) -> List<Spot> {
  // This is a pin's size on a phone. Pins that are apart there are apart on any larger screen.
  var board = Board { pin_size: max(size.width, size.height) / 9 }
  var spots = notes.map(note => along(note.rect, usual_twelfth(note)))
  for at, spot in spots { board.add(at, spot) }

  // A pin that has moved stays clear, so this ends. Later pins give way to earlier ones.
  var has_moved = true
  while has_moved {
    has_moved = false
    for at, note in reverse notes {
      if board.is_clear(at, spots[at]) { continue }
      clear = choices(note).first_where(it => board.is_clear(at, it)) else continue
      board.remove(at, spots[at])
      board.add(at, clear)
      spots[at] = clear
      has_moved = true
    }
  }

  spots
}

// Pipes often run side by side, so their pins take turns at three places along the longer side.
fn usual_twelfth(note: NumberedRect) -> Int { 3 * (1 + note.number.floor_mod(3)) }

fn along(rect: Rect, twelfths: Int) -> Spot {
  (width, height) = (rect.right - rect.left, rect.top - rect.bottom)
  if width > height {
    Spot { x: rect.left + width * twelfths / 12, y: rect.bottom + height / 2 }
  } else {
    Spot { x: rect.left + width / 2, y: rect.bottom + height * twelfths / 12 }
  }
}

// A pin moves as little as it can along its note, and only turns if that isn't enough.
fn choices(note: NumberedRect) -> List<Spot> {
  twelfths = List.filled_by(11, i => i + 1).sorted_by(it => (it - usual_twelfth(note)).abs())
  turns = [(false, false), (true, false), (false, true), (true, true)]
  turns.flat_map(((is_turned_left, is_turned_down)) => {
    twelfths.map(it => Spot { ..along(note.rect, it), is_turned_left, is_turned_down })
  })
}

// A pin's bottom left corner. `at` is its note's position in the list.
data Corner { at: Int, x: Int, y: Int }

// The corners are filed by squares of a pin's size, so a pin is only compared with its neighbors.
type Board { pin_size: Int, squares: Map<(Int, Int), List<Corner>> = Map() }

fn Board.corner(self, at: Int, spot: Spot) -> Corner {
  Corner {
    at,
    x: if spot.is_turned_left { spot.x - @pin_size } else { spot.x },
    y: if spot.is_turned_down { spot.y - @pin_size } else { spot.y },
  }
}

fn Board.square(self, corner: Corner) -> (Int, Int) {
  (corner.x.floor_div(@pin_size), corner.y.floor_div(@pin_size))
}

fn Board.add(edit self, at: Int, spot: Spot) {
  corner = @corner(at, spot)
  @squares.get_or_insert(@square(corner), []).push(corner)
}

fn Board.remove(edit self, at: Int, spot: Spot) {
  @squares.get_or_insert(@square(@corner(at, spot)), []).retain(other => other.at != at)
}

// Whether that pin would overlap none of the others there.
fn Board.is_clear(self, at: Int, spot: Spot) -> Bool {
  own = @corner(at, spot)
  (column, row) = @square(own)
  for right in [0, -1, 1] {
    for up in [0, -1, 1] {
      others = @squares.get((column + right, row + up)) else continue
      for other in others {
        distance = max((other.x - own.x).abs(), (other.y - own.y).abs())
        if distance < @pin_size and other.at != at { return false }
      }
    }
  }

  true
}
