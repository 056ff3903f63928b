// Where a drawing's pins go, so that they don't cover each other's numbers.
import ../../share/geometry { Rect, WallSize }

// The pin points at (x, y). It stands above that and to the right, unless it's turned.
pub data Spot { x: Int, y: Int, is_turned_left: Bool = false, is_turned_down: Bool = false }

pub data NumberedRect { number: Int, rect: Rect }

// A spot for each note. A pin that overlaps another moves if it can get clear of them all.
pub fn arrange(notes: [NumberedRect], size: WallSize) -> List<Spot> {
  // This is a pin's size on a phone. Pins that are apart there are apart on any larger screen.
  pin_size = max(size.width, size.height) / 9
  var spots = notes.map(note => along(note.rect, usual_twelfth(note)))

  // A pin that has moved stays clear, so this ends. Later pins give way to earlier ones.
  var has_moved = true
  while has_moved {
    has_moved = false
    for at, note in reverse notes {
      if is_clear(spots[at], spots, at, pin_size) { continue }
      clear = choices(note).first_where(it => is_clear(it, spots, at, pin_size)) else continue
      spots[at] = clear
      has_moved = true
    }
  }

  spots
}

// Pipes often run side by side, so their pins take turns at three places along the longer side.
fn usual_twelfth(note: NumberedRect) -> Int { 3 * (1 + note.number.floor_mod(3)) }

fn along(rect: Rect, twelfths: Int) -> Spot {
  (width, height) = (rect.right - rect.left, rect.top - rect.bottom)
  if width > height {
    Spot { x: rect.left + width * twelfths / 12, y: rect.bottom + height / 2 }
  } else {
    Spot { x: rect.left + width / 2, y: rect.bottom + height * twelfths / 12 }
  }
}

// A pin moves as little as it can along its note, and only turns if that isn't enough.
fn choices(note: NumberedRect) -> List<Spot> {
  twelfths = List.filled_by(11, i => i + 1).sorted_by(it => (it - usual_twelfth(note)).abs())
  turns = [(false, false), (true, false), (false, true), (true, true)]
  turns.flat_map(((is_turned_left, is_turned_down)) => {
    twelfths.map(it => Spot { ..along(note.rect, it), is_turned_left, is_turned_down })
  })
}

// Whether the pin at position `own` would overlap none of the others there.
fn is_clear(spot: Spot, spots: [Spot], own: Int, pin_size: Int) -> Bool {
  (left, bottom) = spot.corner(pin_size)
  for at, other in spots {
    (x, y) = other.corner(pin_size)
    if (x - left).abs() < pin_size and (y - bottom).abs() < pin_size and at != own { return false }
  }

  true
}

// The pin's bottom left corner.
fn Spot.corner(self, pin_size: Int) -> (Int, Int) {
  (
    if @is_turned_left { @x - pin_size } else { @x },
    if @is_turned_down { @y - pin_size } else { @y },
  )
}
