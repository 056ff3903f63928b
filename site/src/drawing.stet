// Draws one face of a wall to scale. The SVG's units are millimeters. Labels are laid over it in
// HTML, so that they stay readable however large the wall is.
import ../../share/details { Kind, WallDetails }
import ../../share/geometry { Face, Margin, Measurement, Rect, WallSize }
import ../../src/notes { Note }

// A note in a drawing.
pub data Mark { key number: Int, kind: Kind, place: Measurement, is_faded: Bool = false }

// Somewhere that's going to be drilled.
pub data Target { area: Measurement, margin: Margin }

pub fn Mark.new(note: Note, is_faded: Bool = false) -> Mark {
  Mark { number: note.number, kind: note.details.kind, place: note.details.place, is_faded }
}

pub fn in_force(notes: [Note]) -> List<Note> { notes.filter(note => note.why_retired is none) }

// The notes that are drawn faintly, behind the one that's being looked at.
pub fn backdrop(notes: [Note]) -> List<Mark> {
  in_force(notes).map(note => Mark(note, is_faded: true))
}

pub view Viewpoint(wall: WallDetails, face: Face) {
  <p class="viewpoint">
    <span>
      "Seen from the "
      <strong>{wall.room(face)}</strong>
      " side, with {wall.room(face.other())} behind"
    </span>
  </p>
}

// The face with its rulers and its notes' numbers. Any children are laid over it.
pub view Drawing(
  wall: WallDetails,
  face: Face,
  marks: List<Mark>,
  targets: List<Target> = [],
  children: view(),
) {
  <div class="sheet">
    <div class="face" style.max-width="{max(4, 56 * wall.size.width / wall.size.height)}vh">
      <Picture wall={wall} face={face} marks={marks} targets={targets}/>
      <Rulers size={wall.size}/>
      for mark in marks if mark.place.fits(wall.size) {
        <Pin mark={mark} face={face} size={wall.size}/>
      }
      children()
    </div>
  </div>
}

// The face with no labels, which also serves as a thumbnail.
pub view Picture(wall: WallDetails, face: Face, marks: List<Mark>, targets: List<Target> = []) {
  live size = wall.size

  // A zoomable frame shrinks to its picture, so this asks for more width than it will be given.
  <svg
    class="picture"
    width="2000"
    viewBox="0 0 {@size.width} {@size.height}"
    role="img"
    aria-label="{wall.name}, from the {wall.room(face)} side"
  >
    <rect class="plaster" width={@size.width} height={@size.height}/>
    for x in ticks(@size.width, @size) key x {
      <line x1={x} x2={x} y1="0" y2={@size.height}/>
    }
    for y in ticks(@size.height, @size) key y {
      <line x1="0" x2={@size.width} y1={@size.height - y} y2={@size.height - y}/>
    }
    for i, target in targets key i {
      area = target.area.seen_from(face, @size)
      <g class="margin"><Shape rect={area.grown_by(target.margin)} size={@size}/></g>
      <g class="area"><Shape rect={area} size={@size}/></g>
    }
    for mark in marks {
      <g class="mark kind-{mark.kind.name}" class.faded={mark.is_faded}>
        <Shape rect={mark.place.seen_from(face, @size)} size={@size}/>
      </g>
    }
  </svg>
}

// SVG measures down from the top, and a Rect up from the floor.
view Shape(rect: Rect, size: WallSize) {
  <rect
    x={rect.left}
    y={size.height - rect.top}
    width={rect.right - rect.left}
    height={rect.top - rect.bottom}
  />
}

view Rulers(size: WallSize) {
  <div aria-hidden="true">
    for x in ticks(size.width, size) key x {
      <span class="tick across" style.left="{percent(x, size.width)}%">{x.with_commas()}</span>
    }
    for y in ticks(size.height, size) key y {
      <span class="tick upward" style.bottom="{percent(y, size.height)}%">{y.with_commas()}</span>
    }
  </div>
}

view Pin(mark: Mark, face: Face, size: WallSize) {
  live point = pin_point(mark.place.seen_from(face, size), mark.number)

  <span
    class="pin kind-{mark.kind.name}"
    class.faded={mark.is_faded}
    style.left="{percent(@point.0, size.width)}%"
    style.bottom="{percent(@point.1, size.height)}%"
    aria-hidden="true"
  >
    "{mark.number}"
  </span>
}

// Pipes often run side by side, so their pins take turns at three places along the longer side.
fn pin_point(rect: Rect, number: Int) -> (Int, Int) {
  (width, height) = (rect.right - rect.left, rect.top - rect.bottom)
  quarters = 1 + number.floor_mod(3)
  if width > height {
    (rect.left + width * quarters / 4, rect.bottom + height / 2)
  } else {
    (rect.left + width / 2, rect.bottom + height * quarters / 4)
  }
}

pub fn percent(part: Int, whole: Int) -> F64 { 100.0 * F64(part) / F64(whole) }

// Where the grid's lines go. They're a round number apart, and few enough to label on a phone.
fn ticks(length: Int, size: WallSize) -> List<Int> {
  longest = max(size.width, size.height)
  step = [100, 250, 500, 1_000, 2_000, 5_000].first_where(it => longest <= it * 8) else 10_000
  List.filled_by(length / step + 1, i => i * step)
}

pub view Legend(has_targets: Bool = false) {
  <p class="legend">
    for kind in Kind.all key kind {
      <span><i class="swatch kind-{kind.name}"></i>{kind.label}</span>
    }
    if has_targets {
      <span><i class="swatch area"></i>"Drilling"</span>
      <span><i class="swatch margin"></i>"Safety margin"</span>
    }
    <span class="end">"Rulers in mm"</span>
  </p>
}
