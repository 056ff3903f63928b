// Draws one face of a wall to scale. The SVG's units are millimeters. Labels are laid over it in
// HTML, so that they stay readable however large the wall is.
import ../../share/details { Kind, WallDetails }
import ../../share/geometry { Face, Margin, Measurement, Rect, WallSize }
import ../../src/notes { Note }
import ./pins { NumberedRect, Spot }

// A note in a drawing.
pub data Mark { key number: Int, kind: Kind, place: Measurement, is_faded: Bool = false }

// Somewhere that's going to be drilled.
pub data Target { area: Measurement, margin: Margin }

pub fn Mark.new(note: Note, is_faded: Bool = false) -> Mark {
  Mark { number: note.number, kind: note.details.kind, place: note.details.place, is_faded }
}

pub fn in_force(notes: [Note]) -> List<Note> { notes.filter(note => note.why_retired is none) }

// The notes that are drawn faintly, behind the one that's being looked at.
pub fn backdrop(notes: [Note]) -> List<Mark> {
  in_force(notes).map(note => Mark(note, is_faded: true))
}

pub view Viewpoint(wall: WallDetails, face: Face) {
  <p class="viewpoint">
    <span>
      "Seen from the "
      <strong>{wall.room(face)}</strong>
      " side, with {wall.room(face.other())} behind"
    </span>
  </p>
}

// The face with its rulers and its notes' numbers. Any children are laid over it.
pub view Drawing(
  wall: WallDetails,
  face: Face,
  marks: List<Mark>,
  targets: List<Target> = [],
  children: view(),
) {
  live pinned = with_spots(marks, face, wall.size)

  <div class="sheet">
    <div class="face" style.max-width="{max(4, 56 * wall.size.width / wall.size.height)}vh">
      <Picture wall={wall} face={face} marks={marks} targets={targets}/>
      <Rulers size={wall.size}/>
      for (mark, spot) in @pinned key mark.number {
        <Pin mark={mark} spot={spot} size={wall.size}/>
      }
      children()
    </div>
  </div>
}

// The face with no labels, which also serves as a thumbnail.
pub view Picture(wall: WallDetails, face: Face, marks: List<Mark>, targets: List<Target> = []) {
  live size = wall.size

  // A zoomable frame shrinks to its picture, so this asks for more width than it will be given.
  <svg
    class="picture"
    width="2000"
    viewBox="0 0 {@size.width} {@size.height}"
    role="img"
    aria-label="{wall.name}, from the {wall.room(face)} side"
  >
    <rect class="plaster" width={@size.width} height={@size.height}/>
    for x in ticks(@size.width, @size) key x {
      <line x1={x} x2={x} y1="0" y2={@size.height}/>
    }
    for y in ticks(@size.height, @size) key y {
      <line x1="0" x2={@size.width} y1={@size.height - y} y2={@size.height - y}/>
    }
    for i, target in targets key i {
      area = target.area.seen_from(face, @size)
      <g class="margin"><Shape rect={area.grown_by(target.margin)} size={@size}/></g>
      <g class="area"><Shape rect={area} size={@size}/></g>
    }
    for mark in marks {
      <g class="mark kind-{mark.kind.name}" class.faded={mark.is_faded}>
        <Shape rect={mark.place.seen_from(face, @size)} size={@size}/>
      </g>
    }
  </svg>
}

// SVG measures down from the top, and a Rect up from the floor.
view Shape(rect: Rect, size: WallSize) {
  <rect
    x={rect.left}
    y={size.height - rect.top}
    width={rect.right - rect.left}
    height={rect.top - rect.bottom}
  />
}

view Rulers(size: WallSize) {
  <div aria-hidden="true">
    for x in ticks(size.width, size) key x {
      <span class="tick across" style.left="{percent(x, size.width)}%">{x.with_commas()}</span>
    }
    for y in ticks(size.height, size) key y {
      <span class="tick upward" style.bottom="{percent(y, size.height)}%">{y.with_commas()}</span>
    }
  </div>
}

view Pin(mark: Mark, spot: Spot, size: WallSize) {
  <span
    class="pin kind-{mark.kind.name}"
    class.faded={mark.is_faded}
    class.turned-left={spot.is_turned_left}
    class.turned-down={spot.is_turned_down}
    style.left="{percent(spot.x, size.width)}%"
    style.bottom="{percent(spot.y, size.height)}%"
    aria-hidden="true"
  >
    "{mark.number}"
  </span>
}

// The marks that lie on the wall, each with the spot for its pin.
fn with_spots(marks: [Mark], face: Face, size: WallSize) -> List<(Mark, Spot)> {
  pinned = marks.filter(mark => mark.place.fits(size))
  spots = pins.arrange(
    pinned.map(mark => NumberedRect {
      number: mark.number,
      rect: mark.place.seen_from(face, size),
    }),
    size,
  )
  List.filled_by(pinned.size, i => (pinned[i], spots[i]))
}

pub fn percent(part: Int, whole: Int) -> F64 { 100.0 * F64(part) / F64(whole) }

// Where the grid's lines go. They're a round number apart, and few enough to label on a phone.
fn ticks(length: Int, size: WallSize) -> List<Int> {
  longest = max(size.width, size.height)
  step = [100, 250, 500, 1_000, 2_000, 5_000].first_where(it => longest <= it * 8) else 10_000
  List.filled_by(length / step + 1, i => i * step)
}

pub view Legend(has_targets: Bool = false) {
  <p class="legend">
    for kind in Kind.all key kind {
      <span><i class="swatch kind-{kind.name}"></i>{kind.label}</span>
    }
    if has_targets {
      <span><i class="swatch area"></i>"Drilling"</span>
      <span><i class="swatch margin"></i>"Safety margin"</span>
    }
    <span class="end">"Rulers in mm"</span>
  </p>
}
