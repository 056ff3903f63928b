// The fields and the drawing with which someone places a rectangle on a wall.
import editing { Draft }
import ../../share/depths { Depth }
import ../../share/details { WallDetails }
import ../../share/geometry { Corner, Face, Measurement, Rect, WallSize }
import ./layout { LengthField }
import ./ranges { Position }
import ./words

pub fn chosen_face(place: Draft<Measurement>) -> Face { place.face.value() else :front }

fn chosen_corner(place: Draft<Measurement>) -> Corner { place.corner.value() else :bottom_left }

pub view PlaceFields(wall: WallDetails, edit place: Draft<Measurement>) {
  live corner = chosen_corner(@place)

  <div class="pair">
    <label>
      "Standing in"
      <select value={edit @place.face}>
        for face in Face.all key face { <option value={face.name}>{wall.room(face)}</option> }
      </select>
    </label>
    <label>
      "Measuring from"
      <select value={edit @place.corner}>
        for choice in Corner.all key choice { <option value={choice.name}>{choice.label}</option> }
      </select>
    </label>
    <LengthField
      label={if @corner.is_right { "From the right" } else { "From the left" }}
      value={edit @place.across}
    />
    <LengthField
      label={if @corner.is_top { "From the top" } else { "From the floor" }}
      value={edit @place.up_or_down}
    />
    <LengthField label="Width" value={edit @place.width}/>
    <LengthField label="Height" value={edit @place.height}/>
  </div>
  <p class="other-side" role="status">
    if @place.value() is some(measured) {
      behind = measured.face.other()
      if measured.fits(wall.size) {
        "On the {wall.room(behind)} side, that's "
        <Position rect={measured.seen_from(behind, wall.size)}/>"."
      } else {
        <span class="danger">"That doesn't fit on a wall of {words.size(wall.size)}."</span>
      }
    } else {
      "Measure from the corner to the rectangle's nearest edges, or drag on the drawing."
    }
  </p>
}

pub view DepthFields(wall: WallDetails, face: Face, edit depth: Draft<Depth?>) {
  // Clearing both fields leaves the note with no depth.
  fn follow_typing() {
    @depth.switch(not (@depth.start.text().is_blank() and @depth.end.text().is_blank()))
  }

  <div class="pair level">
    <LengthField
      label="Depth starts at"
      is_optional={true}
      value={edit @depth.start}
      on.input={follow_typing()}
    />
    <LengthField
      label="Depth ends at"
      is_optional={true}
      value={edit @depth.end}
      on.input={follow_typing()}
    />
  </div>
  <p class="byline">
    "Give both, measured in from the {wall.room(face)} side, or leave both blank."
  </p>
}

// A press that moves fewer pixels than this is a tap, and draws nothing.
const shortest_drag = 10.0

// Lies over a drawing, and fills in the fields from a rectangle that's dragged out on it.
pub view Sketchpad(size: WallSize, edit place: Draft<Measurement>) {
  var press: Press? = none
  var sketch: Measurement? = none

  // A swipe to scroll looks just like a drag, so a finger mustn't replace what was typed or saved.
  live takes_fingers = is_blank(@place) or (@sketch is some(last) and @place.value() == last)

  fn start(event: PointerEvent) {
    is_allowed = event.button == 0 and (@takes_fingers or not (event.touch or event.pen))

    // A second finger makes it a pinch.
    is_pinch = event.touch and @press is not none
    @press = if is_allowed and not is_pinch { Press { x: event.x, y: event.y } } else { none }
  }

  fn stretch_to(event: PointerEvent) {
    from = @press else return
    if max((event.x - from.x).abs(), (event.y - from.y).abs()) < shortest_drag { return }
    rect = between(
      on_wall(from.x / event.width, from.y / event.height, size),
      on_wall(event.x / event.width, event.y / event.height, size),
      size,
    )

    @sketch = rect.measured_from(chosen_face(@place), chosen_corner(@place), size)
    if @sketch is some(measured) { @place.set(measured) }
  }

  <svg
    class="sketchpad"
    class.takes-fingers={@takes_fingers}
    viewBox="0 0 {size.width} {size.height}"
    role="img"
    aria-label="Drag here to fill in the measurements"
    on.pointerdown={start(event)}
    on.pointermove={stretch_to(event)}
    on.pointerup={@press = none}
    on.pointercancel={@press = none}
  ></svg>
}

fn is_blank(place: Draft<Measurement>) -> Bool {
  typed = [place.across.text(), place.up_or_down.text(), place.width.text(), place.height.text()]
  typed.all(text => text.is_blank())
}

// Where a drag began, in pixels from the drawing's top left corner.
data Press { x: F64, y: F64 }

data Point { x: Int, y: Int }

spec fn Point.is_on(self, size: WallSize) -> Bool {
  0 <= @x <= size.width and 0 <= @y <= size.height
}

// `across` and `down` are fractions of the drawing.
fn on_wall(across: F64, down: F64, size: WallSize) -> Point {
  claim result.is_on(size)

  Point { x: snapped(across, size.width), y: snapped(1.0 - down, size.height) }
}

// A pointer is no tape measure, so this rounds to the centimeter.
fn snapped(fraction: F64, length: Size) -> Int {
  centimeters = (fraction * F64(length) / 10.0).round().to_int_clamped(0, length)
  min(centimeters * 10, length)
}

// A straight line, as for a cable, is given the least thickness. At the wall's edge, that goes
// inward.
fn between(a: Point, b: Point, size: WallSize) -> Rect {
  claim if a.is_on(size) and b.is_on(size) {
    0 <= result.left < result.right <= size.width and 0 <= result.bottom < result.top <= size.height
  }

  (left, bottom) = (min(min(a.x, b.x), size.width - 1), min(min(a.y, b.y), size.height - 1))
  Rect { left, right: max(max(a.x, b.x), left + 1), bottom, top: max(max(a.y, b.y), bottom + 1) }
}
