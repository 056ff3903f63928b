// Draws a cut through the wall to scale, with the worker's room on the left. The hole and each note
// have a lane of their own.
import ../../share/depths { Span }
import ../../share/geometry { Thickness }
import ../../src/briefing { Briefing }
import ./drawing { percent }
import ./ranges { Range }
import ./words

pub view Section(briefing: Briefing, thickness: Thickness) {
  live wall = briefing.job.wall
  live face = briefing.job.plan.area.face
  live hole = briefing.job.plan.hole

  // The part of the hole that's in the wall.
  live bore = @hole.map(deepest => Span { start: 0, end: min(deepest, thickness) })

  <figure class="section">
    <figcaption>"Section through the wall, {words.mm(thickness)} thick"</figcaption>
    <div class="cut">
      <div class="room">{@wall.room(@face)}</div>
      <div class="core">
        if @bore is some(bore) {
          <div class="swept area" style.width="{percent(bore.end, thickness)}%"></div>
        }
        <div class="lane area">
          <p>
            match @hole {
              some(deepest) if deepest >= thickness => "Hole, {words.mm(deepest)}, right through"
              some(deepest) => "Hole, {words.mm(deepest)}"
              none => "Hole, depth unknown"
            }
          </p>
          <Bar span={@bore} thickness={thickness}/>
        </div>
        for hazard in briefing.hazards key hazard.note.id {
          note = hazard.note
          depth = hazard.sounding.depth
          <div class="lane kind-{note.details.kind.name}">
            <p>
              "{note.number}. {note.details.title}, "
              if depth is some(span) {
                <Range start={span.start} end={span.end}/>
              } else {
                "depth unknown"
              }
            </p>
            <Bar span={depth} thickness={thickness}/>
          </div>
        }
      </div>
      <div class="room">{@wall.room(@face.other())}</div>
    </div>
  </figure>
}

// What has no depth could be anywhere, so it's outlined right across the wall.
view Bar(span: Span?, thickness: Thickness) {
  live drawn = span else Span { start: 0, end: thickness }

  <div
    class="bar"
    class.unknown={span is none}
    style.margin-left="{percent(@drawn.start, thickness)}%"
    style.width="{percent(@drawn.end - @drawn.start, thickness)}%"
  ></div>
}
