// One note in full.
import calls
import locale
import ../../share/details { WallDetails }
import ../../share/geometry { Face }
import ../../share/names { is_same_name }
import ../../src/history { Event }
import ../../src/notes { Note }
import ./drawing { Drawing, Legend, Mark, Viewpoint }
import ./layout { Field, Shell }
import ./ranges { DepthFrom, NoteDepth, Position }
import ./words

view NoteScreen(id: Text) at "/notes/{id}" in Shell {
  live found = await Server.notes.in_context(id)
  live events = await Server.history.of_note(id)
  live note = @found.note
  live wall = @found.wall
  live place = @note.details.place

  <title>{@note.details.title}</title>
  <header>
    <hgroup>
      <h1>{@note.details.title}</h1>
      <p>
        "{@note.details.kind.label} in "
        <a href="/walls/{@note.wall_id}?side={@place.face.name}">{@wall.name}</a>
      </p>
    </hgroup>
    if @note.may_change { <a class="button" href="/notes/{id}/edit">"Change"</a> }
  </header>
  if @note.why_retired is some(reason) {
    <p class="alert warning">"Retired, so it's in no briefing: {reason}"</p>
  }
  <div class="workbench">
    <div class="board">
      <Viewpoint wall={@wall} face={@place.face}/>
      <Drawing
        wall={@wall}
        face={@place.face}
        marks={drawing.backdrop(@found.others) + [Mark(@note)]}
      />
      <Legend/>
    </div>
    <div class="stack">
      <dl class="facts">
        if not @note.details.remarks.is_blank() {
          <dt>"Good to know"</dt>
          <dd class="remarks">{@note.details.remarks}</dd>
        }
        for face in Face.all key face {
          <dt>"On the {@wall.room(face)} side"</dt>
          <dd class="position"><Position rect={@place.seen_from(face, @wall.size)}/></dd>
          if @note.details.depth is not none {
            <dd class="depth"><NoteDepth note={@note.details} face={face} wall={@wall}/></dd>
          }
        }
        <dt>"As measured"</dt>
        <dd>{words.as_measured(@place, @wall.room(@place.face))}</dd>
        <dt>"Recorded"</dt>
        <dd>"{locale.date_time(@note.recorded_at)}, by {@note.author}"</dd>
      </dl>
      if @note.may_retire { <Retirement note={@note}/> }
    </div>
  </div>
  <section>
    <h2>"History"</h2>
    <ol class="list history">
      for past in @events { <HistoryEntry past={past} wall={@wall}/> }
    </ol>
  </section>
}

view HistoryEntry(past: Event, wall: WallDetails) {
  <li>
    <div>
      <p class="deed"><strong>"{past.person} "</strong>{past.deed}</p>
      <small>{locale.date_time(past.at)}</small>
      if past.said is :version(version) {
        said = version.details
        room_today = wall.room(said.place.face)
        <div class="version">
          <p>"{said.kind.label}: {said.title}"</p>
          <p>
            "{words.mm(said.place.width)} wide and {words.mm(said.place.height)} high, "
            {words.as_measured(said.place, version.room)}
            if not is_same_name(version.room, room_today) { " (now the {room_today} side)" }
          </p>
          if said.depth is some(depth) {
            <p class="depth">
              <DepthFrom start={depth.start} end={depth.end} room={version.room}/>
            </p>
          }
          if not said.remarks.is_blank() { <p class="remarks">{said.remarks}</p> }
        </div>
      } else if past.said is :not_kept {
        <div class="version"><p class="muted">"This earlier version wasn't kept."</p></div>
      }
    </div>
  </li>
}

view Retirement(note: Note) {
  live decision = calls.deciding_on(note.revision)

  if note.why_retired is none {
    <details>
      <summary>"Is it no longer there?"</summary>
      <form on.submit={await Server.notes.retire(note.id, @decision.seen, form)}>
        <p class="byline">"Nobody is warned of a retired note, though it stays in the record."</p>
        <Field label="What happened to it?" name="reason" placeholder="Taken out" required/>
        <footer><button class="danger">"Retire this note"</button></footer>
      </form>
    </details>
  } else {
    <button on.click={await Server.notes.restore(note.id, @decision.seen)}>"Bring it back"</button>
  }
}
