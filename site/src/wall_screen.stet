// One wall, from either side, with all that's pinned to it.
import icons { Icon }
import extra/zoomable { Zoomable }
import ../../share/details { WallDetails }
import ../../share/geometry { Face }
import ../../src/account
import ../../src/jobs
import ../../src/notes { Note }
import ../../src/walls
import ./drawing { Drawing, Legend, Mark }
import ./job_parts { JobList }
import ./layout { Shell }
import ./note_parts { NoteSummary }
import ./words

view WallScreen(id: Text, edit side: Face = :front) at "/walls/{id}" in Shell {
  live found = await Server.walls.one(id)
  live all_notes = await Server.notes.on_wall(id)
  live open_jobs = await Server.jobs.open_on_wall(id)
  live is_owner = await Server.account.is_owner()
  live wall = @found.details
  live current = drawing.in_force(@all_notes)

  <title>{@wall.name}</title>
  <header>
    <hgroup>
      <h1>{@wall.name}</h1>
      <p>
        {words.size(@wall.size)}
        if not @wall.construction.is_blank() { " · {@wall.construction}" }
      </p>
    </hgroup>
    <div class="row">
      if @is_owner { <a class="button ghost" href="/walls/{id}/edit">"Change"</a> }
      <a class="button" href="/walls/{id}/notes/new?side={@side.name}">
        <Icon name={icons.map_pin}/>"Record a note"
      </a>
      <a class="button primary" href="/walls/{id}/jobs/new?side={@side.name}">
        <Icon name={icons.drill}/>"Plan to drill"
      </a>
    </div>
  </header>
  <div class="workbench">
    <div class="board">
      <SidePicker wall={@wall} side={edit @side}/>
      <Zoomable label="Drawing">
        <Drawing
          wall={@wall}
          face={@side}
          marks={@current.map(note => Mark(note))}
          targets={@open_jobs.map(job_parts.target)}
        />
      </Zoomable>
      <Legend has_targets={not @open_jobs.is_empty()}/>
    </div>
    <div class="stack">
      if not @open_jobs.is_empty() {
        <h2>"Planned drilling"</h2>
        <JobList listed={@open_jobs}/>
      }
      <h2>"In this wall"</h2>
      if @current.is_empty() {
        <p class="empty">"Nothing is recorded here. That doesn't mean that the wall is empty."</p>
      }
      <ul class="notes">
        for note in @current { <NoteSummary note={note} wall={@wall} face={@side}/> }
      </ul>
      <RetiredNotes retired={@all_notes.filter(note => note.why_retired is not none)}/>
    </div>
  </div>
}

view SidePicker(wall: WallDetails, edit side: Face) {
  <div class="viewpoint">
    "Seen from"
    <div class="segmented" role="group" aria-label="Seen from">
      for face in Face.all key face {
        <button aria-pressed={@side == face} on.click={@side = face}>{wall.room(face)}</button>
      }
    </div>
  </div>
}

view RetiredNotes(retired: List<Note>) {
  if not retired.is_empty() {
    <details>
      <summary>{retired.size.with_noun("retired note", "retired notes")}</summary>
      <ul class="list retired">
        for note in retired {
          <li>
            <div>
              <a href="/notes/{note.id}">{note.details.title}</a>
              <small>{note.why_retired else ""}</small>
            </div>
          </li>
        }
      </ul>
    </details>
  }
}
