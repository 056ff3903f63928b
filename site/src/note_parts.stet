// How a note appears in a list.
import ../../share/details { WallDetails }
import ../../share/geometry { Face }
import ../../src/notes { Note }
import ./ranges { NoteDepth, Position }

// Its position is given for someone who is looking at `face`.
pub view NoteSummary(note: Note, wall: WallDetails, face: Face, children: view()) {
  <li class="note">
    <span class="pin kind-{note.details.kind.name}">"{note.number}"</span>
    <div>
      <h3><a href="/notes/{note.id}">{note.details.title}</a></h3>
      <p class="position"><Position rect={note.details.place.seen_from(face, wall.size)}/></p>
      if note.details.depth is not none {
        <p class="depth"><NoteDepth note={note.details} face={face} wall={wall}/></p>
      }
      if not note.details.remarks.is_blank() { <p class="remarks">{note.details.remarks}</p> }
      <p class="byline">
        "{note.details.kind.label} · measured by {note.author} from the {wall.room(note.details.place.face)} side"
      </p>
      children()
    </div>
  </li>
}
