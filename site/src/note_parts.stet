// How a note appears in a list.
import ../../share/details { WallDetails }
import ../../share/geometry { Face }
import ../../src/notes { Note }
import ./words

// Its position is given for someone who is looking at `face`.
pub view NoteSummary(note: Note, wall: WallDetails, face: Face, children: view()) {
  <li class="note">
    <span class="pin kind-{note.details.kind.name}">"{note.number}"</span>
    <div>
      <h3><a href="/notes/{note.id}">{note.details.title}</a></h3>
      <p class="position">{words.position(note.details.place, face, wall.size)}</p>
      if words.depth(note.details, face, wall) is some(depth) { <p class="depth">{depth}</p> }
      if not note.details.remarks.is_blank() { <p class="remarks">{note.details.remarks}</p> }
      <p class="byline">
        "{note.details.kind.label} · measured by {note.author} from the {wall.room(note.details.place.face)} side"
      </p>
      children()
    </div>
  </li>
}
