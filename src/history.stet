// What a note used to say. Its history is its lines in the log, which keep each version.
import server/backend { User }
import ../share/details { NoteDetails, WallDetails }
import ./access
import ./account
import ./state { Entry, State, Subject, Version }

// Retiring a note, or bringing it back, leaves it saying the same `as_before`.
pub type Said = version(Version) | not_kept | as_before

pub data Event { key id: Text, at: Moment, person: Text, deed: Text, said: Said }

pub fn version(details: NoteDetails, wall: WallDetails) -> Version {
  Version { details, room: wall.room(details.place.face) }
}

// Newest first.
export query of_note(user: User, db: State, id: Text) -> List<Event> {
  claim succeeds == (db.notes.row(id) is some(saved) and db.walls.row(saved.wall_id) is not none)
  claim if succeeds {
    every line_id: Text {
      if db.log.row(line_id)?.subject == Subject.note(id) {
        any event in result { event.id == line_id }
      }
    }
  }

  claim if succeeds {
    every event in result {
      db.log.row(event.id) is some(entry)
        and entry.subject == :note(id)
        and event.at == entry.at
        and event.deed == entry.deed
        and if entry.saved is some(kept) { event.said == :version(kept) }
    }
  }

  note = access.note(db, user, id, :read)
  wall = access.wall(db, user, note.wall_id)
  lines = access.lines_about(db, user, id)

  // An earlier release kept only a note's latest version. That's still what the note says, or else
  // it's what the first change since then replaced.
  last_early = lines.last_where(((_, entry)) => entry.saved is none and saves_version(entry))?.0
  inherited = lines.first_where(((_, entry)) => entry.replaced is not none)?.1.replaced
    else version(note.details, wall.details)

  lines.reversed().map(((line_id, entry)) => Event {
    id: line_id,
    at: entry.at,
    person: account.name_of(db, entry.person_id),
    deed: entry.deed,
    said: if entry.saved is some(kept) {
      :version(kept)
    } else if last_early == line_id {
      :version(inherited)
    } else if saves_version(entry) {
      :not_kept
    } else {
      :as_before
    },
  })
}

// Only its wording tells what an earlier release's line did.
fn saves_version(entry: Entry) -> Bool {
  entry.saved is not none
    or entry.deed.starts_with("recorded ")
    or entry.deed.starts_with("changed ")
}
