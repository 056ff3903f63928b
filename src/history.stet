// What a note used to say, and what a closed job's workers acknowledged. A note's history is its
// lines in the log, which keep each version.
import server/backend { User }
import ../share/details { NoteDetails, WallDetails }
import ./access
import ./account
import ./state { Acknowledgement, Entry, Job, Sighting, Stamp, State, Subject, Version, Wall }

// ## A note's history

// Retiring a note, or bringing it back, leaves it saying the same `as_before`.
pub type Said = version(Version) | not_kept | as_before

pub data Event { key id: Text, at: Moment, person: Text, deed: Text, said: Said }

pub fn version(details: NoteDetails, wall: WallDetails) -> Version {
  Version { details, room: wall.room(details.place.face) }
}

// Newest first.
export query of_note(user: User, db: State, id: Text) -> List<Event> {
  claim succeeds == (db.notes.row(id) is some(saved) and db.walls.row(saved.wall_id) is not none)
  claim if succeeds {
    every line_id: Text {
      if db.log.row(line_id)?.subject == Subject.note(id) {
        any event in result { event.id == line_id }
      }
    }
  }

  claim if succeeds {
    every event in result {
      db.log.row(event.id) is some(entry)
        and entry.subject == :note(id)
        and event.at == entry.at
        and event.deed == entry.deed
        and if entry.saved is some(kept) { event.said == :version(kept) }
    }
  }

  note = access.note(db, user, id, :read)
  wall = access.wall(db, user, note.wall_id)
  lines = access.lines_about(db, user, id)

  // An earlier release kept only a note's latest version. That's still what the note says, or else
  // it's what the first change since then replaced.
  last_early = lines.last_where(((_, entry)) => entry.saved is none and saves_version(entry))?.0
  inherited = lines.first_where(((_, entry)) => entry.replaced is not none)?.1.replaced
    else version(note.details, wall.details)

  lines.reversed().map(((line_id, entry)) => Event {
    id: line_id,
    at: entry.at,
    person: account.name_of(db, entry.person_id),
    deed: entry.deed,
    said: if entry.saved is some(kept) {
      :version(kept)
    } else if last_early == line_id {
      :version(inherited)
    } else if saves_version(entry) {
      :not_kept
    } else {
      :as_before
    },
  })
}

// Only its wording tells what an earlier release's line did.
fn saves_version(entry: Entry) -> Bool {
  entry.saved is not none
    or entry.deed.starts_with("recorded ")
    or entry.deed.starts_with("changed ")
}

// ## A closed job's record

// What has become of a note since it was acknowledged.
pub type Fate = untouched | changed | retired | changed_and_retired | brought_back

// An acknowledgement, and what has happened since.
pub data Receipt {
  stamp: Stamp,
  title: Text,
  worker: Text,  // Whoever had the job then.
  at: Moment,
  shown: Frozen<Sighting>?,
  fate: Fate,
  is_job_revised: Bool,
  is_wall_revised: Bool,
}

pub fn receipts(
  db: State,
  user: User,
  wall: Wall,
  job: Job,
  listed: [Acknowledgement],
) -> List<Receipt> {
  claim are_receipts_for(result, listed, db)

  listed.map(given => Receipt {
    stamp: given.stamp,
    title: given.title,
    worker: account.name_of(db, job.worker_in(given.stamp.turn)),
    at: given.at,
    shown: given.shown,
    fate: fate(db, user, given.stamp),
    is_job_revised: job.revision != given.stamp.job_revision,
    is_wall_revised: wall.revision != given.stamp.wall_revision,
  })
}

// Whether the page is sent each acknowledgement as it's saved, and told if its note has moved on.
pub spec fn are_receipts_for(sent: [Receipt], saved: [Acknowledgement], db: State) -> Bool {
  sent.size == saved.size and every i in 0..sent.size {
    sent[i].stamp == saved[i].stamp
      and sent[i].title == saved[i].title
      and sent[i].at == saved[i].at
      and sent[i].shown == saved[i].shown
      and fate_is_true(sent[i].fate, saved[i].stamp, db)
  }
}

spec fn fate_is_true(sent: Fate, stamp: Stamp, db: State) -> Bool {
  note = db.notes.row(stamp.note_id) else return false
  is_revised = note.revision > stamp.note_revision
  (sent is not :untouched) == is_revised
    and (sent is :retired | :changed_and_retired) == (is_revised and note.why_retired is not none)
}

fn fate(db: State, user: User, stamp: Stamp) -> Fate {
  claim fate_is_true(result, stamp, db)

  note = db.notes.get(stamp.note_id) else panic("a note is never deleted")
  if note.revision <= stamp.note_revision { return :untouched }
  lines_since = note.revision - stamp.note_revision
  is_changed = access.any_recent_line(db, user, stamp.note_id, lines_since, saves_version)
  fate_of_revised(is_changed, is_retired: note.why_retired is not none)
}

table fate_of_revised(is_changed: Bool, is_retired: Bool) -> Fate {
  true  | true  => :changed_and_retired
  true  | false => :changed
  false | true  => :retired
  false | false => :brought_back
}
