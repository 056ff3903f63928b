// Notes about what's in a wall.
import calls { Edit, Seen }
import server/backend { Tx, User }
import ../share/details { Name, NoteDetails, WallDetails }
import ../share/depths { Depth }
import ../share/geometry { WallSize }
import ./access
import ./account
import ./history
import ./log
import ./readiness { gap_to }
import ./state { State }
import ./walls

pub data Note {
  key id: Text,
  wall_id: Text,
  number: Int,
  revision: Int,
  details: NoteDetails,
  author: Text,
  recorded_at: Moment,
  why_retired: Name?,
  may_change: Bool,
  may_retire: Bool,
}

// Whether the page is sent the note as it's saved.
pub spec fn Note.is_copy_of(self, saved: state.Note) -> Bool {
  @wall_id == saved.wall_id
    and @number == saved.number
    and @revision == saved.revision
    and @details == saved.details
    and @recorded_at == saved.recorded_at
    and @why_retired == saved.why_retired
}

pub fn shown(db: State, user: User, id: Str, saved: state.Note) -> Note {
  claim result.id == id and result.is_copy_of(saved)

  Note {
    id,
    wall_id: saved.wall_id,
    number: saved.number,
    revision: saved.revision,
    details: saved.details,
    author: account.name_of(db, saved.author_id),
    recorded_at: saved.recorded_at,
    why_retired: saved.why_retired,
    may_change: access.note_refusal(user, saved, :change) is none,
    may_retire: access.note_refusal(user, saved, :retire) is none,
  }
}

// All of a wall's notes, including the retired ones, oldest first.
export query on_wall(user: User, db: State, wall_id: Text) -> List<Note> {
  claim succeeds and every note in result {
    note.wall_id == wall_id and db.notes.row(note.id) is some(saved) and note.is_copy_of(saved)
  }

  claim succeeds and every id: Text {
    if db.notes.row(id)?.wall_id == wall_id {
      any note in result { note.id == id }
    }
  }

  access.notes_on(db, user, wall_id).map(((id, saved)) => shown(db, user, id, saved))
}

// The wall's notes in force that are outside the job's margin, oldest first.
pub fn further_off(
  db: State,
  user: User,
  job_id: Str,
  wall: state.Wall,
  job: state.Job,
) -> List<Note> {
  proved require db.jobs.row(job_id) == job and db.walls.row(job.wall_id) == wall
  claim are_just_those(result, db, job_id, is_within: false)

  outside = access.notes_on(db, user, job.wall_id)
    .filter(((_, note)) => note.why_retired is none and not readiness.is_nearby(wall, job, note))
  outside.map(((id, note)) => shown(db, user, id, note))
}

// Whether these are all the notes in force on that side of the job's margin, as saved, and no
// other.
pub spec fn are_just_those(listed: [Note], db: State, job_id: Str, is_within: Bool) -> Bool {
  job = db.jobs.row(job_id) else return false
  every note in listed {
    gap_to(db, job_id, note.id) is some(gap)
      and (gap <= job.plan.margin) == is_within
      and db.notes.row(note.id) is some(saved)
      and note.is_copy_of(saved)
  }
    and every id: Text {
      if gap_to(db, job_id, id) is some(gap) and (gap <= job.plan.margin) == is_within {
        any note in listed { note.id == id }
      }
    }
}

pub data NoteInContext { note: Note, wall: WallDetails, others: List<Note> }

export query in_context(user: User, db: State, id: Text) -> NoteInContext {
  saved = access.note(db, user, id, :read)
  NoteInContext {
    note: shown(db, user, id, saved),
    wall: access.wall(db, user, saved.wall_id).details,
    others: on_wall(user, db, saved.wall_id).filter(other => other.id != id),
  }
}

export mutation add(
  user: User,
  edit db: State,
  edit tx: Tx,
  wall_id: Text,
  details: NoteDetails,
) -> Text {
  claim succeeds == (db.walls.row(wall_id) is some(wall) and details.fits(wall.details.size))
  claim if succeeds {
    db.notes.row(result) is some(saved)
      and saved.wall_id == wall_id
      and saved.details == details
      and saved.why_retired is none
  }

  // It ends the briefing of each job that it's near, whoever records it. `State.rules` sees to it
  // that a job's acknowledgements are all of notes that exist.
  claim every job: state.Job {
    if succeeds
        and job.wall_id == wall_id
        and db.walls.row(wall_id) is some(wall)
        and geometry.gap(details.place, job.plan.area, wall.details.size) <= job.plan.margin
        and every given in job.acknowledgements {
          (old db).notes.row(given.stamp.note_id) is not none
        } {
      not readiness.is_briefed(db, wall, job)
    }
  }

  wall = access.wall(db, user, wall_id).details
  check_fits(details, wall.size)
  id = tx.new_id()
  number = next_number(db, user, wall_id)
  db.notes.insert(id, state.Note {
    wall_id,
    number,
    author_id: user.id,
    recorded_at: tx.now,
    details,
  })

  version = history.version(details, wall)
  log.write(edit db, edit tx, wall_id, :note(id), "recorded “{details.title}”", saved: version)
  id
}

fn next_number(db: State, user: User, wall_id: Str) -> Int {
  claim every id: Text {
    if db.notes.row(id) is some(note) and note.wall_id == wall_id { note.number < result }
  }

  (access.notes_on(db, user, wall_id).map(((_, note)) => note.number).max() else 0) + 1
}

export mutation change(
  user: User,
  edit db: State,
  edit tx: Tx,
  id: Text,
  details: Edit<NoteDetails>,
) -> NoteDetails {
  claim if succeeds { db.notes.row(id)?.details == result }
  claim if succeeds {
    (old db).notes.row(id) is some(previous) and result == details.over(previous.details)
  }

  saved = access.note(db, user, id, :change)
  changed = details.over(saved.details)

  // Workers have to acknowledge each new revision, so saving the form as it was mustn't make one.
  if changed != saved.details {
    wall = access.wall(db, user, saved.wall_id).details

    // A retired note may keep a depth that no longer fits, but isn't given one.
    if changed.depth != saved.details.depth { check_depth(changed.depth, wall.size) }
    revise(edit db, user, id, state.Note { ..saved, details: changed })
    log.write(
      edit db,
      edit tx,
      saved.wall_id,
      :note(id),
      "changed the note “{changed.title}”",
      saved: history.version(changed, wall),
      replaced: history.version(saved.details, wall),
    )
  }

  changed
}

// For a pipe that has been taken out, or a note that was a mistake.
export mutation retire(
  user: User,
  edit db: State,
  edit tx: Tx,
  id: Text,
  revision: Seen<Int>,
  reason: Name,
) {
  saved = access.note(db, user, id, :retire)
  revision.check_unchanged(saved.revision)
  if saved.why_retired is not none { fail calls.invalid("That note has already been retired.") }
  revise(edit db, user, id, state.Note { ..saved, why_retired: reason })
  deed = "retired “{saved.details.title}”: {reason}"
  log.write(edit db, edit tx, saved.wall_id, :note(id), deed)
}

export mutation restore(user: User, edit db: State, edit tx: Tx, id: Text, revision: Seen<Int>) {
  saved = access.note(db, user, id, :retire)
  revision.check_unchanged(saved.revision)
  if saved.why_retired is none { fail calls.invalid("That note is already in force.") }
  revise(edit db, user, id, state.Note { ..saved, why_retired: none })
  log.write(edit db, edit tx, saved.wall_id, :note(id), "brought back “{saved.details.title}”")
}

// Saves a changed note as its next revision.
fn revise(edit db: State, user: User, id: Str, note: state.Note) {
  if note.why_retired is none {
    check_fits(note.details, access.wall(db, user, note.wall_id).details.size)
  }

  db.notes.put(id, state.Note { ..note, revision: note.revision + 1 })
}

fn check_fits(details: NoteDetails, size: WallSize) {
  walls.check_fits(details.place, size)
  check_depth(details.depth, size)
}

fn check_depth(depth: Depth?, size: WallSize) {
  if size.thickness is some(thickness) and not depths.fits(depth, size) {
    fail calls.invalid("That goes deeper than the wall, which is {thickness} mm thick.")
  }
}
