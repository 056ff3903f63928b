// Which notes a job's worker has to acknowledge, which need a go-ahead, and what's still missing.
// Being briefed is never saved. It's worked out from the notes each time, so no change can forget
// to take it away.
import ../share/depths
import ../share/geometry
import ./state { Job, Note, Occasion, Stamp, State, Wall }

// What the worker would be acknowledging if they did so now.
pub fn stamp(wall: Wall, job: Job, note_id: Str, note: Note) -> Stamp {
  Stamp {
    note_id,
    note_revision: note.revision,
    job_revision: job.revision,
    wall_revision: wall.revision,
    turn: job.turn(),
  }
}

// What a go-ahead would be for if it were given now.
pub fn occasion(wall: Wall, job: Job, note_id: Str, note: Note) -> Occasion {
  job.occasion(stamp(wall, job, note_id, note))
}

pub fn is_nearby(wall: Wall, job: Job, note: Note) -> Bool {
  note.wall_id == job.wall_id
    and note.why_retired is none
    and geometry.is_within_margin(
      note.details.place, job.plan.area, job.plan.margin, wall.details.size,
    )
}

pub fn is_acknowledged(wall: Wall, job: Job, note_id: Str, note: Note) -> Bool {
  job.acknowledgements.any(given => given.stamp == stamp(wall, job, note_id, note))
}

// Whether the note needs a go-ahead.
pub fn is_in_path(wall: Wall, job: Job, note: Note) -> Bool {
  spec size = wall.details.size
  spec depth =
    depths.seen_from(note.details.depth, note.details.place.face, job.plan.area.face, size)
  claim result
    == (note.wall_id == job.wall_id
      and note.why_retired is none
      and note.details.kind is not :weak_spot
      and geometry.is_within_margin(note.details.place, job.plan.area, 0, size)
      and not (job.plan.hole is some(hole) and depth is some(span) and hole + 10 < span.start))

  is_nearby(wall, job, note)
    and note.details.kind is :pipe | :cable
    and geometry.gap(note.details.place, job.plan.area, wall.details.size) == 0
    and job.plan.sounding(note.details, wall.details.size).reach is not :out_of_reach(_)
}

// The position of the note's standing go-ahead among the job's.
pub fn find_go_ahead(wall: Wall, job: Job, note_id: Str, note: Note) -> Int? {
  current = occasion(wall, job, note_id, note)
  job.go_aheads.find_where(given => given.stands_on(current))
}

pub fn awaits_go_ahead(wall: Wall, job: Job, note_id: Str, note: Note) -> Bool {
  is_in_path(wall, job, note) and find_go_ahead(wall, job, note_id, note) is none
}

// The notes that a job's briefing lists, each with its id.
pub fn nearby_notes(db: State, wall: Wall, job: Job) -> List<(Text, Note)> {
  claim every id: Text {
    if db.notes.row(id) is some(note) and is_nearby(wall, job, note) { result.has((id, note)) }
  }

  claim every listed in result {
    db.notes.row(listed.0) == listed.1 and is_nearby(wall, job, listed.1)
  }

  on_wall = db.notes.all_with_key(it => it.wall, job.wall_id).to_list()
  on_wall.filter(((_, note)) => is_nearby(wall, job, note))
}

pub fn nearest_first(db: State, wall: Wall, job: Job) -> List<(Text, Note)> {
  var nearby = nearby_notes(db, wall, job)
  nearby.sort_by(((_, note)) => geometry.gap(note.details.place, job.plan.area, wall.details.size))
  nearby
}

// The notes that are in the drill's path, as they stand.
pub fn path(db: State, wall: Wall, job: Job) -> List<Stamp> {
  claim every wanted: Stamp {
    result.has(wanted)
      == (db.notes.row(wanted.note_id) is some(note)
        and is_in_path(wall, job, note)
        and wanted == stamp(wall, job, wanted.note_id, note))
  }

  in_path = nearby_notes(db, wall, job).filter(((_, note)) => is_in_path(wall, job, note))
  in_path.map(((id, note)) => stamp(wall, job, id, note))
}

pub type Readiness = needs_acknowledging | needs_go_ahead | briefed

pub fn of(db: State, wall: Wall, job: Job) -> Readiness {
  claim (result is :needs_acknowledging) == any id: Text {
    db.notes.row(id) is some(note)
      and is_nearby(wall, job, note)
      and not is_acknowledged(wall, job, id, note)
  }

  claim (result is :briefed) == every id: Text {
    if db.notes.row(id) is some(note) and is_nearby(wall, job, note) {
      is_acknowledged(wall, job, id, note) and not awaits_go_ahead(wall, job, id, note)
    }
  }

  nearby = nearby_notes(db, wall, job)
  if not nearby.all(((id, note)) => is_acknowledged(wall, job, id, note)) {
    :needs_acknowledging
  } else if nearby.any(((id, note)) => awaits_go_ahead(wall, job, id, note)) {
    :needs_go_ahead
  } else {
    :briefed
  }
}

pub fn is_briefed(db: State, wall: Wall, job: Job) -> Bool { of(db, wall, job) is :briefed }

// ## What's proved about them

// How far a note is from a job. It's none unless the note is in force on the job's wall.
pub spec fn gap_to(db: State, job_id: Str, note_id: Str) -> Int? {
  job = try db.jobs.row(job_id)
  wall = try db.walls.row(job.wall_id)
  note = try db.notes.row(note_id)
  if note.wall_id != job.wall_id or note.why_retired is not none { return none }
  geometry.gap(note.details.place, job.plan.area, wall.details.size)
}

// Whether the stamp is of a note within the job's margin, just as they and the wall now stand.
pub spec fn is_current(stamp: Stamp, db: State, job_id: Str) -> Bool {
  job = db.jobs.row(job_id) else return false
  gap_to(db, job_id, stamp.note_id) is some(gap)
    and gap <= job.plan.margin
    and db.notes.row(stamp.note_id)?.revision == stamp.note_revision
    and db.walls.row(job.wall_id)?.revision == stamp.wall_revision
    and job.revision == stamp.job_revision
    and job.handovers.size == stamp.turn
}

// This is the harm to rule out, in terms that share no helper with this module. A note is in force
// within the margin, and whatever the worker has acknowledged was another note, or came before a
// handover or a change to this one, the job or the wall. Then the job doesn't count as briefed.
pub proof fn unread_note_ends_briefing(db: State, wall: Wall, job: Job, id: Text, note: Note) {
  require db.notes.row(id) == note and note.wall_id == job.wall_id and note.why_retired is none
  require geometry.is_within_margin(
    note.details.place, job.plan.area, job.plan.margin, wall.details.size,
  )
  require every given in job.acknowledgements {
    given.stamp.note_id != id
      or given.stamp.note_revision < note.revision
      or given.stamp.job_revision < job.revision
      or given.stamp.wall_revision < wall.revision
      or given.stamp.turn < job.handovers.size
  }

  claim not is_briefed(db, wall, job)
}

// This is the harm to rule out for a drill. A pipe or cable in force touches the area. No figures
// show that the hole stops short of it, and each go-ahead was for another note, has been withdrawn
// or came before a change, a new day or a handover. Then the job doesn't count as briefed, whatever
// its worker has acknowledged.
pub proof fn pipe_in_path_ends_briefing(db: State, wall: Wall, job: Job, id: Text, note: Note) {
  require db.notes.row(id) == note and note.wall_id == job.wall_id and note.why_retired is none
  require note.details.kind is not :weak_spot
  require geometry.is_within_margin(note.details.place, job.plan.area, 0, wall.details.size)
  require if job.plan.hole is some(hole) and note.details.depth is some(depth) {
    if note.details.place.face == job.plan.area.face {
      depth.start <= hole + 10
    } else {
      if wall.details.size.thickness is some(thickness) { thickness <= depth.end + hole + 10 }
    }
  }

  require every given in job.go_aheads {
    given.stamp.note_id != id
      or given.withdrawal is not none
      or given.day_revision < job.day_revision
      or given.stamp.note_revision < note.revision
      or given.stamp.job_revision < job.revision
      or given.stamp.wall_revision < wall.revision
      or given.stamp.turn < job.handovers.size
  }

  claim not is_briefed(db, wall, job)
}
