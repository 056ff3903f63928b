// A job's briefing. Each note within the job's margin is a hazard, for its worker to acknowledge.
import calls { Seen }
import server/backend { Tx, User }
import ../share/geometry
import ./access
import ./briefing
import ./jobs { Job }
import ./log
import ./notes { Note }
import ./state { Acknowledgement, Stamp, State }

// A hazard's acknowledgement has `lapsed` if the note, the job or the wall has changed since.
pub type Standing = unread | lapsed | acknowledged

pub data Hazard { note: Note, stamp: Stamp, gap: Int, standing: Standing }

pub data Briefing {
  job: Job,
  hazards: List<Hazard>,  // Nearest first.
  further_off: List<Note>,
  record: List<Acknowledgement>,
  may_work: Bool,
  may_cancel: Bool,
}

export query for_job(user: User, db: State, id: Text) -> Briefing {
  job = access.job(db, user, id, :read)
  wall = access.wall(db, user, job.wall_id)
  hazards = briefing.nearby_notes(db, wall, job).map(((note_id, note)) => Hazard {
    note: notes.shown(db, user, note_id, note),
    stamp: briefing.stamp(wall, job, note_id, note),
    gap: geometry.gap(note.details.place, job.plan.area, wall.details.size),
    standing: standing(wall, job, note_id, note),
  })

  further_off = notes.on_wall(user, db, job.wall_id).filter(note => {
    note.why_retired is none and not hazards.any(hazard => hazard.note.id == note.id)
  })

  Briefing {
    job: jobs.shown(db, user, id, job),
    hazards: hazards.sorted_by(hazard => hazard.gap),
    further_off,
    record: job.acknowledgements,
    may_work: access.job_refusal(user, job, :work_on) is none,
    may_cancel: access.job_refusal(user, job, :cancel) is none,
  }
}

fn standing(wall: state.Wall, job: state.Job, note_id: Str, note: state.Note) -> Standing {
  if briefing.is_acknowledged(wall, job, note_id, note) { return :acknowledged }
  if job.acknowledgements.any(given => given.stamp.note_id == note_id) { :lapsed } else { :unread }
}

// `seen` is the stamp that was on the worker's screen, so they can't acknowledge a change unread.
export mutation acknowledge(user: User, edit db: State, edit tx: Tx, id: Text, seen: Seen<Stamp>) {
  var job = access.job(db, user, id, :work_on)
  wall = access.wall(db, user, job.wall_id)
  note_id = seen.value.note_id
  note = access.note(db, user, note_id, :read)
  if not briefing.is_nearby(wall, job, note) {
    fail calls.invalid("That note isn't in this job's briefing. It may have been moved or retired.")
  }

  stamp = briefing.stamp(wall, job, note_id, note)
  seen.check_unchanged(stamp)
  if briefing.is_acknowledged(wall, job, note_id, note) { return }

  job.acknowledgements.retain(given => given.stamp.note_id != note_id)
  job.acknowledgements.push(Acknowledgement { stamp, title: note.details.title, at: tx.now })
  db.jobs.put(id, job)
  deed = "acknowledged “{note.details.title}” for “{job.plan.title}”"
  log.write(edit db, edit tx, job.wall_id, :job(id), deed)
}
