// A closed job's record, which has what was acknowledged and allowed while it was open.
import server/backend { User }
import ./go_aheads { PastGoAhead }
import ./handovers { Handover }
import ./history { Receipt }
import ./jobs { Job }
import ./notes { Note }
import ./readiness { gap_to }
import ./state { State }

pub data Record {
  job: Job,
  latest: List<Receipt>,         // The last acknowledgement of each note.
  superseded: List<Receipt>,     // Those that came before them.
  go_aheads: List<PastGoAhead>,  // Oldest first.
  handovers: List<Handover>,

  // These two are for the drawing, which shows the wall as it's known today.
  nearby: List<Note>,  // Nearest first.
  further_off: List<Note>,
}

pub fn of(db: State, user: User, id: Str, wall: state.Wall, job: state.Job) -> Record {
  proved require db.jobs.row(id) == job and db.walls.row(job.wall_id) == wall
  claim succeeds and result.job.id == id and result.job.is_true_to(db)
  claim succeeds and history.are_receipts_for(result.latest, job.acknowledgements, db)
  claim succeeds and history.are_receipts_for(result.superseded, job.superseded, db)
  claim succeeds and go_aheads.is_record_of(result.go_aheads, job)
  claim succeeds and handovers.is_record_of(result.handovers, job, db)
  claim succeeds and notes.are_just_those(result.nearby, db, id, is_within: true)
  claim succeeds and notes.are_just_those(result.further_off, db, id, is_within: false)
  claim succeeds and every i in 1..result.nearby.size {
    gap_to(db, id, result.nearby[i - 1].id) is some(nearer)
      and gap_to(db, id, result.nearby[i].id) is some(further)
      and nearer <= further
  }

  nearby = readiness.nearest_first(db, wall, job)
  Record {
    job: jobs.shown(db, user, id, job),
    latest: history.receipts(db, user, wall, job, job.acknowledgements),
    superseded: history.receipts(db, user, wall, job, job.superseded),
    go_aheads: go_aheads.record(db, job),
    handovers: handovers.record(db, job),
    nearby: nearby.map(((note_id, note)) => notes.shown(db, user, note_id, note)),
    further_off: notes.further_off(db, user, id, wall, job),
  }
}
