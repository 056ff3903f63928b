// Each note within an open job's margin is a hazard, for its worker to acknowledge.
import calls { Seen }
import server/backend { Tx, User }
import server/members { Members }
import ../share/depths { Sounding }
import ../share/geometry
import ./access
import ./go_aheads { Permission }
import ./log
import ./notes { Note }
import ./readiness { gap_to, is_current }
import ./state { Acknowledgement, Occasion, Sighting, Stamp, State }

// A hazard's acknowledgement has `lapsed` if the note, the job or the wall has changed since.
// After a handover, each is `unread` again.
pub type Standing = unread | lapsed | acknowledged

pub data Hazard {
  note: Note,
  occasion: Occasion,  // A go-ahead is given for this, and an acknowledgement for its stamp.
  gap: Int,
  sounding: Sounding,
  standing: Standing,
  permission: Permission,
  may_decide: Bool,  // Whether the user may give or withdraw its go-ahead.
  author_may_decide: Bool,
}

pub fn nearest_first(
  db: State,
  accounts: Members,
  user: User,
  id: Str,
  wall: state.Wall,
  job: state.Job,
) -> List<Hazard> {
  proved require db.jobs.row(id) == job and db.walls.row(job.wall_id) == wall
  claim every hazard in result { hazard.is_true_to(db, id) }
  claim every note_id: Text {
    if db.notes.row(note_id) is some(note) and readiness.is_nearby(wall, job, note) {
      any hazard in result { hazard.note.id == note_id }
    }
  }

  claim every i in 1..result.size { result[i - 1].gap <= result[i].gap }

  spec verdict = readiness.of(db, wall, job)
  claim (verdict is :needs_acknowledging)
    == any hazard in result { hazard.standing is not :acknowledged }
  claim (verdict is :briefed) == every hazard in result {
    hazard.standing is :acknowledged and hazard.permission is not :waiting
  }

  readiness.nearest_first(db, wall, job).map(((note_id, note)) => Hazard {
    note: notes.shown(db, user, note_id, note),
    occasion: readiness.occasion(wall, job, note_id, note),
    gap: geometry.gap(note.details.place, job.plan.area, wall.details.size),
    sounding: job.plan.sounding(note.details, wall.details.size),
    standing: standing(wall, job, note_id, note),
    permission: go_aheads.permission(db, wall, job, note_id, note),
    may_decide: access.go_ahead_refusal(user, job, note) is none,
    author_may_decide: access.author_may_decide(accounts, job, note),
  })
}

pub spec fn Hazard.is_true_to(self, db: State, job_id: Str) -> Bool {
  job = db.jobs.row(job_id) else return false
  note = db.notes.row(@note.id) else return false
  wall = db.walls.row(job.wall_id) else return false
  stamp = @occasion.stamp
  @note.is_copy_of(note)
    and @sounding == depths.sounding(
      note.details.depth, note.details.place.face, job.plan.hole, job.plan.area.face,
      wall.details.size,
    )
    and @permission.is_true_to(wall, job, @note.id, note)
    and gap_to(db, job_id, @note.id) == @gap
    and stamp.note_id == @note.id
    and is_current(stamp, db, job_id)
    and @occasion.day_revision == job.day_revision
    and (@standing is :acknowledged) == (any given in job.acknowledgements { given.stamp == stamp })
    and (@standing is :unread) == (every given in job.acknowledgements {
      given.stamp.note_id != @note.id or given.stamp.turn != stamp.turn
    })
}

fn standing(wall: state.Wall, job: state.Job, note_id: Str, note: state.Note) -> Standing {
  if readiness.is_acknowledged(wall, job, note_id, note) { return :acknowledged }
  was_read = job.acknowledgements.any(
    given => given.stamp.note_id == note_id and given.stamp.turn == job.turn()
  )
  if was_read { :lapsed } else { :unread }
}

// `seen` is the stamp that was on the worker's screen, so they can't acknowledge a change unread.
export mutation acknowledge(user: User, edit db: State, edit tx: Tx, id: Text, seen: Seen<Stamp>) {
  claim succeeds
    == ((old db).jobs.row(id) is some(saved)
      and saved.stage is :open
      and saved.worker_id == user.id
      and is_current(seen.value, old db, id))

  // It saves that stamp and no other, so one press never acknowledges a second note.
  claim if succeeds {
    db.jobs.row(id) is some(saved)
      and (old db).jobs.row(id) is some(previous)
      and any given in saved.acknowledgements { given.stamp == seen.value }
      and every given in saved.acknowledgements {
        given.stamp == seen.value or previous.acknowledgements.has(given)
      }
  }

  var job = access.job(db, user, id, :work_on)
  wall = access.wall(db, user, job.wall_id)
  note_id = seen.value.note_id
  note = access.note(db, user, note_id, :read)
  if not readiness.is_nearby(wall, job, note) {
    fail calls.invalid("That note isn't in this job's briefing. It may have been moved or retired.")
  }

  stamp = readiness.stamp(wall, job, note_id, note)
  seen.check_unchanged(stamp)
  if readiness.is_acknowledged(wall, job, note_id, note) { return }

  shown = Sighting {
    kind: note.details.kind,
    remarks: note.details.remarks,
    position: note.details.place.seen_from(job.plan.area.face, wall.details.size),
    room: wall.details.room(job.plan.area.face),
    gap: geometry.gap(note.details.place, job.plan.area, wall.details.size),
    sounding: job.plan.sounding(note.details, wall.details.size),
  }

  latest = Acknowledgement { stamp, title: note.details.title, at: tx.now, shown: Frozen.of(shown) }
  job.superseded.append(job.acknowledgements.filter(given => given.stamp.note_id == note_id))
  job.acknowledgements = with_latest(job.acknowledgements, latest)
  db.jobs.put(id, job)
  deed = "acknowledged “{note.details.title}” for “{job.plan.title}”"
  log.write(edit db, edit tx, job.wall_id, :job(id), deed)
}

// Puts `latest` in place of any other acknowledgement of its note.
fn with_latest(earlier: [Acknowledgement], latest: Acknowledgement) -> List<Acknowledgement> {
  claim every note_id: Text {
    result.count(given => given.stamp.note_id == note_id)
      == (if note_id == latest.stamp.note_id {
        1
      } else {
        earlier.count(given => given.stamp.note_id == note_id)
      })
  }

  earlier.filter(given => given.stamp.note_id != latest.stamp.note_id) + [latest]
}
