// An open job's briefing, which is what its worker reads before drilling.
import server/backend { User }
import server/members { Members }
import ./access
import ./handovers { Handover, Successor }
import ./hazards { Hazard }
import ./jobs { Assignment, Job }
import ./notes { Note }
import ./readiness { gap_to }
import ./state { State }
import ./walls { Wall }

pub data Briefing {
  job: Job,
  hazards: List<Hazard>,  // Nearest first.
  further_off: List<Note>,
  other_walls: List<Wall>,  // Those between the same two rooms, whose notes aren't included.
  handovers: List<Handover>,
  assignment: Assignment,
  successors: List<Successor>,  // It's empty unless the user may hand the job over.
  may_work: Bool,
  may_cancel: Bool,
  may_hand_over: Bool,
}

pub fn of(
  db: State,
  accounts: Members,
  user: User,
  id: Str,
  wall: state.Wall,
  job: state.Job,
) -> Briefing {
  proved require db.jobs.row(id) == job and db.walls.row(job.wall_id) == wall and job.stage is :open
  claim succeeds and result.job.id == id and result.job.is_true_to(db)
  claim succeeds and handovers.is_record_of(result.handovers, job, db)
  claim succeeds and result.other_walls == walls.sharing_rooms(db, user, job.wall_id, wall.details)

  // Each note in force on the wall is in the list that its distance calls for, and nothing else is.
  claim succeeds and every note_id: Text {
    if gap_to(db, id, note_id) is some(gap) and gap <= job.plan.margin {
      any hazard in result.hazards { hazard.note.id == note_id }
    }
  }

  claim succeeds and every hazard in result.hazards { hazard.is_true_to(db, id) }
  claim succeeds and notes.are_just_those(result.further_off, db, id, is_within: false)
  claim succeeds
    and every i in 1..result.hazards.size { result.hazards[i - 1].gap <= result.hazards[i].gap }

  // The verdict at the top of the page never disagrees with the list below it.
  claim succeeds
    and (result.job.status is :needs_go_ahead | :briefed)
      == every hazard in result.hazards { hazard.standing is :acknowledged }
  claim if succeeds and result.job.status is :needs_go_ahead | :briefed {
    (result.job.status is :briefed)
      == every hazard in result.hazards { hazard.permission is not :waiting }
  }

  may_hand_over = access.job_refusal(user, job, :hand_over) is none
  Briefing {
    job: jobs.shown(db, user, id, job),
    hazards: hazards.nearest_first(db, accounts, user, id, wall, job),
    further_off: notes.further_off(db, user, id, wall, job),
    other_walls: walls.sharing_rooms(db, user, job.wall_id, wall.details),
    handovers: handovers.record(db, job),
    assignment: jobs.assignment(job),
    successors: if may_hand_over { handovers.successors(db, accounts, job) } else { [] },
    may_work: access.job_refusal(user, job, :work_on) is none,
    may_cancel: access.job_refusal(user, job, :cancel) is none,
    may_hand_over,
  }
}
