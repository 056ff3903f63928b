// Jobs, each of which is an area of a wall that someone plans to drill.
import calls { Edit, Seen }
import time
import server/backend { Tx, User }
import ../share/details { JobPlan, WallDetails }
import ./access
import ./account
import ./log
import ./readiness
import ./rules
import ./state { State }
import ./walls

pub type Status = not_briefed | needs_go_ahead | briefed | done | canceled

pub data Job {
  key id: Text,
  wall_id: Text,
  wall: WallDetails,
  worker: Text,
  is_mine: Bool,
  plan: JobPlan,
  status: Status,
}

// Whether the page is sent the job and its wall as they're saved, and the status that they have.
pub spec fn Job.is_true_to(self, db: State) -> Bool {
  saved = db.jobs.row(@id) else return false
  wall = db.walls.row(saved.wall_id) else return false
  @wall_id == saved.wall_id
    and @wall == wall.details
    and @plan == saved.plan
    and (@status is :done) == (saved.stage is :done)
    and (@status is :canceled) == (saved.stage is :canceled)
    and (@status is :briefed) == (saved.stage is :open and readiness.is_briefed(db, wall, saved))
    and (@status is :needs_go_ahead)
      == (saved.stage is :open and readiness.of(db, wall, saved) is :needs_go_ahead)
}

pub fn shown(db: State, user: User, id: Str, saved: state.Job) -> Job {
  proved require db.jobs.row(id) == saved
  claim succeeds == (db.walls.row(saved.wall_id) is not none)
  claim if succeeds {
    result.id == id and result.is_true_to(db) and result.is_mine == (saved.worker_id == user.id)
  }

  wall = access.wall(db, user, saved.wall_id)
  Job {
    id,
    wall_id: saved.wall_id,
    wall: wall.details,
    worker: account.name_of(db, saved.worker_id),
    is_mine: saved.worker_id == user.id,
    plan: saved.plan,
    status: match saved.stage {
      :open => match readiness.of(db, wall, saved) {
        :needs_acknowledging => :not_briefed
        :needs_go_ahead => :needs_go_ahead
        :briefed => :briefed
      }
      :done => :done
      :canceled => :canceled
    },
  }
}

// Every job, newest first.
export query list(user: User, db: State) -> List<Job> {
  claim if rules.all_is_in_place(db) { succeeds }
  claim if succeeds { lists_just(result, db, _ => true) }

  access.jobs(db, user).reversed().map(((id, saved)) => shown(db, user, id, saved))
}

export query open_on_wall(user: User, db: State, wall_id: Text) -> List<Job> {
  claim if rules.all_is_in_place(db) { succeeds }
  claim if succeeds {
    lists_just(result, db, job => job.stage is :open and job.wall_id == wall_id)
  }

  open = access.jobs_on(db, user, wall_id).filter(((_, saved)) => saved.stage is :open)
  open.map(((id, saved)) => shown(db, user, id, saved))
}

// The user's own open jobs.
export query mine(user: User, db: State) -> List<Job> {
  claim if rules.all_is_in_place(db) { succeeds }
  claim if succeeds {
    lists_just(result, db, job => job.stage is :open and job.worker_id == user.id)
  }

  own = access.jobs(db, user)
    .filter(((_, saved)) => saved.stage is :open and saved.worker_id == user.id)
  own.map(((id, saved)) => shown(db, user, id, saved))
}

spec fn lists_just(listed: [Job], db: State, is_wanted: fn(state.Job) -> Bool) -> Bool {
  every job in listed {
    job.is_true_to(db) and db.jobs.row(job.id) is some(saved) and is_wanted(saved)
  }
    and every id: Text {
      if db.jobs.row(id) is some(saved) and is_wanted(saved) {
        any job in listed { job.id == id }
      }
    }
}

export mutation post(
  user: User,
  edit db: State,
  edit tx: Tx,
  wall_id: Text,
  plan: JobPlan,
) -> Text {
  claim if db.walls.row(wall_id) is some(wall)
      and plan.area.fits(wall.details.size)
      and plan.day is none {
    succeeds
  }

  claim if succeeds {
    db.jobs.row(result) is some(saved)
      and saved.wall_id == wall_id
      and saved.plan == plan
      and saved.stage is :open
  }

  walls.check_fits(plan.area, access.wall(db, user, wall_id).details.size)
  check_not_past(plan.day, tx.now)
  id = tx.new_id()
  db.jobs.insert(id, state.Job { wall_id, worker_id: user.id, plan })
  log.write(edit db, edit tx, wall_id, :job(id), "posted the job “{plan.title}”")
  id
}

export mutation change(
  user: User,
  edit db: State,
  edit tx: Tx,
  id: Text,
  plan: Edit<JobPlan>,
) -> JobPlan {
  claim if succeeds { db.jobs.row(id)?.plan == result }
  claim if succeeds {
    (old db).jobs.row(id) is some(previous) and result == plan.over(previous.plan)
  }

  // A new day ends no acknowledgement, and a new title ends nothing.
  claim if succeeds and (old db).jobs.row(id) is some(previous) and db.jobs.row(id) is some(saved) {
    if result == JobPlan { ..previous.plan, title: result.title, day: result.day } {
      saved == state.Job { ..previous, plan: result, day_revision: saved.day_revision }
        and (saved.day_revision == previous.day_revision) == (result.day == previous.plan.day)
    }
  }

  var job = access.job(db, user, id, :work_on)
  changed = plan.over(job.plan)
  if changed == job.plan { return changed }
  walls.check_fits(changed.area, access.wall(db, user, job.wall_id).details.size)
  if changed.day != job.plan.day {
    check_not_past(changed.day, tx.now)
    job.day_revision += 1
  }

  if changed.area != job.plan.area
      or changed.margin != job.plan.margin
      or changed.hole != job.plan.hole {
    job.revision += 1
  }

  job.plan = changed
  db.jobs.put(id, job)
  log.write(edit db, edit tx, job.wall_id, :job(id), "changed the job “{changed.title}”")
  changed
}

export mutation finish(user: User, edit db: State, edit tx: Tx, id: Text, plan: Seen<JobPlan>) {
  claim succeeds
    == ((old db).jobs.row(id) is some(saved)
      and saved.stage is :open
      and saved.worker_id == user.id
      and saved.plan == plan.value
      and db.walls.row(saved.wall_id) is some(wall)
      and readiness.is_briefed(old db, wall, saved))
  claim if succeeds { db.jobs.row(id)?.stage is some(:done) }

  job = access.job(db, user, id, :work_on)
  plan.check_unchanged(job.plan)
  wall = access.wall(db, user, job.wall_id)
  match readiness.of(db, wall, job) {
    :needs_acknowledging => fail calls.invalid(
      "There's a note near this job that you haven't acknowledged. Read it first."
    )
    :needs_go_ahead => fail calls.invalid("A pipe or cable in the drill's path needs a go-ahead.")
    :briefed => {}
  }

  db.jobs.put(id, state.Job { ..job, stage: :done, path_at_close: readiness.path(db, wall, job) })
  log.write(edit db, edit tx, job.wall_id, :job(id), "finished “{job.plan.title}”")
}

// What someone saw when they chose to cancel a job, or to hand it over. The turn stands for its
// worker, and is new even if the job has gone away and come back.
pub data Assignment { turn: Int, plan: JobPlan }

pub fn assignment(job: state.Job) -> Assignment { Assignment { turn: job.turn(), plan: job.plan } }

// The Assignment comes as a Seen for each part. The page watches the plan from when it shows the
// job, but the turn only from when it asks, and one Seen can't do both.
export mutation cancel(
  user: User,
  edit db: State,
  edit tx: Tx,
  id: Text,
  turn: Seen<Int>,
  plan: Seen<JobPlan>,
) {
  claim succeeds
    == ((old db).jobs.row(id) is some(saved)
      and saved.stage is :open
      and (saved.worker_id == user.id or access.is_owner(user))
      and saved.plan == plan.value
      and saved.handovers.size == turn.value
      and db.walls.row(saved.wall_id) is not none)
  claim if succeeds { db.jobs.row(id)?.stage is some(:canceled) }

  job = access.job(db, user, id, :cancel)
  current = assignment(job)
  turn.check_unchanged(
    current.turn,
    message: "This job has changed since you were asked. It was handed over, so it wasn't canceled.",
  )
  plan.check_unchanged(current.plan)
  path_at_close = readiness.path(db, access.wall(db, user, job.wall_id), job)
  db.jobs.put(id, state.Job { ..job, stage: :canceled, path_at_close })
  log.write(edit db, edit tx, job.wall_id, :job(id), "canceled “{job.plan.title}”")
}

// The server doesn't know the house's time zone, so it goes by the one that's furthest behind.
fn check_not_past(day: time.Date?, now: Moment) {
  if day is some(chosen) and chosen < time.date(now - 12h) {
    fail calls.invalid("That day has already passed.")
  }
}
