// Go-aheads, each of which lets a job drill at one pipe or cable that's in its path.
import calls { Seen }
import server/backend { Tx, User }
import ../share/details { Name }
import ./access
import ./account
import ./log
import ./readiness
import ./state { Job, Note, Occasion, State, Wall, Withdrawal }

// `position` is its place among its job's.
pub data GoAhead {
  key position: Int,
  note_id: Text,
  title: Text,
  giver: Text,
  at: Moment,
  reason: Text,
}

pub spec fn GoAhead.is_copy_of(self, saved: state.GoAhead) -> Bool {
  @note_id == saved.stamp.note_id
    and @title == saved.title
    and @at == saved.at
    and @reason == saved.reason
}

fn shown(db: State, job: Job, position: Int) -> GoAhead {
  given = job.go_aheads[position]
  GoAhead {
    position,
    note_id: given.stamp.note_id,
    title: given.title,
    giver: account.name_of(db, given.giver_id),
    at: given.at,
    reason: given.reason,
  }
}

pub type Permission = not_needed | waiting | given(GoAhead)

pub fn permission(db: State, wall: Wall, job: Job, note_id: Str, note: Note) -> Permission {
  claim result.is_true_to(wall, job, note_id, note)

  if not readiness.is_in_path(wall, job, note) { return :not_needed }
  position = readiness.find_go_ahead(wall, job, note_id, note) else return :waiting
  :given(shown(db, job, position))
}

pub spec fn Permission.is_true_to(self, wall: Wall, job: Job, note_id: Str, note: Note) -> Bool {
  (self is not :not_needed) == readiness.is_in_path(wall, job, note)
    and (self is :waiting) == readiness.awaits_go_ahead(wall, job, note_id, note)
    and if self is :given(sent) {
      job.go_aheads.get(sent.position) is some(saved)
        and sent.is_copy_of(saved)
        and stands(saved, wall, job, note_id, note)
    }
}

spec fn stands(given: state.GoAhead, wall: Wall, job: Job, note_id: Str, note: Note) -> Bool {
  given.withdrawal is none
    and given.stamp == readiness.stamp(wall, job, note_id, note)
    and given.day_revision == job.day_revision
}

// A go-ahead that a job is waiting for.
pub data Request { job_id: Text, note_id: Text, job: Text, note: Text, worker: Text, wall: Text }

// Those that the user could give, whether or not the worker has acknowledged the note.
export query waiting(user: User, db: State) -> List<Request> {
  claim succeeds
    and every request in result { could_give(user, db, request.job_id, request.note_id) }
  claim succeeds and every job_id: Text {
    every note_id: Text {
      if could_give(user, db, job_id, note_id) {
        any request in result { request.job_id == job_id and request.note_id == note_id }
      }
    }
  }

  open = access.jobs(db, user).filter(((_, job)) => job.stage is :open)
  var requests = List<Request>()
  for at, (id, job) in open {
    invariant every request in requests { could_give(user, db, request.job_id, request.note_id) }
    invariant every i in 0..at {
      every note_id: Text {
        if could_give(user, db, open[i].0, note_id) {
          any request in requests { request.job_id == open[i].0 and request.note_id == note_id }
        }
      }
    }

    requests.append(waiting_for(db, user, id, job))
  }

  requests
}

fn waiting_for(db: State, user: User, job_id: Str, job: Job) -> List<Request> {
  proved require db.jobs.row(job_id) == job
  claim every request in result {
    request.job_id == job_id and could_give(user, db, job_id, request.note_id)
  }

  claim every note_id: Text {
    if could_give(user, db, job_id, note_id) {
      any request in result { request.note_id == note_id }
    }
  }

  wall = db.walls.get(job.wall_id) else panic("a wall that has a job isn't removed")
  awaited = readiness.nearby_notes(db, wall, job).filter(((note_id, note)) => {
    readiness.awaits_go_ahead(wall, job, note_id, note)
      and access.go_ahead_refusal(user, job, note) is none
  })

  awaited.map(((note_id, note)) => Request {
    job_id,
    note_id,
    job: job.plan.title,
    note: note.details.title,
    worker: account.name_of(db, job.worker_id),
    wall: wall.details.name,
  })
}

spec fn could_give(user: User, db: State, job_id: Str, note_id: Str) -> Bool {
  job = db.jobs.row(job_id) else return false
  wall = db.walls.row(job.wall_id) else return false
  note = db.notes.row(note_id) else return false
  may_decide(user, job, note) and readiness.awaits_go_ahead(wall, job, note_id, note)
}

spec fn may_decide(user: User, job: Job, note: Note) -> Bool {
  job.stage is :open
    and (access.is_owner(user) or (note.author_id == user.id and job.worker_id != user.id))
}

// How a go-ahead was when its job closed.
pub type Outcome = stood | lapsed | withdrawn(person: Text, at: Moment)

pub data PastGoAhead { given: GoAhead, outcome: Outcome }

// It reads nothing but the closed job and people's names, so no later change can alter it.
pub fn record(db: State, job: Job) -> List<PastGoAhead> {
  claim is_record_of(result, job)

  at_close = job.path_at_close.map(stamp => job.occasion(stamp))
  List.filled_by(job.go_aheads.size, position => {
    saved = job.go_aheads[position]
    PastGoAhead {
      given: shown(db, job, position),
      outcome: if saved.withdrawal is some(withdrawal) {
        :withdrawn(account.name_of(db, withdrawal.person_id), withdrawal.at)
      } else if at_close.any(occasion => saved.stands_on(occasion)) {
        :stood
      } else {
        :lapsed
      },
    }
  })
}

pub spec fn is_record_of(sent: [PastGoAhead], job: Job) -> Bool {
  sent.size == job.go_aheads.size and every i in 0..sent.size {
    sent[i].given.is_copy_of(job.go_aheads[i])
      and (sent[i].outcome is :withdrawn(_, _)) == (job.go_aheads[i].withdrawal is not none)
      and (sent[i].outcome is :stood)
        == (job.go_aheads[i].withdrawal is none
          and job.path_at_close.has(job.go_aheads[i].stamp)
          and job.go_aheads[i].day_revision == job.day_revision)
  }
}

// `seen` is what was on the giver's screen, so it never covers a change that they missed.
export mutation give(
  user: User,
  edit db: State,
  edit tx: Tx,
  id: Text,
  seen: Seen<Occasion>,
  reason: Name,
) {
  claim succeeds
    == (could_give(user, old db, id, seen.value.stamp.note_id)
      and readiness.is_current(seen.value.stamp, old db, id)
      and (old db).jobs.row(id)?.day_revision == seen.value.day_revision)

  // It saves that one, and leaves the rest of the job as it was.
  claim if succeeds {
    db.jobs.row(id) is some(saved)
      and (old db).jobs.row(id) is some(previous)
      and saved == Job { ..previous, go_aheads: saved.go_aheads }
      and saved.go_aheads.size == previous.go_aheads.size + 1
      and saved.go_aheads.last() is some(added)
      and added.stamp == seen.value.stamp
      and added.day_revision == seen.value.day_revision
      and added.reason == reason
  }

  var job = access.job(db, user, id, :read)
  wall = access.wall(db, user, job.wall_id)
  note_id = seen.value.stamp.note_id
  note = access.note_to_decide_on(db, user, job, note_id)
  if not readiness.is_in_path(wall, job, note) {
    fail calls.invalid("That note isn't in the drill's path, so it needs no go-ahead.")
  }

  current = readiness.occasion(wall, job, note_id, note)
  seen.check_unchanged(current)
  if readiness.find_go_ahead(wall, job, note_id, note) is not none {
    fail calls.invalid("That note already has a go-ahead, so yours wasn't saved.")
  }

  title = note.details.title
  job.go_aheads.push(state.GoAhead {
    stamp: current.stamp,
    title,
    giver_id: tx.user_id,
    at: tx.now,
    reason,
    day_revision: current.day_revision,
  })

  db.jobs.put(id, job)
  deed = "gave “{job.plan.title}” a go-ahead at “{title}”: {reason}"
  log.write(edit db, edit tx, job.wall_id, :job(id), deed)
}

// It goes by position, so a late call can't withdraw one that has been given since.
export mutation withdraw(user: User, edit db: State, edit tx: Tx, id: Text, position: Int) {
  claim succeeds
    == ((old db).jobs.row(id) is some(previous)
      and previous.go_aheads.get(position) is some(chosen)
      and db.walls.row(previous.wall_id) is some(its_wall)
      and db.notes.row(chosen.stamp.note_id) is some(its_note)
      and may_decide(user, previous, its_note)
      and stands(chosen, its_wall, previous, chosen.stamp.note_id, its_note))

  // It withdraws that one and no other, and the acknowledgements stand.
  claim if succeeds {
    db.jobs.row(id) is some(saved)
      and (old db).jobs.row(id) is some(previous)
      and saved == Job { ..previous, go_aheads: saved.go_aheads }
      and saved.go_aheads.size == previous.go_aheads.size
      and saved.go_aheads[position].withdrawal is not none
      and every i in 0..saved.go_aheads.size {
        i == position or saved.go_aheads[i] == previous.go_aheads[i]
      }
  }

  var job = access.job(db, user, id, :read)
  wall = access.wall(db, user, job.wall_id)
  given = copy job.go_aheads.get(position) else fail calls.not_found("There's no such go-ahead.")
  note = access.note_to_decide_on(db, user, job, given.stamp.note_id)
  if given.withdrawal is not none {
    fail calls.invalid("That go-ahead has already been withdrawn.")
  }

  if not given.stands_on(readiness.occasion(wall, job, given.stamp.note_id, note)) {
    fail calls.invalid("That go-ahead has already lapsed.")
  }

  job.go_aheads[position].withdrawal = Withdrawal { person_id: tx.user_id, at: tx.now }
  db.jobs.put(id, job)
  deed = "withdrew the go-ahead for “{job.plan.title}” at “{given.title}”"
  log.write(edit db, edit tx, job.wall_id, :job(id), deed)
}
