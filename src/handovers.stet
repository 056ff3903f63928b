// Handing a job over to another worker.
import calls { Seen }
import server/backend { Tx, User }
import server/members { Members }
import ../share/names { sort_key }
import ./access
import ./account
import ./jobs { Assignment }
import ./log
import ./state { Job, State }

// It has people's names. `person` is whoever handed the job over.
pub data Handover { from: Text, to: Text, person: Text, at: Moment }

// Oldest first.
pub fn record(db: State, job: Job) -> List<Handover> {
  claim is_record_of(result, job, db)

  job.handovers.map(saved => Handover {
    from: account.name_of(db, saved.from_id),
    to: account.name_of(db, saved.to_id),
    person: account.name_of(db, saved.person_id),
    at: saved.at,
  })
}

pub spec fn is_record_of(sent: [Handover], job: Job, db: State) -> Bool {
  sent.size == job.handovers.size and every i in 0..sent.size {
    sent[i].from == account.name_of(db, job.handovers[i].from_id)
      and sent[i].to == account.name_of(db, job.handovers[i].to_id)
      and sent[i].person == account.name_of(db, job.handovers[i].person_id)
      and sent[i].at == job.handovers[i].at
  }
}

pub data Successor { key id: Text, name: Text }

// Those whom the job could be handed to, in order of their names.
pub fn successors(db: State, accounts: Members, job: Job) -> List<Successor> {
  able = accounts.list().items.filter(it => access.successor_refusal(accounts, job, it.id) is none)
  able
    .map(it => Successor { id: it.id, name: account.name_of(db, it.id) })
    .sorted_by(it => sort_key(it.name))
}

export mutation hand_over(
  user: User,
  edit db: State,
  edit tx: Tx,
  id: Text,
  seen: Seen<Assignment>,
  worker_id: Text,
) {
  claim succeeds
    == ((old db).jobs.row(id) is some(previous)
      and previous.stage is :open
      and (previous.worker_id == user.id or access.is_owner(user))
      and previous.handovers.size == seen.value.turn
      and previous.plan == seen.value.plan
      and previous.worker_id != worker_id
      and (old tx).members.get(worker_id) is some(successor)
      and not (successor.disabled or successor.invited))

  // It goes to the person who was chosen, and the rest of the job is as it was.
  claim if succeeds {
    db.jobs.row(id) is some(saved)
      and (old db).jobs.row(id) is some(previous)
      and saved == Job { ..previous, worker_id, handovers: saved.handovers }
  }

  var job = access.job(db, user, id, :hand_over)
  seen.check_unchanged(jobs.assignment(job))
  if access.successor_refusal(tx.members, job, worker_id) is some(reason) {
    fail calls.invalid(reason)
  }

  (from, to) = (account.name_of(db, job.worker_id), account.name_of(db, worker_id))
  job.handovers.push(state.Handover {
    from_id: job.worker_id,
    to_id: worker_id,
    person_id: tx.user_id,
    at: tx.now,
  })

  job.worker_id = worker_id
  db.jobs.put(id, job)
  log.write(
    edit db,
    edit tx,
    job.wall_id,
    :job(id),
    "handed “{job.plan.title}” over from {from} to {to}",
  )
}
