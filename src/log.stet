// The renovation's log, which has a line for each thing that anyone has done.
import server/backend { Tx, User }
import ./access
import ./account
import ./state { Entry, State, Subject, Version }

pub data Line { key id: Text, at: Moment, person: Text, deed: Text, subject: Subject, wall: Text }

// `next` is what to pass as `before` for the following page, if there is one.
pub data LogPage { lines: List<Line>, next: Text? }

const page_size = 40

// The newest lines come first.
export query page(user: User, db: State, before: Text?) -> LogPage {
  found = access.log_page(db, user, before else "", page_size)
  lines = found.items.map(((id, entry)) => Line {
    id,
    at: entry.at,
    person: account.name_of(db, entry.person_id),
    deed: entry.deed,
    subject: entry.subject,
    wall: db.walls.get(entry.wall_id)?.details.name else "A removed wall",
  })

  LogPage { lines, next: found.next }
}

// `deed` goes on from the person's name, as in "recorded “Cold feed”".
pub fn write(
  edit db: State,
  edit tx: Tx,
  wall_id: Str,
  subject: Subject,
  deed: Str,
  saved: Version? = none,
  replaced: Version? = none,
) {
  db.log.insert(tx.new_id(), Entry {
    at: tx.now,
    person_id: tx.user_id,
    wall_id,
    subject,
    deed,
    saved,
    replaced,
  })
}
