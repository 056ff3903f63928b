import ../share/details { NoteDetails }
import ./farmhouse { box, cold_feed, kitchen_wall, shelf }
import ./state { Acknowledgement, GoAhead }

const wall = Wall { details: kitchen_wall }

const pipe = Note {
  wall_id: "wall",
  number: 1,
  author_id: "pia",
  recorded_at: Moment.epoch(),
  details: cold_feed,
}

// Carl's shelf, for which he has acknowledged the pipe and has a go-ahead.
fn briefed_job() -> Job {
  seen = Stamp { note_id: "pipe", note_revision: 1, job_revision: 1, wall_revision: 1 }
  given = Acknowledgement { stamp: seen, title: "Cold feed", at: Moment.epoch() }
  go_ahead = GoAhead {
    stamp: seen,
    title: "Cold feed",
    giver_id: "pia",
    at: Moment.epoch(),
    reason: "Dry",
  }

  Job {
    wall_id: "wall",
    worker_id: "carl",
    plan: shelf,
    acknowledgements: [given],
    go_aheads: [go_ahead],
  }
}

fn house_with(note: Note) -> State {
  var db = State {}
  db.notes.insert("pipe", note)
  db
}

test "a new note ends a briefing only if it's in force, on that wall and within the margin" {
  // The shelf's margin ends 850 mm from the Kitchen side's left.
  touching = Note {
    ..pipe,
    details: NoteDetails { ..cold_feed, place: box(:front, 830, 0, 20, 1500) },
  }

  clear = Note {
    ..pipe,
    details: NoteDetails { ..cold_feed, place: box(:front, 829, 0, 20, 1500) },
  }

  (added, stays_briefed) = each(
    (copy touching, false),
    (clear, true),
    (Note { ..touching, wall_id: "another" }, true),
    (Note { ..touching, why_retired: "Gone" }, true),
  )

  var db = house_with(pipe)
  expect is_briefed(db, wall, briefed_job())
  db.notes.insert("added", added)
  expect is_briefed(db, wall, briefed_job()) == stays_briefed
}

test "an acknowledgement and a go-ahead each lapse when the note, the job or the wall is revised" {
  (note, revised_wall, job) = each(
    (Note { ..pipe, revision: 2 }, wall, briefed_job()),
    (pipe, wall, Job { ..briefed_job(), revision: 2 }),
    (pipe, Wall { ..wall, revision: 2 }, briefed_job()),
  )

  expect of(house_with(note), revised_wall, job) is :needs_acknowledging
  var reread = copy job
  reread.acknowledgements[0].stamp = stamp(revised_wall, job, "pipe", note)
  expect of(house_with(note), revised_wall, reread) is :needs_go_ahead
}

test "a job with nothing nearby is briefed" {
  expect is_briefed(State {}, wall, Job { ..briefed_job(), acknowledgements: [] })
}
