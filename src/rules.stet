// The tests that `State.rules` makes of each change. Each is true if the change keeps its rule.
import server/saved_state { Tx }
import ../share/depths { Depth, Sounding }
import ../share/details { WallDetails }
import ../share/geometry { Face, Measurement }
import ../share/names { is_identical, is_same_name }
import ./readiness
import ./roles { Role }
import ./state {
  Acknowledgement, Entry, GoAhead, Handover, Job, Note, Side, Stamp, State, Subject, Wall,
  Withdrawal,
}

fn is_owner(tx: Tx) -> Bool { tx.role >= Role.owner.rank() }

pub fn names_by_self_or_owner(before: State, after: State, tx: Tx) -> Bool {
  after.names.all_changes(before.names, (id, _, _) => id == tx.user_id or is_owner(tx))
}

// ## Walls

pub fn walls_by_owner(before: State, after: State, tx: Tx) -> Bool {
  after.walls.all_changes(before.walls, (_, _, _) => is_owner(tx))
}

pub fn layout_is_revised(before: State, after: State) -> Bool {
  after.walls.all_changes(before.walls, (_, old_wall, new_wall) => {
    previous = old_wall else return true
    wall = new_wall else return true
    reworded = WallDetails {
      ..previous.details,
      name: wall.details.name,
      construction: wall.details.construction,
    }

    wall.revision > previous.revision
      or (wall.revision == previous.revision and wall.details == reworded)
  })
}

// ## Names of walls

// Today's rules go by the first. The second is for the allowance for old data, which follows them.
pub type Comparison = same_name | identical

fn Comparison.matches(self, a: Str, b: Str) -> Bool {
  match self {
    :same_name => is_same_name(a, b)
    :identical => is_identical(a, b)
  }
}

// The next rule goes by this memory, so a name can't be handed on over several changes.
pub fn names_are_remembered(before: State, after: State) -> Bool {
  after.walls.all_changes(before.walls, (_, old_wall, new_wall) => {
    previous = old_wall else return true
    wall = new_wall else return true
    remembers_names(wall, previous)
  })
}

fn remembers_names(wall: Wall, earlier: Wall) -> Bool {
  (wall.details.name == earlier.details.name or wall.former_names.has(earlier.details.name))
    and earlier.former_names.all(name => wall.former_names.has(name))
}

// This tests each name that a wall takes, and not one that it keeps.
pub fn names_stay_with_their_walls(before: State, after: State) -> Bool {
  after.walls.all_changes(before.walls, (id, old_wall, new_wall) => {
    wall = new_wall else return true
    if old_wall is some(previous) and is_same_name(previous.details.name, wall.details.name) {
      return true
    }

    is_name_free(after, id, wall.details.name, by: :same_name)
  })
}

fn is_name_free(db: State, id: Str, name: Str, by: Comparison) -> Bool {
  all_walls(db).all(((other_id, other)) => other_id == id or not has_been_called(other, name, by))
}

pub fn has_been_called(wall: Wall, name: Str, by: Comparison) -> Bool {
  by.matches(name, wall.details.name) or wall.former_names.any(it => by.matches(name, it))
}

fn all_walls(db: State) -> List<(Text, Wall)> {
  claim every listed in result { db.walls.row(listed.0) == listed.1 }
  claim every id: Text {
    if db.walls.row(id) is some(wall) { result.has((id, wall)) }
  }

  db.walls.all().to_list()
}

// This is the harm to rule out. However many changes a wall has been through, a name that those
// rules then let another wall have isn't the one that it began with.
pub proof fn name_never_passes(versions: [Wall], taken: Text) {
  require versions.size > 0
  require every i in 1..versions.size { remembers_names(versions[i], versions[i - 1]) }
  require not is_same_name(versions[versions.size - 1].details.name, taken)
  require every name in versions[versions.size - 1].former_names { not is_same_name(name, taken) }
  claim not is_same_name(versions[0].details.name, taken)

  names_last(versions, versions.size - 1)
}

proof fn names_last(versions: [Wall], at: Int) {
  require 0 <= at < versions.size
  require every i in 1..versions.size { remembers_names(versions[i], versions[i - 1]) }
  claim remembers_names(versions[at], versions[0])

  if at > 0 { names_last(versions, at - 1) }
}

// ## Names of rooms

// The next rule goes by this memory, so a swap can't be spread over several changes.
pub fn rooms_are_remembered(before: State, after: State) -> Bool {
  after.walls.all_changes(before.walls, (_, old_wall, new_wall) => {
    previous = old_wall else return true
    wall = new_wall else return true
    remembers_rooms(wall, previous)
  })
}

fn remembers_rooms(wall: Wall, earlier: Wall) -> Bool {
  has_had_room(wall, Side { face: :front, room: earlier.details.front_room })
    and has_had_room(wall, Side { face: :back, room: earlier.details.back_room })
    and earlier.former_rooms.all(side => wall.former_rooms.has(side))
}

fn has_had_room(wall: Wall, side: Side) -> Bool {
  wall.details.room(side.face) == side.room or wall.former_rooms.has(side)
}

// This too tests each name that a side takes, and not one that it keeps.
pub fn rooms_keep_their_sides(before: State, after: State) -> Bool {
  after.walls.all_changes(before.walls, (_, old_wall, new_wall) => {
    wall = new_wall else return true
    keeps_to_its_side(wall, old_wall, :front) and keeps_to_its_side(wall, old_wall, :back)
  })
}

fn keeps_to_its_side(wall: Wall, previous: Wall?, face: Face) -> Bool {
  room = wall.details.room(face)
  if previous is some(earlier) and is_same_name(earlier.details.room(face), room) { return true }
  is_room_free(wall, face, by: :same_name)
}

// Whether the other side has never had this side's name.
fn is_room_free(wall: Wall, face: Face, by: Comparison) -> Bool {
  room = wall.details.room(face)
  not by.matches(room, wall.details.room(face.other()))
    and wall.former_rooms.all(side => side.face == face or not by.matches(room, side.room))
}

// This is the harm to rule out. However many changes come between two versions of a wall, neither
// of the first one's rooms is on the other side in the last, unless it began on both.
pub proof fn rooms_never_swap(versions: [Wall], face: Face) {
  require versions.size > 0
  require not is_same_name(versions[0].details.front_room, versions[0].details.back_room)
  require every i in 1..versions.size {
    remembers_rooms(versions[i], versions[i - 1])
      and keeps_to_its_side(versions[i], versions[i - 1], face)
  }

  claim not is_same_name(
    versions[versions.size - 1].details.room(face),
    versions[0].details.room(face.other()),
  )

  if versions.size > 1 { rooms_never_swap(versions[..versions.size - 1], face) }
  rooms_last(versions, versions.size - 1)
}

proof fn rooms_last(versions: [Wall], at: Int) {
  require 0 <= at < versions.size
  require every i in 1..versions.size { remembers_rooms(versions[i], versions[i - 1]) }
  claim remembers_rooms(versions[at], versions[0])

  if at > 0 { rooms_last(versions, at - 1) }
}

// ## The allowance for old data
// An earlier release may have saved look-alikes, which is why the rules above let a name be kept.
// These make the same tests of every wall, by the comparison that its data does pass.

pub fn no_walls_are_identical(before: State, after: State) -> Bool {
  after.walls.all_changes(before.walls, (id, _, new_wall) => {
    wall = new_wall else return true
    is_name_free(after, id, wall.details.name, by: :identical)
  })
}

pub fn no_sides_are_identical(before: State, after: State) -> Bool {
  after.walls.all_new_values(before.walls, wall => wall, wall => has_distinct_sides(wall))
}

fn has_distinct_sides(wall: Wall) -> Bool {
  is_room_free(wall, :front, by: :identical) and is_room_free(wall, :back, by: :identical)
}

// Even a wall that began with look-alikes on its two sides never has them swapped.
pub proof fn look_alikes_never_swap(versions: [Wall]) {
  require versions.size > 0 and has_distinct_sides(versions[versions.size - 1])
  require every i in 1..versions.size { remembers_rooms(versions[i], versions[i - 1]) }

  spec first = versions[0].details
  spec last = versions[versions.size - 1].details
  claim not is_identical(last.front_room, first.back_room)
  claim not is_identical(last.back_room, first.front_room)

  rooms_last(versions, versions.size - 1)
}

// ## Notes

pub fn notes_by_author(before: State, after: State, tx: Tx) -> Bool {
  after.notes.all_changes(before.notes, (_, old_note, new_note) => {
    note = new_note else return false
    previous = old_note else return note.author_id == tx.user_id
    retired_or_restored = Note {
      ..previous,
      why_retired: note.why_retired,
      revision: note.revision,
    }

    note.author_id == previous.author_id
      and (note.author_id == tx.user_id or (is_owner(tx) and note == retired_or_restored))
  })
}

pub fn notes_are_kept(before: State, after: State) -> Bool {
  after.notes.all_changes(before.notes, (_, old_note, new_note) => {
    previous = old_note else return true
    new_note is some(note)
      and note.wall_id == previous.wall_id
      and note.revision > previous.revision
  })
}

pub fn notes_keep_their_origin(before: State, after: State, tx: Tx) -> Bool {
  after.notes.all_changes(before.notes, (_, old_note, new_note) => {
    note = new_note else return true
    previous = old_note else return note.recorded_at == tx.now
    note.number == previous.number and note.recorded_at == previous.recorded_at
  })
}

// The drawings tell a wall's notes apart by their numbers.
pub fn numbers_are_unique(before: State, after: State) -> Bool {
  after.notes.all_changes(before.notes, (id, old_note, new_note) => {
    note = new_note else return true
    if old_note?.wall_id == note.wall_id and old_note?.number == note.number { return true }
    on_wall = after.notes.all_with_key(it => it.wall, note.wall_id).to_list()
    on_wall.all(((other_id, other)) => other_id == id or other.number != note.number)
  })
}

// ## Jobs

pub fn jobs_by_worker(before: State, after: State, tx: Tx) -> Bool {
  after.jobs.all_changes(before.jobs, (_, old_job, new_job) => {
    job = new_job else return false
    previous = old_job else return job.worker_id == tx.user_id
    canceled = Job { ..previous, stage: :canceled, path_at_close: job.path_at_close }
    decided_on = Job { ..previous, go_aheads: job.go_aheads }  // Those have their own rules.
    handed_over = Job { ..previous, worker_id: job.worker_id, handovers: job.handovers }
    if job.worker_id != previous.worker_id {
      return job == handed_over and (previous.worker_id == tx.user_id or is_owner(tx))
    }

    job.worker_id == tx.user_id or job == decided_on or (is_owner(tx) and job == canceled)
  })
}

pub fn handovers_are_recorded(before: State, after: State, tx: Tx) -> Bool {
  after.jobs.all_changes(before.jobs, (_, old_job, new_job) => {
    job = new_job else return true
    previous = old_job else return job.handovers.is_empty()
    records_handover(job, previous, tx.user_id, tx.now)
  })
}

fn records_handover(job: Job, previous: Job, person_id: Str, at: Moment) -> Bool {
  if job.worker_id == previous.worker_id { return job.handovers == previous.handovers }
  latest = Handover { from_id: previous.worker_id, to_id: job.worker_id, person_id, at }
  job.handovers == previous.handovers + [latest]
}

// This is the harm to rule out. No change lets a second worker share a turn, and so be briefed by
// what the first one read, or puts an earlier turn in someone else's name.
pub proof fn turns_keep_their_workers(job: Job, previous: Job, person_id: Text, at: Moment) {
  require records_handover(job, previous, person_id, at)
  claim job.turn() >= previous.turn()
  claim job.worker_id == previous.worker_id or job.turn() > previous.turn()
  claim job.worker_in(job.turn()) == job.worker_id
  claim every turn in 0..=previous.turn() { job.worker_in(turn) == previous.worker_in(turn) }
}

pub fn jobs_are_kept(before: State, after: State) -> Bool {
  after.jobs.all_changes(before.jobs, (_, old_job, new_job) => {
    previous = old_job else return true
    job = new_job else return false
    is_in_place = job.plan.area == previous.plan.area
      and job.plan.margin == previous.plan.margin
      and job.plan.hole == previous.plan.hole
    previous.stage is :open
      and job.wall_id == previous.wall_id
      and (job.revision > previous.revision or (job.revision == previous.revision and is_in_place))
  })
}

// A go-ahead is given only for the present revision, so with this, none outlasts its day.
pub fn days_are_revised(before: State, after: State) -> Bool {
  after.jobs.all_changes(before.jobs, (_, old_job, new_job) => {
    previous = old_job else return true
    job = new_job else return true
    job.day_revision > previous.day_revision
      or (job.day_revision == previous.day_revision and job.plan.day == previous.plan.day)
  })
}

// Otherwise a job could hold an acknowledgement that's waiting for a later note or revision, or the
// record could say that its worker had read something else.
pub fn acknowledged_as_it_stands(before: State, after: State, tx: Tx) -> Bool {
  after.jobs.all_changes(before.jobs, (_, old_job, new_job) => {
    job = new_job else return true
    previous = old_job else return job.acknowledgements.is_empty()
    job.acknowledgements.all(given => {
      previous.acknowledgements.has(given)
        or (given.at == tx.now and is_of_a_hazard(before, previous, given))
    })
  })
}

// This shares no helper with the mutation, so a slip in src/readiness.stet can't be in both.
fn is_of_a_hazard(db: State, job: Job, given: Acknowledgement) -> Bool {
  note = db.notes.get(given.stamp.note_id) else return false
  wall = db.walls.get(job.wall_id) else return false
  note.wall_id == job.wall_id
    and note.why_retired is none
    and geometry.gap(note.details.place, job.plan.area, wall.details.size) <= job.plan.margin
    and given.title == note.details.title
    and given.shown is some(shown)
    and shown.kind == note.details.kind
    and shown.remarks == note.details.remarks
    and shown.position == note.details.place.seen_from(job.plan.area.face, wall.details.size)
    and shown.room == wall.details.room(job.plan.area.face)
    and shown.gap == geometry.gap(note.details.place, job.plan.area, wall.details.size)
    and shown.sounding == sounding_in(wall, job, note)
    and given.stamp.note_revision == note.revision
    and given.stamp.job_revision == job.revision
    and given.stamp.wall_revision == wall.revision
    and given.stamp.turn == job.handovers.size
}

fn sounding_in(wall: Wall, job: Job, note: Note) -> Sounding {
  (said, plan) = (note.details, job.plan)
  depths.sounding(said.depth, said.place.face, plan.hole, plan.area.face, wall.details.size)
}

// A closed job's page shows these as its record, with one row for each note.
pub fn acknowledgements_are_kept(before: State, after: State) -> Bool {
  after.jobs.all_changes(before.jobs, (_, old_job, new_job) => {
    previous = old_job else return true
    job = new_job else return true
    previous.acknowledgements.all(given => count_for_note(job, given) > 0)
      and job.acknowledgements.all(given => {
        count_for_note(job, given) <= max(1, count_for_note(previous, given))
      })
  })
}

fn count_for_note(job: Job, given: Acknowledgement) -> Int {
  job.acknowledgements.count(other => other.stamp.note_id == given.stamp.note_id)
}

// A worker may have drilled by a note's first version, before acknowledging its second.
pub fn superseded_are_kept(before: State, after: State) -> Bool {
  after.jobs.all_changes(before.jobs, (_, old_job, new_job) => {
    job = new_job else return true
    previous = old_job else return job.superseded.is_empty()
    previous.acknowledgements.all(given => has_kept(job, given))
      and previous.superseded.all(given => job.superseded.has(given))
      and job.superseded.all(given => has_kept(previous, given))
  })
}

fn has_kept(job: Job, given: Acknowledgement) -> Bool {
  job.acknowledgements.has(given) or job.superseded.has(given)
}

// It tests both ends of the change, which could itself add a note or retire one.
pub fn done_when_briefed(before: State, after: State) -> Bool {
  after.jobs.all_changes(before.jobs, (_, _, new_job) => {
    job = new_job else return true
    job.stage is not :done or (is_briefed_in(before, job) and is_briefed_in(after, job))
  })
}

fn is_briefed_in(db: State, job: Job) -> Bool {
  db.walls.get(job.wall_id) is some(wall) and readiness.is_briefed(db, wall, job)
}

// ## Go-aheads

pub fn go_aheads_are_due(before: State, after: State, tx: Tx) -> Bool {
  after.jobs.all_changes(before.jobs, (_, old_job, new_job) => {
    job = new_job else return true
    previous = old_job else return job.go_aheads.is_empty()
    if job.go_aheads.size <= previous.go_aheads.size { return true }
    job.go_aheads[previous.go_aheads.size..].all(given => {
      given.giver_id == tx.user_id
        and given.at == tx.now
        and given.withdrawal is none
        and before.notes.get(given.stamp.note_id)?.details.title == given.title
        and may_decide(before, previous, given, tx)
        and is_in_path(before, previous, given.stamp)
        and given.day_revision == previous.day_revision
        and job.go_aheads.count(other => {
          other.stamp == given.stamp
            and other.day_revision == given.day_revision
            and other.withdrawal is none
        }) == 1
    })
  })
}

pub fn go_aheads_are_kept(before: State, after: State, tx: Tx) -> Bool {
  after.jobs.all_changes(before.jobs, (_, old_job, new_job) => {
    previous = old_job else return true
    job = new_job else return true
    withdrawal = Withdrawal { person_id: tx.user_id, at: tx.now }
    job.go_aheads.size >= previous.go_aheads.size
      and List.filled_by(previous.go_aheads.size, i => i).all(i => {
        given = previous.go_aheads[i]
        job.go_aheads[i] == given
          or (job.go_aheads[i] == GoAhead { ..given, withdrawal }
            and given.withdrawal is none
            and may_decide(before, previous, given, tx))
      })
  })
}

// The note and the wall may change later, so this can't be worked out afterwards.
pub fn lapses_are_recorded(before: State, after: State) -> Bool {
  after.jobs.all_changes(before.jobs, (_, _, new_job) => {
    job = new_job else return true
    job.stage is :open or job.go_aheads.all(given => {
      job.path_at_close.has(given.stamp) == is_in_path(before, job, given.stamp)
    })
  })
}

fn may_decide(db: State, job: Job, given: GoAhead, tx: Tx) -> Bool {
  is_author = db.notes.get(given.stamp.note_id)?.author_id == tx.user_id
  is_owner(tx) or (is_author and job.worker_id != tx.user_id)
}

// Whether the stamp is of a note in the drill's path, just as it, the job and the wall stand. This
// too shares no helper with src/readiness.stet.
fn is_in_path(db: State, job: Job, stamp: Stamp) -> Bool {
  note = db.notes.get(stamp.note_id) else return false
  wall = db.walls.get(job.wall_id) else return false
  note.wall_id == job.wall_id
    and note.why_retired is none
    and note.details.kind is not :weak_spot
    and geometry.gap(note.details.place, job.plan.area, wall.details.size) == 0
    and sounding_in(wall, job, note).reach is :within_reach | :unknown(_)
    and stamp.note_revision == note.revision
    and stamp.job_revision == job.revision
    and stamp.wall_revision == wall.revision
    and stamp.turn == job.handovers.size
}

// ## Places
// A change to a note, to a job or to its wall could break each of these.

pub fn walls_stay_under_their_work(before: State, after: State) -> Bool {
  after.notes.all_new_values(before.notes, note => note.wall_id, id => after.walls.has(id))
    and after.jobs.all_new_values(before.jobs, job => job.wall_id, id => after.walls.has(id))
    and after.walls.all_changes(before.walls, (id, _, new_wall) => {
      new_wall is not none
        or (after.notes.count_by(it => it.wall, id) == 0
          and after.jobs.count_by(it => it.wall, id) == 0)
    })
}

pub fn notes_fit(before: State, after: State) -> Bool {
  after.notes.all_new_values(before.notes, note => note_spot(note), spot => fits(after, spot))
    and after.walls.all_changes(before.walls, (id, old_wall, _) => {
      if old_wall is none { return true }  // All that's on a new wall is new too.
      all_notes_fit(after, id)
    })
}

fn all_notes_fit(db: State, wall_id: Str) -> Bool {
  claim result == every id: Text {
    if db.notes.row(id) is some(note) and note.wall_id == wall_id { fits(db, note_spot(note)) }
  }

  on_wall = db.notes.all_with_key(it => it.wall, wall_id).to_list()
  on_wall.all(((_, note)) => fits(db, note_spot(note)))
}

pub fn jobs_fit(before: State, after: State) -> Bool {
  after.jobs.all_new_values(before.jobs, job => job_spot(job), spot => fits(after, spot))
    and after.walls.all_changes(before.walls, (id, old_wall, _) => {
      if old_wall is none { return true }  // All that's on a new wall is new too.
      all_jobs_fit(after, id)
    })
}

fn all_jobs_fit(db: State, wall_id: Str) -> Bool {
  claim result == every id: Text {
    if db.jobs.row(id) is some(job) and job.wall_id == wall_id { fits(db, job_spot(job)) }
  }

  on_wall = db.jobs.all_with_key(it => it.wall, wall_id).to_list()
  on_wall.all(((_, job)) => fits(db, job_spot(job)))
}

// The part of a wall that something takes up. A retired note or a closed job has none.
data Spot { wall_id: Text, place: Measurement, depth: Depth? = none }

fn note_spot(note: Note) -> Spot? {
  if note.why_retired is not none { return none }
  Spot { wall_id: note.wall_id, place: note.details.place, depth: note.details.depth }
}

fn job_spot(job: Job) -> Spot? {
  if job.stage is not :open { return none }
  Spot { wall_id: job.wall_id, place: job.plan.area }
}

fn fits(db: State, spot: Spot?) -> Bool {
  taken = spot else return true
  db.walls.get(taken.wall_id) is some(wall)
    and taken.place.fits(wall.details.size)
    and depths.fits(taken.depth, wall.details.size)
}

// What those three rules add up to, for all the rows and not just those that a change touches.
pub spec fn all_is_in_place(db: State) -> Bool {
  every id: Text {
    if db.notes.row(id) is some(note) {
      db.walls.row(note.wall_id) is some(wall)
        and if note.why_retired is none { note.details.fits(wall.details.size) }
    }
  }
    and every id: Text {
      if db.jobs.row(id) is some(job) {
        db.walls.row(job.wall_id) is some(wall)
          and if job.stage is :open { job.plan.area.fits(wall.details.size) }
      }
    }
}

pub proof fn starts_in_place() { claim all_is_in_place(State {}) }

// ## The log

pub fn log_only_grows(before: State, after: State, tx: Tx) -> Bool {
  after.log.all_old_rows(before.log, _ => false)
    and after.log.all_new_values(before.log, entry => entry.person_id, id => id == tx.user_id)
    and after.log.all_new_values(before.log, entry => entry.at, at => at == tx.now)
}

pub fn changes_are_logged(before: State, after: State) -> Bool {
  after.walls.all_changes(before.walls, (id, _, _) => adds_line(before, after, id, :wall))
    and after.notes.all_changes(before.notes, (id, _, new_note) => {
      new_note is some(note) and adds_line(before, after, note.wall_id, :note(id))
    })
    and after.jobs.all_changes(before.jobs, (id, _, new_job) => {
      new_job is some(job) and adds_line(before, after, job.wall_id, :job(id))
    })
}

// This looks only at the lines that the change wrote, however long the log is.
fn adds_line(before: State, after: State, wall_id: Str, subject: Subject) -> Bool {
  not after.log.all_changes(before.log, (_, _, new_entry) => {
    not (new_entry is some(entry) and entry.wall_id == wall_id and entry.subject == subject)
  })
}

// The log is never rewritten, so with this, nothing that a note has said is ever lost.
pub fn versions_are_logged(before: State, after: State) -> Bool {
  after.notes.all_changes(before.notes, (id, old_note, new_note) => {
    old_note?.details == new_note?.details or adds_version(before, after, id)
  })
    and after.log.all_changes(before.log, (_, _, new_entry) => {
      entry = new_entry else return true
      (entry.saved is none and entry.replaced is none) or has_true_versions(before, after, entry)
    })
}

fn adds_version(before: State, after: State, note_id: Str) -> Bool {
  not after.log.all_changes(before.log, (_, _, new_entry) => {
    not (new_entry is some(entry) and entry.subject == :note(note_id) and entry.saved is not none)
  })
}

fn has_true_versions(before: State, after: State, entry: Entry) -> Bool {
  :note(id) = entry.subject else return false
  saved = entry.saved else return false
  note = after.notes.get(id) else return false
  wall = after.walls.get(note.wall_id) else return true  // Another rule refuses that.
  saved.details == note.details
    and saved.room == wall.details.room(note.details.place.face)
    and entry.replaced?.details == before.notes.get(id)?.details
    and entry.replaced?.details != saved.details
}
