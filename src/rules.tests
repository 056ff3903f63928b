// These tests break each rule on purpose. The mutations never do, so nothing else would notice if a
// rule were weakened or removed.
import time
import ../share/depths { Missing }
import ../share/details { Name, NoteDetails }
import ../share/geometry { Rect }
import ./farmhouse { box, cold_feed, deep_pipe, deep_shelf, kitchen_wall, shelf, thick_wall }
import ./history
import ./log
import ./state { Entry, Sighting, Version }

fn note_by(author_id: Str) -> Note {
  Note { wall_id: "wall", number: 1, author_id, recorded_at: Moment.epoch(), details: cold_feed }
}

fn revise_note(edit db: State, make_edit: fn(edit Note)) {
  var note = Note { ..note_by("pia"), revision: 2 }
  make_edit(edit note)
  db.notes.put("pipe", note)
}

// This is 151 mm from the shelf.
const just_clear = NoteDetails { ..cold_feed, place: box(:front, 829, 0, 20, 1500) }

const carls_job = Job { wall_id: "wall", worker_id: "carl", plan: shelf }
const canceled = Job { ..carls_job, stage: :canceled }
const retired = Note { ..note_by("pia"), why_retired: "Gone" }

fn edit_job(edit db: State, make_edit: fn(edit Job)) {
  var job = copy carls_job
  make_edit(edit job)
  db.jobs.put("shelf", job)
}

const nothing_known = Sounding {
  depth: none,
  hole: none,
  reach: :unknown(Missing { hole: true, note_depth: true, thickness: true }),
}

const pipe_shown = Sighting {
  kind: :pipe,
  remarks: "",
  position: Rect { left: 2980, right: 3000, bottom: 0, top: 1500 },
  room: "Pantry",
  gap: 0,
  sounding: nothing_known,
}

const pipe_read = Acknowledgement {
  stamp: Stamp { note_id: "pipe", note_revision: 1, job_revision: 1, wall_revision: 1 },
  title: "Cold feed",
  at: Moment.epoch(),
  shown: Frozen.of(pipe_shown),
}

// These two were given for the same note.
const first_read = Acknowledgement { ..pipe_read, at: Moment.epoch() - 2s }
const second_read = Acknowledgement { ..pipe_read, at: Moment.epoch() - 1s }
const reread = Job { ..carls_job, acknowledgements: [second_read], superseded: [first_read] }

const pias_go_ahead = GoAhead {
  stamp: pipe_read.stamp,
  title: "Cold feed",
  giver_id: "pia",
  at: Moment.epoch(),
  reason: "Water off first",
}

const briefed = Job { ..carls_job, acknowledgements: [pipe_read], go_aheads: [pias_go_ahead] }
const moved = Job { ..briefed, revision: 2 }
const postponed = Job { ..briefed, day_revision: 1 }

// It was Eli's when he acknowledged the pipe, and when Pia gave her go-ahead.
const from_eli = Handover {
  from_id: "eli",
  to_id: "carl",
  person_id: "eli",
  at: Moment.epoch() - 1s,
}

const inherited = Job { ..briefed, handovers: [from_eli] }

const olgas_withdrawal = Withdrawal { person_id: "olga", at: Moment.epoch() - 1s }

const stopped = Job {
  ..briefed,
  go_aheads: [GoAhead { ..pias_go_ahead, withdrawal: olgas_withdrawal }],
}

fn acknowledge(edit db: State, acknowledgements: List<Acknowledgement>) {
  db.jobs.put("shelf", Job { ..carls_job, acknowledgements })
}

const pias_entry = Entry {
  at: Moment.epoch(),
  person_id: "pia",
  wall_id: "wall",
  subject: :wall,
  deed: "looked",
}

const pantry = Side { face: :back, room: "Pantry" }
const dairy = Side { face: :back, room: "Dairy" }
const sink_wall = Wall { details: kitchen_wall, former_rooms: [dairy] }
const first_name: Name = "North wall"

fn edit_wall(edit db: State, make_edit: fn(edit Wall)) {
  var wall = Wall { ..sink_wall, revision: 2 }
  make_edit(edit wall)
  db.walls.put("wall", wall)
}

// An earlier release saved this beside "Sink wall".
const look_alike = Wall {
  details: WallDetails {
    ..kitchen_wall,
    name: "Sink-wall",
    front_room: "Bedroom 2",
    back_room: "Bedroom2",
  },
}

fn sample_state() -> State {
  var db = State {}
  db.walls.insert("wall", sink_wall)
  db.notes.insert("pipe", note_by("pia"))
  db.jobs.insert("shelf", carls_job)
  db.jobs.insert("closed", canceled)
  for name in ["with a retired note", "with a closed job", "next door", "bare"] {
    db.walls.insert(name, Wall { details: WallDetails { ..kitchen_wall, name } })
  }

  db.walls.insert("renamed", Wall {
    details: WallDetails { ..kitchen_wall, name: "Range wall" },
    former_names: [first_name],
  })

  db.walls.insert("alike", look_alike)
  db.walls.insert("thick", Wall { details: WallDetails { ..thick_wall, name: "thick" } })
  db.notes.insert("deep", Note {
    ..note_by("pia"),
    wall_id: "thick",
    number: 2,
    details: deep_pipe,
  })

  db.notes.insert("next door", Note { ..note_by("pia"), wall_id: "next door" })
  db.notes.insert("taken out", Note { ..retired, number: 11 })
  db.notes.insert("far off", Note { ..note_by("pia"), number: 12, details: just_clear })
  db.notes.insert("retired", Note { ..retired, wall_id: "with a retired note" })
  db.notes.insert("rot", Note {
    ..note_by("pia"),
    wall_id: "thick",
    number: 3,
    details: NoteDetails { ..deep_pipe, kind: :weak_spot },
  })

  db.jobs.insert("briefed", briefed)
  db.jobs.insert("moved", moved)
  db.jobs.insert("postponed", postponed)
  db.jobs.insert("inherited", inherited)
  db.jobs.insert("stopped", stopped)
  db.jobs.insert("pia's", Job { ..carls_job, worker_id: "pia" })
  db.jobs.insert("shallow", Job { ..carls_job, wall_id: "thick", plan: deep_shelf(87) })
  db.jobs.insert("deep", Job { ..carls_job, wall_id: "thick", plan: deep_shelf(88) })
  db.jobs.insert("reread", reread)
  db.jobs.insert("elsewhere", Job { ..canceled, wall_id: "with a closed job" })
  db.log.insert("first", pias_entry)
  db
}

fn log_every_row(edit db: State, edit tx: Tx) {
  for id in sample_state().walls.all().keys() + db.walls.all().keys() {
    log.write(edit db, edit tx, id, :wall, "did something")
  }

  for (id, note) in db.notes.all().to_list() {
    earlier = sample_state().notes.get(id)?.details
    var saved: Version? = none, replaced: Version? = none
    if earlier != note.details {
      saved = history.version(note.details, kitchen_wall)
      replaced = earlier.map(details => history.version(details, kitchen_wall))
    }

    log.write(
      edit db,
      edit tx,
      note.wall_id,
      :note(id),
      "did something",
      saved: saved,
      replaced: replaced,
    )
  }

  for (id, job) in db.jobs.all().to_list() {
    log.write(edit db, edit tx, job.wall_id, :job(id), "did something")
  }
}

// The rule that a test is about, by some words from its name.
data Rule { words: Text, writes_log: Bool = true }

// Whether this person may make the edit. Olga is the only owner. If another rule refuses it, the
// test fails, since it would then pass without this one.
fn Rule.allows(self, user_id: Str, make_edit: fn(edit State)) -> Bool {
  role = if user_id == "olga" { Role.owner } else { Role.tradesperson }
  before = sample_state()
  var after = copy before, tx = saved_state.fake_tx(user_id, Moment.epoch(), role.rank())
  make_edit(edit after)
  if @writes_log { log_every_row(edit after, edit tx) }
  saved_state.run_rules(before, after, edit tx)
  broken = tx.broken_rule else return true
  expect broken.text().contains(@words)
  false
}

test "only an owner sets someone else's name" {
  rule = Rule { words: "someone else's name" }
  expect rule.allows(each("pia", "olga"), db => db.names.put("pia", "Pia"))
  expect not rule.allows("carl", db => db.names.put("pia", "Pia"))
}

test "only an owner adds, changes or removes a wall" {
  rule = Rule { words: "only an owner adds" }
  (person, id) = (each("olga", "pia"), each("wall", "another"))
  var wall = Wall { ..sink_wall, former_names: [kitchen_wall.name] }
  wall.details.name = "Renamed"
  expect rule.allows(person, db => db.walls.put(id, wall)) == (person == "olga")
  expect rule.allows(person, db => db.walls.remove("bare")) == (person == "olga")
}

test "a change to a wall's size or rooms gives it a new revision" {
  rule = Rule { words: "wall's size or rooms" }
  var wall = Wall { details: kitchen_wall, revision: each(1, 2), former_rooms: [dairy, pantry] }
  if each(true, false) { wall.details.size.width = 4001 } else { wall.details.back_room = "Hall" }
  expect rule.allows("olga", db => db.walls.put("wall", wall)) == (wall.revision == 2)
}

test "no wall takes a name that another has" {
  rule = Rule { words: "another has or has had" }
  var wall = Wall { ..sink_wall, former_names: [kitchen_wall.name] }
  wall.details.name = each("Pier", " BARE", "Range-wall")
  expect rule.allows("olga", db => db.walls.put(each("wall", "another"), wall))
    == (wall.details.name == "Pier")
}

test "a wall remembers what it has been called" {
  rule = Rule { words: "what it has been called" }
  former_names: List<Name> = each([first_name, "Range wall"], [first_name], ["Range wall"])
  wall = Wall { details: WallDetails { ..kitchen_wall, name: "Pier" }, former_names }
  expect rule.allows("olga", db => db.walls.put("renamed", wall)) == (former_names.size == 2)
}

test "no wall takes a name that another has had" {
  rule = Rule { words: "another has or has had" }
  id = each("renamed", "bare", "new")
  wall = Wall {
    details: WallDetails { ..kitchen_wall, name: each("north  WALL", "Northwall") },
    former_names: if id == "renamed" { [first_name, "Range wall"] } else { ["bare"] },
  }

  expect rule.allows("olga", db => db.walls.put(id, wall)) == (id == "renamed")
}

test "a wall remembers each name that its rooms have had" {
  rule = Rule { words: "remembers each name" }
  former_rooms: List<Side> =
    each([dairy, pantry], [dairy], [pantry], [dairy, Side { ..pantry, face: :front }])
  remembers_all = former_rooms == [dairy, pantry]
  expect remembers_all == rule.allows("olga", db => edit_wall(edit db, wall => {
    wall.details.back_room = "Hall"
    wall.former_rooms = former_rooms
  }))
}

test "a wall's room has never been on its other side" {
  rule = Rule { words: "on its other side" }
  room: Name = each("Hall", "pantry", "DAIRY", "“Pantry”", "Dai-ry")
  expect (room == "Hall") == rule.allows("olga", db => edit_wall(edit db, wall => {
    wall.details.front_room = room
    wall.former_rooms.push(Side { face: :front, room: "Kitchen" })
  }))
}

test "a look-alike that an earlier release saved may stay, but isn't made identical to the other" {
  var wall = Wall { ..look_alike, revision: 2, former_names: [look_alike.details.name] }
  wall.former_rooms = [Side { face: :front, room: "Bedroom 2" }]
  wall.details.name = each("Sink-wall", "Sinkwall", "sink wall")
  wall.details.front_room = each("Bedroom 2", "Bedroom-2", "Hall", "bedroom2")
  expect Rule { words: "is spelled as" }.allows("olga", db => db.walls.put("alike", wall))
    == (wall.details.name != "sink wall" and wall.details.front_room != "bedroom2")
}

test "a note is its author's, though an owner may retire it" {
  rule = Rule { words: "its author's" }
  person = each("pia", "olga", "carl")
  second = Note { ..note_by("pia"), number: 2 }
  expect rule.allows(person, db => db.notes.put("new", second)) == (person == "pia")
  expect rule.allows(person, db => revise_note(edit db, note => { note.details.title = "Gas" }))
    == (person == "pia")
  expect rule.allows(person, db => revise_note(edit db, note => { note.why_retired = "Gone" }))
    == (person != "carl")
  expect not rule.allows(person, db => revise_note(edit db, note => { note.author_id = "carl" }))
}

test "a note is never deleted, and each change gives it a new revision" {
  rule = Rule { words: "a note is never deleted" }
  expect not rule.allows(each("pia", "olga"), db => db.notes.remove("pipe"))
  expect not rule.allows("pia", db => db.notes.put("pipe", Note {
    ..note_by("pia"),
    why_retired: "Gone",
  }))

  expect not rule.allows("pia", db => revise_note(edit db, note => { note.wall_id = "bare" }))
}

test "a note keeps its number, and the time that it was recorded" {
  rule = Rule { words: "keeps its number" }
  later = Moment.epoch() + 1s
  expect not rule.allows("pia", db => revise_note(edit db, note => { note.number = 2 }))
  expect not rule.allows("pia", db => revise_note(edit db, note => { note.recorded_at = later }))
  postdated = Note { ..note_by("pia"), number: 2, recorded_at: later }
  expect not rule.allows("pia", db => db.notes.put("new", postdated))
}

test "no two notes on a wall share a number, even if one is retired" {
  rule = Rule { words: "share a number" }
  (wall_id, number) = (each("wall", "with a retired note", "bare"), each(1, 2))
  note = Note { ..note_by("pia"), wall_id, number }
  expect rule.allows("pia", db => db.notes.put("new", note)) == (number == 2 or wall_id == "bare")
}

test "a wall that has ever had a note or a job isn't removed" {
  rule = Rule { words: "isn't removed" }
  wall_id = each("wall", "with a retired note", "with a closed job", "bare")
  expect rule.allows("olga", db => db.walls.remove(wall_id)) == (wall_id == "bare")
  expect not rule.allows("pia", db => db.notes.put("new", Note { ..retired, wall_id: "gone" }))
  expect not rule.allows("carl", db => db.jobs.put("new", Job { ..canceled, wall_id: "gone" }))
}

test "every note in force lies on its wall" {
  rule = Rule { words: "every note in force" }
  expect not rule.allows("pia", db => revise_note(edit db, note => {
    note.details.place.across = 3981
  }))

  var narrow = Wall { ..sink_wall, revision: 2 }
  narrow.details.size.height = 1499
  expect not rule.allows("olga", db => db.walls.put("wall", narrow))
}

test "no note in force goes deeper than its wall is thick" {
  rule = Rule { words: "every note in force" }
  depth = Depth { start: 30, end: each(150, 151) }
  deep = Note { ..note_by("pia"), wall_id: "thick", details: NoteDetails { ..cold_feed, depth } }
  expect rule.allows("pia", db => db.notes.put("new", deep)) == (depth.end == 150)

  var thinner = Wall { details: thick_wall, revision: 2 }
  thinner.details.name = "thick"
  thinner.details.size.thickness = each(51, 52)
  expect rule.allows("olga", db => db.walls.put("thick", thinner))
    == (thinner.details.size.thickness == 52)
}

test "a job is its worker's, though an owner may cancel it" {
  rule = Rule { words: "its worker's" }
  person = each("pia", "olga", "carl")
  expect rule.allows(person, db => db.jobs.put("new", carls_job)) == (person == "carl")
  expect rule.allows(person, db => edit_job(edit db, job => { job.plan.title = "Hook" }))
    == (person == "carl")
  expect rule.allows(person, db => edit_job(edit db, job => { job.stage = :canceled }))
    == (person != "pia")
  taking = Rule { words: if person == "pia" { "its worker's" } else { "changes hands" } }
  expect not taking.allows(person, db => edit_job(edit db, job => { job.worker_id = "pia" }))
  expect rule.allows(person, db => acknowledge(edit db, [pipe_read])) == (person == "carl")
}

fn handed_to_pia(job: Job, person_id: Str) -> Job {
  latest = Handover { from_id: job.worker_id, to_id: "pia", person_id, at: Moment.epoch() }
  Job { ..job, worker_id: "pia", handovers: job.handovers + [latest] }
}

test "only its worker or an owner hands a job over, and changes nothing else in doing so" {
  rule = Rule { words: "hand it over" }
  person = each("pia", "eli", "olga", "carl")
  var handed = handed_to_pia(inherited, person)
  expect rule.allows(person, db => db.jobs.put("inherited", handed)) == (person is "olga" | "carl")
  handed.plan.title = "Hook"
  expect not rule.allows(person, db => db.jobs.put("inherited", handed))
}

test "a closed job isn't handed over" {
  (rule, person) = (Rule { words: "never deleted or reopened" }, each("olga", "carl"))
  expect not rule.allows(person, db => db.jobs.put("closed", handed_to_pia(canceled, person)))
}

test "a job changes hands only by a handover, which stays in its record" {
  rule = Rule { words: "changes hands" }
  handed = handed_to_pia(inherited, "carl")
  latest = handed.handovers[1]
  handovers: List<Handover> = each(
    [from_eli],
    [latest],
    [latest, from_eli],
    [from_eli, latest, latest],
    [Handover { ..from_eli, person_id: "olga" }, latest],
    [from_eli, Handover { ..latest, from_id: "eli" }],
    [from_eli, Handover { ..latest, to_id: "eli" }],
    [from_eli, Handover { ..latest, person_id: "olga" }],
    [from_eli, Handover { ..latest, at: from_eli.at }],
  )

  expect not rule.allows("carl", db => db.jobs.put("inherited", Job { ..handed, handovers }))
  expect not rule.allows("carl", db => db.jobs.put("inherited", briefed))
  expect not rule.allows("carl", db => db.jobs.put("briefed", inherited))
  expect not rule.allows("carl", db => db.jobs.put("new", Job { ..carls_job, handovers }))
}

test "an acknowledgement or a go-ahead is given only for the present worker's turn" {
  stamp = Stamp { ..pipe_read.stamp, turn: each(-1, 1, 2) }
  read = Job {
    ..inherited,
    acknowledgements: [Acknowledgement { ..pipe_read, stamp }],
    superseded: [pipe_read],
  }

  expect (stamp.turn == 1)
    == Rule { words: "only as it stands" }.allows("carl", db => db.jobs.put("inherited", read))
  go_aheads = inherited.go_aheads + [GoAhead { ..pias_go_ahead, stamp }]
  expect (stamp.turn == 1)
    == Rule { words: "a go-ahead is given" }.allows("pia", db => db.jobs.put("inherited", Job {
      ..inherited,
      go_aheads,
    }))
}

test "a job is never deleted or reopened, and moving it gives it a new revision" {
  rule = Rule { words: "a job is never deleted" }
  expect not rule.allows("carl", db => db.jobs.remove("shelf"))
  expect not rule.allows("carl", db => db.jobs.put("closed", carls_job))
  expect not rule.allows("carl", db => edit_job(edit db, job => { job.plan.margin = 151 }))
  expect not rule.allows("carl", db => edit_job(edit db, job => { job.plan.hole = 50 }))
  expect not rule.allows("carl", db => edit_job(edit db, job => { job.plan.area.face = :front }))
  expect not rule.allows("carl", db => edit_job(edit db, job => { job.wall_id = "bare" }))
  expect rule.allows("carl", db => edit_job(edit db, job => {
    job.plan.margin = 151
    job.revision = 2
  }))
}

test "a change to a job's day gives the day a new revision, and none is used again" {
  var job = Job { ..postponed, day_revision: each(0, 1, 2) }
  job.plan.day = time.Date.parse(each("", "2027-03-19"))
  expect Rule { words: "a job's day" }.allows("carl", db => db.jobs.put("postponed", job))
    == (job.day_revision == 2 or job == postponed)
}

test "a go-ahead is given only for the job's present day" {
  given = GoAhead { ..pias_go_ahead, day_revision: each(0, 1, 2) }
  rule = Rule { words: "a go-ahead is given" }
  expect rule.allows("pia", db => set_go_aheads(edit db, "postponed", [pias_go_ahead, given]))
    == (given.day_revision == 1)
}

test "a note is acknowledged only as it stands" {
  rule = Rule { words: "only as it stands" }
  stamp = Stamp {
    note_id: each("pipe", "later"),
    note_revision: each(1, 2),
    job_revision: each(1, 2),
    wall_revision: each(1, 2),
  }

  given = Acknowledgement { ..pipe_read, stamp }
  expect rule.allows("carl", db => acknowledge(edit db, [given])) == (given == pipe_read)
}

test "only a note in the briefing is acknowledged, under its own title and at the true time" {
  rule = Rule { words: "only as it stands" }
  var given = copy pipe_read
  given.stamp.note_id = each("pipe", "next door", "taken out", "far off")
  given.title = each("Cold feed", "Gas")
  given.at = Moment.epoch() + each(0s, 1s)
  expect rule.allows("carl", db => acknowledge(edit db, [given])) == (given == pipe_read)
  expect not rule.allows("carl", db => db.jobs.put("new", Job {
    ..carls_job,
    acknowledgements: [given],
  }))
}

test "an acknowledgement keeps just what the briefing showed" {
  rule = Rule { words: "only as it stands" }
  shown: Sighting? = each(
    some(pipe_shown),
    some(Sighting { ..pipe_shown, kind: :cable }),
    some(Sighting { ..pipe_shown, remarks: "Dead" }),
    some(Sighting {
      ..pipe_shown,
      position: Rect { left: 1000, right: 1020, bottom: 0, top: 1500 },
    }),
    some(Sighting { ..pipe_shown, room: "Kitchen" }),
    some(Sighting { ..pipe_shown, gap: 1 }),
    some(Sighting {
      ..pipe_shown,
      sounding: Sounding { ..nothing_known, reach: :out_of_reach(48) },
    }),
    some(Sighting { ..pipe_shown, sounding: Sounding { ..nothing_known, hole: 50 } }),
    some(Sighting { ..pipe_shown, sounding: none }),
    none,
  )

  given = Acknowledgement { ..pipe_read, shown: shown.map(it => Frozen.of(it)) }
  expect rule.allows("carl", db => acknowledge(edit db, [given])) == (given == pipe_read)
}

test "an acknowledgement that's given again stays in the record as it was" {
  rule = Rule { words: "given again" }
  forged = Acknowledgement { ..second_read, title: "Gas" }
  superseded: List<Acknowledgement> =
    each([first_read, second_read], [first_read], [second_read], [first_read, second_read, forged])
  job = Job { ..carls_job, acknowledgements: [pipe_read], superseded }
  expect rule.allows("carl", db => db.jobs.put("reread", job)) == (superseded.size == 2)
  expect not rule.allows("carl", db => db.jobs.put("new", Job { ..carls_job, superseded }))
}

test "a job keeps one acknowledgement for each note that its worker has read" {
  rule = Rule { words: "keeps one acknowledgement" }
  acknowledgements = List.filled(each(0, 1, 2), pipe_read)
  expect rule.allows("carl", db => db.jobs.put("briefed", Job { ..briefed, acknowledgements }))
    == (acknowledgements.size == 1)
}

fn set_go_aheads(edit db: State, job_id: Str, go_aheads: List<GoAhead>) {
  expect db.jobs.update(job_id, job => { job.go_aheads = go_aheads })
}

test "a go-ahead is given by the note's author or an owner, but by no tradesperson for her own job" {
  rule = Rule { words: "given only by someone who may" }
  (person, job_id) = (each("pia", "olga", "carl", "eli"), each("shelf", "pia's"))
  given = GoAhead { ..pias_go_ahead, giver_id: each("pia", "olga", "carl", "eli") }
  expect rule.allows(person, db => set_go_aheads(edit db, job_id, [given]))
    == (given.giver_id == person and (person == "olga" or (person == "pia" and job_id == "shelf")))
}

test "a go-ahead is given once, for a note in the drill's path as it stands" {
  rule = Rule { words: "in the drill's path" }
  stamp = pias_go_ahead.stamp
  wrong = each(
    GoAhead { ..pias_go_ahead, stamp: Stamp { ..stamp, note_id: "next door" } },
    GoAhead { ..pias_go_ahead, stamp: Stamp { ..stamp, note_id: "taken out" } },
    GoAhead { ..pias_go_ahead, stamp: Stamp { ..stamp, note_id: "far off" } },
    GoAhead { ..pias_go_ahead, stamp: Stamp { ..stamp, note_revision: 2 } },
    GoAhead { ..pias_go_ahead, stamp: Stamp { ..stamp, job_revision: 2 } },
    GoAhead { ..pias_go_ahead, stamp: Stamp { ..stamp, wall_revision: 2 } },
    GoAhead { ..pias_go_ahead, title: "Gas" },
    GoAhead { ..pias_go_ahead, at: Moment.epoch() + 1s },
    GoAhead { ..pias_go_ahead, withdrawal: Withdrawal { person_id: "olga", at: Moment.epoch() } },
  )

  expect not rule.allows("pia", db => set_go_aheads(edit db, "shelf", [wrong]))
  expect not rule.allows("pia", db => set_go_aheads(edit db, "briefed", [
    pias_go_ahead,
    pias_go_ahead,
  ]))
  expect not rule.allows("carl", db => db.jobs.put("new", Job {
    ..carls_job,
    go_aheads: [pias_go_ahead],
  }))
}

test "no go-ahead is given for a weak spot, or for a pipe that's out of reach" {
  rule = Rule { words: "in the drill's path" }
  (job_id, note_id) = (each("shallow", "deep"), each("deep", "rot"))
  given = GoAhead {
    ..pias_go_ahead,
    title: "Hot feed",
    stamp: Stamp { ..pipe_read.stamp, note_id },
  }

  expect rule.allows("pia", db => set_go_aheads(edit db, job_id, [given]))
    == (job_id == "deep" and note_id == "deep")
}

test "a go-ahead stays as it was given, though someone who could give it may withdraw it" {
  rule = Rule { words: "stays as it was given" }
  person = each("pia", "olga", "carl")
  withdrawal = Withdrawal {
    person_id: each("pia", "olga", "carl"),
    at: Moment.epoch() + each(0s, 1s),
  }

  withdrawn = GoAhead { ..pias_go_ahead, withdrawal }
  expect rule.allows(person, db => set_go_aheads(edit db, "briefed", [withdrawn]))
    == (person != "carl" and withdrawal == Withdrawal { person_id: person, at: Moment.epoch() })
  for altered in [
    GoAhead { ..pias_go_ahead, reason: "Fine" },
    GoAhead { ..withdrawn, reason: "Fine" },
  ] {
    expect not rule.allows(person, db => set_go_aheads(edit db, "briefed", [altered]))
  }

  expect not rule.allows(person, db => set_go_aheads(edit db, "briefed", []))
  expect not rule.allows(person, db => set_go_aheads(edit db, "stopped", [pias_go_ahead]))
  expect not rule.allows(person, db => set_go_aheads(edit db, "stopped", [withdrawn]))
}

test "a closed job keeps which of its go-aheads had lapsed" {
  rule = Rule { words: "had lapsed" }
  (id, job) = each(("briefed", briefed), ("moved", moved))
  path_at_close: List<Stamp> = each([], [pias_go_ahead.stamp])
  closed = Job { ..job, stage: :canceled, path_at_close }
  expect rule.allows(each("carl", "olga"), db => db.jobs.put(id, closed))
    == (path_at_close.is_empty() == (id == "moved"))
}

fn finished(job: Job) -> Job {
  Job { ..job, stage: :done, path_at_close: [pipe_read.stamp] }
}

test "a job is marked done only while it's briefed" {
  rule = Rule { words: "marked done" }
  expect not rule.allows("carl", db => edit_job(edit db, job => { job.stage = :done }))
  expect rule.allows("carl", db => db.jobs.put("briefed", finished(briefed)))
  expect not rule.allows("carl", db => db.jobs.put("stopped", finished(stopped)))
  expect not rule.allows("carl", db => db.jobs.put("postponed", finished(postponed)))
  expect not rule.allows("carl", db => db.jobs.put("inherited", Job { ..inherited, stage: :done }))
  expect not rule.allows("carl", db => edit_job(edit db, job => {
    job.acknowledgements.push(pipe_read)
    job.stage = :done
  }))

  expect not rule.allows("carl", db => {
    db.jobs.put("briefed", finished(briefed))
    db.notes.put("new", Note { ..note_by("carl"), number: 2 })
  })
}

test "every open job lies on its wall" {
  rule = Rule { words: "every open job" }
  var too_wide = copy carls_job
  too_wide.plan.area.width = 1801
  expect not rule.allows("carl", db => db.jobs.put("new", too_wide))

  var narrow = Wall { ..sink_wall, revision: 2 }
  narrow.details.size.width = 2999
  expect not rule.allows("olga", db => db.walls.put("wall", narrow))
}

test "the log is only added to, in one's own name and at the true time" {
  rule = Rule { words: "only added to" }
  person = each("pia", "olga")
  expect rule.allows(person, db => db.log.put("second", pias_entry)) == (person == "pia")
  expect not rule.allows(person, db => db.log.put("first", Entry { ..pias_entry, deed: "left" }))
  expect not rule.allows(person, db => db.log.remove("first"))
  postdated = Entry { ..pias_entry, at: Moment.epoch() + 1s }
  expect not rule.allows("pia", db => db.log.put("second", postdated))
}

test "each change to a wall, a note or a job writes a line about it in the log" {
  rule = Rule { words: "writes a line", writes_log: false }
  changed = each(Subject.wall, Subject.note("pipe"), Subject.job("shelf"))
  line = Entry {
    ..pias_entry,
    person_id: "olga",
    wall_id: each("wall", "bare"),
    subject: each(copy changed, Subject.note("shelf"), Subject.job("pipe")),
  }

  // The log already has an older line about the wall.
  expect not rule.allows("olga", db => change_as_owner(edit db, changed))
  expect (line.wall_id == "wall" and line.subject == changed) == rule.allows("olga", db => {
    change_as_owner(edit db, changed)
    db.log.put("second", line)
  })
}

test "the log keeps each version of a note, and none that it never had" {
  rule = Rule { words: "each version", writes_log: false }
  (was, now) = (
    Version { details: cold_feed, room: "Kitchen" },
    Version { details: just_clear, room: "Kitchen" },
  )
  line = Entry {
    ..pias_entry,
    subject: :note("pipe"),
    saved: each(some(copy now), some(copy was), some(Version { ..now, room: "Pantry" }), none),
    replaced: each(some(copy was), some(copy now), none),
  }

  expect (line.saved == now and line.replaced == was) == rule.allows("pia", db => {
    revise_note(edit db, note => { note.details = just_clear })
    db.log.put("second", line)
  })

  // Here the note doesn't change.
  expect (line.saved is none and line.replaced is none)
    == rule.allows("pia", db => db.log.put("second", line))
}

test "the log keeps a new note's first version" {
  rule = Rule { words: "each version", writes_log: false }
  saved = each(some(Version { details: cold_feed, room: "Kitchen" }), none)
  expect (saved is not none) == rule.allows("pia", db => {
    db.notes.put("new", Note { ..note_by("pia"), number: 2 })
    db.log.put("second", Entry { ..pias_entry, subject: :note("new"), saved })
  })
}

fn change_as_owner(edit db: State, subject: Subject) {
  match subject {
    :wall => edit_wall(edit db, wall => { wall.details.construction = "Brick" })
    :note(_) => revise_note(edit db, note => { note.why_retired = "Gone" })
    :job(_) => edit_job(edit db, job => { job.stage = :canceled })
  }
}
