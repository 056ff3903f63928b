// These tests break each rule on purpose. The mutations never do, so nothing else would notice if a
// rule were weakened or removed.
import ./farmhouse { cold_feed, kitchen_wall }
import ./state { Wall }

fn note_by(author_id: Str) -> Note {
  Note { wall_id: "wall", number: 1, author_id, recorded_at: Moment.epoch(), details: cold_feed }
}

fn revise_note(edit db: State, make_edit: fn(edit Note)) {
  var note = Note { ..note_by("pia"), revision: 2 }
  make_edit(edit note)
  db.notes.put("pipe", note)
}

fn sample_state() -> State {
  var db = State {}
  db.walls.insert("wall", Wall { details: kitchen_wall })
  db.notes.insert("pipe", note_by("pia"))
  db
}

// Whether the rules let this person make the edit. Olga is the only owner.
fn is_allowed(user_id: Str, make_edit: fn(edit State)) -> Bool {
  role = if user_id == "olga" { Role.owner } else { Role.tradesperson }
  before = sample_state()
  var after = copy before, tx = saved_state.fake_tx(user_id, Moment.epoch(), role.rank())
  make_edit(edit after)
  saved_state.run_rules(before, after, edit tx)
  tx.broken_rule is none
}

test "only an owner sets someone else's name" {
  expect is_allowed(each("pia", "olga"), db => db.names.put("pia", "Pia"))
  expect not is_allowed("carl", db => db.names.put("pia", "Pia"))
}

test "only an owner adds, changes or removes a wall" {
  (person, id) = (each("olga", "pia"), each("wall", "another"))
  var wall = Wall { details: kitchen_wall }
  wall.details.name = "Renamed"
  expect is_allowed(person, db => db.walls.put(id, wall)) == (person == "olga")
}

test "a note is its author's, though an owner may retire it" {
  person = each("pia", "olga", "carl")
  expect is_allowed(person, db => db.notes.put("new", note_by("pia"))) == (person == "pia")
  expect is_allowed(person, db => revise_note(edit db, note => { note.details.title = "Gas" }))
    == (person == "pia")
  expect is_allowed(person, db => revise_note(edit db, note => { note.why_retired = "Gone" }))
    == (person != "carl")
  expect not is_allowed(person, db => revise_note(edit db, note => { note.author_id = "carl" }))
}

test "a note is never deleted, and each change gives it a new revision" {
  expect not is_allowed(each("pia", "olga"), db => db.notes.remove("pipe"))
  expect not is_allowed("pia", db => db.notes.put("pipe", Note {
    ..note_by("pia"),
    why_retired: "Gone",
  }))
}

test "every note in force lies on its wall" {
  expect not is_allowed("pia", db => revise_note(edit db, note => {
    note.details.place.across = 3981
  }))

  expect not is_allowed("pia", db => db.notes.put("new", Note {
    ..note_by("pia"),
    wall_id: "gone",
  }))

  expect not is_allowed("olga", db => db.walls.remove("wall"))

  var narrow = Wall { details: kitchen_wall }
  narrow.details.size.width = 1019
  expect not is_allowed("olga", db => db.walls.put("wall", narrow))
}
