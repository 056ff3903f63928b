// These tests break each rule on purpose. The mutations never do, so nothing else would notice if a
// rule were weakened or removed.
import ./farmhouse { kitchen_wall }
import ./state { Wall }

fn sample_state() -> State {
  var db = State {}
  db.walls.insert("wall", Wall { details: kitchen_wall })
  db
}

// Whether the rules let this person make the edit. Olga is the only owner.
fn is_allowed(user_id: Str, make_edit: fn(edit State)) -> Bool {
  role = if user_id == "olga" { Role.owner } else { Role.tradesperson }
  before = sample_state()
  var after = copy before, tx = saved_state.fake_tx(user_id, Moment.epoch(), role.rank())
  make_edit(edit after)
  saved_state.run_rules(before, after, edit tx)
  tx.broken_rule is none
}

test "only an owner sets someone else's name" {
  expect is_allowed(each("pia", "olga"), db => db.names.put("pia", "Pia"))
  expect not is_allowed("carl", db => db.names.put("pia", "Pia"))
}

test "only an owner adds, changes or removes a wall" {
  (person, id) = (each("olga", "pia"), each("wall", "another"))
  var wall = Wall { details: kitchen_wall }
  wall.details.name = "Renamed"
  expect is_allowed(person, db => db.walls.put(id, wall)) == (person == "olga")
}
