// The walls of the house, which the owners list.
import calls { Edit, Seen }
import server/backend { Staff, Tx, User }
import ../share/depths
import ../share/details { WallDetails, unconfirmed_wall }
import ../share/geometry { Measurement, WallSize }
import ../share/names { is_identical, is_same_name, sort_key }
import ./access
import ./log
import ./rules
import ./state { Side, State }

pub data Wall { key id: Text, details: WallDetails }

export query list(user: User, db: State) -> List<Wall> {
  found = access.walls(db, user).map(((id, saved)) => Wall { id, details: saved.details })
  found.sorted_by(wall => sort_key(wall.details.name))
}

export query one(user: User, db: State, id: Text) -> Wall {
  Wall { id, details: access.wall(db, user, id).details }
}

// The other walls between the two rooms of the one that has this id and these details.
pub fn sharing_rooms(db: State, user: User, id: Str, details: WallDetails) -> List<Wall> {
  claim every listed in result {
    listed.id != id
      and db.walls.row(listed.id)?.details == listed.details
      and listed.details.has_same_rooms(details)
  }

  claim every other_id: Text {
    if other_id != id
        and db.walls.row(other_id) is some(other)
        and other.details.has_same_rooms(details) {
      any listed in result { listed.id == other_id }
    }
  }

  others = access.walls(db, user)
    .filter(((other_id, other)) => other_id != id and other.details.has_same_rooms(details))
  others.map(((other_id, other)) => Wall { id: other_id, details: other.details })
}

// `different_from` has the walls that the owner was shown, and has said that this one isn't.
export mutation add(
  _: Staff,
  edit db: State,
  edit tx: Tx,
  details: WallDetails,
  different_from: List<Wall> = [],
) -> Text {
  claim if succeeds {
    db.walls.row(result)?.details == details and is_told_apart(db, result, different_from)
  }

  id = tx.new_id()
  check_names(db, id, details, previous: none)
  check_confirmed(db, details, different_from)
  db.walls.insert(id, state.Wall { details })
  log.write(edit db, edit tx, id, :wall, "added “{details.name}”")
  id
}

export mutation change(
  owner: Staff,
  edit db: State,
  edit tx: Tx,
  id: Text,
  details: Edit<WallDetails>,
  different_from: List<Wall> = [],
) -> WallDetails {
  claim if succeeds { db.walls.row(id)?.details == result }
  claim if succeeds {
    (old db).walls.row(id) is some(previous) and result == details.over(previous.details)
  }

  claim if succeeds and (old db).walls.row(id) is some(previous) {
    result.has_same_rooms(previous.details) or is_told_apart(db, id, different_from)
  }

  var wall = access.wall_to_change(db, owner, id)
  changed = details.over(wall.details)
  if changed == wall.details { return changed }
  check_names(db, id, changed, previous: wall.details)
  remember_former_names(edit wall, changed)
  check_same_sides(wall, changed)
  check_all_still_fit(db, id, changed.size)
  if not changed.has_same_rooms(wall.details) { check_confirmed(db, changed, different_from) }

  if not changed.has_same_layout(wall.details) { wall.revision += 1 }
  wall.details = changed
  db.walls.put(id, wall)
  var size = "{changed.size.width} × {changed.size.height} mm"
  if changed.size.thickness is some(thickness) { size.add(", {thickness} mm thick") }
  log.write(edit db, edit tx, id, :wall, "changed “{changed.name}”, which is {size}")
  changed
}

export mutation remove(owner: Staff, edit db: State, edit tx: Tx, seen: Seen<Wall>) {
  id = seen.value.id
  wall = access.wall_to_change(db, owner, id)
  seen.check_unchanged(Wall { id, details: wall.details })
  if db.notes.count_by(it => it.wall, id) > 0 or db.jobs.count_by(it => it.wall, id) > 0 {
    fail calls.invalid("This wall has notes or jobs, so it stays in the record.")
  }

  db.walls.remove(id)
  log.write(edit db, edit tx, id, :wall, "removed “{wall.details.name}”")
}

fn remember_former_names(edit wall: state.Wall, changed: WallDetails) {
  front = Side { face: :front, room: wall.details.front_room }
  back = Side { face: :back, room: wall.details.back_room }
  if changed.front_room != front.room { wall.former_rooms.push(front) }
  if changed.back_room != back.room { wall.former_rooms.push(back) }
  if changed.name != wall.details.name { wall.former_names.push(wall.details.name) }
}

// Whether a wall or a side that `was` called one thing can't have `name`, because of `other`.
fn clashes(name: Str, was: Str?, other: Str) -> Bool {
  if is_same_name(name, other) { return not is_old_look_alike(name, was, other) }

  // With a stray accent, two names can be identical without being the same.
  is_identical(name, other)
}

// The allowance for old data. A look-alike that an earlier release saved may keep its name, or type
// it another way, so long as that isn't identical to the other.
fn is_old_look_alike(name: Str, was: Str?, other: Str) -> Bool {
  was is some(kept) and is_same_name(kept, name) and not is_identical(name, other)
}

fn check_same_sides(wall: state.Wall, changed: WallDetails) {
  if wall.former_rooms.any(side => {
    face = side.face.other()
    clashes(changed.room(face), wall.details.room(face), side.room)
  }) {
    fail calls.invalid(
      "A room can't change sides, since that would mirror what was measured in it."
    )
  }
}

fn check_all_still_fit(db: State, id: Str, size: WallSize) {
  claim if succeeds {
    every note_id: Text {
      if db.notes.row(note_id) is some(note) and note.wall_id == id and note.why_retired is none {
        note.details.fits(size)
      }
    }
  }

  claim if succeeds {
    every job_id: Text {
      if db.jobs.row(job_id) is some(job) and job.wall_id == id and job.stage is :open {
        job.plan.area.fits(size)
      }
    }
  }

  notes = db.notes.all_with_key(it => it.wall, id).values()
  if notes.first_where(it => it.why_retired is none and not it.details.place.fits(size))
      is some(note) {
    fail calls.invalid("At that size, the note “{note.details.title}” would be off the wall.")
  }

  if notes.first_where(it => it.why_retired is none and not depths.fits(it.details.depth, size))
      is some(note) {
    fail calls.invalid(
      "At that thickness, the note “{note.details.title}” wouldn't fit in the wall."
    )
  }

  jobs = db.jobs.all_with_key(it => it.wall, id).values()
  if jobs.first_where(it => it.stage is :open and not it.plan.area.fits(size)) is some(job) {
    fail calls.invalid("At that size, the job “{job.plan.title}” would be off the wall.")
  }
}

// People tell walls and their sides apart by these names, so a repeated one could send them to the
// wrong place.
fn check_names(db: State, id: Str, details: WallDetails, previous: WallDetails?) {
  claim if succeeds {
    not clashes(details.front_room, previous?.front_room, details.back_room)
      and not clashes(details.back_room, previous?.back_room, details.front_room)
  }

  claim if succeeds and not (previous is some(was) and is_same_name(was.name, details.name)) {
    every other_id: Text {
      if other_id != id and db.walls.row(other_id) is some(other) {
        not rules.has_been_called(other, details.name, by: :same_name)
      }
    }
  }

  // This holds even for an old look-alike.
  claim if succeeds {
    every other_id: Text {
      if other_id != id and db.walls.row(other_id) is some(other) {
        not rules.has_been_called(other, details.name, by: :identical)
      }
    }
  }

  if clashes(details.front_room, previous?.front_room, details.back_room)
      or clashes(details.back_room, previous?.back_room, details.front_room) {
    fail calls.invalid("Give the two sides different names, so that nobody mixes them up.")
  }

  others = db.walls.all().to_list().filter(((other_id, _)) => other_id != id)
  if others.any(((_, other)) => clashes(details.name, previous?.name, other.details.name)) {
    fail calls.invalid("Another wall already has that name.")
  }

  if others.first_where(
    ((_, other)) => other.former_names.any(name => clashes(details.name, previous?.name, name))
  ) is some((_, renamed)) {
    fail calls.invalid(
      "The wall that's now called “{renamed.details.name}” used to have that name. Choose another, so that nobody mixes them up."
    )
  }

  prove every listed in others {
    not rules.has_been_called(listed.1, details.name, by: :identical)
  }
}

// Two rooms can share two walls. But if one wall is listed twice, its notes warn only half its
// jobs.
fn check_confirmed(db: State, details: WallDetails, different_from: [Wall]) {
  is_confirmed = db.walls.all().to_list().all(((id, other)) => {
    not other.details.has_same_rooms(details) or different_from.any(shown => {
      shown.id == id
        and shown.details.name == other.details.name
        and shown.details.size == other.details.size
    })
  })

  if not is_confirmed {
    fail calls.invalid("Another wall lies between those rooms. Check that this is a different one.")
      .with_code(unconfirmed_wall)
  }
}

// Whether each other wall between this one's rooms was shown, with the name and size that it has.
spec fn is_told_apart(db: State, id: Str, shown: [Wall]) -> Bool {
  wall = db.walls.row(id) else return false
  every other_id: Text {
    if other_id != id
        and db.walls.row(other_id) is some(other)
        and other.details.has_same_rooms(wall.details) {
      any seen in shown {
        seen.id == other_id
          and seen.details.name == other.details.name
          and seen.details.size == other.details.size
      }
    }
  }
}

pub fn check_fits(place: Measurement, size: WallSize) {
  if not place.fits(size) {
    fail calls.invalid(
      "That runs off the wall, which is {size.width} mm wide and {size.height} mm high."
    )
  }
}
