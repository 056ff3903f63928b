import tasks
import server/scenarios { kill, start }
import ./account { joined }
import ./farmhouse { add_wall, box, change_note, cold_feed, kitchen_wall, owner }
import ./main { play }

with scenarios

test "a note is saved once, even if it's sent again after the server is killed" {
  play(() => {
    (wall_id, pia) = (add_wall(), joined("pia"))
    same_call = pia.with_header("idempotency-key", "k1")
    _ = same_call.send(Server.notes.add(wall_id, cold_feed))
    kill()
    start([])
    _ = same_call.send(Server.notes.add(wall_id, cold_feed))
    listed = joined("carl").send(Server.notes.on_wall(wall_id))
    expect listed.map(note => "{note.number} {note.details.title}, {note.author}")
      == ["1 Cold feed, pia"]
  })
}

test "notes that are recorded together each get the next number on their own wall" {
  play(() => {
    (wall_id, pia) = (add_wall(), joined("pia"))
    other_wall = add_wall(WallDetails { ..kitchen_wall, name: "Door wall" })
    farmhouse.retire(pia, pia.send(Server.notes.add(wall_id, cold_feed)))
    elsewhere = each(0..3)
    _ = simulate(only: [], () => tasks.map_index(3, i => {
      pia.send(Server.notes.add(if i == elsewhere { other_wall } else { wall_id }, cold_feed))
    }))

    expect pia.send(Server.notes.on_wall(wall_id)).map(note => note.number) == [1, 2, 3]
    expect pia.send(Server.notes.on_wall(other_wall)).map(note => note.number) == [1]
  })
}

test "a note can't be put or moved off its wall" {
  play(() => {
    (wall_id, pia) = (add_wall(), joined("pia"))
    too_far = NoteDetails { ..cold_feed, place: box(:back, 3981, 0, 20, 1500) }
    reason = "That runs off the wall, which is 4000 mm wide and 2400 mm high."
    expect pia.send(Server.notes.add(wall_id, too_far)) fails e and e.message == reason
    id = pia.send(Server.notes.add(wall_id, cold_feed))
    expect change_note(pia, id, note => { note = too_far }) fails e and e.message == reason
    expect pia.send(Server.notes.add("nowhere", cold_feed)) fails e and e.kind is :not_found
  })
}

test "only its author changes a note, an owner may retire it too, and each is offered just that" {
  play(() => {
    (wall_id, pia) = (add_wall(), joined("pia"))
    for (person, may_change, may_retire) in [
      (copy pia, true, true),
      (owner(), false, true),
      (joined("carl"), false, false),
    ] {
      id = pia.send(Server.notes.add(wall_id, cold_feed))
      offered = person.send(Server.notes.in_context(id)).note
      expect (offered.may_change, offered.may_retire) == (may_change, may_retire)

      renaming = Edit.of(cold_feed, NoteDetails { ..cold_feed, title: "Hot feed" })
      expect may_change != (person.send(Server.notes.change(id, renaming)) fails _)
      farmhouse.retire(pia, id)
      expect may_retire != (farmhouse.restore(person, id) fails _)
      if not may_retire { farmhouse.restore(pia, id) }
      expect may_retire != (farmhouse.retire(person, id) fails _)
    }
  })
}

test "a note isn't retired or overwritten from a screen that's out of date" {
  play(() => {
    (wall_id, pia) = (add_wall(), joined("pia"))
    id = pia.send(Server.notes.add(wall_id, cold_feed))
    change_note(pia, id, note => { note.title = "Gas" })
    expect owner().send(Server.notes.retire(id, Seen.of(1), "Drained")) fails e
      and e.code == "changed_elsewhere"
    late = Edit.of(cold_feed, NoteDetails { ..cold_feed, title: "Hot feed" })
    expect pia.send(Server.notes.change(id, late)) fails _
    expect pia.send(Server.notes.in_context(id)).note.details.title == "Gas"
  })
}

test "everyone reads a changed note as it was sent, under its author's name" {
  play(() => {
    (wall_id, pia) = (add_wall(), joined("pia"))
    id = pia.send(Server.notes.add(wall_id, cold_feed))
    ring_main = NoteDetails {
      kind: :cable,
      title: "Ring main",
      place: box(:back, 1, 2, 3, 4),
      remarks: "Live",
    }

    change_note(pia, id, note => { note = ring_main })
    farmhouse.retire(owner(), id)
    shown = joined("carl").send(Server.notes.in_context(id)).note
    expect shown.details == ring_main and shown.author == "pia"
  })
}
