import test_tabs { BrowserTab, css }
import server/scenarios { TestClient }
import ../share/depths { Depth }
import ../share/details { NoteDetails }
import ../share/geometry
import ./account { joined }
import ./farmhouse { add_wall, change_note, change_wall, deep_pipe, owner, thick_wall }
import ./main { play }
import ./notes

with scenarios, test_tabs

fn type_depths(tab: BrowserTab, start: Str, end: Str) {
  tab.type("Depth starts at in mm", start)
  tab.type("Depth ends at in mm", end)
}

fn saved_depths(client: TestClient, wall_id: Str) -> List<Depth?> {
  client.send(Server.notes.on_wall(wall_id)).map(note => note.details.depth)
}

test "a depth needs both its ends, in order and inside the wall" {
  set_time_limit(120s)
  play(() => {
    (wall_id, pia) = (add_wall(thick_wall), joined("pia"))
    tab = pia.open_tab("/walls/{wall_id}/notes/new")
    tab.type("What is it?", "Hot feed")
    for field in ["From the left", "From the floor", "Width", "Height"] {
      tab.type("{field} in mm", "100")
    }

    for (start, end, reason) in [
      ("52", "30", "It has to end deeper than it starts."),
      ("30", "30", "It has to end deeper than it starts."),
      ("30", "", "This is required."),
      ("", "52", "This is required."),
      ("30", "2001", "Enter whole millimeters, from 0 to 2,000."),
      ("30", "151", "That goes deeper than the wall, which is 150 mm thick."),
    ] {
      type_depths(tab, start, end)
      tab.click("Pin it to the wall")
      expect tab.has_text(css("form"), reason) and saved_depths(pia, wall_id).is_empty()
    }

    (start, end, saved) = each(("0", "150", some(Depth { start: 0, end: 150 })), ("", "", none))
    type_depths(tab, start, end)
    tab.click("Pin it to the wall")
    expect saved_depths(pia, wall_id) == [saved]
  })
}

test "the server refuses a depth that no form would send" {
  play(() => {
    (wall_id, pia) = (add_wall(), joined("pia"))
    call = pia.new_call(Server.notes.add(wall_id, deep_pipe))
    for depth in [`"start":52,"end":30`, `"start":30,"end":30`, `"start":30`, `"end":52`] {
      expect pia.post(call.path, call.body.replace(`"start":30,"end":52`, depth)).status() == 400
    }

    expect pia.post(call.path, call.body).status() == 200
  })
}

test "a depth can be changed or cleared, and the note's history has each version's" {
  set_time_limit(120s)
  play(() => {
    (wall_id, pia) = (add_wall(thick_wall), joined("pia"))
    tab = pia.open_tab("/notes/{pia.send(Server.notes.add(wall_id, deep_pipe))}")
    for (start, end) in [("20", "42"), ("", "")] {
      tab.click("Change")
      type_depths(tab, start, end)
      tab.click("Save")
    }

    expect saved_depths(pia, wall_id) == [none] and tab.count(css(".version")) == 3
    expect tab.texts(css(".depth"))
      == ["20–42 mm deep from the Kitchen side", "30–52 mm deep from the Kitchen side"]
  })
}

test "a note keeps its depth from its own face, and the other follows from the thickness" {
  set_time_limit(120s)
  play(() => {
    (wall_id, olga) = (add_wall(thick_wall), owner())
    tab = olga.open_tab("/notes/{olga.send(Server.notes.add(wall_id, deep_pipe))}")
    expect change_wall(wall_id, wall => { wall.size.thickness = 51 }) fails e
      and e.message == "At that thickness, the note “Hot feed” wouldn't fit in the wall."
    (thickness, from_pantry) = each(
      (some(geometry.Thickness(150)), "98–120 mm deep from the Pantry side"),
      (some(geometry.Thickness(200)), "148–170 mm deep from the Pantry side"),
      (some(geometry.Thickness(52)), "0–22 mm deep from the Pantry side"),
      (none, "Depth from the Pantry side isn't known without the wall's thickness"),
    )

    change_wall(wall_id, wall => { wall.size.thickness = thickness })
    tab.reload()
    expect tab.texts(css(".facts .depth")) == ["30–52 mm deep from the Kitchen side", from_pantry]
    tab.click("Sink wall")
    expect tab.texts(css(".depth")) == ["30–52 mm deep from the Kitchen side"]
    tab.click("Pantry")
    expect tab.texts(css(".depth")) == [from_pantry]
  })
}

test "a note isn't changed to go deeper than its wall, or brought back to one that's too thin" {
  play(() => {
    (wall_id, pia) = (add_wall(thick_wall), joined("pia"))
    id = pia.send(Server.notes.add(wall_id, deep_pipe))
    deeper = NoteDetails { ..deep_pipe, depth: Depth { start: 30, end: 151 } }
    for is_retired in [false, true] {
      if is_retired { farmhouse.retire(pia, id) }
      expect change_note(pia, id, note => { note = deeper }) fails e
        and e.message == "That goes deeper than the wall, which is 150 mm thick."
    }

    change_wall(wall_id, wall => { wall.size.thickness = 51 })
    change_note(pia, id, note => { note.remarks = "Cut" })
    expect farmhouse.restore(pia, id) fails e
      and e.message == "That goes deeper than the wall, which is 51 mm thick."
  })
}
