import calls { Edit }
import test_tabs { css }
import server/scenarios { anonymous, kill, start, wait }
import ./account { joined }
import ./farmhouse { add_wall, box, kitchen_wall, owner }
import ./hazards
import ./jobs
import ./main { play }
import ./notes
import ./walls
import ../share/details { JobPlan }
import ../share/geometry { Measurement }

with scenarios, test_tabs

const hot_feed = NoteDetails {
  kind: :pipe,
  title: "Hot feed",
  place: box(:front, 1000, 0, 22, 2400),
  remarks: "15 mm copper",
}

const corrected = NoteDetails {
  ..hot_feed,
  place: box(:front, 1200, 0, 22, 2400),
  remarks: "22 mm copper",
}

test "a note's page lists each version, retirement and bringing back, newest first" {
  set_time_limit(120s)
  play(() => {
    (wall_id, pia, carl) = (add_wall(), joined("pia"), joined("carl"))
    id = pia.send(Server.notes.add(wall_id, hot_feed))
    _ = pia.send(Server.notes.add(wall_id, NoteDetails { ..corrected, title: "Another" }))
    wait(1h)
    _ = pia.send(Server.notes.change(id, Edit.of(hot_feed, corrected)))
    wait(1h)
    _ = pia.send(Server.notes.change(id, Edit.of(corrected, corrected)))
    farmhouse.retire(owner(), id, reason: "Capped off")
    wait(1h)
    farmhouse.restore(pia, id)
    if each(false, true) {
      kill()
      start([])
    }

    tab = carl.open_tab("/notes/{id}")
    expect tab.texts(css(".history .deed")) == [
      "pia brought back “Hot feed”",
      "Owner retired “Hot feed”: Capped off",
      "pia changed the note “Hot feed”",
      "pia recorded “Hot feed”",
    ]
    expect tab.texts(css(".history small"))
      == ["12:00 PM", "11:00 AM", "10:00 AM", "9:00 AM"].map(time => "Mar 1, 2027, {time}")
    expect tab.texts(css(".history li:nth-child(3) .version p")) == [
      "Pipe: Hot feed",
      "22 mm wide and 2,400 mm high, 1,200 mm across and 0 mm up from the bottom left corner of the Kitchen side",
      "22 mm copper",
    ]
    expect tab.texts(css(".history li:nth-child(4) .version p")) == [
      "Pipe: Hot feed",
      "22 mm wide and 2,400 mm high, 1,000 mm across and 0 mm up from the bottom left corner of the Kitchen side",
      "15 mm copper",
    ]
    expect tab.count(css(".version")) == 2
    expect anonymous().send(Server.history.of_note(id)) fails e and e.kind is :signed_out
  })
}

test "an earlier version is in no briefing" {
  play(() => {
    (wall_id, pia, carl) = (add_wall(), joined("pia"), joined("carl"))
    id = pia.send(Server.notes.add(wall_id, hot_feed))
    _ = pia.send(Server.notes.change(id, Edit.of(hot_feed, corrected)))
    farmhouse.retire(owner(), id)
    farmhouse.restore(pia, id)
    hook = JobPlan { title: "Hook", area: box(:front, 1000, 1200, 20, 50), margin: 100 }
    sent = carl.send(Server.hazards.for_job(carl.send(Server.jobs.post(wall_id, hook))))
    expect sent.job.status is :briefed and sent.hazards.is_empty()
    expect sent.further_off.map(note => note.details) == [corrected]
  })
}

test "a version keeps its own kind, title, corner and room, whatever happens to the wall" {
  set_time_limit(120s)
  play(() => {
    (wall_id, olga) = (add_wall(), owner())
    lights = NoteDetails {
      kind: :cable,
      title: "Lights",
      place: Measurement { ..box(:back, 300, 200, 900, 30), corner: :top_right },
    }

    id = olga.send(Server.notes.add(wall_id, lights))
    var altered = WallDetails { ..kitchen_wall, front_room: "Scullery", back_room: "Larder" }
    altered.size.width = 4100
    _ = olga.send(Server.walls.change(wall_id, Edit.of(kitchen_wall, altered)))
    _ = olga.send(Server.notes.change(id, Edit.of(lights, hot_feed)))
    expect olga.open_tab("/notes/{id}").texts(css(".version p")) == [
      "Pipe: Hot feed",
      "22 mm wide and 2,400 mm high, 1,000 mm across and 0 mm up from the bottom left corner of the Scullery side",
      "15 mm copper",
      "Cable: Lights",
      "900 mm wide and 30 mm high, 300 mm across and 200 mm down from the top right corner of the Pantry side (now the Larder side)",
    ]
  })
}
