// Placing a rectangle by dragging on a form's drawing. The pointer's coordinates are millimeters
// from the drawing's top left corner.
import test_tabs { BrowserTab, css }
import server/scenarios
import ../share/geometry { Corner, Face, Measurement, WallSize }
import ./farmhouse { add_wall, drawn, owner }
import ./jobs
import ./main { play }
import ./notes
import ../share/details

with scenarios, test_tabs

fn drag(tab: BrowserTab, from: (F64, F64), to: (F64, F64)) {
  tab.point_at(css(".sketchpad"), from.0, from.1)
  tab.pointer_down()
  tab.point_at(css(".sketchpad"), to.0, to.1)
  tab.pointer_up()
}

test "a note is saved where it was dragged, on either face and from any corner" {
  set_time_limit(120s)
  play(() => {
    (face, room, behind) = each((Face.front, "Kitchen", "Pantry"), (Face.back, "Pantry", "Kitchen"))

    (corner, sideways, across, upward, up_or_down) = each(
      (Corner.bottom_left, "left", 400, "floor", 1200),
      (Corner.bottom_right, "right", 2000, "floor", 1200),
      (Corner.top_left, "left", 400, "top", 600),
      (Corner.top_right, "right", 2000, "top", 600),
    )

    wall_id = add_wall()
    tab = owner().open_tab("/walls/{wall_id}/notes/new")
    tab.type("What is it?", "Rot")
    tab.type("Standing in", room)
    tab.type("Measuring from", corner.label)
    drag(tab, (400.0, 600.0), (2000.0, 1200.0))
    expect tab.value("From the {sideways} in mm") == "{across}"
    expect tab.value("From the {upward} in mm") == "{up_or_down}"
    expect drawn(tab, ".mark") == "400 600 1600 600" and tab.texts(css(".face .pin")) == ["1"]
    expect tab.is_visible(
      "On the {behind} side, that's 2,000–3,600 mm from the left, 1,200–1,800 mm up."
    )

    tab.click("Pin it to the wall")
    expect tab.is_visible("Record a note") and drawn(tab, ".mark") == "400 600 1600 600"
    saved = copy owner().send(Server.notes.on_wall(wall_id))[0].details.place
    expect (saved.face, saved.corner, saved.width, saved.height) == (face, corner, 1600, 600)
    expect saved.across == across and saved.up_or_down == up_or_down
  })
}

test "a job that's dragged out on the back face is warned of the pipe behind it" {
  set_time_limit(120s)
  play(() => {
    site = farmhouse.shelf_behind_pipe()
    tab = site.carl.open_tab("/walls/{site.wall_id}/jobs/new?side=back")
    tab.type("What's the job?", "Hook")
    tab.type("Measuring from", "Top right")

    // This is where the pipe is drawn in the other room.
    drag(tab, (1200.0, 1300.0), (900.0, 1000.0))
    expect tab.is_visible("0 notes within the margin")
    drag(tab, (3100.0, 1300.0), (2800.0, 1000.0))
    expect tab.is_visible("1 note within the margin")

    tab.click("Post the job")
    expect tab.is_visible("Acknowledge Cold feed") and drawn(tab, ".area") == "2800 1000 300 300"
    expect site.carl.send(Server.jobs.list())[0].plan.area
      == Measurement { ..farmhouse.box(:back, 900, 1000, 300, 300), corner: :top_right }
  })
}

test "a line that's dragged along the top or the right end stays on the wall" {
  set_time_limit(120s)
  play(() => {
    tab = owner().open_tab("/walls/{add_wall()}/notes/new")
    tab.type("Measuring from", each("Bottom left", "Top right"))
    drag(tab, (400.0, 4.0), (2000.0, -50.0))
    expect tab.count(css(".mark")) == 1 and drawn(tab, ".mark") == "400 0 1600 1"
    drag(tab, (3996.0, 600.0), (4050.0, 1200.0))
    expect drawn(tab, ".mark") == "3999 600 1 600"
  })
}

fn measurements(tab: BrowserTab) -> List<Text> {
  ["From the left", "From the floor", "Width", "Height"].map(it => tab.value("{it} in mm"))
}

test "swiping over the drawing to reach a note's remarks doesn't move the note" {
  set_time_limit(120s)
  play(() => {
    site = farmhouse.shelf_behind_pipe()
    tab = site.pia.open_tab("/notes/{site.note_id}/edit")
    tab.resize(390, 800)
    tab.finger_down(css(".sketchpad"), 3000.0, 2000.0)
    tab.finger_move(css(".sketchpad"), 3000.0, 200.0)
    tab.finger_up()
    tab.type("What should the next person know?", "Stopcock under the sink")
    tab.click("Save")
    expect site.pia.send(Server.notes.in_context(site.note_id)).note.details
      == details.NoteDetails { ..farmhouse.cold_feed, remarks: "Stopcock under the sink" }
  })
}

test "a click that slips by three pixels on a narrow wall leaves the measurements alone" {
  set_time_limit(120s)
  play(() => {
    pier = details.WallDetails {
      ..farmhouse.kitchen_wall,
      size: WallSize { width: 300, height: 2400 },
    }

    tab = owner().open_tab("/walls/{add_wall(pier)}/notes/new")
    tab.type("From the left in mm", "137")
    drag(tab, (150.0, 1200.0), (150.0, 1216.0))
    expect measurements(tab) == ["137", "", "", ""]
  })
}

// What someone may do on a drawing without meaning to draw. A slip is 7 pixels each way.
type Accident = slipped_click | slipped_tap | swipe | pinch

fn have_accident(tab: BrowserTab, size: WallSize, accident: Accident) {
  pad = css(".sketchpad")
  (x, y) = (F64(size.width) / 2.0, F64(size.height) / 2.0)
  slip = 7.0 * F64(size.width) / tab.bounding_box(pad).width
  if accident is :slipped_click { return drag(tab, (x, y), (x + slip, y + slip)) }

  tab.finger_down(pad, x, y)
  match accident {
    :swipe => tab.finger_move(pad, x, y - 10.0 * slip)
    :pinch => {
      tab.finger_down(pad, x * 1.5, y * 1.5, finger: 2)
      tab.finger_move(pad, x * 1.5 + slip, y * 1.5 + slip, finger: 2)
      tab.finger_up(2)
    }
    else => tab.finger_move(pad, x + slip, y + slip)
  }

  tab.finger_up()
}

test "no accident on the drawing loses what was typed, whatever the wall's shape" {
  set_time_limit(5m)
  play(() => {
    size = each(
      WallSize { width: 4000, height: 2400 },
      WallSize { width: 300, height: 2400 },
      WallSize { width: 12_000, height: 2400 },
    )

    wall_id = add_wall(details.WallDetails { ..farmhouse.kitchen_wall, size })
    tab = owner().open_tab("/walls/{wall_id}/{each("notes", "jobs")}/new")
    tab.resize(390, 800)

    // The fields are tried part filled, and then full.
    for (label, typed) in [
      ("Height", ["", "", "", "13"]),
      ("From the floor", ["", "13", "", "13"]),
      ("Width", ["", "13", "13", "13"]),
      ("From the left", ["13", "13", "13", "13"]),
    ] {
      tab.type("{label} in mm", "13")
      for accident in Accident.all {
        have_accident(tab, size, accident)
        expect measurements(tab).join(",") == typed.join(",")
      }
    }
  })
}

fn drag_finger(tab: BrowserTab, from: (F64, F64), to: (F64, F64)) {
  tab.finger_down(css(".sketchpad"), from.0, from.1)
  tab.finger_move(css(".sketchpad"), to.0, to.1)
  tab.finger_up()
}

test "a finger draws and redraws until something is typed, and a mouse draws even then" {
  set_time_limit(120s)
  play(() => {
    tab = owner().open_tab("/walls/{add_wall()}/{each("notes", "jobs")}/new")
    drag_finger(tab, (400.0, 600.0), (2000.0, 1200.0))
    expect measurements(tab) == ["400", "1200", "1600", "600"]
    drag_finger(tab, (1000.0, 1400.0), (3000.0, 400.0))
    expect measurements(tab) == ["1000", "1000", "2000", "1000"]
    for accident in [Accident.slipped_click, Accident.slipped_tap, Accident.pinch] {
      have_accident(tab, farmhouse.kitchen_wall.size, accident)
      expect measurements(tab) == ["1000", "1000", "2000", "1000"]
    }

    tab.type("Width in mm", "22")
    drag_finger(tab, (400.0, 600.0), (2000.0, 1200.0))
    expect measurements(tab) == ["1000", "1000", "22", "1000"]
    drag(tab, (400.0, 600.0), (2000.0, 1200.0))
    expect measurements(tab) == ["400", "1200", "1600", "600"]
  })
}
