import test_tabs { BrowserTab, css }
import server/scenarios { anonymous, kill, start, wait }
import ./account { joined }
import ./farmhouse {
  Site, acknowledge_all, add_wall, box, cancel, change_note, change_wall, deep_pipe, finish, owner,
  reaching_shelf, shallow_shelf,
}
import ./job_page
import ./jobs
import ./main { play }
import ./notes
import ../share/depths { Depth }
import ../share/details { JobPlan }
import ../share/geometry { Measurement }

with scenarios, test_tabs

const hot_feed = NoteDetails {
  kind: :pipe,
  title: "Hot feed",
  place: box(:front, 1000, 0, 22, 2400),
  remarks: "15 mm copper",
}

const corrected = NoteDetails {
  ..hot_feed,
  place: box(:front, 1200, 0, 22, 2400),
  remarks: "22 mm copper",
}

test "a note's page lists each version, retirement and bringing back, newest first" {
  set_time_limit(120s)
  play(() => {
    (wall_id, pia, carl) = (add_wall(), joined("pia"), joined("carl"))
    id = pia.send(Server.notes.add(wall_id, hot_feed))
    _ = pia.send(Server.notes.add(wall_id, NoteDetails { ..corrected, title: "Another" }))
    wait(1h)
    change_note(pia, id, note => { note = corrected })
    wait(1h)
    change_note(pia, id, note => { note = corrected })
    farmhouse.retire(owner(), id, reason: "Capped off")
    wait(1h)
    farmhouse.restore(pia, id)
    if each(false, true) {
      kill()
      start([])
    }

    tab = carl.open_tab("/notes/{id}")
    expect tab.texts(css(".history .deed")) == [
      "pia brought back “Hot feed”",
      "Owner retired “Hot feed”: Capped off",
      "pia changed the note “Hot feed”",
      "pia recorded “Hot feed”",
    ]
    expect tab.texts(css(".history small"))
      == ["12:00 PM", "11:00 AM", "10:00 AM", "9:00 AM"].map(time => "Mar 1, 2027, {time}")
    expect tab.texts(css(".history li:nth-child(3) .version p")) == [
      "Pipe: Hot feed",
      "22 mm wide and 2,400 mm high, 1,200 mm across and 0 mm up from the bottom left corner of the Kitchen side",
      "22 mm copper",
    ]
    expect tab.texts(css(".history li:nth-child(4) .version p")) == [
      "Pipe: Hot feed",
      "22 mm wide and 2,400 mm high, 1,000 mm across and 0 mm up from the bottom left corner of the Kitchen side",
      "15 mm copper",
    ]
    expect tab.count(css(".version")) == 2
    expect anonymous().send(Server.history.of_note(id)) fails e and e.kind is :signed_out
  })
}

test "an earlier version is in no briefing" {
  play(() => {
    (wall_id, pia, carl) = (add_wall(), joined("pia"), joined("carl"))
    id = pia.send(Server.notes.add(wall_id, hot_feed))
    change_note(pia, id, note => { note = corrected })
    farmhouse.retire(owner(), id)
    farmhouse.restore(pia, id)
    hook = JobPlan { title: "Hook", area: box(:front, 1000, 1200, 20, 50), margin: 100 }
    sent = farmhouse.briefing_of(carl, carl.send(Server.jobs.post(wall_id, hook)))
    expect sent.job.status is :briefed and sent.hazards.is_empty()
    expect sent.further_off.map(note => note.details) == [corrected]
  })
}

test "a version keeps its own kind, title, corner and room, whatever happens to the wall" {
  set_time_limit(120s)
  play(() => {
    (wall_id, olga) = (add_wall(), owner())
    lights = NoteDetails {
      kind: :cable,
      title: "Lights",
      place: Measurement { ..box(:back, 300, 200, 900, 30), corner: :top_right },
    }

    id = olga.send(Server.notes.add(wall_id, lights))
    change_wall(wall_id, wall => {
      wall = farmhouse.between("Sink wall", "Scullery", "Larder")
      wall.size.width = 4100
    })

    change_note(olga, id, note => { note = hot_feed })
    expect olga.open_tab("/notes/{id}").texts(css(".version p")) == [
      "Pipe: Hot feed",
      "22 mm wide and 2,400 mm high, 1,000 mm across and 0 mm up from the bottom left corner of the Scullery side",
      "15 mm copper",
      "Cable: Lights",
      "900 mm wide and 30 mm high, 300 mm across and 200 mm down from the top right corner of the Pantry side (now the Larder side)",
    ]
  })
}

// ## A closed job's record

const narrow_shelf = JobPlan { title: "Shelf", area: box(:back, 2700, 1200, 200, 50), margin: 150 }

fn acknowledged_pipe() -> Site {
  (wall_id, pia, carl) = (add_wall(), joined("pia"), joined("carl"))
  note_id = pia.send(Server.notes.add(wall_id, hot_feed))
  job_id = carl.send(Server.jobs.post(wall_id, narrow_shelf))
  acknowledge_all(carl, job_id)
  Site { pia, carl, wall_id, note_id, job_id }
}

fn lines_in(tab: BrowserTab, list: Str) -> List<Text> { tab.texts(css("{list} :is(h3, p, .gap)")) }

const no_figures = "May be within reach of the hole. The hole's depth is missing. The note's depth is missing. The wall's thickness is missing."

const as_first_shown: List<Text> = [
  "Hot feed",
  "2,978–3,000 mm from the left, 0–2,400 mm up",
  "15 mm copper",
  "Pipe · seen from the Pantry side",
  no_figures,
  "78 mm away",
  "Acknowledged Mar 1, 2027, 9:00 AM",
]

test "a closed job shows what was acknowledged, whatever then happens to the note and the wall" {
  set_time_limit(120s)
  play(() => {
    site = acknowledged_pipe()
    if each(false, true) { finish(site.carl, site.job_id) } else { cancel(site.carl, site.job_id) }
    tab = site.pia.open_tab("/jobs/{site.job_id}")
    expect lines_in(tab, ".record") == as_first_shown

    wait(1h)
    site.change_note(note => { note = corrected })
    change_wall(site.wall_id, wall => { wall.size.width = 4100 })
    since = as_first_shown
      + ["The note has changed since.", "The wall's size or rooms have changed since."]
    tab.reload()
    expect lines_in(tab, ".record") == since

    gas = NoteDetails { ..corrected, kind: :cable, title: "Ring main" }
    site.change_note(note => { note = gas })
    change_wall(site.wall_id, wall => { wall.back_room = "Larder" })

    kill()
    start([])
    tab.reload()
    expect lines_in(tab, ".record") == since and not tab.is_visible("Earlier acknowledgements")
    tab.click(css(".record a"))
    expect tab.address() == "/notes/{site.note_id}"
  })
}

test "a closed job tells a note that has been retired from one that has been changed" {
  set_time_limit(120s)
  play(() => {
    site = acknowledged_pipe()
    finish(site.carl, site.job_id)
    tab = site.carl.open_tab("/jobs/{site.job_id}")
    farmhouse.retire(site.pia, site.note_id)
    expect warnings(tab) == ["The note has been retired since."]
    farmhouse.restore(site.pia, site.note_id)
    expect warnings(tab) == ["The note has been retired since, and brought back."]
    site.change_note(note => { note = corrected })
    farmhouse.retire(site.pia, site.note_id)
    expect warnings(tab) == ["The note has changed since, and has been retired."]
  })
}

fn warnings(tab: BrowserTab) -> List<Text> {
  tab.reload()
  tab.texts(css(".record .warning"))
}

test "an acknowledgement that was given again is kept too, but is in no briefing" {
  set_time_limit(120s)
  play(() => {
    site = acknowledged_pipe()
    wait(1h)
    site.change_note(note => { note = corrected })
    site.change_job(plan => { plan.area.up_or_down = 900 })
    briefing = Server.job_page.one(site.job_id)
    expect not site.carl.post_call(briefing).contains("15 mm copper")
    farmhouse.brief(site.carl, site.job_id)
    expect not site.carl.post_call(briefing).contains("15 mm copper")

    finish(site.carl, site.job_id)
    tab = site.carl.open_tab("/jobs/{site.job_id}")
    expect lines_in(tab, ".record") == [
      "Hot feed",
      "2,778–2,800 mm from the left, 0–2,400 mm up",
      "22 mm copper",
      "Pipe · seen from the Pantry side",
      no_figures,
      "In the drilling area",
      "Acknowledged Mar 1, 2027, 10:00 AM",
    ]
    expect lines_in(tab, ".superseded")
      == as_first_shown
        + ["The note has changed since.", "The job's area, hole or margin was changed afterwards."]
  })
}

test "a closed job keeps each acknowledgement's depth, hole and reach, though they've all changed" {
  set_time_limit(120s)
  play(() => {
    site = farmhouse.job_by_deep_pipe(shallow_shelf)
    acknowledge_all(site.carl, site.job_id)
    site.change_job(plan => { plan.hole = 140 })
    change_wall(site.wall_id, wall => { wall.size.thickness = 200 })
    acknowledge_all(site.carl, site.job_id)
    cancel(site.carl, site.job_id)
    change_wall(site.wall_id, wall => { wall.size.thickness = none })

    tab = site.open_as(site.pia)
    expect tab.texts(css(".record :is(.depth, .reach)"))
      == ["148–170 mm deep from the Pantry side", "Within reach of a hole of 140 mm."]
    expect tab.texts(css(".superseded :is(.depth, .reach)"))
      == ["98–120 mm deep from the Pantry side", "Out of reach by 48 mm, with a hole of 50 mm."]
  })
}

test "a done job keeps its depths and go-aheads, whatever then happens to the note" {
  set_time_limit(120s)
  play(() => {
    site = farmhouse.job_by_deep_pipe(reaching_shelf)
    acknowledge_all(site.carl, site.job_id)
    site.give(site.pia, reason: "Water off first")
    wait(1h)
    site.withdraw(owner(), 0)
    wait(1h)
    site.give(owner(), reason: "Pipe drained")
    finish(site.carl, site.job_id)
    shallower = NoteDetails { ..deep_pipe, title: "Gas", depth: Depth { start: 20, end: 42 } }
    site.change_note(note => { note = shallower })
    kill()
    start([])

    tab = site.open_as(site.carl)
    expect tab.texts(css(".record :is(.depth, .reach)"))
      == ["98–120 mm deep from the Pantry side", "Within reach of a hole of 100 mm."]
    expect lines_in(tab, ".past-go-aheads") == [
      "Hot feed",
      "“Pipe drained”",
      "Given by Owner, Mar 1, 2027, 11:00 AM",
      "Still stood when the job closed.",
      "Hot feed",
      "“Water off first”",
      "Given by pia, Mar 1, 2027, 9:00 AM",
      "Withdrawn by Owner, Mar 1, 2027, 10:00 AM",
    ]

    tab.click(css(".past-go-aheads li:first-child a"))
    expect tab.texts(css(".history .depth"))
      == ["20–42 mm deep from the Kitchen side", "30–52 mm deep from the Kitchen side"]
  })
}

test "a canceled job tells a go-ahead that had lapsed from one that still stood" {
  set_time_limit(120s)
  play(() => {
    site = farmhouse.job_by_deep_pipe(reaching_shelf)
    site.give(site.pia)
    change_wall(site.wall_id, wall => { wall.size.thickness = 140 })
    site.give(site.pia)
    cancel(owner(), site.job_id)
    change_wall(site.wall_id, wall => { wall.size.thickness = 150 })
    expect site.open_as(site.carl).texts(css(".past-go-aheads p:last-child"))
      == ["Still stood when the job closed.", "Had lapsed when the job closed."]
  })
}

test "a done job draws a later note within its margin, but doesn't record it or wait for it" {
  set_time_limit(120s)
  play(() => {
    site = farmhouse.job_by_deep_pipe(reaching_shelf)
    farmhouse.brief(site.carl, site.job_id)
    finish(site.carl, site.job_id)
    socket = NoteDetails { kind: :cable, title: "Socket", place: box(:back, 2800, 1200, 50, 50) }
    _ = site.pia.send(Server.notes.add(site.wall_id, socket))
    tab = site.open_as(site.carl)
    expect tab.is_visible("Done") and tab.texts(css(".record h3")) == ["Hot feed"]
    expect tab.texts(css(".face .pin")) == ["1", "2"] and tab.count(css(".faded")) == 0
    expect site.pia.open_tab("/").count(css(".requests")) == 0

    // One that's further off is faint, there and on the job's form.
    far_off = NoteDetails { ..socket, place: box(:back, 0, 0, 50, 50) }
    _ = site.pia.send(Server.notes.add(site.wall_id, far_off))
    for address in ["/jobs/{site.job_id}", "/jobs/{site.job_id}/edit"] {
      tab.visit(address)
      expect tab.texts(css(".face .pin")) == ["3", "1", "2"]
      expect tab.texts(css(".pin.faded")) == ["3"]
    }
  })
}
