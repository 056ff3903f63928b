import test_tabs { css }
import server/scenarios { becomes_true, consistently, wait }
import ../share/details { JobPlan, NoteDetails }
import ./farmhouse { brief, box, drawn, owner, shelf, shelf_behind_pipe }
import ./jobs
import ./main { play }
import ./notes

with scenarios, test_tabs

// On the Pantry side, its right edge is at 2,050, which is just where the shelf's margin ends.
const socket = NoteDetails {
  kind: :cable,
  title: "Socket",
  place: box(:front, 1950, 1100, 150, 90),
}

test "a briefing is drawn from the worker's side, and lists just what's within the margin" {
  set_time_limit(120s)
  play(() => {
    site = shelf_behind_pipe()
    rot = NoteDetails { kind: :weak_spot, title: "Rot", place: box(:back, 2200, 1451, 300, 300) }
    for note in [rot, socket] { _ = site.pia.send(Server.notes.add(site.wall_id, note)) }

    site.give(site.pia)
    tab = site.carl.open_tab("/jobs/{site.job_id}")
    expect tab.is_visible("Seen from the Pantry side, with Kitchen behind")
    expect drawn(tab, ".area") == "2200 1100 800 100"
      and drawn(tab, ".margin") == "2050 950 1100 400"
    expect drawn(tab, ".kind-pipe") == "2980 900 20 1500"
      and drawn(tab, ".faded") == "2200 649 300 300"
    expect tab.is_visible("Drilling 2,200–3,000 mm from the left, 1,200–1,300 mm up")
    expect tab.texts(css(".stack > .notes .position")) == [
      "2,980–3,000 mm from the left, 0–1,500 mm up",
      "1,900–2,050 mm from the left, 1,100–1,190 mm up",
    ]
    expect tab.texts(css(".gap")) == ["In the drilling area", "150 mm away"]
    expect tab.is_visible("1 note further off") and not tab.has_text(css("main"), "wall's edge")
    expect tab.is_visible("Don't drill yet. You have 2 notes to acknowledge.")

    tab.click("Acknowledge Cold feed")
    expect tab.is_visible("Don't drill yet. You have 1 note to acknowledge.")
      and tab.is_disabled("Mark done")
    tab.click("Acknowledge Socket")
    expect tab.is_visible("Briefed. Every note within the margin is acknowledged.")
    tab.click("Mark done")
    tab.click("It's finished")
    expect tab.is_visible("Done") and tab.texts(css(".record a")) == ["Cold feed", "Socket"]
  })
}

test "a briefing that's left open warns as soon as someone adds a nearby note" {
  set_time_limit(120s)
  play(() => {
    site = shelf_behind_pipe()
    site.give(site.pia)
    tab = site.carl.open_tab("/jobs/{site.job_id}")
    tab.set_network(each(:ok, :lost_request(1), :lost_reply(1)))
    tab.click("Acknowledge Cold feed")
    expect becomes_true(45s, () => tab.is_visible("Briefed."))
    _ = site.pia.send(Server.notes.add(site.wall_id, socket))
    expect becomes_true(
      15s,
      () => tab.is_visible("Don't drill yet. You have 1 note to acknowledge."),
    )
  })
}

test "a briefing that has lost its network says that it's behind, and warns once that's back" {
  set_time_limit(120s)
  play(() => {
    site = shelf_behind_pipe()
    brief(site.carl, site.job_id)
    tab = site.carl.open_tab("/jobs/{site.job_id}")
    behind = "couldn't be brought up to date"
    expect tab.is_visible("Briefed.") and not tab.has_text(css("body"), behind)

    tab.set_network(:offline)
    _ = site.pia.send(Server.notes.add(site.wall_id, socket))
    expect becomes_true(10s, () => tab.has_text(css("body"), behind))
    expect consistently(2m, () => tab.has_text(css("body"), behind))

    tab.set_network(:ok)
    warning = "Don't drill yet. You have 1 note to acknowledge."
    expect becomes_true(
      45s,
      () => tab.is_visible(warning) and not tab.has_text(css("body"), behind),
    )
    expect tab.is_visible("Acknowledge Socket") and tab.is_disabled("Mark done")
  })
}

test "a briefing that has lost its network stops saying that it's briefed" {
  set_time_limit(120s)
  play(() => {
    site = shelf_behind_pipe()
    brief(site.carl, site.job_id)
    tab = site.carl.open_tab("/jobs/{site.job_id}")
    tab.set_network(:offline)
    _ = site.pia.send(Server.notes.add(site.wall_id, socket))
    wait(1m)
    expect tab.texts(css(".verdict.stop strong")) == ["Can't check for new notes."]
    expect tab.texts(css(".verdict li")) == ["Go-ahead at Cold feed from Owner: “Water off first”"]
    expect not tab.has_text(css("main"), "Briefed") and tab.is_visible("Cold feed")
  })
}

test "a briefing in a hidden tab catches up when it's looked at again" {
  set_time_limit(120s)
  play(() => {
    site = shelf_behind_pipe()
    brief(site.carl, site.job_id)
    tab = site.carl.open_tab("/jobs/{site.job_id}")
    tab.hide()
    wait(1m)
    site.change_note(note => { note.remarks = "It's gas!" })
    wait(1m)
    tab.show()
    expect becomes_true(
      2s,
      () => tab.is_visible("Don't drill yet. You have 1 note to acknowledge."),
    )
  })
}

test "an acknowledgement that's overtaken by a change to the note is refused" {
  set_time_limit(120s)
  play(() => {
    site = shelf_behind_pipe()
    tab = site.carl.open_tab("/jobs/{site.job_id}")
    tab.set_network(:late_request(2s))
    tab.click("Acknowledge Cold feed")
    site.change_note(note => { note.remarks = "It's gas!" })
    expect becomes_true(10s, () => tab.has_text(css("body"), "has changed since"))
    expect site.status() is :not_briefed
  })
}

test "marking a job done is refused if a new note gets there first" {
  set_time_limit(120s)
  play(() => {
    site = shelf_behind_pipe()
    brief(site.carl, site.job_id)
    tab = site.carl.open_tab("/jobs/{site.job_id}")
    tab.click("Mark done")
    _ = site.pia.send(Server.notes.add(site.wall_id, socket))
    tab.click("It's finished")
    expect tab.has_text(css("body"), "you haven't acknowledged") and site.status() is :not_briefed
  })
}

test "others can read a briefing but not act on it, though an owner can cancel the job" {
  set_time_limit(120s)
  play(() => {
    site = shelf_behind_pipe()
    tab = site.pia.open_tab("/jobs/{site.job_id}")
    expect tab.is_visible("Don't drill yet. carl has 1 note to acknowledge.")
    for button in ["Acknowledge Cold feed", "Mark done", "Cancel job"] {
      expect not tab.is_visible(button)
    }

    office = owner().open_tab("/jobs/{site.job_id}")
    office.click("Cancel job")
    office.click("Cancel it")
    expect site.status() is :canceled
  })
}

test "a drawing stays zoomed in when its job is closed" {
  set_time_limit(120s)
  play(() => {
    site = shelf_behind_pipe()
    tab = site.open_as(site.pia)
    expect tab.is_disabled("Zoom out")
    tab.click("Zoom in")
    farmhouse.cancel(site.carl, site.job_id)
    expect becomes_true(15s, () => tab.is_visible("Canceled"))
    expect not tab.is_disabled("Zoom out")
  })
}

test "a briefing says what the log can't know" {
  set_time_limit(120s)
  play(() => {
    site = shelf_behind_pipe()
    id = site.carl.send(Server.jobs.post(site.wall_id, JobPlan {
      ..shelf,
      area: box(:back, 149, 900, 10, 10),
    }))

    tab = site.carl.open_tab("/jobs/{id}")
    expect tab.has_text(css(".verdict"), "the log only knows what people have put in it")
    expect tab.has_text(css("main"), "The margin runs past this wall's edge.")
  })
}

test "a margin may reach each of the wall's edges, and the briefing says so if it passes one" {
  set_time_limit(120s)
  play(() => {
    (wall_id, olga) = (farmhouse.add_wall(), owner())
    tab = olga.open_tab("/")
    for (across, up, is_past) in [
      (150, 150, false),
      (3840, 2240, false),
      (149, 150, true),
      (150, 149, true),
      (3841, 2240, true),
      (3840, 2241, true),
    ] {
      plan = JobPlan { ..shelf, area: box(:front, across, up, 10, 10) }
      tab.visit("/jobs/{olga.send(Server.jobs.post(wall_id, plan))}")
      expect tab.has_text(css("main"), "The margin runs past this wall's edge.") == is_past
    }
  })
}
