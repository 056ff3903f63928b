// These scenes start on data that earlier releases saved, each in a scene of its own. The files in
// earlier_data/ are as that release left them, less their trailing zeros.
import test_tabs { BrowserTab, css }
import server/scenarios { kill, start, wait }
import ../share/details { WallDetails }
import ./account { signed_in }
import ./farmhouse { between, cancel, change_job, change_note, change_wall, owner, shelf }
import ./jobs { Job }
import ./main { play_on }
import ./notes { Note }
import ./people { id_of }
import ./walls

with scenarios, test_tabs

const earlier_data = embed "earlier_data/"

// Each has the folder of that name.
type Release = without_versions | without_depths | without_handovers | with_look_alikes

fn play_after(release: Release, scene: fn()) {
  files = earlier_data.filter_map(((path, bytes)) => {
    ("data/{try path.strip_prefix("{release.name}/")}", bytes)
  })

  play_on(files.map(((path, bytes)) => (path[..], bytes)), () => {
    // Every scene's clients use the same idempotency keys, so this waits for the old ones to
    // expire.
    wait(49h)
    scene()
  })
}

fn job(title: Str) -> Job {
  owner().send(Server.jobs.list()).first_where(it => it.plan.title == title) else panic("no job")
}

fn note(title: Str) -> Note {
  listed = owner().send(Server.notes.on_wall(job("Jam shelf").wall_id))
  listed.first_where(it => it.details.title == title) else panic("no note")
}

fn record(tab: BrowserTab) -> List<Text> { tab.texts(css(".record :is(h3, p, .gap)")) }

// ## Data from the last release that kept no versions
// - The owner added "Sink wall" and, between the same rooms, "North wall", renamed "Shelf wall".
// - At 9:00 Pia recorded "Cold feed", "Hot feed" and "Rot" on the first. The owner acknowledged the
//   two feeds for "Done shelf", and finished it.
// - At 9:01 Pia changed the hot feed from 1,000 across to 1,200. The owner retired the rot, and Pia
//   brought it back. The owner posted "Jam shelf" and was briefed, and posted "Hook" on the other.

const rest_not_kept = "The rest of what the briefing showed wasn't kept."

test "an earlier release's acknowledgements stand, and gain no details when their job is done" {
  set_time_limit(120s)
  play_after(:without_versions, () => {
    expect job("Jam shelf").status is :needs_go_ahead
    farmhouse.give_all(owner(), job("Jam shelf").id)
    tab = owner().open_tab("/jobs/{job("Jam shelf").id}")
    expect tab.is_visible("Briefed. Every note within the margin is acknowledged.")
    tab.click("Mark done")
    tab.click("It's finished")
    time = "Acknowledged Mar 1, 2027, 9:01 AM"
    expect record(tab) == ["Cold feed", rest_not_kept, time, "Hot feed", rest_not_kept, time]
  })
}

test "an earlier release's done job has each title and time, and says that the rest wasn't kept" {
  set_time_limit(120s)
  play_after(:without_versions, () => {
    time = "Acknowledged Mar 1, 2027, 9:00 AM"
    expect record(owner().open_tab("/jobs/{job("Done shelf").id}")) == [
      "Cold feed",
      rest_not_kept,
      time,
      "Hot feed",
      rest_not_kept,
      time,
      "The note has changed since.",
    ]
  })
}

fn history_of(title: Str) -> List<Text> {
  owner().open_tab("/notes/{note(title).id}").texts(css(".history :is(p, small)"))
}

fn measured(size: Str, across: Str) -> Text {
  "{size} mm high, {across} mm across and 0 mm up from the bottom left corner of the Kitchen side"
}

test "an earlier release's changed note has its present version, which later changes keep" {
  set_time_limit(120s)
  play_after(:without_versions, () => {
    early: List<Text> = [
      "pia changed the note “Hot feed”",
      "Mar 1, 2027, 9:01 AM",
      "Pipe: Hot feed",
      measured("22 mm wide and 2,400", "1,200"),
      "22 mm copper",
      "pia recorded “Hot feed”",
      "Mar 1, 2027, 9:00 AM",
      "This earlier version wasn't kept.",
    ]

    expect history_of("Hot feed") == early

    var later = List<Text>()
    for remarks in ["Lead", "Plastic"] {
      change_note(signed_in("pia"), note("Hot feed").id, details => { details.remarks = remarks })
      later = [early[0], "Mar 3, 2027, 10:00 AM", early[2], early[3], remarks] + later
    }

    kill()
    start([])
    expect history_of("Hot feed") == later + early
  })
}

test "an earlier release's note that was never changed has its whole history" {
  set_time_limit(120s)
  play_after(:without_versions, () => {
    expect history_of("Rot") == [
      "pia brought back “Rot”",
      "Mar 1, 2027, 9:01 AM",
      "Owner retired “Rot”: Taken out",
      "Mar 1, 2027, 9:01 AM",
      "pia recorded “Rot”",
      "Mar 1, 2027, 9:00 AM",
      "Weak spot: Rot",
      measured("100 mm wide and 100", "3,500"),
    ]
  })
}

test "an earlier release's walls between the same rooms stay listed, and each names the other" {
  set_time_limit(120s)
  play_after(:without_versions, () => {
    farmhouse.give_all(owner(), job("Jam shelf").id)
    tab = owner().open_tab("/")
    expect tab.texts(css(".wall-card h3")) == ["Shelf wall", "Sink wall"]
    for (title, other) in [("Jam shelf", "Shelf wall"), ("Hook", "Sink wall")] {
      tab.visit("/jobs/{job(title).id}")
      expect tab.texts(css(".other-walls a")) == [other] and tab.is_visible("Briefed.")
    }

    expect change_wall(job("Jam shelf").wall_id, wall => { wall.construction = "Brick" }) succeeds
  })
}

// ## Data from the last release that had no depths
// Pia recorded "Hot feed", and Carl acknowledged it for three jobs. It's 78 mm from "Near shelf",
// and in the area of "Jam shelf" and of "Done shelf", which he finished.

test "an earlier release's open job needs a go-ahead for a pipe in its area, and nothing more" {
  set_time_limit(120s)
  play_after(:without_depths, () => {
    expect job("Near shelf").status is :briefed and job("Jam shelf").status is :needs_go_ahead
    tab = signed_in("pia").open_tab("/")
    tab.click("Jam shelf, at Hot feed")
    expect tab.is_visible("Acknowledged") and tab.count(css(".depth, .section")) == 0
    tab.type("Reason to drill at Hot feed", "Water off first")
    tab.click("Give a go-ahead for Hot feed")
    expect job("Jam shelf").status is :briefed
  })
}

test "an earlier release's done job stays done, and shows no depths or go-aheads" {
  set_time_limit(120s)
  play_after(:without_depths, () => {
    tab = owner().open_tab("/jobs/{job("Done shelf").id}")
    expect tab.is_visible("Done")
      and record(tab) == [
        "Hot feed",
        "2,978–3,000 mm from the left, 0–2,400 mm up",
        "Pipe · seen from the Pantry side",
        "In the drilling area",
        "Acknowledged Mar 1, 2027, 9:00 AM",
      ]
    for word in ["depth", "deep", "reach", "o-ahead"] { expect not tab.has_text(css("main"), word) }
  })
}

// ## Data from the last release that had no handovers
// Pia recorded "Hot feed". Carl acknowledged it for "Jam shelf" and "Done shelf", and she gave each
// a go-ahead. He finished the second.

test "an earlier release's go-aheads stand, and its acknowledgements stay their worker's" {
  set_time_limit(120s)
  play_after(:without_handovers, () => {
    (olga, jam) = (owner(), job("Jam shelf"))
    tab = olga.open_tab("/jobs/{job("Done shelf").id}")
    expect tab.texts(css("main h2")) == ["What carl acknowledged", "Go-aheads"]
    expect tab.is_visible("Still stood when the job closed.") and jam.status is :briefed

    olga.send(farmhouse.handing_over(olga, jam.id, id_of(olga, "pia")))
    expect job("Jam shelf").status is :not_briefed
    cancel(olga, jam.id)
    tab.visit("/jobs/{jam.id}")
    expect record(tab).last() == "Acknowledged by carl, Mar 1, 2027, 9:00 AM"
    expect tab.is_visible("Had lapsed when the job closed.")
  })
}

// ## Data from the last release that told look-alike names apart
// Carl acknowledged "Hot feed" for "Shelf", Pia gave a go-ahead, and he then changed its day. The
// owner added the walls below. "Party wall" was first between "Ann's room" and "Bo's room".

const party_wall = between("Party wall", "Bo’s room", "Ann’s room")
const stud_wall = between("Stud wall", "Bedroom 2", "Bedroom2")
const straight_wall = between("Tom's wall", "Tom's room", "Landing")
const curly_wall = between("Tom’s wall", "Tom’s room", "Landing")

fn id_of_wall(wall: WallDetails) -> Text {
  listed = owner().send(Server.walls.list())
  listed.first_where(it => it.details.name == wall.name)?.id else panic("no wall")
}

test "an earlier release's look-alike walls stay as they were, link each other and can be corrected" {
  set_time_limit(120s)
  play_after(:with_look_alikes, () => {
    olga = owner()
    expect olga.send(Server.walls.list()).map(wall => wall.details)
      == [party_wall, farmhouse.thick_wall, stud_wall, straight_wall, curly_wall]
    (first, second) = (id_of_wall(straight_wall), id_of_wall(curly_wall))
    tab = olga.open_tab("/jobs/{olga.send(Server.jobs.post(second, shelf))}")
    expect tab.texts(css(".other-walls a")) == ["Tom's wall"]

    for listed in [party_wall, stud_wall, straight_wall, curly_wall] {
      change_wall(id_of_wall(listed), wall => { wall.size.height = 2500 })
    }

    change_wall(second, wall => { wall.name = "Landing wall" })
    kill()
    start([])
    change_wall(first, wall => { wall = straight_wall })
    expect farmhouse.add_wall(between("Toms wall", "Hall", "Snug")) fails e
      and e.message == "Another wall already has that name."
  })
}

test "an earlier release's look-alikes can be told apart, but no change brings in another clash" {
  set_time_limit(120s)
  play_after(:with_look_alikes, () => {
    (stud, second) = (id_of_wall(stud_wall), id_of_wall(curly_wall))
    expect change_wall(stud, wall => { wall.name = "Toms wall" }) fails e
      and e.message == "Another wall already has that name."
    expect change_wall(stud, wall => {
      wall = between("Stud wall", "Bedroom2", "Bedroom 2")
    }) fails e and e.message.starts_with("A room can't change sides")

    expect change_wall(stud, wall => { wall.back_room = "Bedroom 2" }) fails e
      and e.message.starts_with("Give the two sides different names")
    change_wall(stud, wall => { wall.back_room = "Bedroom 3" })
    change_wall(stud, wall => { wall.size.height = 2500 })
    expect change_wall(stud, wall => { wall = stud_wall }) fails e
      and e.message.starts_with("Give the two sides")

    expect change_wall(second, wall => { wall.name = "Tom's wall" }) fails e
      and e.message == "Another wall already has that name."
    change_wall(second, wall => { wall.name = "Toms Wall" })
    change_wall(second, wall => { wall.name = "Landing wall" })
    expect change_wall(second, wall => { wall = curly_wall }) fails e
      and e.message == "Another wall already has that name."
  })
}

test "an earlier release's wall with one name on both sides is seen from the identical side" {
  set_time_limit(120s)
  play_after(:with_look_alikes, () => {
    tab = owner().open_tab("/")
    for room in ["Bedroom 2", "Bedroom2"] {
      tab.visit("/?room={room.replace(" ", "%20")}")
      expect tab.texts(css(".sides strong")) == [room]
    }
  })
}

test "an earlier release's go-ahead stands though its day had changed, until that changes again" {
  set_time_limit(120s)
  play_after(:with_look_alikes, () => {
    moved = job("Shelf")
    expect moved.status is :briefed
    change_job(signed_in("carl"), moved.id, plan => { plan.day = none })
    expect job("Shelf").status is :needs_go_ahead
  })
}
