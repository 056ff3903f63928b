// The house that the scenes work on.
import calls { Edit, ExportCall, Seen }
import tasks
import test_tabs { BrowserTab, css }
import server/scenarios { Reply, TestClient, wait }
import ../share/depths { Depth, Hole }
import ../share/details { JobPlan, Name, NoteDetails, WallDetails }
import ../share/geometry { Extent, Face, Measurement, Offset, WallSize }
import ./account { joined, signed_in }
import ./briefing { Briefing }
import ./go_aheads
import ./handovers
import ./hazards { Hazard }
import ./job_page
import ./jobs { Assignment, Job, Status }
import ./log
import ./notes
import ./people { id_of }
import ./records { Record }
import ./walls

pub const kitchen_wall = WallDetails {
  name: "Sink wall",
  size: WallSize { width: 4000, height: 2400 },
  front_room: "Kitchen",
  back_room: "Pantry",
}

// From the Pantry, this is 2,980 to 3,000 mm from the left.
pub const cold_feed = NoteDetails {
  kind: :pipe,
  title: "Cold feed",
  place: box(:front, 1000, 0, 20, 1500),
}

// This is in the Pantry, and ends right behind the cold feed.
pub const shelf = JobPlan {
  title: "Jam shelf",
  area: box(:back, 2200, 1200, 800, 100),
  margin: 150,
}

pub const thick_wall = WallDetails {
  ..kitchen_wall,
  size: WallSize { ..kitchen_wall.size, thickness: 150 },
}

// From the Pantry, this is 2,978 to 3,000 mm from the left, and 98 to 120 mm into the thick wall.
pub const deep_pipe = NoteDetails {
  kind: :pipe,
  title: "Hot feed",
  place: box(:front, 1000, 0, 22, 2400),
  depth: Depth { start: 30, end: 52 },
}

// A rectangle that's measured from the bottom left corner of a face.
pub fn box(face: Face, across: Offset, up: Offset, width: Extent, height: Extent) -> Measurement {
  Measurement { face, corner: :bottom_left, across, up_or_down: up, width, height }
}

pub fn between(
  name: Name,
  front_room: Name,
  back_room: Name,
  size: WallSize = kitchen_wall.size,
) -> WallDetails {
  WallDetails { name, size, front_room, back_room }
}

pub fn owner() -> TestClient { signed_in("admin") }

// The owner confirms that it's different from every other.
pub fn add_wall(details: WallDetails = kitchen_wall) -> Text {
  olga = owner()
  olga.send(Server.walls.add(details, olga.send(Server.walls.list())))
}

// Each of the `change_` helpers edits what's now saved, and fails if the server refuses that.
pub fn change_wall(id: Str, make_edit: fn(edit WallDetails)) {
  olga = owner()
  saved = olga.send(Server.walls.one(id)).details
  var changed = copy saved
  make_edit(edit changed)
  answer = olga.send(Server.walls.change(id, Edit.of(saved, changed)))
  expect answer == changed
}

// The log's first page, newest first.
pub fn log_lines() -> List<Text> {
  owner().send(Server.log.page(none)).lines.map(line => "{line.person} {line.deed}")
}

pub fn change_note(client: TestClient, id: Str, make_edit: fn(edit NoteDetails)) {
  saved = client.send(Server.notes.in_context(id)).note.details
  var changed = copy saved
  make_edit(edit changed)
  answer = client.send(Server.notes.change(id, Edit.of(saved, changed)))
  expect answer == changed
}

pub fn retire(client: TestClient, note_id: Str, reason: Name = "Taken out") {
  seen = Seen.of(client.send(Server.notes.in_context(note_id)).note.revision)
  client.send(Server.notes.retire(note_id, seen, reason))
}

pub fn restore(client: TestClient, note_id: Str) {
  seen = Seen.of(client.send(Server.notes.in_context(note_id)).note.revision)
  client.send(Server.notes.restore(note_id, seen))
}

pub fn job_of(client: TestClient, id: Str) -> Job {
  client.send(Server.jobs.list()).first_where(job => job.id == id) else panic("not listed")
}

pub fn status_of(client: TestClient, job_id: Str) -> Status { job_of(client, job_id).status }

pub fn briefing_of(client: TestClient, job_id: Str) -> Briefing {
  :open(sent) = client.send(Server.job_page.one(job_id)) else panic("the job is closed")
  sent
}

pub fn record_of(client: TestClient, job_id: Str) -> Record {
  :closed(sent) = client.send(Server.job_page.one(job_id)) else panic("the job is open")
  sent
}

pub fn change_job(client: TestClient, id: Str, make_edit: fn(edit JobPlan)) {
  saved = job_of(client, id).plan
  var changed = copy saved
  make_edit(edit changed)
  answer = client.send(Server.jobs.change(id, Edit.of(saved, changed)))
  expect answer == changed
}

// The call that would mark the job done as it is now. A race makes its calls before it starts.
pub fn finishing(client: TestClient, job_id: Str) -> ExportCall<()> {
  Server.jobs.finish(job_id, Seen.of(job_of(client, job_id).plan))
}

pub fn canceling(client: TestClient, job_id: Str) -> ExportCall<()> {
  seen = assignment_of(client, job_id)
  Server.jobs.cancel(job_id, Seen.of(seen.turn), Seen.of(seen.plan))
}

pub fn handing_over(client: TestClient, job_id: Str, worker_id: Str) -> ExportCall<()> {
  Server.handovers.hand_over(job_id, Seen.of(assignment_of(client, job_id)), worker_id)
}

// A closed job's page isn't sent this, but a late call would still have it.
fn assignment_of(client: TestClient, job_id: Str) -> Assignment {
  match client.send(Server.job_page.one(job_id)) {
    :open(sent) => sent.assignment
    :closed(sent) => Assignment { turn: sent.handovers.size, plan: sent.job.plan }
  }
}

pub fn finish(client: TestClient, job_id: Str) { client.send(finishing(client, job_id)) }

pub fn cancel(client: TestClient, job_id: Str) { client.send(canceling(client, job_id)) }

pub fn acknowledge_all(client: TestClient, job_id: Str) {
  for hazard in briefing_of(client, job_id).hazards {
    client.send(Server.hazards.acknowledge(job_id, Seen.of(hazard.occasion.stamp)))
  }
}

// Gives a go-ahead for each note that's waiting for one.
pub fn give_all(client: TestClient, job_id: Str, reason: Name = "Water off first") {
  for hazard in briefing_of(client, job_id).hazards {
    if hazard.permission is :waiting {
      client.send(Server.go_aheads.give(job_id, Seen.of(hazard.occasion), reason))
    }
  }
}

// The worker acknowledges every note, and an owner gives every go-ahead.
pub fn brief(worker: TestClient, job_id: Str) {
  acknowledge_all(worker, job_id)
  give_all(owner(), job_id)
}

pub data Site { pia: TestClient, carl: TestClient, wall_id: Text, note_id: Text, job_id: Text }

// Pia the plumber has recorded the cold feed, and Carl the carpenter has posted his shelf.
pub fn shelf_behind_pipe() -> Site {
  (pia, carl, wall_id) = (joined("pia"), joined("carl"), add_wall())
  note_id = pia.send(Server.notes.add(wall_id, cold_feed))
  job_id = carl.send(Server.jobs.post(wall_id, shelf))
  Site { pia, carl, wall_id, note_id, job_id }
}

// In the Pantry, right behind the deep pipe.
pub fn deep_shelf(hole: Hole?) -> JobPlan {
  JobPlan { title: "Shelf", area: box(:back, 2700, 1200, 400, 50), margin: 150, hole }
}

pub const reaching_shelf = deep_shelf(100)
pub const shallow_shelf = deep_shelf(50)  // Its hole stops 48 mm short of that pipe.

// Pia has recorded the deep pipe, and Carl has posted this job.
pub fn job_by_deep_pipe(plan: JobPlan, wall: WallDetails = thick_wall) -> Site {
  (pia, carl, wall_id) = (joined("pia"), joined("carl"), add_wall(wall))
  note_id = pia.send(Server.notes.add(wall_id, deep_pipe))
  job_id = carl.send(Server.jobs.post(wall_id, plan))
  Site { pia, carl, wall_id, note_id, job_id }
}

pub fn Site.open_as(self, client: TestClient) -> BrowserTab { client.open_tab("/jobs/{@job_id}") }

pub fn Site.status(self) -> Status { status_of(@carl, @job_id) }

// Carl changes his job.
pub fn Site.change_job(self, make_edit: fn(edit JobPlan)) { change_job(@carl, @job_id, make_edit) }

// Pia changes her note.
pub fn Site.change_note(self, make_edit: fn(edit NoteDetails)) {
  change_note(@pia, @note_id, make_edit)
}

pub fn Site.hazards(self) -> List<Hazard> { briefing_of(@carl, @job_id).hazards }

// Gives a go-ahead for the nearest note.
pub fn Site.give(self, giver: TestClient, reason: Name = "Water off first") {
  giver.send(Server.go_aheads.give(@job_id, Seen.of(@hazards()[0].occasion), reason))
}

pub fn Site.withdraw(self, person: TestClient, position: Int) {
  person.send(Server.go_aheads.withdraw(@job_id, position))
}

pub fn Site.worker(self) -> Text { job_of(@pia, @job_id).worker }

pub fn Site.handing_over(self, to: Str) -> ExportCall<()> {
  handing_over(@pia, @job_id, id_of(owner(), to))
}

pub fn Site.hand_over(self, person: TestClient, to: Str) { person.send(@handing_over(to)) }

// The x, y, width and height of a rectangle in a drawing, in millimeters from its top left corner.
pub fn drawn(tab: BrowserTab, class: Str) -> Text {
  shape = css(".picture {class} rect")
  ["x", "y", "width", "height"].map(name => tab.attribute(shape, name) else "?").join(" ")
}

// A simulation tries only a dozen orders of a whole server's tasks. So a race starts its
// calls in every order, both together and a little apart, and simulates each of those.
pub fn race(count: Int, call: concurrent fn(Int) -> Reply) -> List<Reply> {
  var order = List<Int>()
  for i in 0..count { order.insert(each(0..=i), i) }
  apart = each(0ms, 2ms)
  replies = simulate(only: [], () => tasks.map_index(count, i => {
    wait(apart * i)
    call(order[i])
  }))

  List.filled_by(count, i => copy replies[order.find(i) else panic("each call has a turn")])
}
