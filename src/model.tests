// Compares the server with a plain model of NOTES.md. The model has no revisions, and shares no
// helper with the server. It just forgets what a worker has read, and lets go-aheads lapse,
// whenever the rules say to.
import calls { Edit, Seen }
import time
import server/scenarios { TestClient, kill, start }
import ../share/depths { Depth, Hole }
import ../share/details { JobPlan, Kind, NoteDetails, WallDetails }
import ../share/geometry { Corner, Face, Measurement, Thickness, WallSize }
import ./briefing { Briefing }
import ./farmhouse { box, briefing_of, cold_feed, kitchen_wall, owner, record_of, shelf }
import ./go_aheads { Outcome }
import ./handovers { Handover }
import ./hazards { Hazard, Standing }
import ./history { Fate, Receipt, Said }
import ./jobs { Assignment, Job, Status }
import ./log
import ./main { play }
import ./notes { Note }
import ./people { id_of, invited }
import ./records { Record }
import ./state { Version }
import ./walls
import ./house

// With so few values, rectangles often touch a margin, or miss it or the wall's end by 1 mm.
table Length | mm: geometry.Margin {
  zero       | 0
  short      | 99
  middle     | 100
  long       | 200
}

table Width | mm: geometry.WallLength {
  narrow    | 299
  usual     | 300
  wide      | 301
  wider     | 400
}

// Likewise, a hole often stops 10 or 11 mm short of a note, from one side or the other, and a note
// often ends just at the wall's far face or past it.
table Layer | depth: Depth? {
  unknown   | none
  near      | Depth { start: 30, end: 52 }
  far       | Depth { start: 98, end: 150 }
}

table Bit       | hole: Hole? {
  unknown       | none
  clear_of_near | 19
  at_near       | 20
  clear_of_far  | 87
  at_far        | 88
}

table Build | thickness: Thickness? {
  unknown   | none
  thin      | 149
  usual     | 150
  thick     | 180
}

table Day | date: Str {
  unset   | ""
  tuesday | "2027-03-02"
  friday  | "2027-03-19"
}

data Place { face: Face, corner: Corner, across: Length, up_or_down: Length }

type Pick = first | last

table Person | shown_as: Str {
  admin      | "Owner"
  eli        | "eli"
}

type Step =
  | record(Place)
  | move_note(Pick, Place)
  | describe_note(Pick, Kind, Layer)
  | retire_or_restore(Pick)
  | post(Place, Length)
  | replan(Pick, Place, Length)
  | change_hole(Pick, Bit)
  | rename_job(Pick)
  | reschedule(Pick, Day)
  | acknowledge_nearest(Pick)
  | acknowledge_all(Pick)
  | give(job: Pick, note: Pick)
  | withdraw(job: Pick, go_ahead: Pick)
  | hand_over(Pick, by: Person, to: Person)
  | finish(Pick)
  | cancel(Pick)
  | resize(Width)
  | rebuild(Build)
  | rename_room
  | rename_wall
  | crash

type Steps = List<Step> where it.size <= 20

const side = 100
const wall_height = 300

fn Place.measurement(self) -> Measurement {
  Measurement { ..box(@face, @across.mm, @up_or_down.mm, side, side), corner: @corner }
}

fn Pick.among(self, count: Int) -> Int {
  if self is :first { 0 } else { count - 1 }
}

// `history` is newest first.
data PlainNote { id: Text, details: NoteDetails, history: List<Said>, is_retired: Bool = false }

// `middle` is as it's seen from `room`.
data Reading {
  note_id: Text,
  worker: Text,
  middle: (Int, Int),
  room: Text,
  gap: Int,
  short_by: Int?,
  fate: Fate = :untouched,
}

type Ending = standing | lapsed | withdrawn

data PlainGoAhead { note_id: Text, reason: Text, ending: Ending = :standing }

// `read` and `ever_read` have notes' ids, and start afresh with each worker.
data PlainJob {
  id: Text,
  plan: JobPlan,
  worker: Person = :admin,
  handovers: List<[Text; 3]> = [],  // From, to and by.
  closed_as: Status? = none,
  read: Set<Text> = Set(),
  ever_read: Set<Text> = Set(),
  latest: List<Reading> = [],
  earlier: List<Reading> = [],
  go_aheads: List<PlainGoAhead> = [],
  last_listed: List<Hazard> = [],  // What a page still has, once the job is closed.
}

// For a change to one note, or with none, for a change that affects them all.
fn PlainJob.lapse(edit self, note_id: Str?) {
  if note_id is some(id) { @read.swap_remove(id) } else { @read = Set() }
  @end_go_aheads(note_id)
}

fn PlainJob.end_go_aheads(edit self, note_id: Str?) {
  if @closed_as is not none { return }
  for edit given in @go_aheads {
    if given.ending is :standing and (note_id is none or note_id == given.note_id) {
      given.ending = :lapsed
    }
  }
}

// `short_by` is none unless the note is out of reach.
data Row { note_id: Text, gap: Int, short_by: Int?, standing: Standing, is_waiting: Bool }

data Model {
  client: TestClient,
  eli: TestClient,
  wall_id: Text,
  wall: WallDetails,
  notes: List<PlainNote> = [],
  jobs: List<PlainJob> = [],
  log_size: Int = 1,
}

// The middle of a square, from the bottom left of the front.
fn Model.middle(self, place: Measurement) -> (Int, Int) {
  var x = place.across + side / 2, y = place.up_or_down + side / 2
  if place.corner is :bottom_right | :top_right { x = @wall.size.width - x }
  if place.face is :back { x = @wall.size.width - x }
  if place.corner is :top_left | :top_right { y = wall_height - y }
  (x, y)
}

fn Model.room(self, face: Face) -> Text {
  if face is :front { @wall.front_room } else { @wall.back_room }
}

fn Model.version(self, details: NoteDetails) -> Said {
  :version(Version { details, room: @room(details.place.face) })
}

fn Model.reading(self, job: PlainJob, note_id: Str) -> Reading {
  note = @notes.first_where(it => it.id == note_id) else panic("it's in the model")
  row = @rows(job).first_where(it => it.note_id == note_id) else panic("it's nearby")
  (x, y) = @middle(note.details.place)
  face = job.plan.area.face
  middle = (if face is :front { x } else { @wall.size.width - x }, y)
  Reading {
    note_id,
    worker: job.worker.shown_as,
    middle,
    room: @room(face),
    gap: row.gap,
    short_by: row.short_by,
  }
}

fn short_by_in(sounding: depths.Sounding) -> Int? {
  if sounding.reach is :out_of_reach(short_by) { short_by } else { none }
}

// Goes into the wall a millimeter at a time, until it meets the note.
fn Model.short_by(self, plan: JobPlan, note: NoteDetails) -> Int? {
  (hole, depth) = (try plan.hole, try note.depth)
  for inset in 0..=2000 {
    from_its_face = if note.place.face == plan.area.face {
      inset
    } else {
      (try @wall.size.thickness) - inset
    }

    if depth.start <= from_its_face <= depth.end {
      return if inset - hole > 10 { inset - hole } else { none }
    }
  }

  panic("a note in force is in the wall")
}

fn reading_in(receipt: Receipt) -> Reading {
  shown = receipt.shown else panic("this release keeps it")
  middle = (shown.position.left + side / 2, shown.position.bottom + side / 2)
  Reading {
    note_id: receipt.stamp.note_id,
    worker: receipt.worker,
    middle,
    room: shown.room,
    gap: shown.gap,
    short_by: short_by_in(shown.sounding else panic("this release keeps it")),
    fate: receipt.fate,
  }
}

fn Reading.follow(edit self, note: PlainNote, is_reworded: Bool) {
  if @note_id != note.id { return }
  @fate = if is_reworded or @fate is :changed | :changed_and_retired {
    if note.is_retired { :changed_and_retired } else { :changed }
  } else {
    if note.is_retired { :retired } else { :brought_back }
  }
}

fn Model.rows(self, job: PlainJob) -> List<Row> {
  rows = @notes.filter(note => not note.is_retired).map(note => {
    (a, b) = (@middle(note.details.place), @middle(job.plan.area))
    gap = max(0, max((a.0 - b.0).abs(), (a.1 - b.1).abs()) - side)
    short_by = @short_by(job.plan, note.details)
    is_in_path = note.details.kind is not :weak_spot and gap == 0 and short_by is none
    has_go_ahead = job.go_aheads.any(it => it.note_id == note.id and it.ending is :standing)
    Row {
      note_id: note.id,
      gap,
      short_by,
      is_waiting: job.closed_as is none and is_in_path and not has_go_ahead,
      standing: if job.read.has(note.id) {
        :acknowledged
      } else if job.ever_read.has(note.id) {
        :lapsed
      } else {
        :unread
      },
    }
  })

  rows.filter(row => row.gap <= job.plan.margin).sorted_by(row => row.gap)
}

fn Model.status(self, job: PlainJob) -> Status {
  is_read = @rows(job).all(row => row.standing is :acknowledged)
  is_clear = @rows(job).all(row => not row.is_waiting)
  job.closed_as
    else (if not is_read { :not_briefed } else if is_clear { :briefed } else { :needs_go_ahead })
}

fn fits(place: Measurement, width: Int) -> Bool { place.across + side <= width }

fn note_fits(note: NoteDetails, size: WallSize) -> Bool {
  fits(note.place, size.width) and depth_fits(note, size)
}

fn depth_fits(note: NoteDetails, size: WallSize) -> Bool {
  (note.depth?.end else 0) <= (size.thickness else 2000)
}

// Expects the server to accept the call just if the model does, and returns whether it did.
fn Model.agrees(
  edit self,
  is_allowed: Bool,
  call: fn(TestClient) fails calls.CallError,
  by: Person = :admin,
) -> Bool {
  call(if by is :eli { @eli } else { @client }) catch e {
    expect not is_allowed and e.kind is :invalid | :forbidden
    return false
  }

  expect is_allowed
  @log_size += 1
  true
}

fn Model.record(edit self, place: Measurement) {
  details = NoteDetails { ..cold_feed, place, depth: Layer.near.depth }
  (call, is_allowed) = (Server.notes.add(@wall_id, details), fits(place, @wall.size.width))
  var id = ""
  if @agrees(is_allowed, client => { id = client.send(call) }) {
    @notes.push(PlainNote { id, details, history: [@version(details)] })
  }
}

fn Model.change_note(edit self, at: Int, take changed: PlainNote) {
  note = copy @notes[at]
  if changed == note { return }
  keeps_depth = changed.details.depth == note.details.depth
  is_allowed = if changed.is_retired {
    keeps_depth or depth_fits(changed.details, @wall.size)
  } else {
    note_fits(changed.details, @wall.size)
  }

  is_saved = @agrees(is_allowed, client => {
    if changed.is_retired == note.is_retired {
      _ = client.send(Server.notes.change(note.id, Edit.of(note.details, changed.details)))
    } else if changed.is_retired {
      farmhouse.retire(client, note.id)
    } else {
      farmhouse.restore(client, note.id)
    }
  })

  if not is_saved { return }
  is_reworded = changed.details != note.details
  changed.history.insert(0, if is_reworded { @version(changed.details) } else { :as_before })
  for edit job in @jobs {
    job.lapse(note.id)
    for edit reading in job.latest { reading.follow(changed, is_reworded) }
    for edit reading in job.earlier { reading.follow(changed, is_reworded) }
  }

  @notes[at] = changed
}

fn Model.post(edit self, plan: JobPlan) {
  (call, is_allowed) = (Server.jobs.post(@wall_id, plan), fits(plan.area, @wall.size.width))
  var id = ""
  if @agrees(is_allowed, client => { id = client.send(call) }) { @jobs.push(PlainJob { id, plan }) }
}

fn Model.replan(edit self, at: Int, plan: JobPlan) {
  job = copy @jobs[at]
  if plan == job.plan { return }
  is_allowed = job.closed_as is none and fits(plan.area, @wall.size.width)
  call = Server.jobs.change(job.id, Edit.of(job.plan, plan))
  if not @agrees(is_allowed, client => { _ = client.send(call) }, by: job.worker) { return }
  @jobs[at].plan = plan
  if plan.day != job.plan.day { @jobs[at].end_go_aheads(none) }
  if plan.area != job.plan.area or plan.margin != job.plan.margin or plan.hole != job.plan.hole {
    @jobs[at].lapse(none)
  }
}

fn Model.listed(self, job: PlainJob) -> List<Hazard> {
  if job.closed_as is none { briefing_of(@client, job.id).hazards } else { job.last_listed }
}

fn Model.acknowledge(edit self, at: Int, most: Size) {
  job = copy @jobs[at]
  listed = @listed(job)
  unread = listed.filter(hazard => not job.read.has(hazard.note.id))
  for hazard in unread[..min(most, unread.size)] {
    call = Server.hazards.acknowledge(job.id, Seen.of(hazard.occasion.stamp))
    if @agrees(job.closed_as is none, client => client.send(call), by: job.worker) {
      @jobs[at].read.add(hazard.note.id)
      @jobs[at].ever_read.add(hazard.note.id)
      if @jobs[at].latest.find_where(it => it.note_id == hazard.note.id) is some(i) {
        lapsed = @jobs[at].latest.remove(i)
        @jobs[at].earlier.push(lapsed)
      }

      reading = @reading(job, hazard.note.id)
      @jobs[at].latest.push(reading)
    }
  }
}

fn Model.give(edit self, at: Int, pick: Pick) {
  job = copy @jobs[at]
  listed = @listed(job)
  if listed.is_empty() { return }
  (chosen, reason) = (pick.among(listed.size), "Reason {@log_size}")
  is_allowed = job.closed_as is none and @rows(job)[chosen].is_waiting
  call = Server.go_aheads.give(job.id, Seen.of(listed[chosen].occasion), reason)
  if @agrees(is_allowed, client => client.send(call)) {
    @jobs[at].go_aheads.push(PlainGoAhead { note_id: @rows(job)[chosen].note_id, reason })
  }
}

fn Model.withdraw(edit self, at: Int, pick: Pick) {
  job = copy @jobs[at]
  if job.go_aheads.is_empty() { return }
  position = pick.among(job.go_aheads.size)
  is_allowed = job.closed_as is none and job.go_aheads[position].ending is :standing
  if @agrees(is_allowed, client => client.send(Server.go_aheads.withdraw(job.id, position))) {
    @jobs[at].go_aheads[position].ending = :withdrawn
  }
}

fn Model.hand_over(edit self, at: Int, by: Person, to: Person) {
  job = copy @jobs[at]
  is_allowed = job.closed_as is none and (by == job.worker or by is :admin) and to != job.worker
  seen = Seen.of(Assignment { turn: job.handovers.size, plan: job.plan })
  call = Server.handovers.hand_over(job.id, seen, id_of(@client, to.name))
  if not @agrees(is_allowed, client => client.send(call), by: by) { return }
  edit handed = @jobs[at]
  handed.handovers.push([job.worker.shown_as, to.shown_as, by.shown_as])
  handed.worker = to
  handed.ever_read = Set()
  handed.lapse(none)
}

table ending_of(outcome: Outcome) -> Ending {
  :stood           => :standing
  :lapsed          => :lapsed
  :withdrawn(_, _) => :withdrawn
}

fn Model.close(edit self, at: Int, status: Status) {
  job = copy @jobs[at]
  (call, is_allowed) = if status is :done {
    (Server.jobs.finish(job.id, Seen.of(job.plan)), @status(job) is :briefed)
  } else {
    (
      Server.jobs.cancel(job.id, Seen.of(job.handovers.size), Seen.of(job.plan)),
      job.closed_as is none,
    )
  }

  @jobs[at].last_listed = @listed(job)
  if @agrees(is_allowed, client => client.send(call), by: job.worker) {
    @jobs[at].closed_as = status
  }
}

fn Model.change_wall(edit self, wall: WallDetails, ends_briefings: Bool) {
  if wall == @wall { return }
  is_allowed = @notes.all(note => note.is_retired or note_fits(note.details, wall.size))
    and @jobs.all(job => job.closed_as is not none or fits(job.plan.area, wall.size.width))
  call = Server.walls.change(@wall_id, Edit.of(@wall, wall))
  if not @agrees(is_allowed, client => { _ = client.send(call) }) { return }
  @wall = wall
  if ends_briefings {
    for edit job in @jobs { job.lapse(none) }
  }
}

fn Model.take_step(edit self, step: Step) {
  match step {
    :record(place) => @record(place.measurement())
    :move_note(pick, place) => {
      var note = copy @notes[pick.among(@notes.size)]
      note.details.place = place.measurement()
      @change_note(pick.among(@notes.size), note)
    }
    :describe_note(pick, kind, layer) => {
      var note = copy @notes[pick.among(@notes.size)]
      note.details = NoteDetails { ..note.details, kind, depth: layer.depth }
      @change_note(pick.among(@notes.size), note)
    }
    :retire_or_restore(pick) => {
      at = pick.among(@notes.size)
      @change_note(at, PlainNote { ..@notes[at], is_retired: not @notes[at].is_retired })
    }
    :post(place, margin) => @post(JobPlan { ..shelf, area: place.measurement(), margin: margin.mm })
    :replan(pick, place, margin) => {
      at = pick.among(@jobs.size)
      @replan(at, JobPlan { ..@jobs[at].plan, area: place.measurement(), margin: margin.mm })
    }
    :change_hole(pick, bit) => {
      at = pick.among(@jobs.size)
      @replan(at, JobPlan { ..@jobs[at].plan, hole: bit.hole })
    }
    :rename_job(pick) => {
      at = pick.among(@jobs.size)
      @replan(at, JobPlan { ..@jobs[at].plan, title: "Job {@log_size}" })
    }
    :reschedule(pick, day) => {
      at = pick.among(@jobs.size)
      @replan(at, JobPlan { ..@jobs[at].plan, day: time.Date.parse(day.date) })
    }
    :acknowledge_nearest(pick) => @acknowledge(pick.among(@jobs.size), 1)
    :acknowledge_all(pick) => @acknowledge(pick.among(@jobs.size), @notes.size)
    :give(job, note) => @give(job.among(@jobs.size), note)
    :withdraw(job, go_ahead) => @withdraw(job.among(@jobs.size), go_ahead)
    :hand_over(pick, by, to) => @hand_over(pick.among(@jobs.size), by, to)
    :finish(pick) => @close(pick.among(@jobs.size), :done)
    :cancel(pick) => @close(pick.among(@jobs.size), :canceled)
    :resize(width) => @change_wall(
      WallDetails { ..@wall, size: WallSize { ..@wall.size, width: width.mm } },
      ends_briefings: true,
    )
    :rebuild(build) => @change_wall(
      WallDetails { ..@wall, size: WallSize { ..@wall.size, thickness: build.thickness } },
      ends_briefings: true,
    )
    :rename_room =>
      @change_wall(WallDetails { ..@wall, back_room: "Room {@log_size}" }, ends_briefings: true)
    :rename_wall =>
      @change_wall(WallDetails { ..@wall, name: "Wall {@log_size}" }, ends_briefings: false)
    :crash => {
      kill()
      start([])
    }
  }
}

fn Model.compare_briefing(self, job: PlainJob, sent: Briefing) {
  @compare_job(job, sent.job, sent.handovers, sent.further_off)
  expect @rows(job) == sent.hazards.map(it => Row {
    note_id: it.note.id,
    gap: it.gap,
    short_by: short_by_in(it.sounding),
    standing: it.standing,
    is_waiting: it.permission is :waiting,
  })
}

fn Model.compare_record(self, job: PlainJob, sent: Record) {
  @compare_job(job, sent.job, sent.handovers, sent.further_off)
  expect sent.nearby.map(note => note.id) == @rows(job).map(row => row.note_id)
  expect sent.latest.map(reading_in) == job.latest
  expect sent.superseded.map(reading_in) == job.earlier
  expect job.go_aheads == sent.go_aheads.map(past => PlainGoAhead {
    note_id: past.given.note_id,
    reason: past.given.reason,
    ending: ending_of(past.outcome),
  })
}

fn Model.compare_job(self, job: PlainJob, sent: Job, handed: [Handover], further_off: [Note]) {
  expect sent.status == @status(job) and sent.plan == job.plan and sent.wall == @wall
  expect sent.worker == job.worker.shown_as
  expect handed.map(it => [copy it.from, copy it.to, copy it.person]) == job.handovers
  expect @rows(job).size + further_off.size == @notes.count(note => not note.is_retired)
}

fn Model.compare(self) {
  for job in @jobs {
    if job.closed_as is none {
      @compare_briefing(job, briefing_of(@client, job.id))
    } else {
      @compare_record(job, record_of(@client, job.id))
    }
  }

  waiting = @jobs.flat_map(
    job => @rows(job).filter(row => row.is_waiting).map(row => (copy job.id, copy row.note_id))
  )
  expect @client.send(Server.go_aheads.waiting()).map(it => (copy it.job_id, copy it.note_id))
    == waiting

  for note in @notes {
    expect @client.send(Server.history.of_note(note.id)).map(event => event.said) == note.history
  }

  summary = copy @client.send(Server.house.overview())[0]
  expect summary.notes.map(note => note.details)
    == @notes.filter(note => not note.is_retired).map(note => note.details)
  expect summary.jobs.map(job => job.status)
    == @jobs.filter(job => job.closed_as is none).map(job => @status(job))
  expect @client.send(Server.log.page(none)).lines.size == min(@log_size, 40)
}

test "briefings agree with a plain model, whatever is done to the wall" (steps: Steps)
    with scenarios {
  set_time_limit(120s)
  compare_after_each(steps)
}

// Generated steps seldom pass one job round, and brief it again each time.
test "briefings agree with the model while a job goes back and forth" with scenarios {
  set_time_limit(120s)
  compare_after_each([
    :hand_over(:last, by: :eli, to: :eli),
    :hand_over(:last, by: :admin, to: :eli),
    :withdraw(job: :last, go_ahead: :first),
    :acknowledge_all(:last),
    :give(job: :last, note: :first),
    :change_hole(:last, :unknown),
    :acknowledge_all(:last),
    :hand_over(:last, by: :eli, to: :admin),
    :crash,
    :finish(:last),
    :acknowledge_all(:last),
    :give(job: :last, note: :first),
    :finish(:last),
    :hand_over(:last, by: :admin, to: :eli),
    :hand_over(:first, by: :admin, to: :eli),
  ])
}

test "briefings agree with the model while a job goes from one day to another" with scenarios {
  set_time_limit(120s)
  compare_after_each([
    :reschedule(:last, :tuesday),
    :withdraw(job: :last, go_ahead: :first),
    :give(job: :last, note: :first),
    :reschedule(:last, :tuesday),
    :rename_job(:last),
    :reschedule(:last, :friday),
    :crash,
    :reschedule(:last, :tuesday),
    :finish(:last),
    :give(job: :last, note: :first),
    :reschedule(:last, :unset),
  ])
}

fn compare_after_each(steps: [Step]) {
  play(() => {
    wall = WallDetails {
      ..kitchen_wall,
      size: WallSize { width: 300, height: wall_height, thickness: 150 },
    }

    var model = Model {
      client: owner(),
      eli: invited("eli").0,
      wall_id: farmhouse.add_wall(wall),
      wall,
    }

    // It starts with a briefed job, whose margin just touches a note.
    model.record(box(:back, 0, 0, side, side))
    model.post(JobPlan { ..shelf, area: box(:front, 0, 0, side, side), margin: 100 })
    model.acknowledge(0, 1)

    // A second job drills at that note, and has its go-ahead.
    model.post(JobPlan { ..shelf, area: box(:front, 100, 0, side, side), hole: Bit.at_far.hole })
    model.acknowledge(1, 1)
    model.give(1, :first)
    for step in steps {
      model.take_step(step)
      model.compare()
    }

    // Only a closed job is sent its record.
    for at in 0..model.jobs.size { model.close(at, :canceled) }
    model.compare()
  })
}
