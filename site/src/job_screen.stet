// An open job's briefing or a closed one's record, with the wall drawn from its worker's side.
import calls { Seen }
import locale
import extra/zoomable { Zoom, Zoomable }
import widgets/dialog
import ../../src/briefing { Briefing }
import ../../src/job_page
import ../../src/jobs { Job }
import ../../src/records { Record }
import ./drawing { Drawing, Legend, Mark, Viewpoint }
import ./handover_parts { HandOverButton, HandoverList }
import ./hazard_list { HazardList, OtherWalls, Verdict }
import ./job_parts { StatusBadge }
import ./job_record { RecordLists }
import ./layout { Shell }
import ./ranges { Position }
import ./section { Section }
import ./words

view JobScreen(id: Text) at "/jobs/{id}" in Shell {
  live page = await Server.job_page.one(id)
  var zoom = Zoom.new()  // It's kept here, so that it outlasts the job being closed.

  match @page {
    :open(briefing) => <OpenJob briefing={briefing} zoom={edit @zoom}/>
    :closed(record) => <ClosedJob record={record} zoom={edit @zoom}/>
  }
}

view OpenJob(briefing: Briefing, edit zoom: Zoom) {
  live marks =
    drawing.backdrop(briefing.further_off) + briefing.hazards.map(hazard => Mark(hazard.note))

  <Heading job={briefing.job}><JobButtons briefing={briefing}/></Heading>
  <Verdict briefing={briefing}/>
  <OtherWalls briefing={briefing}/>
  <div class="workbench">
    <Board job={briefing.job} marks={@marks} zoom={edit @zoom}/>
    <div class="stack">
      if briefing.job.wall.size.thickness is some(thickness) {
        <Section briefing={briefing} thickness={thickness}/>
      }
      <HazardList briefing={briefing}/>
      <HandoverList listed={briefing.handovers}/>
    </div>
  </div>
}

view ClosedJob(record: Record, edit zoom: Zoom) {
  live marks = drawing.backdrop(record.further_off) + record.nearby.map(note => Mark(note))

  <Heading job={record.job}><StatusBadge status={record.job.status}/></Heading>
  <div class="workbench">
    <Board job={record.job} marks={@marks} zoom={edit @zoom}/>
    <div class="stack">
      <RecordLists record={record}/>
      <HandoverList listed={record.handovers}/>
    </div>
  </div>
}

// The children go beside the title.
view Heading(job: Job, children: view()) {
  <title>{job.plan.title}</title>
  <header>
    <hgroup>
      <h1>{job.plan.title}</h1>
      <p>
        "{job.worker} · "
        <a href="/walls/{job.wall_id}?side={job.plan.area.face.name}">{job.wall.name}</a>
        if job.plan.day is some(day) { " · {locale.date(day)}" }
      </p>
    </hgroup>
    children()
  </header>
}

view Board(job: Job, marks: List<Mark>, edit zoom: Zoom) {
  live area = job.plan.area

  <div class="board">
    <Viewpoint wall={job.wall} face={@area.face}/>
    <Zoomable label="Drawing" zoom={edit @zoom}>
      <Drawing wall={job.wall} face={@area.face} marks={marks} targets={[job_parts.target(job)]}/>
    </Zoomable>
    <Legend has_targets={true}/>
    <p class="caption">
      "Drilling " <strong><Position rect={@area.seen_from(@area.face, job.wall.size)}/></strong>
      if job.plan.hole is some(hole) { ", to a depth of " <strong>{words.mm(hole)}</strong> }
    </p>
  </div>
}

view JobButtons(briefing: Briefing) {
  live job = briefing.job
  live decision = calls.deciding_on(@job.plan)

  action finish() {
    skip if running

    if await dialog.confirm(
      "Is the drilling finished?",
      detail: "You won't be warned of new notes.",
      accept: "It's finished",
      decline: "Not yet",
    ) {
      await Server.jobs.finish(@job.id, @decision.seen)
    }
  }

  action cancel() {
    skip if running

    // The page follows changes while the question is open, so these are taken before it.
    // allow(unchecked-edit): the question itself says whose job it is.
    (turn, plan) = (Seen.of(briefing.assignment.turn), @decision.seen)
    if await dialog.confirm(
      "Cancel this job?",
      detail: "It's {@job.worker}'s job.",
      accept: "Cancel it",
      decline: "Keep it",
      is_destructive: true,
    ) {
      await Server.jobs.cancel(@job.id, turn, plan)
    }
  }

  <div class="row job-buttons">
    if briefing.may_cancel {
      <button class="ghost" on.click={cancel()}>"Cancel job"</button>
    }
    if briefing.may_hand_over { <HandOverButton briefing={briefing}/> }
    if briefing.may_work {
      <a class="button" href="/jobs/{@job.id}/edit">"Change"</a>
      <button
        class.primary={@job.status is :briefed}
        disabled={@job.status is not :briefed}
        on.click={finish()}
      >
        "Mark done"
      </button>
    }
  </div>
}
