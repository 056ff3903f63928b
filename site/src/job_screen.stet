// A job's briefing, with the wall drawn from its worker's side.
import calls { Seen }
import locale
import extra/zoomable { Zoomable }
import widgets/dialog
import ../../src/hazards { Briefing }
import ../../src/jobs
import ./drawing { Drawing, Legend, Mark, Viewpoint }
import ./handover_parts { HandOverButton, HandoverList }
import ./hazard_list { HazardList, OtherWalls, Verdict }
import ./job_parts { StatusBadge }
import ./job_record { Record }
import ./layout { Shell }
import ./ranges { Position }
import ./section { Section }
import ./words

view JobScreen(id: Text) at "/jobs/{id}" in Shell {
  live briefing = await Server.hazards.for_job(id)
  live job = @briefing.job
  live area = @job.plan.area
  live is_open = @job.status is :not_briefed | :needs_go_ahead | :briefed
  live marks =
    drawing.backdrop(@briefing.further_off) + @briefing.hazards.map(hazard => Mark(hazard.note))

  <title>{@job.plan.title}</title>
  <header>
    <hgroup>
      <h1>{@job.plan.title}</h1>
      <p>
        "{@job.worker} · "
        <a href="/walls/{@job.wall_id}?side={@area.face.name}">{@job.wall.name}</a>
        if @job.plan.day is some(day) { " · {locale.date(day)}" }
      </p>
    </hgroup>
    if @is_open { <JobButtons briefing={@briefing}/> } else { <StatusBadge status={@job.status}/> }
  </header>
  if @is_open {
    <Verdict briefing={@briefing}/>
    <OtherWalls briefing={@briefing}/>
  }
  <div class="workbench">
    <div class="board">
      <Viewpoint wall={@job.wall} face={@area.face}/>
      <Zoomable label="Drawing">
        <Drawing
          wall={@job.wall}
          face={@area.face}
          marks={@marks}
          targets={[job_parts.target(@job)]}
        />
      </Zoomable>
      <Legend has_targets={true}/>
      <p class="caption">
        "Drilling " <strong><Position rect={@area.seen_from(@area.face, @job.wall.size)}/></strong>
        if @job.plan.hole is some(hole) { ", to a depth of " <strong>{words.mm(hole)}</strong> }
      </p>
    </div>
    <div class="stack">
      if @is_open and @job.wall.size.thickness is some(thickness) {
        <Section briefing={@briefing} thickness={thickness}/>
      }
      if @is_open { <HazardList briefing={@briefing}/> } else { <Record briefing={@briefing}/> }
      <HandoverList listed={@briefing.handovers}/>
    </div>
  </div>
}

view JobButtons(briefing: Briefing) {
  live job = briefing.job
  live decision = calls.deciding_on(@job.plan)

  action finish() {
    skip if running

    if await dialog.confirm(
      "Is the drilling finished?",
      detail: "You won't be warned of new notes.",
      accept: "It's finished",
      decline: "Not yet",
    ) {
      await Server.jobs.finish(@job.id, @decision.seen)
    }
  }

  action cancel() {
    skip if running

    // The page follows changes while the question is open, so these are taken before it.
    // allow(unchecked-edit): the question itself says whose job it is.
    (turn, plan) = (Seen.of(briefing.assignment.turn), @decision.seen)
    if await dialog.confirm(
      "Cancel this job?",
      detail: "It's {@job.worker}'s job.",
      accept: "Cancel it",
      decline: "Keep it",
      is_destructive: true,
    ) {
      await Server.jobs.cancel(@job.id, turn, plan)
    }
  }

  <div class="row job-buttons">
    if briefing.may_cancel {
      <button class="ghost" on.click={cancel()}>"Cancel job"</button>
    }
    if briefing.may_hand_over { <HandOverButton briefing={briefing}/> }
    if briefing.may_work {
      <a class="button" href="/jobs/{@job.id}/edit">"Change"</a>
      <button
        class.primary={@job.status is :briefed}
        disabled={@job.status is not :briefed}
        on.click={finish()}
      >
        "Mark done"
      </button>
    }
  </div>
}
