// Posting a job, and changing one.
import drafts
import editing { Draft }
import router
import ../../share/details { JobPlan, WallDetails }
import ../../share/geometry { Face }
import ../../src/job_page
import ../../src/jobs
import ../../src/notes { Note }
import ../../src/walls
import ./drawing { Drawing, Legend, Mark, Target, Viewpoint }
import ./layout { Field, LengthField, Shell }
import ./measuring { PlaceFields, Sketchpad }
import ./unsaved { CancelButton }

view NewJobScreen(id: Text, side: Face = :front) at "/walls/{id}/jobs/new" in Shell {
  live wall = await Server.walls.one(id)
  live all_notes = await Server.notes.on_wall(id)
  var draft = Draft<JobPlan>.blank().preset((edit new) => {
    new.area.face.set(side)
    new.area.corner.set(:bottom_left)
  })

  <title>"Plan to drill"</title>
  <hgroup><h1>"Plan to drill"</h1><p>{@wall.details.name}</p></hgroup>
  <form
    class="workbench"
    edits={edit @draft}
    key={id}
    on.submit={
      job_id = await Server.jobs.post(id, form)
      router.push("/jobs/{job_id}")
    }
  >
    <drafts.Autosave name="new"/>
    <JobFields wall={@wall.details} known={drawing.in_force(@all_notes)} plan={edit @draft}>
      <button class="primary">"Post the job"</button>
      <CancelButton to="/walls/{id}?side={side.name}"/>
    </JobFields>
  </form>
}

view EditJobScreen(id: Text) at "/jobs/{id}/edit" in Shell {
  live page = await Server.job_page.one(id)
  live job = match @page {
    :open(briefing) => briefing.job
    :closed(record) => record.job
  }

  live known = match @page {
    :open(briefing) => briefing.further_off + briefing.hazards.map(hazard => hazard.note)
    :closed(record) => record.further_off + record.nearby
  }

  var draft = Draft.of(@job.plan)
  var draft_name = unsaved.draft_name(:job(@job.plan))

  <title>"Change a job"</title>
  <hgroup>
    <h1>"Change a job"</h1>
    <p>
      "If you change the area, the hole or the margin, you'll have to acknowledge its notes again, and its go-aheads lapse. If you change, set or clear its day, its go-aheads lapse too."
    </p>
  </hgroup>
  <form
    class="workbench"
    edits={edit @draft}
    key={id}
    on.submit={
      await Server.jobs.change(id, form)
      router.push("/jobs/{id}")
    }
  >
    <drafts.Autosave name={@draft_name}/>
    <JobFields wall={@job.wall} known={@known} plan={edit @draft}>
      <button class="primary">"Save"</button>
      <CancelButton to="/jobs/{id}"/>
    </JobFields>
  </form>
}

// The children are the form's buttons.
view JobFields(wall: WallDetails, known: List<Note>, edit plan: Draft<JobPlan>, children: view()) {
  live face = measuring.chosen_face(@plan.area)
  live targets = typed_targets(@plan)
  live marks = known.map(note => Mark(note, is_faded: not is_reached(note, @targets, wall)))
  live reached = @marks.count(mark => not mark.is_faded)

  <div class="board">
    <Viewpoint wall={wall} face={@face}/>
    <Drawing wall={wall} face={@face} marks={@marks} targets={@targets}>
      <Sketchpad size={wall.size} place={edit @plan.area}/>
    </Drawing>
    <Legend has_targets={true}/>
    if not @targets.is_empty() {
      <p class="caption" class.danger={@reached > 0}>
        "{@reached.with_noun("note", "notes")} within the margin"
      </p>
    }
  </div>
  <div class="stack">
    <Field label="What's the job?" value={edit @plan.title} placeholder="Hang a shelf" required/>
    <PlaceFields wall={wall} place={edit @plan.area}/>
    <div class="pair">
      <LengthField label="Deepest hole" is_optional={true} value={edit @plan.hole}/>
      <LengthField label="Safety margin" value={edit @plan.margin}/>
      <Field label="Day (optional)" type="date" value={edit @plan.day}/>
    </div>
    <div class="row">children()</div>
  </div>
}

// This is empty until the area and the margin have both been typed.
fn typed_targets(plan: Draft<JobPlan>) -> List<Target> {
  area = plan.area.value() else return []
  margin = plan.margin.value() else return []
  [Target { area, margin }]
}

fn is_reached(note: Note, targets: [Target], wall: WallDetails) -> Bool {
  targets.any(it => geometry.is_within_margin(note.details.place, it.area, it.margin, wall.size))
}
