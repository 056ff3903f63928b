// The part of a briefing that the worker reads and acknowledges.
import calls
import icons { Icon }
import ../../src/briefing { Briefing }
import ../../src/hazards { Hazard }
import ../../src/jobs { Job }
import ./contact
import ./go_ahead_parts { Conditions, GoAheadControls }
import ./note_parts { NoteSummary }
import ./rooms
import ./words

pub view Verdict(briefing: Briefing) {
  live job = briefing.job
  live waiting = briefing.hazards.count(hazard => hazard.standing is not :acknowledged)

  <div
    class="verdict"
    class.stop={@job.status is not :briefed or not contact.is_in_touch}
    role="status"
  >
    if @job.status is :not_briefed {
      who = if @job.is_mine { "You have" } else { "{@job.worker} has" }
      <Icon name={icons.triangle_alert}/>
      <p>
        <strong>"Don't drill yet."</strong>
        " {who} {@waiting.with_noun("note", "notes")} to acknowledge."
      </p>
    } else if @job.status is :needs_go_ahead {
      <Icon name={icons.hand}/>
      <div>
        <p><strong>"Needs a go-ahead."</strong>" Don't drill yet."</p>
        <ul>
          for hazard in briefing.hazards if hazard.permission is :waiting key hazard.note.id {
            <li>"{hazard.note.details.title}, from {go_ahead_parts.possible_givers(hazard)}"</li>
          }
        </ul>
      </div>
    } else if not contact.is_in_touch {
      <Icon name={icons.wifi_off}/>
      <div>
        <p>
          <strong>"Can't check for new notes."</strong>
          " This job was briefed when the page last heard from the server. Reconnect before you drill."
        </p>
        <Conditions hazards={briefing.hazards}/>
      </div>
    } else {
      <Icon name={icons.circle_check}/>
      <div>
        <p>
          <strong>"Briefed."</strong>
          if briefing.hazards.is_empty() {
            " Nothing is recorded within the margin, but the log only knows what people have put in it."
          } else {
            " Every note within the margin is acknowledged."
          }
        </p>
        <Conditions hazards={briefing.hazards}/>
      </div>
    }
  </div>
}

// One of these may be the job's own wall, listed again. Each link opens it from the worker's room.
pub view OtherWalls(briefing: Briefing) {
  live wall = briefing.job.wall
  live room = Text(@wall.room(briefing.job.plan.area.face))

  if not briefing.other_walls.is_empty() {
    <p class="alert warning other-walls">
      <span>
        "Also between {@wall.front_room} and {@wall.back_room}: "
        for i, other in briefing.other_walls {
          face = rooms.face_toward(@room, other) else panic("it's between the same rooms")
          if i > 0 { ", " }
          <a href="/walls/{other.id}?side={face.name}">{other.details.name}</a>
        }
        ". Notes there aren't included in this briefing."
      </span>
    </p>
  }
}

pub view HazardList(briefing: Briefing) {
  live job = briefing.job

  <h2>"Within {words.mm(@job.plan.margin)}"</h2>
  if briefing.hazards.is_empty() {
    <p class="empty">"No notes. Check with a detector all the same."</p>
  }
  <ul class="notes">
    for hazard in briefing.hazards key hazard.note.id {
      <HazardRow hazard={hazard} job={@job} may_acknowledge={briefing.may_work}/>
    }
  </ul>
  if runs_past_edge(@job) {
    <p class="alert warning">
      "The margin runs past this wall's edge. What's in the next wall, the floor or the ceiling isn't listed here."
    </p>
  }
  if not briefing.further_off.is_empty() {
    <details>
      <summary>"{briefing.further_off.size.with_noun("note", "notes")} further off"</summary>
      <ul class="notes">
        for note in briefing.further_off {
          <NoteSummary note={note} wall={@job.wall} face={@job.plan.area.face}/>
        }
      </ul>
    </details>
  }
}

view HazardRow(hazard: Hazard, job: Job, may_acknowledge: Bool) {
  live decision = calls.deciding_on(hazard.occasion.stamp)

  <NoteSummary note={hazard.note} wall={job.wall} face={job.plan.area.face}>
    <p class="reach">{words.reach(hazard.sounding)}</p>
    if hazard.standing is :lapsed {
      <p class="warning">
        "The note, the job or the wall has changed since this was acknowledged."
      </p>
    }
    <div class="row">
      <span class="badge gap" class.danger={hazard.gap == 0}>{words.gap(hazard.gap)}</span>
      if hazard.standing is :acknowledged {
        <span class="status success end">"Acknowledged"</span>
      } else if may_acknowledge {
        <button
          class="primary end"
          aria-label="Acknowledge {hazard.note.details.title}"
          on.click={await Server.hazards.acknowledge(job.id, @decision.seen)}
        >
          "Acknowledge"
        </button>
      } else {
        <span class="status danger end">"Not acknowledged"</span>
      }
    </div>
    <GoAheadControls hazard={hazard} job_id={job.id}/>
  </NoteSummary>
}

fn runs_past_edge(job: Job) -> Bool {
  size = job.wall.size
  reach = job.plan.area.seen_from(:front, size).grown_by(job.plan.margin)
  reach.left < 0 or reach.bottom < 0 or reach.right > size.width or reach.top > size.height
}
