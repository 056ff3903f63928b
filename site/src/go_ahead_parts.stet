// How go-aheads appear, and are given and withdrawn.
import calls
import ../../src/go_aheads { Request }
import ../../src/hazards { Hazard }
import ./layout { Field }

pub fn possible_givers(hazard: Hazard) -> Text {
  if hazard.author_may_decide { "{hazard.note.author} or an owner" } else { "an owner" }
}

// Each links to its job, so that the giver sees the briefing first.
pub view RequestList(requests: List<Request>) {
  <ul class="list requests">
    for request in requests key "{request.job_id} {request.note_id}" {
      <li>
        <div>
          <a href="/jobs/{request.job_id}">"{request.job}, at {request.note}"</a>
          <small>"{request.worker} · {request.wall}"</small>
        </div>
      </li>
    }
  </ul>
}

// A reason such as "Water off first" is a condition, so a briefed job's verdict lists them.
pub view Conditions(hazards: List<Hazard>) {
  <ul>
    for hazard in hazards key hazard.note.id {
      if hazard.permission is :given(given) {
        <li>"Go-ahead at {given.title} from {given.giver}: " <b>"“{given.reason}”"</b></li>
      }
    }
  </ul>
}

// A hazard's go-ahead, if it needs one.
pub view GoAheadControls(hazard: Hazard, job_id: Text) {
  live decision = calls.deciding_on(hazard.occasion)
  live title = hazard.note.details.title

  if hazard.permission is not :not_needed {
    <div class="go-ahead">
      <p class="danger"><strong>"In the drill's path"</strong></p>
      if hazard.permission is :given(given) {
        <p>"Go-ahead from {given.giver}: “{given.reason}”"</p>
        if hazard.may_decide {
          <button
            aria-label="Withdraw the go-ahead for {@title}"
            on.click={await Server.go_aheads.withdraw(job_id, given.position)}
          >
            "Withdraw the go-ahead"
          </button>
        }
      } else {
        <p>"Needs a go-ahead from {possible_givers(hazard)}."</p>
        if hazard.may_decide {
          <form on.submit={await Server.go_aheads.give(job_id, @decision.seen, form)}>
            <Field
              label="Reason"
              aria-label="Reason to drill at {@title}"
              name="reason"
              placeholder={
                if hazard.note.details.kind is :cable {
                  "Power off first"
                } else {
                  "Water off first"
                }
              }
              autocomplete="off"
              required
            />
            <button aria-label="Give a go-ahead for {@title}">"Give a go-ahead"</button>
          </form>
        }
      }
    </div>
  }
}
