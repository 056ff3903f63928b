// How a job is handed over, and how its handovers are listed.
import calls
import locale
import widgets/dialog
import ../../src/briefing { Briefing }
import ../../src/handovers { Handover }

pub view HandOverButton(briefing: Briefing) {
  var is_choosing = false
  live job = briefing.job
  live decision = calls.deciding_on(briefing.assignment)

  <button class="ghost" on.click={@is_choosing = true}>"Hand over"</button>
  if @is_choosing {
    <dialog.Dialog aria-label="Hand this job over" on.close={@is_choosing = false}>
      <form
        on.submit={
          await Server.handovers.hand_over(@job.id, @decision.seen, form)
          @is_choosing = false
        }
      >
        <h2>"Hand over {@job.worker}'s job"</h2>
        <p>
          "Its measurements stay as they are. The new worker has to acknowledge its notes, and its go-aheads lapse."
        </p>
        <label>
          "New worker"
          <select name="worker_id" required>
            <option value="">
              if briefing.successors.is_empty() {
                "Nobody else can sign in"
              } else {
                "Choose someone"
              }
            </option>
            for person in briefing.successors { <option value={person.id}>{person.name}</option> }
          </select>
        </label>
        <footer>
          <button type="button" on.click={@is_choosing = false}>"Not now"</button>
          <button class="primary" disabled={briefing.successors.is_empty()}>"Hand it over"</button>
        </footer>
      </form>
    </dialog.Dialog>
  }
}

pub view HandoverList(listed: List<Handover>) {
  if not listed.is_empty() {
    <h2>"Handovers"</h2>
    <ol class="list handovers">
      for i, handover in listed.reversed() key i {
        <li>
          <div>
            <p>"From {handover.from} to {handover.to}"</p>
            <small>"By {handover.person}, {locale.date_time(handover.at)}"</small>
          </div>
        </li>
      }
    </ol>
  }
}
