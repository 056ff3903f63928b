// How a job is handed over, and how its handovers are listed.
import locale
import ../../src/handovers { Handover }

pub view HandoverList(listed: List<Handover>) {
  if not listed.is_empty() {
    <h2>"Handovers"</h2>
    <ol class="list handovers">
      for i, handover in listed.reversed() key i {
        <li>
          <div>
            <p>"From {handover.from} to {handover.to}"</p>
            <small>"By {handover.person}, {locale.date_time(handover.at)}"</small>
          </div>
        </li>
      }
    </ol>
  }
}
