// How a job appears on several screens.
import locale
import ../../src/jobs { Job, Status }
import ./contact
import ./drawing { Target }

pub table status_label(status: Status) -> Str {
  :not_briefed    => "Not briefed"
  :needs_go_ahead => "Needs a go-ahead"
  :briefed        => "Briefed"
  :done           => "Done"
  :canceled       => "Canceled"
}

pub fn target(job: Job) -> Target { Target { area: job.plan.area, margin: job.plan.margin } }

pub view StatusBadge(status: Status) {
  if status is :briefed and not contact.is_in_touch {
    <span class="badge warning">"Can't check"</span>
  } else {
    <span
      class="badge"
      class.danger={status is :not_briefed | :needs_go_ahead}
      class.success={status is :briefed}
    >
      {status_label(status)}
    </span>
  }
}

// Those that aren't briefed come first.
pub view JobList(listed: List<Job>) {
  <ul class="list jobs">
    for job in listed.sorted_by(it => Int(it.status)) {
      <li>
        <div>
          <a href="/jobs/{job.id}">{job.plan.title}</a>
          <small>
            if not job.is_mine { "{job.worker} · " }
            "{job.wall.name}, {job.wall.room(job.plan.area.face)} side"
            if job.plan.day is some(day) { " · {locale.date(day)}" }
          </small>
        </div>
        <StatusBadge status={job.status}/>
      </li>
    }
  </ul>
}
