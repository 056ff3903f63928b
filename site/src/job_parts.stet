// How a job appears on several screens.
import ../../src/jobs { Job, Status }
import ./drawing { Target }

pub table status_label(status: Status) -> Str {
  :not_briefed => "Not briefed"
  :briefed     => "Briefed"
  :done        => "Done"
  :canceled    => "Canceled"
}

pub fn target(job: Job) -> Target { Target { area: job.plan.area, margin: job.plan.margin } }

pub view StatusBadge(status: Status) {
  <span class="badge" class.danger={status is :not_briefed} class.success={status is :briefed}>
    {status_label(status)}
  </span>
}
