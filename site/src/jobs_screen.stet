// Every job in the house.
import fields
import locale
import time
import extra/data_table { DataTable }
import ../../src/jobs { Job, Status }
import ./job_parts { StatusBadge }
import ./layout { Shell }

data JobRow {
  id: Text,
  title: Text,
  worker: Text,
  wall: Text,
  room: Text,
  day: time.Date?,
  status: Status,
}

JobRow is fields.Fields

fn JobRow.new(job: Job) -> JobRow {
  JobRow {
    id: job.id,
    title: job.plan.title,
    worker: job.worker,
    wall: job.wall.name,
    room: job.wall.room(job.plan.area.face),
    day: job.plan.day,
    status: job.status,
  }
}

view JobsScreen() at "/jobs" in Shell {
  live all_jobs = await Server.jobs.list()
  live statuses = Status.all.map(it => data_table.FilterOption {
    value: it.name,
    label: job_parts.status_label(it),
  })

  live columns = [
    data_table.column("title", "Job"),
    data_table.column("status", "Status", filter: true, options: @statuses),
    data_table.column("worker", "Worker", filter: true),
    data_table.column("wall", "Wall"),
    data_table.column("room", "Side"),
    data_table.column("day", "Day"),
  ]
  live table = data_table.table(@all_jobs.map(job => JobRow(job)), row => row.id, @columns)

  <title>"Jobs"</title>
  <hgroup><h1>"Jobs"</h1><p>"Who is drilling where, and whether they've been briefed."</p></hgroup>
  if @all_jobs.is_empty() {
    <p class="empty">"No jobs yet. Open a wall, and choose “Plan to drill”."</p>
  } else {
    <DataTable table={@table} label="Jobs">
      view cell(row, field) {
        match field {
          "title" => <a class="row-link" href="/jobs/{row.id}">{row.title}</a>
          "status" => <StatusBadge status={row.status}/>
          "day" => if row.day is some(day) { {locale.date(day)} }
          else => "{@table.cell_text(row, field)}"
        }
      }
    </DataTable>
  }
}
