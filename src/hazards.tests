import calls { Edit }
import server/scenarios { kill, start }
import ../share/details { JobPlan, NoteDetails }
import ./farmhouse {
  acknowledge_all, box, brief, briefing_of, cancel, cold_feed, finish, log_lines, owner, race,
  shelf, shelf_behind_pipe, status_of,
}
import ./jobs
import ./main { play }

with scenarios

test "acknowledging every hazard briefs a job, through a restart, and only that job" {
  play(() => {
    site = shelf_behind_pipe()
    second_job = site.carl.send(Server.jobs.post(site.wall_id, shelf))
    brief(site.carl, site.job_id)
    kill()
    start([])
    expect site.status() is :briefed and status_of(site.carl, second_job) is :not_briefed
    finish(site.carl, site.job_id)
  })
}

test "nobody acknowledges a note for someone else, not even an owner" {
  play(() => {
    site = shelf_behind_pipe()
    for other in [copy site.pia, owner()] {
      expect not briefing_of(other, site.job_id).may_work
      expect acknowledge_all(other, site.job_id) fails e
        and e.message == "Only the job's own worker can do that."
    }
  })
}

test "a changed note has to be read again, but one that's saved as it was doesn't" {
  play(() => {
    site = shelf_behind_pipe()
    old_stamp = site.hazards()[0].occasion.stamp
    brief(site.carl, site.job_id)
    site.change_note(note => { note = cold_feed })
    expect site.status() is :briefed

    site.change_note(note => { note.remarks = "It's gas!" })
    expect site.carl.send(Server.hazards.acknowledge(site.job_id, Seen.of(old_stamp))) fails e
      and e.code == "changed_elsewhere"
    expect site.status() is :not_briefed and site.hazards()[0].standing is :lapsed
  })
}

test "a retired note can't be acknowledged, and has to be read again if it's brought back" {
  play(() => {
    site = shelf_behind_pipe()
    acknowledging =
      Server.hazards.acknowledge(site.job_id, Seen.of(site.hazards()[0].occasion.stamp))
    site.carl.send(acknowledging)
    farmhouse.retire(site.pia, site.note_id)
    expect site.carl.send(acknowledging) fails e
      and e.message.contains("isn't in this job's briefing")
    farmhouse.restore(site.pia, site.note_id)
    expect site.status() is :not_briefed
  })
}

test "moving a job or changing its margin ends its briefing, but renaming it doesn't" {
  play(() => {
    site = shelf_behind_pipe()
    brief(site.carl, site.job_id)
    (changed, expected) = each(
      (JobPlan { ..shelf, title: "Spice rack" }, jobs.Status.briefed),
      (JobPlan { ..shelf, margin: 100 }, jobs.Status.not_briefed),
      (JobPlan { ..shelf, area: box(:back, 2210, 1200, 800, 100) }, jobs.Status.not_briefed),
    )

    site.change_job(plan => { plan = changed })
    expect site.status() == expected
  })
}

test "a note that's changed or added while the worker acknowledges is never taken as read" {
  set_time_limit(120s)
  play(() => {
    site = shelf_behind_pipe()
    acknowledging =
      Server.hazards.acknowledge(site.job_id, Seen.of(site.hazards()[0].occasion.stamp))
    gas = NoteDetails { ..cold_feed, title: "Gas" }
    replies = race(3, i => match i {
      0 => site.carl.post_call(acknowledging)
      1 => site.pia.post_call(Server.notes.change(site.note_id, Edit.of(cold_feed, gas)))
      else => site.pia.post_call(Server.notes.add(site.wall_id, gas))
    })

    expect replies[1].status() == 200 and replies[2].status() == 200
    sent = briefing_of(site.carl, site.job_id)
    expect sent.job.status is :not_briefed
    cancel(site.carl, site.job_id)
    record = farmhouse.record_of(site.carl, site.job_id).latest
    (standings, titles) = (sent.hazards.map(it => it.standing), record.map(it => it.title))
    if replies[0].status() == 200 {
      expect standings == [:lapsed, :unread] and titles == ["Cold feed"]
    } else {
      expect replies[0].contains("changed_elsewhere")
      expect standings == [:unread, :unread] and titles.is_empty()
    }
  })
}

test "two acknowledgements at once are both kept" {
  set_time_limit(120s)
  play(() => {
    site = shelf_behind_pipe()
    _ = site.pia.send(Server.notes.add(site.wall_id, cold_feed))
    farmhouse.give_all(site.pia, site.job_id)
    presses =
      site.hazards().map(it => Server.hazards.acknowledge(site.job_id, Seen.of(it.occasion.stamp)))
    expect race(2, i => site.carl.post_call(presses[i])).all(reply => reply.status() == 200)
    expect site.status() is :briefed
  })
}

test "a job that races a new note is marked done only if it gets there first" {
  set_time_limit(120s)
  play(() => {
    site = shelf_behind_pipe()
    brief(site.carl, site.job_id)
    marking_done = farmhouse.finishing(site.carl, site.job_id)
    replies = race(2, i => match i {
      0 => site.carl.post_call(marking_done)
      else => site.pia.post_call(Server.notes.add(site.wall_id, cold_feed))
    })

    lines = log_lines()
    expect lines[0] == "pia recorded “Cold feed”"
    if replies[0].status() == 200 {
      expect site.status() is :done and lines[1] == "carl finished “Jam shelf”"
    } else {
      expect site.status() is :not_briefed and replies[0].contains("you haven't acknowledged")
    }
  })
}

test "a nearby note is saved once and ends the briefing, even if the server or its disk fails" {
  set_time_limit(5m)
  play(() => {
    site = shelf_behind_pipe()
    brief(site.carl, site.job_id)
    same_call = site.pia.with_header("idempotency-key", "second-pipe")
    _ = simulate(() => same_call.post_call(Server.notes.add(site.wall_id, cold_feed)))
    _ = same_call.send(Server.notes.add(site.wall_id, cold_feed))
    expect site.hazards().map(hazard => hazard.standing) == [:acknowledged, :unread]
    expect site.status() is :not_briefed
  })
}
