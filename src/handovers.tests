import time
import server/scenarios { wait }
import ../share/details { JobPlan }
import ./account { joined }
import ./farmhouse {
  acknowledge_all, cancel, change_job, finish, job_by_deep_pipe, log_lines, owner, race,
  reaching_shelf, shallow_shelf,
}
import ./go_aheads
import ./jobs
import ./main { play }
import ./people { set_disabled_by_name }
import ./hazards

with scenarios

test "a job that's handed over is the new worker's to change, until he hands it back" {
  play(() => {
    (site, eli) = (job_by_deep_pipe(shallow_shelf), joined("eli"))
    earlier = log_lines()
    site.hand_over(site.carl, to: "eli")
    expect log_lines() == ["carl handed “Shelf” over from carl to eli"] + earlier
    expect site.carl.send(Server.jobs.mine()).is_empty()
    expect eli.send(Server.jobs.mine()).map(job => (copy job.id, copy job.plan))
      == [(site.job_id, shallow_shelf)]

    acknowledging =
      Server.hazards.acknowledge(site.job_id, Seen.of(site.hazards()[0].occasion.stamp))
    expect site.change_job(plan => { plan.area.across = 500 }) fails e and e.kind is :forbidden
    expect site.carl.send(acknowledging) fails e and e.kind is :forbidden
    expect cancel(site.carl, site.job_id) fails e and e.kind is :forbidden
    expect finish(site.carl, site.job_id) fails e and e.kind is :forbidden
    for name in ["pia", "carl"] {
      expect site.hand_over(site.carl, to: name) fails e and e.kind is :forbidden
    }

    change_job(eli, site.job_id, plan => { plan.area.across = 500 })
    site.hand_over(eli, to: "carl")
    expect change_job(eli, site.job_id, plan => { plan = shallow_shelf }) fails e
      and e.kind is :forbidden
    expect site.change_job(plan => { plan = shallow_shelf }) succeeds
  })
}

test "a job keeps a day that has gone by when it's handed over" {
  play(() => {
    late = JobPlan { ..shallow_shelf, day: time.Date.parse("2027-03-01") }
    site = job_by_deep_pipe(late)
    wait(72h)
    site.hand_over(owner(), to: "pia")
    expect site.pia.send(Server.jobs.mine()).map(job => job.plan) == [late]
  })
}

test "a job isn't handed to its worker or to someone who can't sign in, or once it's closed" {
  play(() => {
    (site, _) = (job_by_deep_pipe(shallow_shelf), joined("eli"))
    set_disabled_by_name("eli", true)
    owner().send(Server.people.invite("tom", "tom@example.com", :tradesperson))
    earlier = log_lines()
    for person in [copy site.carl, owner()] {
      for name in ["eli", "tom", "carl"] {
        expect site.hand_over(person, to: name) fails e and e.kind is :invalid
      }

      to_nobody = farmhouse.handing_over(person, site.job_id, "nobody")
      expect person.send(to_nobody) fails e and e.kind is :invalid
    }

    expect site.hand_over(site.pia, to: "pia") fails e and e.kind is :forbidden
    expect log_lines() == earlier and site.worker() == "carl"

    acknowledge_all(site.carl, site.job_id)
    if each(false, true) { cancel(site.carl, site.job_id) } else { finish(site.carl, site.job_id) }
    for person in [copy site.carl, owner()] {
      expect site.hand_over(person, to: "pia") fails e and e.kind is :forbidden
    }
  })
}

type Meanwhile = handed_on | handed_on_and_back | renamed

test "a handover saves nothing if the worker or the plan has changed since it was shown" {
  play(() => {
    (site, eli) = (job_by_deep_pipe(shallow_shelf), joined("eli"))
    stale = site.handing_over(to: "pia")
    meanwhile = each(Meanwhile.all)
    if meanwhile is :renamed {
      site.change_job(plan => { plan.title = "Rail" })
    } else {
      site.hand_over(site.carl, to: "eli")
      if meanwhile is :handed_on_and_back { site.hand_over(eli, to: "carl") }
    }

    earlier = log_lines()
    expect owner().send(stale) fails e and e.message.contains("has changed since")
    expect log_lines() == earlier
    expect site.worker() == (if meanwhile is :handed_on { "eli" } else { "carl" })
  })
}

test "a handover ends the briefing and the go-aheads, and handing it back revives neither" {
  play(() => {
    (site, eli) = (job_by_deep_pipe(reaching_shelf), joined("eli"))
    for (worker, name, next) in [
      (copy site.carl, "eli", copy eli),
      (copy eli, "carl", copy site.carl),
    ] {
      acknowledge_all(worker, site.job_id)
      expect site.status() is :needs_go_ahead
      site.give(site.pia)
      expect site.status() is :briefed
      site.hand_over(worker, to: name)
      expect site.status() is :not_briefed
      expect site.hazards()[0].standing is :unread and site.hazards()[0].permission is :waiting
      expect finish(next, site.job_id) fails e and e.message.contains("you haven't acknowledged")
    }
  })
}

test "a note's author who is handed the job can't drill on her own go-ahead" {
  play(() => {
    site = job_by_deep_pipe(reaching_shelf)
    site.give(site.pia)
    site.hand_over(site.carl, to: "pia")
    acknowledge_all(site.pia, site.job_id)
    expect site.status() is :needs_go_ahead
    expect site.give(site.pia) fails e and e.kind is :forbidden

    // She may once it's someone else's again, but not for the job as it was.
    stale = Seen.of(site.hazards()[0].occasion)
    site.hand_over(site.pia, to: "carl")
    expect site.pia.send(Server.go_aheads.give(site.job_id, stale, "Fine")) fails e
      and e.message.contains("has changed since")
    expect site.give(site.pia) succeeds
  })
}

test "of two handovers and a finish at the same time, just one is saved" {
  set_time_limit(120s)
  play(() => {
    (site, _, olga) = (job_by_deep_pipe(shallow_shelf), joined("eli"), owner())
    acknowledge_all(site.carl, site.job_id)
    to_eli = site.handing_over(to: "eli")
    to_pia = site.handing_over(to: "pia")
    earlier = log_lines()
    marking_done = farmhouse.finishing(site.carl, site.job_id)
    replies = race(3, i => match i {
      0 => site.carl.post_call(to_eli)
      1 => olga.post_call(to_pia)
      else => site.carl.post_call(marking_done)
    })

    winner = replies.find_where(reply => reply.status() == 200) else panic("one is saved")
    expect replies.count(reply => 400 <= reply.status() < 500) == 2
    expect site.worker() == ["eli", "pia", "carl"][winner] and log_lines().size == earlier.size + 1
    expect site.status() == (if winner == 2 { :done } else { :not_briefed })
  })
}
