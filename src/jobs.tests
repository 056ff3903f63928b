import server/scenarios { wait }
import ./account { joined }
import ./farmhouse { add_wall, box, cancel, change_job, cold_feed, finish, owner, shelf, status_of }
import ./main { play }
import ./notes

with scenarios

test "a job stops being briefed when anyone adds a nearby note, and then can't be marked done" {
  play(() => {
    (wall_id, carl) = (add_wall(), joined("carl"))
    id = carl.send(Server.jobs.post(wall_id, shelf))
    for author in [joined("pia"), copy carl, owner()] {
      expect status_of(carl, id) is :briefed
      note_id = author.send(Server.notes.add(wall_id, cold_feed))
      expect status_of(carl, id) is :not_briefed
      expect finish(carl, id) fails e and e.message.contains("you haven't acknowledged")
      farmhouse.retire(author, note_id)
    }
  })
}

test "a job that's done stays as it is" {
  play(() => {
    (wall_id, carl) = (add_wall(), joined("carl"))
    id = carl.send(Server.jobs.post(wall_id, shelf))
    finish(carl, id)
    _ = carl.send(Server.notes.add(wall_id, cold_feed))
    expect cancel(owner(), id) fails e and e.message == "That job has already been marked done."
    expect change_job(carl, id, plan => { plan.margin = 0 }) fails _
    expect status_of(carl, id) is :done
  })
}

test "only its worker changes or finishes a job, and an owner may also cancel it" {
  play(() => {
    (carl, pia) = (joined("carl"), joined("pia"))
    id = carl.send(Server.jobs.post(add_wall(), shelf))
    for other in [copy pia, owner()] {
      expect change_job(other, id, plan => { plan.margin = 0 }) fails e and e.kind is :forbidden
      expect finish(other, id) fails e and e.kind is :forbidden
    }

    expect cancel(pia, id) fails e and e.kind is :forbidden
    cancel(owner(), id)
    expect finish(carl, id) fails e and e.message == "That job has been canceled."
  })
}

test "a job can't be put or moved off its wall" {
  play(() => {
    (wall_id, carl) = (add_wall(), joined("carl"))
    too_high = JobPlan { ..shelf, area: box(:back, 0, 2301, 800, 100) }
    expect carl.send(Server.jobs.post(wall_id, too_high)) fails e and e.message.contains("runs off")
    id = carl.send(Server.jobs.post(wall_id, shelf))
    expect change_job(carl, id, plan => { plan = too_high }) fails e
      and e.message.contains("runs off")
  })
}

test "a day that has passed can't be chosen, but a late job can be changed and is still warned" {
  play(() => {
    (wall_id, carl) = (add_wall(), joined("carl"))
    past = JobPlan { ..shelf, day: time.Date.parse("2027-02-27") }
    today = JobPlan { ..shelf, day: time.Date.parse("2027-03-01") }
    expect carl.send(Server.jobs.post(wall_id, past)) fails e
      and e.message == "That day has already passed."
    id = carl.send(Server.jobs.post(wall_id, today))
    expect change_job(carl, id, plan => { plan = past }) fails _

    wait(48h)
    change_job(carl, id, plan => { plan.title = "Late shelf" })
    _ = carl.send(Server.notes.add(wall_id, cold_feed))
    expect status_of(carl, id) is :not_briefed
  })
}

// The scene starts on March 1st, just after 09:00 UTC.
test "a day can be chosen until it has ended in the last time zone, at noon UTC" {
  play(() => {
    (wall_id, olga) = (add_wall(), owner())
    yesterday = JobPlan { ..shelf, day: time.Date.parse("2027-02-28") }
    wait(2h + 58m)
    id = olga.send(Server.jobs.post(wall_id, shelf))
    change_job(olga, id, plan => { plan = yesterday })
    expect olga.send(Server.jobs.list()).map(job => job.plan) == [yesterday]
    wait(2m)
    expect olga.send(Server.jobs.post(wall_id, yesterday)) fails e
      and e.message == "That day has already passed."
  })
}
