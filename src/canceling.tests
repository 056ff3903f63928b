// Canceling a job that changes while the question is open.
import test_tabs { BrowserTab, css }
import time
import server/scenarios { becomes_true, wait }
import ./account { joined }
import ./farmhouse { Site, change_job, job_by_deep_pipe, log_lines, owner, reaching_shelf }
import ./main { play }
import ./notes

with scenarios, test_tabs

fn expect_stopped(site: Site, tab: BrowserTab) {
  earlier = log_lines()
  tab.click("Cancel it")
  expect site.status() is not :canceled and log_lines() == earlier
  expect tab.has_text(css("body"), "has changed since")

  // Now that she has been told, she can go on.
  tab.click("Cancel job")
  tab.click("Cancel it")
  expect site.status() is :canceled
}

test "a handover stops an owner's cancel, shown yet or not, even if the job has come back" {
  set_time_limit(120s)
  play(() => {
    (site, eli) = (job_by_deep_pipe(reaching_shelf), joined("eli"))
    tab = site.open_as(owner())
    tab.click("Cancel job")
    expect tab.is_visible("It's carl's job.")
    site.hand_over(site.carl, to: "eli")
    if each(false, true) { site.hand_over(eli, to: "carl") }
    wait(each(0s, 5s))
    expect_stopped(site, tab)
  })
}

test "a plan that's changed and changed back stops a cancel only if the page showed it" {
  set_time_limit(120s)
  play(() => {
    (site, is_shown) = (job_by_deep_pipe(reaching_shelf), each(true, false))
    tab = site.open_as(owner())
    tab.click("Cancel job")
    for title in ["Rail", "Shelf"] {
      site.change_job(plan => { plan.title = title })
      if is_shown {
        expect becomes_true(15s, () => tab.texts(css("h1")) == [title])
      }
    }

    if is_shown { return expect_stopped(site, tab) }
    tab.click("Cancel it")
    expect site.status() is :canceled
  })
}

test "a new plan that came before the question stops one press, whether to cancel or to finish" {
  set_time_limit(120s)
  play(() => {
    site = job_by_deep_pipe(reaching_shelf)
    farmhouse.brief(site.carl, site.job_id)
    tab = site.open_as(site.carl)
    site.change_job(plan => { plan.title = "Rail" })
    expect becomes_true(15s, () => tab.is_visible("Rail"))
    for label in each(["Cancel job", "Cancel it"], ["Mark done", "It's finished"]) {
      tab.click(label)
    }

    expect site.status() is :briefed and tab.has_text(css("body"), "has changed since")
    tab.click("Cancel job")
    tab.click("Cancel it")
    expect site.status() is :canceled
  })
}

test "of a cancel and a handover at the same time, just the first is saved" {
  set_time_limit(120s)
  play(() => {
    (site, _, olga) = (job_by_deep_pipe(reaching_shelf), joined("eli"), owner())
    to_eli = site.handing_over(to: "eli")
    cancellation = farmhouse.canceling(olga, site.job_id)
    replies = farmhouse.race(2, i => match i {
      0 => olga.post_call(cancellation)
      else => site.carl.post_call(to_eli)
    })

    if replies[0].status() == 200 {
      expect site.status() is :canceled and site.worker() == "carl"
      expect replies[1].contains("has been canceled")
    } else {
      expect site.status() is :not_briefed and site.worker() == "eli"
      expect replies[0].contains("It was handed over")
    }
  })
}

type Change = hand_over | retitle | move | reschedule | acknowledge | record_note
type Changes = List<Change> where it.size <= 4

// No plan comes twice, since `count` is different each time.
fn make(change: Change, site: Site, eli: scenarios.TestClient, count: Int) {
  (worker, other) = if site.worker() == "carl" {
    (copy site.carl, "eli")
  } else {
    (copy eli, "carl")
  }

  match change {
    :hand_over => site.hand_over(worker, to: other)
    :retitle => change_job(worker, site.job_id, plan => { plan.title = "Shelf {count}" })
    :move => change_job(worker, site.job_id, plan => { plan.area.across = 2701 + count })
    :reschedule =>
      change_job(worker, site.job_id, plan => { plan.day = time.Date.parse("2027-03-1{count}") })
    :acknowledge => farmhouse.acknowledge_all(worker, site.job_id)
    :record_note => _ = site.pia.send(Server.notes.add(site.wall_id, farmhouse.cold_feed))
  }
}

test "a job is canceled just if its worker and plan haven't changed since the question was opened" (
  is_handed_over_first: Bool,
  meanwhile: Changes,
  is_shown: Bool,
) {
  set_time_limit(120s)
  play(() => {
    (site, eli) = (job_by_deep_pipe(reaching_shelf), joined("eli"))
    tab = site.open_as(owner())
    if is_handed_over_first { site.hand_over(site.carl, to: "eli") }
    wait(5s)
    tab.click("Cancel job")
    for i, change in meanwhile { make(change, site, eli, i) }
    if is_shown { wait(5s) }

    if meanwhile.all(change => change is :acknowledge | :record_note) {
      tab.click("Cancel it")
      expect site.status() is :canceled
    } else {
      expect_stopped(site, tab)
    }
  })
}
