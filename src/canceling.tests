// Canceling a job that changes while the question is open.
import test_tabs { BrowserTab, css }
import server/scenarios { wait }
import ./account { joined }
import ./farmhouse { Site, deep_shelf, job_by_deep_pipe, owner }
import ./log
import ./main { play }

with scenarios, test_tabs

const shelf = deep_shelf(100)

fn log_size() -> Int { owner().send(Server.log.page(none)).lines.size }

fn expect_stopped(site: Site, tab: BrowserTab) {
  earlier = log_size()
  tab.click("Cancel it")
  expect site.status() is not :canceled and log_size() == earlier
  expect tab.has_text(css("body"), "has changed since")

  // Now that she has been told, she can go on.
  tab.click("Cancel job")
  tab.click("Cancel it")
  expect site.status() is :canceled
}

test "a handover stops an owner's cancel, shown yet or not, even if the job has come back" {
  set_time_limit(120s)
  play(() => {
    (site, eli) = (job_by_deep_pipe(shelf), joined("eli"))
    tab = site.open_as(owner())
    tab.click("Cancel job")
    site.hand_over(site.carl, to: "eli")
    if each(false, true) { site.hand_over(eli, to: "carl") }
    wait(each(0s, 5s))
    expect_stopped(site, tab)
  })
}
