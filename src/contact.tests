// A page that isn't hearing from the server can't know of a new note, so it mustn't say "Briefed".
import test_tabs { BrowserTab, css }
import server/scenarios { becomes_true, consistently, kill, start, wait }
import ./farmhouse { Site, brief, cold_feed, shelf_behind_pipe }
import ./main { play }
import ./notes
import ./jobs

with scenarios, test_tabs

// Every screen that says how a job stands.
type Screen = home | wall | all_jobs | briefing

fn open_briefed(site: Site, screen: Screen) -> BrowserTab {
  brief(site.carl, site.job_id)
  site.carl.open_tab(match screen {
    :home => "/"
    :wall => "/walls/{site.wall_id}"
    :all_jobs => "/jobs"
    :briefing => "/jobs/{site.job_id}"
  })
}

fn says_briefed(tab: BrowserTab) -> Bool { tab.has_text(css("main"), "Briefed") }

fn warns(tab: BrowserTab) -> Bool {
  tab.has_text(css("main"), "Not briefed") or tab.has_text(css("main"), "Don't drill yet.")
}

// When a line goes `silent`, the request that's waiting for news neither fails nor is answered.
type Outage = offline | replies_lost | silent | server_down

test "no screen goes on saying that a job is briefed, however it loses touch" {
  set_time_limit(5m)
  play(() => {
    (site, outage) = (shelf_behind_pipe(), each(Outage.all))
    tab = open_briefed(site, each(Screen.all))
    expect says_briefed(tab)

    match outage {
      :offline => tab.set_network(:offline)
      :replies_lost => tab.set_network(:lost_reply(1_000), only: "/_calls/")
      :silent => {
        tab.set_network(:late_reply(1m), only: "/_calls/live")

        // This answers the request that was already waiting, so that the next is the one that's
        // held.
        _ = site.pia.send(Server.jobs.post(site.wall_id, farmhouse.shelf))
        wait(1s)
      }
      :server_down => kill()
    }

    if outage is not :server_down { _ = site.pia.send(Server.notes.add(site.wall_id, cold_feed)) }
    wait(11s)
    expect not says_briefed(tab)
    if tab.is_visible("Dismiss") { tab.click("Dismiss") }
    wait(1m)
    expect not says_briefed(tab)

    if outage is :server_down {
      start([])
      expect becomes_true(45s, () => says_briefed(tab))
    } else {
      tab.set_network(:ok)
      expect becomes_true(45s, () => warns(tab))
    }
  })
}

test "a page that's in touch keeps saying that a job is briefed, though nothing changes" {
  set_time_limit(120s)
  play(() => {
    tab = open_briefed(shelf_behind_pipe(), each(Screen.all))
    expect consistently(30s, () => says_briefed(tab))
  })
}

test "a tab that has been hidden doesn't say that a job is briefed until it has heard again" {
  set_time_limit(120s)
  play(() => {
    tab = open_briefed(shelf_behind_pipe(), each(Screen.all))
    tab.hide()
    wait(1s)
    tab.set_network(:offline)
    tab.show()
    expect not says_briefed(tab)
    tab.set_network(:ok)
    expect becomes_true(10s, () => says_briefed(tab))
  })
}

// Back shows a screen's last results before it asks for new ones.
test "going back while out of touch doesn't bring back the word that a job is briefed" {
  set_time_limit(120s)
  play(() => {
    tab = open_briefed(shelf_behind_pipe(), each(Screen.all))
    tab.click("Log")
    wait(5s)
    tab.set_network(:offline)
    wait(11s)
    tab.click("Dismiss")
    tab.back()
    expect tab.has_text(css("main"), "Can't check")
    expect consistently(15s, () => not says_briefed(tab))
  })
}
