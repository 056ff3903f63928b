import calls { Edit, Seen }
import test_tabs { BrowserTab, css }
import server/scenarios { kill, start, wait }
import ./account { joined }
import ./farmhouse { acknowledge_all, deep_shelf, job_by_deep_pipe, owner }
import ./jobs
import ./main { play }
import ./people { set_disabled_by_name }

with scenarios, test_tabs

const shelf = deep_shelf(50)

fn listed_handovers(tab: BrowserTab) -> List<Text> { tab.texts(css(".handovers :is(p, small)")) }

test "a job's page lists each handover, newest first, after a restart" {
  set_time_limit(120s)
  play(() => {
    (site, _) = (job_by_deep_pipe(shelf), joined("eli"))
    expect not site.open_as(site.pia).is_visible("Handovers")
    set_disabled_by_name("carl", true)
    site.hand_over(owner(), to: "eli")
    wait(2h)
    site.hand_over(owner(), to: "admin")
    kill()
    start([])
    expect listed_handovers(site.open_as(site.pia)) == [
      "From eli to Owner",
      "By Owner, Mar 1, 2027, 11:00 AM",
      "From carl to eli",
      "By Owner, Mar 1, 2027, 9:00 AM",
    ]
  })
}

fn signatures(tab: BrowserTab, list: Str) -> List<Text> {
  tab.texts(css("{list} :is(.byline, .warning)")).filter(line => not line.starts_with("Pipe"))
}

test "a closed job doesn't put an earlier worker's acknowledgement in the new one's name" {
  set_time_limit(120s)
  play(() => {
    (site, _) = (job_by_deep_pipe(shelf), joined("eli"))
    acknowledge_all(site.carl, site.job_id)
    site.hand_over(site.carl, to: "eli")
    owner().send(Server.jobs.cancel(site.job_id, Seen.of(shelf)))
    tab = site.open_as(site.pia)
    expect tab.texts(css("main h2")) == ["What its workers acknowledged", "Handovers"]
    expect signatures(tab, ".record") == ["Acknowledged by carl, Mar 1, 2027, 9:00 AM"]
  })
}

test "a closed job keeps each worker's acknowledgements, and the go-ahead that a handover ended" {
  set_time_limit(120s)
  play(() => {
    (site, eli, deep) = (job_by_deep_pipe(shelf), joined("eli"), deep_shelf(100))
    acknowledge_all(site.carl, site.job_id)
    site.hand_over(site.carl, to: "eli")
    _ = eli.send(Server.jobs.change(site.job_id, Edit.of(shelf, deep)))
    farmhouse.brief(eli, site.job_id)
    site.hand_over(eli, to: "pia")
    farmhouse.brief(site.pia, site.job_id)
    site.pia.send(Server.jobs.finish(site.job_id, Seen.of(deep)))

    (tab, time) = (site.open_as(site.carl), "Mar 1, 2027, 9:00 AM")
    expect signatures(tab, ".record") == ["Acknowledged by pia, {time}"]
    expect signatures(tab, ".superseded") == [
      "Acknowledged by eli, {time}",
      "Acknowledged by carl, {time}",
      "The job's area, hole or margin was changed afterwards.",
    ]
    expect tab.texts(css(".past-go-aheads p:last-child"))
      == ["Still stood when the job closed.", "Had lapsed when the job closed."]
  })
}
