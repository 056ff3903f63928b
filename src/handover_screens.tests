import test_tabs { BrowserTab, css }
import server/scenarios { becomes_true, kill, start, wait }
import ./account { joined }
import ./farmhouse {
  acknowledge_all, cancel, change_job, finish, job_by_deep_pipe, owner, reaching_shelf,
  shallow_shelf,
}
import ./jobs
import ./main { play }
import ./people { set_disabled_by_name }

with scenarios, test_tabs

fn listed_handovers(tab: BrowserTab) -> List<Text> { tab.texts(css(".handovers :is(p, small)")) }

fn choose(tab: BrowserTab, name: Str) {
  tab.click("Hand over")
  tab.type("New worker", name)
}

test "a job that's handed over is the new worker's on every screen, and he finishes it" {
  set_time_limit(120s)
  play(() => {
    (site, eli) = (job_by_deep_pipe(shallow_shelf), joined("eli"))
    carls = site.open_as(site.carl)
    figures = carls.texts(css("h1, .caption, .stack > h2"))
    expect carls.texts(css("nav .badge")) == ["1"]
    choose(carls, "eli")
    carls.set_network(each(:ok, :lost_reply(1)))
    carls.click("Hand it over")
    wait(45s)
    expect carls.address() == "/jobs/{site.job_id}"
      and carls.count(css("nav .badge, dialog, main button.ghost")) == 0
    expect carls.texts(css("h1, .caption, .stack > h2")) == figures + ["Handovers"]
    expect carls.is_visible("eli · Sink wall")
      and carls.is_visible("Don't drill yet. eli has 1 note to acknowledge.")
    for button in ["Change", "Mark done", "Acknowledge Hot feed"] {
      expect not carls.is_visible(button)
    }

    carls.visit("/jobs")
    expect carls.has_text(css("tbody"), "eli") and not carls.has_text(css("tbody"), "carl")
    carls.visit("/walls/{site.wall_id}")
    expect carls.texts(css(".jobs small")) == ["eli · Sink wall, Pantry side"]
    carls.visit("/")
    expect not carls.is_visible("Your jobs")
    carls.visit("/log")
    expect carls.texts(css(".log p"))[..2]
      == ["carl handed “Shelf” over from carl to eli", "carl posted the job “Shelf”"]

    elis = eli.open_tab("/")
    expect elis.texts(css("nav .badge")) == ["1"]
    elis.click("Shelf")
    elis.click("Acknowledge Hot feed")
    expect elis.is_visible("Briefed.")
    elis.click("Mark done")
    elis.click("It's finished")
    expect elis.is_visible("Done") and not elis.is_visible("Hand over")
    expect listed_handovers(elis) == ["From carl to eli", "By carl, Mar 1, 2027, 9:00 AM"]
  })
}

fn offered(tab: BrowserTab) -> List<Text> { tab.texts(css("dialog option")) }

test "only its worker and owners are offered a handover, to the others who can sign in" {
  set_time_limit(120s)
  play(() => {
    (site, _) = (job_by_deep_pipe(shallow_shelf), joined("eli"))
    owner().send(Server.people.invite("tom", "tom@example.com", :tradesperson))
    expect not site.open_as(site.pia).is_visible("Hand over")
    (tab, office) = (site.open_as(site.carl), site.open_as(owner()))
    choose(tab, "eli")
    office.click("Hand over")
    expect offered(office) == ["Choose someone", "eli", "Owner", "pia"]

    // Nobody takes the place of someone who was chosen, and is then disabled.
    set_disabled_by_name("eli", true)
    expect becomes_true(15s, () => offered(tab) == ["Choose someone", "Owner", "pia"])
    tab.click("Hand it over")
    expect site.worker() == "carl" and not tab.received_text().contains("@example.com")

    tab.click("Not now")
    tab.click("Cancel job")
    tab.click("Cancel it")
    expect becomes_true(15s, () => office.is_visible("Canceled"))
    expect not tab.is_visible("Hand over") and not office.is_visible("Hand over")
  })
}

test "an owner who is alone is told that there's nobody to hand a job to" {
  set_time_limit(120s)
  play(() => {
    tab = owner()
      .open_tab("/jobs/{owner().send(Server.jobs.post(farmhouse.add_wall(), shallow_shelf))}")
    tab.click("Hand over")
    expect offered(tab) == ["Nobody else can sign in"] and tab.is_disabled("Hand it over")
  })
}

test "a handover while an owner is looking stops hers, shown yet or not" {
  set_time_limit(120s)
  play(() => {
    (site, _) = (job_by_deep_pipe(shallow_shelf), joined("eli"))
    tab = site.open_as(owner())
    choose(tab, "pia")
    if each(false, true) {
      site.hand_over(site.carl, to: "eli")
      expect becomes_true(15s, () => tab.is_visible("Hand over eli's job"))
      tab.click("Hand it over")
    } else {
      tab.set_network(:late_request(2s))
      tab.click("Hand it over")
      site.hand_over(site.carl, to: "eli")
    }

    wait(10s)
    expect tab.has_text(css("dialog"), "has changed since") and site.worker() == "eli"

    // Now that she has been told, she can go on.
    tab.set_network(:ok)
    tab.click("Hand it over")
    expect site.worker() == "pia" and tab.count(css("dialog")) == 0
  })
}

test "a plan that's changed and changed back stops a handover only if the page showed it" {
  set_time_limit(120s)
  play(() => {
    (site, is_shown) = (job_by_deep_pipe(reaching_shelf), each(true, false))
    tab = site.open_as(owner())
    choose(tab, "pia")
    for title in ["Rail", "Shelf"] {
      site.change_job(plan => { plan.title = title })
      if is_shown {
        expect becomes_true(15s, () => tab.texts(css("h1")) == [title])
      }
    }

    tab.click("Hand it over")
    expect tab.has_text(css("body"), "has changed since") == is_shown
    expect site.worker() == (if is_shown { "carl" } else { "pia" })
  })
}

test "a new plan stops a handover, even long after the page showed it" {
  set_time_limit(120s)
  play(() => {
    site = job_by_deep_pipe(shallow_shelf)
    tab = site.open_as(owner())
    choose(tab, "pia")
    site.change_job(plan => { plan.title = "Rail" })
    wait(11m)
    tab.click("Hand it over")
    expect tab.has_text(css("dialog"), "has changed since") and site.worker() == "carl"
  })
}

test "a new plan and a new worker together stop just one press" {
  set_time_limit(120s)
  play(() => {
    (site, _) = (job_by_deep_pipe(shallow_shelf), joined("eli"))
    tab = site.open_as(owner())
    choose(tab, "pia")
    site.change_job(plan => { plan.title = "Rail" })
    wait(each(0s, 5s))
    site.hand_over(site.carl, to: "eli")
    wait(each(0s, 5s))
    tab.click("Hand it over")
    expect tab.has_text(css("dialog"), "has changed since") and site.worker() == "eli"
    wait(5s)
    tab.click("Hand it over")
    expect site.worker() == "pia"
  })
}

test "a job's page lists each handover, newest first, after a restart" {
  set_time_limit(120s)
  play(() => {
    (site, _) = (job_by_deep_pipe(shallow_shelf), joined("eli"))
    expect not site.open_as(site.pia).is_visible("Handovers")
    set_disabled_by_name("carl", true)
    site.hand_over(owner(), to: "eli")
    wait(2h)
    site.hand_over(owner(), to: "admin")
    kill()
    start([])
    expect listed_handovers(site.open_as(site.pia)) == [
      "From eli to Owner",
      "By Owner, Mar 1, 2027, 11:00 AM",
      "From carl to eli",
      "By Owner, Mar 1, 2027, 9:00 AM",
    ]
  })
}

fn signatures(tab: BrowserTab, list: Str) -> List<Text> {
  tab.texts(css("{list} :is(.byline, .warning)")).filter(line => not line.starts_with("Pipe"))
}

test "a closed job doesn't put an earlier worker's acknowledgement in the new one's name" {
  set_time_limit(120s)
  play(() => {
    (site, _) = (job_by_deep_pipe(shallow_shelf), joined("eli"))
    acknowledge_all(site.carl, site.job_id)
    site.hand_over(site.carl, to: "eli")
    cancel(owner(), site.job_id)
    tab = site.open_as(site.pia)
    expect tab.texts(css("main h2")) == ["What its workers acknowledged", "Handovers"]
    expect signatures(tab, ".record") == ["Acknowledged by carl, Mar 1, 2027, 9:00 AM"]
  })
}

test "a closed job keeps each worker's acknowledgements, and the go-ahead that a handover ended" {
  set_time_limit(120s)
  play(() => {
    (site, eli) = (job_by_deep_pipe(shallow_shelf), joined("eli"))
    acknowledge_all(site.carl, site.job_id)
    site.hand_over(site.carl, to: "eli")
    change_job(eli, site.job_id, plan => { plan.hole = 100 })
    farmhouse.brief(eli, site.job_id)
    site.hand_over(eli, to: "pia")
    farmhouse.brief(site.pia, site.job_id)
    finish(site.pia, site.job_id)

    (tab, time) = (site.open_as(site.carl), "Mar 1, 2027, 9:00 AM")
    expect signatures(tab, ".record") == ["Acknowledged by pia, {time}"]
    expect signatures(tab, ".superseded") == [
      "Acknowledged by eli, {time}",
      "Acknowledged by carl, {time}",
      "The job's area, hole or margin was changed afterwards.",
    ]
    expect tab.texts(css(".past-go-aheads p:last-child"))
      == ["Still stood when the job closed.", "Had lapsed when the job closed."]
  })
}
