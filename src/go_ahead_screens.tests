import test_tabs { BrowserTab, css }
import server/scenarios { TestClient, becomes_true, wait }
import ../share/details { JobPlan, NoteDetails }
import ./account { joined }
import ./farmhouse {
  acknowledge_all, cancel, deep_shelf, job_by_deep_pipe, owner, reaching_shelf, shallow_shelf,
}
import ./jobs
import ./main { play }
import ./notes
import ./people { set_disabled_by_name }

with scenarios, test_tabs

fn give_in(tab: BrowserTab, reason: Str, title: Str = "Hot feed") {
  tab.type("Reason to drill at {title}", reason)
  tab.click("Give a go-ahead for {title}")
}

fn go_ahead_lines(tab: BrowserTab) -> List<Text> { tab.texts(css(".go-ahead > :is(p, button)")) }

const in_path = "In the drill's path"

test "a job's page says who can give a go-ahead, and offers it only to them" {
  set_time_limit(120s)
  play(() => {
    site = job_by_deep_pipe(reaching_shelf)
    people = [
      (copy site.carl, false),
      (joined("eli"), false),
      (copy site.pia, true),
      (owner(), true),
    ]
    for (person, may_give) in people {
      tab = site.open_as(person)
      expect go_ahead_lines(tab) == [in_path, "Needs a go-ahead from pia or an owner."]
      expect tab.is_visible("Give a go-ahead for Hot feed") == may_give
    }

    site.give(site.pia)
    for (person, may_withdraw) in people {
      tab = site.open_as(person)
      expect tab.is_visible("Go-ahead from pia: “Water off first”")
      expect tab.is_visible("Withdraw the go-ahead for Hot feed") == may_withdraw
    }

    own = site.pia.open_tab("/jobs/{site.pia.send(Server.jobs.post(site.wall_id, reaching_shelf))}")
    expect go_ahead_lines(own) == [in_path, "Needs a go-ahead from an owner."]
    expect not own.is_visible("Give a go-ahead for Hot feed")
  })
}

test "a disabled author isn't named as someone who can give a go-ahead, until she's enabled" {
  set_time_limit(120s)
  play(() => {
    site = job_by_deep_pipe(shallow_shelf)
    site.change_job(plan => { plan.hole = 100 })
    acknowledge_all(site.carl, site.job_id)
    tab = site.open_as(site.carl)
    expect go_ahead_lines(tab) == [in_path, "Needs a go-ahead from pia or an owner."]
    for (is_disabled, givers) in [(true, "an owner"), (false, "pia or an owner")] {
      set_disabled_by_name("pia", is_disabled)
      expect becomes_true(15s, () => tab.is_visible("Needs a go-ahead from {givers}."))
      expect tab.texts(css(".verdict li")) == ["Hot feed, from {givers}"]
    }
  })
}

test "a go-ahead takes a reason of up to 80 characters, and is saved once if its reply is lost" {
  set_time_limit(120s)
  play(() => {
    site = job_by_deep_pipe(reaching_shelf)
    tab = site.open_as(site.pia)
    for reason in [" ", "é".repeat(81)] {
      give_in(tab, reason)
      expect site.hazards()[0].permission is :waiting
    }

    expect tab.is_visible("Enter a few words, up to 80 characters.")
    tab.set_network(:lost_reply(1))
    give_in(tab, "é".repeat(80))
    wait(45s)
    expect go_ahead_lines(tab)
      == [in_path, "Go-ahead from pia: “{"é".repeat(80)}”", "Withdraw the go-ahead"]
    expect not tab.has_text(css("body"), "already has a go-ahead")

    tab.click("Withdraw the go-ahead for Hot feed")
    expect site.hazards()[0].permission is :waiting
      and tab.value("Reason to drill at Hot feed") == ""
  })
}

test "a hole that's deepened while someone is looking stops their go-ahead, shown yet or not" {
  set_time_limit(120s)
  play(() => {
    site = job_by_deep_pipe(reaching_shelf)
    tab = site.open_as(site.pia)
    tab.type("Reason to drill at Hot feed", "Water off first")
    if each(false, true) {
      site.change_job(plan => { plan.hole = 120 })
      expect becomes_true(15s, () => tab.is_visible("Within reach of a hole of 120 mm."))
      tab.click("Give a go-ahead for Hot feed")
    } else {
      tab.set_network(:late_request(2s))
      tab.click("Give a go-ahead for Hot feed")
      site.change_job(plan => { plan.hole = 120 })
    }

    wait(10s)
    expect tab.has_text(css("body"), "has changed since")
      and site.hazards()[0].permission is :waiting
  })
}

test "someone whose go-ahead comes second is told that their condition wasn't saved" {
  set_time_limit(120s)
  play(() => {
    site = job_by_deep_pipe(reaching_shelf)
    tab = site.open_as(site.pia)
    tab.set_network(each(:late_request(2s), :late_request(100ms)))
    give_in(tab, "Water off first")
    site.give(owner(), reason: "Fine by me")
    wait(5s)
    expect tab.is_visible("Go-ahead from Owner: “Fine by me”")
    expect tab.has_text(css("body"), "already has a go-ahead, so yours wasn't saved")
  })
}

test "a job that lacks only a go-ahead says so on every screen, and isn't green" {
  set_time_limit(120s)
  play(() => {
    site = job_by_deep_pipe(each(deep_shelf(88), deep_shelf(none)))
    tab = site.open_as(site.carl)
    tab.click("Acknowledge Hot feed")
    expect tab.texts(css(".verdict.stop :is(p, li)"))
      == ["Needs a go-ahead. Don't drill yet.", "Hot feed, from pia or an owner"]
    expect tab.is_disabled("Mark done") and tab.texts(css("nav .badge")) == ["1"]
    screens: List<(Text, List<Text>)> = [
      ("/jobs", ["Needs a go-ahead"]),
      ("/walls/{site.wall_id}", ["Needs a go-ahead"]),
      ("/", ["Needs a go-ahead", "1 job needs a go-ahead"]),
    ]

    for (address, badges) in screens {
      tab.visit(address)
      expect tab.texts(css("main .badge.danger")) == badges and tab.count(css(".success")) == 0
    }
  })
}

test "a briefed job's verdict has each go-ahead's condition, until one is withdrawn" {
  set_time_limit(120s)
  play(() => {
    site = job_by_deep_pipe(reaching_shelf)
    lights = NoteDetails { ..farmhouse.deep_pipe, kind: :cable, title: "Lights" }
    _ = site.pia.send(Server.notes.add(site.wall_id, lights))
    acknowledge_all(site.carl, site.job_id)
    (tab, office) = (site.open_as(site.carl), site.open_as(owner()))
    give_in(office, "Breaker 4 off", title: "Lights")
    site.give(site.pia)
    expect becomes_true(
      15s,
      () => tab.texts(css(".verdict:not(.stop) :is(p, li)")) == [
        "Briefed. Every note within the margin is acknowledged.",
        "Go-ahead at Hot feed from pia: “Water off first”",
        "Go-ahead at Lights from Owner: “Breaker 4 off”",
      ],
    )

    office.click("Withdraw the go-ahead for Lights")
    expect becomes_true(
      15s,
      () => tab.texts(css(".verdict.stop li")) == ["Lights, from pia or an owner"],
    )
    expect tab.count(css(".status.success", text: "Acknowledged")) == 2
  })
}

test "a go-ahead outlasts its giver being disabled, and then only an owner can give another" {
  set_time_limit(120s)
  play(() => {
    site = job_by_deep_pipe(reaching_shelf)
    acknowledge_all(site.carl, site.job_id)
    site.give(site.pia, reason: "Water off first")
    set_disabled_by_name("pia", true)
    tab = site.open_as(owner())
    expect tab.texts(css(".verdict :is(strong, li)"))
      == ["Briefed.", "Go-ahead at Hot feed from pia: “Water off first”"]
    tab.click("Withdraw the go-ahead for Hot feed")
    expect tab.texts(css(".verdict :is(strong, li)"))
      == ["Needs a go-ahead.", "Hot feed, from an owner"]
  })
}

fn requests_for(person: TestClient) -> List<Text> {
  person.open_tab("/").texts(css(".requests :is(a, small)"))
}

test "each person's first screen lists the go-aheads that are waiting which they could give" {
  set_time_limit(120s)
  play(() => {
    site = job_by_deep_pipe(reaching_shelf)
    bracket = JobPlan { ..reaching_shelf, title: "Bracket" }
    _ = site.pia.send(Server.jobs.post(site.wall_id, bracket))
    _ = site.carl.send(Server.jobs.post(site.wall_id, shallow_shelf))
    canceled = site.carl.send(Server.jobs.post(site.wall_id, reaching_shelf))
    cancel(site.carl, canceled)

    carls: List<Text> = ["Shelf, at Hot feed", "carl · Sink wall"]
    pias: List<Text> = ["Bracket, at Hot feed", "pia · Sink wall"]
    expect requests_for(site.carl).is_empty() and requests_for(joined("eli")).is_empty()
    expect requests_for(site.pia) == carls and requests_for(owner()) == carls + pias

    tab = site.pia.open_tab("/")
    tab.click("Shelf, at Hot feed")
    give_in(tab, "Water off first")
    tab.click("Walls")
    expect not tab.is_visible("Go-aheads that you could give") and requests_for(owner()) == pias
    site.withdraw(owner(), 0)
    expect becomes_true(15s, () => tab.is_visible("Shelf, at Hot feed"))
  })
}
