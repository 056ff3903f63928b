// What changing a job's day does to its briefing.
import test_tabs { BrowserTab, css }
import time
import server/scenarios { becomes_true, kill, start, wait }
import ../share/details { JobPlan }
import ./farmhouse { Site, acknowledge_all, finish, job_by_deep_pipe, reaching_shelf }
import ./main { play }

with scenarios, test_tabs

const tuesday_shelf = JobPlan { ..reaching_shelf, day: time.Date.parse("2027-03-02") }

// A blank day clears it.
fn move_to(site: Site, day: Str) {
  site.change_job(plan => { plan.day = time.Date.parse(day) })
}

fn change_in(tab: BrowserTab, label: Str, text: Str) {
  tab.click("Change")
  tab.type(label, text)
  tab.click("Save")
}

test "a go-ahead lapses for good with its job's day, and the acknowledgement stands" {
  set_time_limit(120s)
  play(() => {
    site = job_by_deep_pipe(tuesday_shelf)
    acknowledge_all(site.carl, site.job_id)
    site.give(site.pia, reason: "Water is off on Tuesday")
    tab = site.open_as(site.carl)
    change_in(tab, "What's the job?", "Spice rack")
    expect tab.is_visible("Briefed.")

    change_in(tab, "Day (optional)", "2027-03-19")
    expect tab.is_visible("Needs a go-ahead.") and tab.is_visible("Acknowledged")
    expect tab.is_disabled("Mark done")
    expect finish(site.carl, site.job_id) fails e
      and e.message == "A pipe or cable in the drill's path needs a go-ahead."
    expect site.pia.open_tab("/").texts(css(".requests a")) == ["Spice rack, at Hot feed"]

    change_in(tab, "Day (optional)", "2027-03-02")
    kill()
    start([])
    expect site.status() is :needs_go_ahead
    expect site.withdraw(site.pia, 0) fails e and e.message.contains("already lapsed")

    site.give(site.pia, reason: "Tuesday after all")
    tab.reload()
    tab.click("Mark done")
    tab.click("It's finished")
    expect tab.texts(css(".past-go-aheads p:not(.byline)")) == [
      "“Tuesday after all”",
      "Still stood when the job closed.",
      "“Water is off on Tuesday”",
      "Had lapsed when the job closed.",
    ]
  })
}

test "the form warns that a new day ends a job's go-aheads" {
  play(() => {
    site = job_by_deep_pipe(tuesday_shelf)
    tab = site.carl.open_tab("/jobs/{site.job_id}/edit")
    expect tab.has_text(css("hgroup"), "If you change, set or clear its day, its go-aheads lapse")
  })
}

test "a new day while someone is looking stops their go-ahead, shown yet or not" {
  set_time_limit(120s)
  play(() => {
    site = job_by_deep_pipe(tuesday_shelf)
    tab = site.open_as(site.pia)
    tab.type("Reason to drill at Hot feed", "Water is off on Tuesday")
    if each(false, true) {
      move_to(site, "2027-03-19")
      expect becomes_true(15s, () => tab.has_text(css("hgroup"), "Mar 19, 2027"))
      tab.click("Give a go-ahead for Hot feed")
    } else {
      tab.set_network(:late_request(2s))
      tab.click("Give a go-ahead for Hot feed")
      move_to(site, "2027-03-19")
      if each(false, true) { move_to(site, "2027-03-02") }
    }

    wait(10s)
    expect tab.has_text(css("body"), "has changed since")
      and site.hazards()[0].permission is :waiting

    // Now that she has been told, she can go on.
    tab.set_network(:ok)
    tab.click("Give a go-ahead for Hot feed")
    expect site.hazards()[0].permission is :given(_)
  })
}

test "a go-ahead lapses when the day is cleared or set, but not when it goes by" {
  play(() => {
    site = job_by_deep_pipe(tuesday_shelf)
    acknowledge_all(site.carl, site.job_id)
    for day in ["", "2027-03-02"] {
      site.give(site.pia)
      expect site.status() is :briefed
      move_to(site, day)
      expect site.status() is :needs_go_ahead
    }

    site.give(site.pia)
    wait(72h)
    expect site.status() is :briefed
  })
}

test "a new day on another device doesn't stop an acknowledgement" {
  set_time_limit(120s)
  play(() => {
    site = job_by_deep_pipe(tuesday_shelf)
    tab = site.open_as(site.carl)
    move_to(site, "2027-03-19")
    wait(each(0s, 5s))
    tab.click("Acknowledge Hot feed")
    expect site.status() is :needs_go_ahead
  })
}
