import test_tabs { css }
import server/scenarios { becomes_true }
import ../share/details { JobPlan, WallDetails }
import ./farmhouse { Site, add_wall, brief, cancel, drawn, kitchen_wall, owner, shelf }
import ./jobs
import ./main { play }

with scenarios, test_tabs

// Besides Carl's shelf, Pia has a job on another wall, and Carl has canceled one.
fn busy_site() -> Site {
  site = farmhouse.shelf_behind_pipe()
  door_wall = add_wall(WallDetails { ..kitchen_wall, name: "Door wall" })
  _ = site.pia.send(Server.jobs.post(door_wall, JobPlan { ..shelf, title: "Radiator" }))
  hook = JobPlan { ..shelf, title: "Hook" }
  cancel(site.carl, site.carl.send(Server.jobs.post(site.wall_id, hook)))
  site
}

test "the table has every job and how it stands, newest first" {
  play(() => {
    expect owner().open_tab("/jobs").has_text(css("main"), "No jobs yet.")
    tab = busy_site().pia.open_tab("/jobs")
    expect tab.texts(css(".row-link")) == ["Hook", "Radiator", "Jam shelf"]
    expect tab.texts(css("td .badge")) == ["Canceled", "Briefed", "Not briefed"]
  })
}

test "a wall shows only its own open jobs, even those from the other side" {
  play(() => {
    site = busy_site()
    tab = site.pia.open_tab("/walls/{site.wall_id}")
    expect tab.texts(css(".jobs a")) == ["Jam shelf"]
    expect drawn(tab, ".area") == "1000 1100 800 100"
  })
}

test "a worker is shown their own open jobs first, and a count of those that aren't briefed" {
  play(() => {
    site = busy_site()
    expect site.pia.open_tab("/").count(css("nav .badge")) == 0
    tab = site.carl.open_tab("/")
    expect tab.texts(css(".jobs a")) == ["Jam shelf"]
    expect tab.texts(css("nav .badge")) == ["1"]
    expect tab.texts(css(".wall-card .badge")) == ["1 job not briefed"]
    brief(site.carl, site.job_id)
    expect becomes_true(15s, () => tab.texts(css(".badge")) == ["Briefed"])
  })
}
