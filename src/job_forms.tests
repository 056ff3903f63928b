import test_tabs
import server/scenarios
import ./farmhouse { acknowledge_all, shelf, shelf_behind_pipe }
import ./jobs
import ./main { play }

with scenarios, test_tabs

test "a carpenter sees what's in reach as he plans, and posting takes him to his briefing" {
  set_time_limit(120s)
  play(() => {
    site = shelf_behind_pipe()
    tab = site.carl.open_tab("/walls/{site.wall_id}")
    tab.click("Plan to drill")
    tab.type("What's the job?", "Jam shelf")
    tab.type("From the left in mm", "2200")
    tab.type("From the floor in mm", "1200")
    tab.type("Width in mm", "800")
    tab.type("Height in mm", "100")
    expect tab.is_visible("0 notes within the margin")
    tab.type("Standing in", "Pantry")
    expect tab.is_visible("1 note within the margin")

    tab.type("Day (optional)", "2027-02-01")
    tab.click("Post the job")
    expect tab.is_visible("That day has already passed.")
    tab.type("Day (optional)", "")
    tab.click("Post the job")
    expect tab.is_visible("Acknowledge Cold feed")
    expect site.carl.send(Server.jobs.list()).map(job => job.plan) == [shelf, shelf]
  })
}

test "widening the margin asks for the notes to be read again" {
  set_time_limit(120s)
  play(() => {
    site = shelf_behind_pipe()
    acknowledge_all(site.carl, site.job_id)
    tab = site.carl.open_tab("/jobs/{site.job_id}")
    tab.click("Change")
    tab.type("Safety margin in mm", "300")
    tab.click("Save")
    expect tab.is_visible("Within 300 mm")
    expect tab.is_visible("The note, the job or the wall has changed since this was acknowledged.")
  })
}
