// The example in README.md, with the figures that it gives.
import test_tabs { BrowserTab, open_tab }
import server/scenarios { becomes_true, checkpoint }
import ./account { mailed_code, sign_in_by_form }
import ./main { play }

with scenarios, test_tabs

fn fill_in(tab: BrowserTab, entries: [(Str, Str)]) {
  for (label, text) in entries { tab.type(label, text) }
}

test "a newcomer gets a job briefed, as README.md shows" {
  set_time_limit(120s)
  play(() => {
    (you, since) = (open_tab("/"), checkpoint())
    sign_in_by_form(you, "admin", "a-password")
    you.click("Add a wall")
    fill_in(you, [
      ("Name", "Sink wall"),
      ("Room on one side", "Kitchen"),
      ("Room on the other", "Pantry"),
      ("Width in mm", "4000"),
      ("Height in mm", "2400"),
      ("Thickness in mm", "150"),
    ])
    you.click("Add the wall")

    you.click("People")
    fill_in(you, [("Their name", "Pia"), ("Their email", "pia@example.com")])
    you.click("Invite")
    pia = open_tab("/reset#{mailed_code("pia", since)}", browser: "private")
    pia.type("Password", "her-own-password")
    for label in ["Set password", "Sign in with it"] { pia.click(label) }
    sign_in_by_form(pia, "pia", "her-own-password")

    for label in ["Sink wall", "Record a note"] { pia.click(label) }
    fill_in(pia, [
      ("What is it?", "Hot feed"),
      ("From the left in mm", "1000"),
      ("From the floor in mm", "0"),
      ("Width in mm", "22"),
      ("Height in mm", "2400"),
      ("Depth starts at in mm", "30"),
      ("Depth ends at in mm", "52"),
    ])
    expect pia.is_visible("On the Pantry side, that's 2,978–3,000 mm from the left, 0–2,400 mm up.")
    pia.click("Pin it to the wall")

    for label in ["Walls", "Sink wall", "Pantry", "Plan to drill"] { you.click(label) }
    fill_in(you, [
      ("What's the job?", "Shelf"),
      ("From the left in mm", "2700"),
      ("From the floor in mm", "1200"),
      ("Width in mm", "400"),
      ("Height in mm", "50"),
      ("Deepest hole in mm", "100"),
    ])
    expect you.value("Safety margin in mm") == "150"
    you.click("Post the job")

    expect you.is_visible("Don't drill yet. You have 1 note to acknowledge.")
    expect you.is_visible("In the drilling area")
    expect you.is_visible("98–120 mm deep from the Pantry side")
    expect you.is_visible("Within reach of a hole of 100 mm.")
    you.click("Acknowledge Hot feed")
    expect you.is_visible("Needs a go-ahead.")

    for label in ["Walls", "Shelf, at Hot feed"] { pia.click(label) }
    pia.type("Reason to drill at Hot feed", "Water off first")
    pia.click("Give a go-ahead for Hot feed")
    briefed = "Briefed. Every note within the margin is acknowledged."
    expect becomes_true(15s, () => you.is_visible(briefed))
    expect you.is_visible("Go-ahead at Hot feed from Pia: “Water off first”")
  })
}
