import test_tabs { css }
import server/scenarios
import ./account { joined }
import ./farmhouse { add_wall, cold_feed, drawn }
import ./main { play }
import ./notes

with scenarios, test_tabs

test "a plumber records a pipe from a top corner, and sees where that is in the next room" {
  set_time_limit(120s)
  play(() => {
    tab = joined("pia").open_tab("/walls/{add_wall()}?side=back")
    tab.click("Record a note")
    tab.type("What is it?", "Hot feed")
    tab.type("Measuring from", "Top right")
    tab.type("From the right in mm", "3990")
    tab.type("From the top in mm", "100")
    tab.type("Width in mm", "15")
    tab.type("Height in mm", "800")
    expect tab.is_visible("That doesn't fit on a wall of 4,000 × 2,400 mm.")

    tab.type("From the right in mm", "600.5")
    tab.click("Pin it to the wall")
    expect tab.address().contains("/notes/new")

    tab.type("From the right in mm", "600")
    expect tab.is_visible(
      "On the Kitchen side, that's 600–615 mm from the left, 1,500–2,300 mm up."
    )
    tab.set_network(:lost_reply(1))
    tab.click("Pin it to the wall")
    scenarios.wait(45s)
    expect tab.texts(css(".note .position")) == ["3,385–3,400 mm from the left, 1,500–2,300 mm up"]
    expect drawn(tab, ".mark") == "3385 100 15 800"
  })
}

test "dragging on the drawing fills in the measurements, and a tap leaves them alone" {
  set_time_limit(120s)
  play(() => {
    tab = joined("pia").open_tab("/walls/{add_wall()}/notes/new")
    tab.type("Measuring from", "Bottom right")
    tab.point_at(css(".sketchpad"), 2000.0, 600.0)
    tab.pointer_down()
    tab.point_at(css(".sketchpad"), 400.0, 1200.0)
    tab.pointer_up()
    tab.pointer_down()
    tab.point_at(css(".sketchpad"), 430.0, 1220.0)
    tab.pointer_up()
    typed =
      ["From the right", "From the floor", "Width", "Height"].map(it => tab.value("{it} in mm"))
    expect typed == ["2000", "1200", "1600", "600"]
  })
}

test "its author changes a note, retires it and brings it back, and others only read it" {
  set_time_limit(120s)
  play(() => {
    pia = joined("pia")
    address = "/notes/{pia.send(Server.notes.add(add_wall(), cold_feed))}"
    tab = pia.open_tab(address)
    tab.click("Change")
    tab.type("From the left in mm", "1100")
    tab.click("Save")
    expect tab.texts(css(".position")) == [
      "1,100–1,120 mm from the left, 0–1,500 mm up",
      "2,880–2,900 mm from the left, 0–1,500 mm up",
    ]
    expect tab.is_visible(
      "1,100 mm across and 0 mm up from the bottom left corner of the Kitchen side"
    )

    other = joined("carl").open_tab(address)
    expect not other.is_visible("Change") and not other.is_visible("Is it no longer there?")

    tab.click("Is it no longer there?")
    tab.type("What happened to it?", "Rerouted")
    tab.click("Retire this note")
    expect tab.is_visible("Retired, so it's in no briefing: Rerouted")
    tab.click("Bring it back")
    expect not tab.has_text(css("main"), "Retired,")
  })
}
