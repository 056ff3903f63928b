import test_tabs { css }
import server/scenarios
import ../share/details { NoteDetails }
import ../share/geometry { Measurement }
import ./account { joined }
import ./farmhouse { add_wall, box, cold_feed, drawn }
import ./main { play }
import ./notes

with scenarios, test_tabs

test "a wall is drawn and described from whichever side is chosen" {
  play(() => {
    (wall_id, pia) = (add_wall(), joined("pia"))
    place = Measurement { ..box(:back, 300, 200, 900, 30), corner: :top_right }
    _ = pia.send(Server.notes.add(wall_id, cold_feed))
    _ = pia.send(Server.notes.add(wall_id, NoteDetails { kind: :cable, title: "Lights", place }))

    tab = joined("carl").open_tab("/walls/{wall_id}")
    expect drawn(tab, ".kind-pipe") == "1000 900 20 1500"
    expect drawn(tab, ".kind-cable") == "300 200 900 30"
    expect tab.texts(css(".note .position")) == [
      "1,000–1,020 mm from the left, 0–1,500 mm up",
      "300–1,200 mm from the left, 2,170–2,200 mm up",
    ]

    tab.click("Pantry")
    expect drawn(tab, ".kind-pipe") == "2980 900 20 1500"
    expect drawn(tab, ".kind-cable") == "2800 200 900 30"
    expect tab.texts(css(".note .position")) == [
      "2,980–3,000 mm from the left, 0–1,500 mm up",
      "2,800–3,700 mm from the left, 2,170–2,200 mm up",
    ]
    expect tab.texts(css(".note .pin")) == ["1", "2"]
  })
}

test "a retired note leaves the drawing, but stays in the record" {
  play(() => {
    (wall_id, pia) = (add_wall(), joined("pia"))
    farmhouse.retire(pia, pia.send(Server.notes.add(wall_id, cold_feed)))
    tab = pia.open_tab("/walls/{wall_id}")
    expect tab.count(css(".mark")) == 0 and tab.has_text(css("main"), "Nothing is recorded here.")
    tab.click("1 retired note")
    expect tab.is_visible("Cold feed") and tab.is_visible("Taken out")
  })
}
