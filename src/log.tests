import calls { Seen }
import test_tabs { css }
import server/scenarios
import ./farmhouse { add_wall, brief, cold_feed, finish, owner, shelf, shelf_behind_pipe }
import ./main { play }
import ./notes
import ./walls { Wall }

with scenarios, test_tabs

test "the log says who did what, and leaves out what changed nothing" {
  play(() => {
    site = shelf_behind_pipe()
    for title in ["Cold feed", "Gas"] {
      site.change_note(note => { note.title = title })
    }

    for _ in 0..2 { brief(site.carl, site.job_id) }
    finish(site.carl, site.job_id)
    farmhouse.retire(owner(), site.note_id)
    expect site.pia.open_tab("/log").texts(css(".log p")) == [
      "Owner retired “Gas”: Taken out",
      "carl finished “Jam shelf”",
      "Owner gave “Jam shelf” a go-ahead at “Gas”: Water off first",
      "carl acknowledged “Gas” for “Jam shelf”",
      "pia changed the note “Gas”",
      "carl posted the job “Jam shelf”",
      "pia recorded “Cold feed”",
      "Owner added “Sink wall”",
    ]
  })
}

test "a line keeps its words, under what its wall is called now" {
  play(() => {
    (site, door_wall) = (shelf_behind_pipe(), farmhouse.between("Door wall", "Kitchen", "Hall"))
    owner().send(Server.walls.remove(Seen.of(Wall { id: add_wall(door_wall), details: door_wall })))
    farmhouse.change_wall(site.wall_id, wall => { wall.name = "Range wall" })
    lines = owner().open_tab("/log").texts(css(".log :is(p, small)"))
    (removed, renamed) =
      ("A removed wall · Mar 1, 2027, 9:00 AM", "Range wall · Mar 1, 2027, 9:00 AM")
    expect lines[2..6] == ["Owner removed “Door wall”", removed, "Owner added “Door wall”", removed]
    expect lines[10..] == ["Owner added “Sink wall”", renamed]
  })
}

test "the second page starts where the first one ends" {
  play(() => {
    (wall_id, olga) = (add_wall(), owner())
    for _ in 0..40 { _ = olga.send(Server.notes.add(wall_id, cold_feed)) }
    tab = olga.open_tab("/log")
    expect tab.count(css(".log p")) == 40
    tab.click("Older")
    expect tab.texts(css(".log p")) == ["Owner added “Sink wall”"]
  })
}
