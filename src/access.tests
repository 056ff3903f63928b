import calls { Edit }
import time
import server/access_test { Customer }
import server/scenarios { TestClient, anonymous }
import server/two_worlds
import ../share/details { JobPlan, NoteDetails, WallDetails }
import ../share/geometry { Corner }
import ./account { joined, signed_in }
import ./farmhouse { change_wall, cold_feed, kitchen_wall, shelf }
import ./go_aheads
import ./jobs
import ./main { play }
import ./notes
import ./people { id_of, invited }
import ./walls

// This fails if a user can see or change what's another's, or use what's only for owners. It finds
// each export by itself, so what the app is meant to share has to be listed here.
test "each route keeps users apart" with scenarios {
  set_time_limit(5m)
  access_test.run(play, set_up_users, [
    :shared("/_calls/account/join"),
    :shared("/_calls/reset/*"),
    :shared("/_calls/house/overview"),
    :shared("/_calls/walls/list"),
    :shared("/_calls/walls/one"),
    :shared("/_calls/notes/on_wall"),
    :shared("/_calls/notes/in_context"),
    :shared("/_calls/notes/add"),
    :shared("/_calls/history/of_note"),
    :shared("/_calls/jobs/list"),
    :shared("/_calls/jobs/open_on_wall"),
    :shared("/_calls/jobs/post"),
    :shared("/_calls/log/page"),
    :shared("/_calls/job_page/one"),
    :shared("/_calls/go_aheads/waiting"),
  ])
}

// The test above lets a `:shared` route send anything. This one plays a scene twice, changing only
// a secret, and fails if any route then sends an outsider something different.
test "only owners can tell what a tradesperson's email address is" with scenarios {
  set_time_limit(5m)
  two_worlds.run(play, worlds => {
    (admin, (bo, _)) = (signed_in("admin"), invited("bo"))
    _ = worlds.secretly_either(
      owner: admin,
      outsiders: [bo, anonymous()],
      () => admin.post_call(Server.people.invite("Ann", "ann@example.com", :tradesperson)),
      () => admin.post_call(Server.people.invite("Ann", "amy@example.com", :tradesperson)),
    )
  })
}

// This is called for each of two users, on one server. If the test can't make an export work, it
// prints a line to add here, and a release waits for that.
fn set_up_users(name: Str) -> Customer {
  (user, signed_out, admin) = (joined(name), joined("old-{name}"), signed_in("admin"))
  expect signed_out.post("/_calls/sign_out", "").status() == 204
  (leaver, leaver_id) = invited("left-{name}", :owner)
  wall_id = admin.send(Server.walls.add(WallDetails { ..kitchen_wall, name, back_room: name }))
  for author in [copy user, copy leaver] { _ = author.send(Server.notes.add(wall_id, cold_feed)) }
  do_some_work(user, wall_id)
  Customer {
    people: [user],
    staff: [copy admin],  // They may see every user's data.
    staff_only: [
      "/_calls/people/*", "/_calls/walls/add", "/_calls/walls/change", "/_calls/walls/remove",
    ],
    refused: [(signed_out, "/_calls/account/my_name")],
    leavers: [(leaver, admin.new_call(Server.people.set_disabled(leaver_id, true)))],
  }
}

// These are the calls that the test can't make up, since their arguments have to agree.
fn do_some_work(user: TestClient, wall_id: Str) {
  note_id = user.send(Server.notes.add(wall_id, cold_feed))
  farmhouse.retire(user, note_id)
  farmhouse.restore(user, note_id)

  hook = JobPlan { title: "Hook", area: farmhouse.box(:back, 0, 0, 10, 10) }
  farmhouse.finish(user, user.send(Server.jobs.post(wall_id, hook)))
  farmhouse.cancel(user, user.send(Server.jobs.post(wall_id, hook)))
  for corner in Corner.all {
    farmhouse.change_job(user, user.send(Server.jobs.post(wall_id, hook)), plan => {
      plan = shelf
      plan.area.corner = corner
      if corner.is_top { plan.day = time.Date.parse("2030-01-01") }
      if corner.is_right { plan.hole = 50 }
    })
  }

  // A second wall is confirmed as it's added, and again as it comes back from another room.
  (olga, first) = (farmhouse.owner(), user.send(Server.walls.one(wall_id)))
  second = WallDetails { ..first.details, name: wall_id }
  other_wall = olga.send(Server.walls.add(second, [first]))
  in_hall = WallDetails { ..second, front_room: "Hall" }
  _ = olga.send(Server.walls.change(other_wall, Edit.of(second, in_hall)))
  _ = olga.send(Server.walls.change(other_wall, Edit.of(in_hall, second), [first]))
  change_wall(other_wall, wall => { wall.size.thickness = 150 })

  // The test changes the user's own notes, so this acknowledges one of the owner's.
  _ = olga.send(Server.notes.add(other_wall, cold_feed))
  farmhouse.acknowledge_all(user, user.send(Server.jobs.post(other_wall, shelf)))

  // A tradesperson's go-ahead is for their own note, and someone else's job.
  _ = user.send(Server.notes.add(other_wall, NoteDetails { ..cold_feed, place: hook.area }))
  olgas_hook = olga.send(Server.jobs.post(other_wall, hook))
  farmhouse.give_all(user, olgas_hook)
  user.send(Server.go_aheads.withdraw(olgas_hook, 0))

  own_hook = user.send(Server.jobs.post(other_wall, hook))
  user.send(farmhouse.handing_over(user, own_hook, id_of(olga, "admin")))
}
