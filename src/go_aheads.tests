import server/scenarios
import ../share/details { JobPlan, NoteDetails }
import ./account { joined }
import ./farmhouse {
  Site, acknowledge_all, box, brief, cancel, change_wall, deep_shelf, finish, job_by_deep_pipe,
  log_lines, owner, race, reaching_shelf,
}
import ./jobs
import ./notes
import ./main { play }

with scenarios

// The pipe's standing go-ahead.
fn standing(site: Site) -> Text? {
  :given(given) = site.hazards()[0].permission else return none
  "{given.giver}: {given.reason}"
}

test "only a note's author or an owner gives or withdraws a go-ahead, and each is logged" {
  play(() => {
    (site, eli) = (job_by_deep_pipe(reaching_shelf), joined("eli"))
    for other in [copy site.carl, copy eli] {
      expect site.give(other) fails e and e.kind is :forbidden
    }

    site.give(site.pia)
    for other in [copy site.carl, eli] {
      expect site.withdraw(other, 0) fails e and e.kind is :forbidden
    }

    expect standing(site) == "pia: Water off first"

    site.withdraw(owner(), 0)
    site.give(owner(), reason: "Pipe drained")
    expect standing(site) == "Owner: Pipe drained"
    site.withdraw(site.pia, 1)
    expect standing(site) is none
      and log_lines()[..5] == [
        "pia withdrew the go-ahead for “Shelf” at “Hot feed”",
        "Owner gave “Shelf” a go-ahead at “Hot feed”: Pipe drained",
        "Owner withdrew the go-ahead for “Shelf” at “Hot feed”",
        "pia gave “Shelf” a go-ahead at “Hot feed”: Water off first",
        "carl posted the job “Shelf”",
      ]
  })
}

test "a tradesperson gives no go-ahead for her own job, even at her own note, but an owner may" {
  play(() => {
    carls = job_by_deep_pipe(reaching_shelf)
    pias = Site { ..carls, job_id: carls.pia.send(Server.jobs.post(carls.wall_id, reaching_shelf)) }
    refusal = "You can't give or withdraw a go-ahead for your own job."
    expect pias.give(pias.pia) fails e and e.message == refusal
    pias.give(owner())
    expect pias.withdraw(pias.pia, 0) fails e and e.message == refusal

    olgas = Site { ..carls, job_id: owner().send(Server.jobs.post(carls.wall_id, reaching_shelf)) }
    olgas.give(owner())
    expect standing(olgas) == "Owner: Water off first" and standing(carls) is none
  })
}

test "a go-ahead for a job as it no longer stands saves nothing" {
  play(() => {
    site = job_by_deep_pipe(reaching_shelf)
    late =
      Server.go_aheads.give(site.job_id, Seen.of(site.hazards()[0].occasion), "Water off first")
    site.change_job(plan => { plan.hole = 120 })
    expect site.pia.send(late) fails e and e.code == "changed_elsewhere"
    expect standing(site) is none and log_lines()[0] == "carl changed the job “Shelf”"
  })
}

test "a pipe that's 1 mm from the area, or out of reach, takes no go-ahead" {
  play(() => {
    site = job_by_deep_pipe(
      each(JobPlan { ..reaching_shelf, area: box(:back, 2577, 1200, 400, 50) }, deep_shelf(87))
    )
    expect site.hazards()[0].permission is :not_needed
    expect site.give(owner()) fails e and e.message.contains("isn't in the drill's path")
  })
}

test "a closed job takes no go-ahead, and none of its own is withdrawn" {
  play(() => {
    site = job_by_deep_pipe(reaching_shelf)
    is_given = each(false, true)
    if is_given { site.give(site.pia) }
    late = Server.go_aheads.give(site.job_id, Seen.of(site.hazards()[0].occasion), "Pipe drained")
    cancel(site.carl, site.job_id)
    expect owner().send(late) fails e and e.message == "That job has been canceled."
    if is_given {
      expect site.withdraw(owner(), 0) fails e and e.message == "That job has been canceled."
    }
  })
}

test "a late withdrawal leaves a newer go-ahead standing" {
  play(() => {
    site = job_by_deep_pipe(reaching_shelf)
    site.give(site.pia)
    site.withdraw(site.pia, 0)
    site.give(site.pia)
    site.change_job(plan => { plan.hole = 120 })
    site.give(owner(), reason: "Pipe drained")
    expect site.withdraw(owner(), 0) fails e and e.message.contains("already been withdrawn")
    expect site.withdraw(owner(), 1) fails e and e.message.contains("already lapsed")
    for unknown in [-1, 3] {
      expect site.withdraw(owner(), unknown) fails e and e.kind is :not_found
    }

    expect standing(site) == "Owner: Pipe drained"
  })
}

test "of two go-aheads at once, one stands and the other's giver is told" {
  set_time_limit(120s)
  play(() => {
    site = job_by_deep_pipe(reaching_shelf)
    (givers, seen) = ([copy site.pia, owner()], Seen.of(site.hazards()[0].occasion))
    replies = race(2, i => givers[i].post_call(Server.go_aheads.give(site.job_id, seen, "{i}")))
    first = if replies[0].status() == 200 { 0 } else { 1 }
    expect standing(site) == ["pia: 0", "Owner: 1"][first]
    expect replies[1 - first].contains("already has a go-ahead")
  })
}

// ## Being briefed

test "a job needs both the acknowledgement and the go-ahead, in either order" {
  play(() => {
    site = job_by_deep_pipe(each(deep_shelf(88), deep_shelf(none)))
    if each(false, true) {
      site.give(site.pia)
      expect site.status() is :not_briefed
      acknowledge_all(site.carl, site.job_id)
    } else {
      acknowledge_all(site.carl, site.job_id)
      expect site.status() is :needs_go_ahead
      site.give(site.pia)
    }

    expect site.status() is :briefed
    site.withdraw(owner(), 0)
    expect site.status() is :needs_go_ahead and site.hazards()[0].standing is :acknowledged
    expect finish(site.carl, site.job_id) fails e
      and e.message == "A pipe or cable in the drill's path needs a go-ahead."
  })
}

test "a go-ahead outlasts a new title, but lapses for good with the wall's thickness" {
  play(() => {
    site = job_by_deep_pipe(reaching_shelf)
    brief(site.carl, site.job_id)
    site.change_job(plan => { plan.title = "Spice rack" })
    expect site.status() is :briefed

    change_wall(site.wall_id, wall => { wall.size.thickness = 200 })
    expect site.status() is :not_briefed and standing(site) is none
    acknowledge_all(site.carl, site.job_id)
    expect site.status() is :briefed

    change_wall(site.wall_id, wall => { wall.size.thickness = 150 })
    expect site.status() is :not_briefed
    acknowledge_all(site.carl, site.job_id)
    expect site.status() is :needs_go_ahead
  })
}

test "a briefing outlasts a new name for its wall, but not new capitals for a room" {
  play(() => {
    site = job_by_deep_pipe(reaching_shelf)
    acknowledge_all(site.carl, site.job_id)
    site.give(site.pia)
    change_wall(site.wall_id, wall => { wall.name = "Sink-wall" })
    expect site.status() is :briefed
    change_wall(site.wall_id, wall => { wall.back_room = "PANTRY" })
    expect site.status() is :not_briefed
    expect site.hazards().map(it => (it.standing, copy it.permission)) == [(:lapsed, :waiting)]
  })
}

test "a wall with no thickness leaves a pipe from its other side in the path of any hole" {
  play(() => {
    site = job_by_deep_pipe(deep_shelf(10), wall: farmhouse.kitchen_wall)
    acknowledge_all(site.carl, site.job_id)
    expect site.status() is :needs_go_ahead
  })
}

test "a pipe or a cable that touches the area needs a go-ahead, and a weak spot doesn't" {
  play(() => {
    touching = JobPlan { ..reaching_shelf, area: box(:back, 2578, 1200, 400, 50) }
    (site, eli) = (job_by_deep_pipe(touching), joined("eli"))
    acknowledge_all(site.carl, site.job_id)
    expect site.status() is :needs_go_ahead
    site.change_job(plan => { plan.area.across = 2577 })
    acknowledge_all(site.carl, site.job_id)
    expect site.status() is :briefed

    rot = NoteDetails { kind: :weak_spot, title: "Rot", place: box(:back, 2600, 1210, 20, 20) }
    _ = eli.send(Server.notes.add(site.wall_id, rot))
    cable_id = eli.send(Server.notes.add(site.wall_id, NoteDetails { ..rot, kind: :cable }))
    expect site.hazards().map(it => it.standing) == [:unread, :unread, :acknowledged]
    expect site.hazards().map(it => it.permission) == [:not_needed, :waiting, :not_needed]
    acknowledge_all(site.carl, site.job_id)
    expect site.status() is :needs_go_ahead
    expect site.give(eli) fails e and e.message.contains("isn't in the drill's path")
    expect farmhouse.give_all(site.pia, site.job_id) fails e and e.kind is :forbidden

    match each(0..3) {
      0 => farmhouse.give_all(eli, site.job_id)
      1 => farmhouse.give_all(owner(), site.job_id)
      else => farmhouse.retire(eli, cable_id)
    }

    expect site.status() is :briefed
  })
}

test "a job that races a withdrawal is marked done only if it gets there first" {
  set_time_limit(120s)
  play(() => {
    site = job_by_deep_pipe(reaching_shelf)
    brief(site.carl, site.job_id)
    marking_done = farmhouse.finishing(site.carl, site.job_id)
    replies = race(2, i => match i {
      0 => site.carl.post_call(marking_done)
      else => site.pia.post_call(Server.go_aheads.withdraw(site.job_id, 0))
    })

    if replies[0].status() == 200 {
      expect site.status() is :done and replies[1].contains("already been marked done")
    } else {
      expect site.status() is :needs_go_ahead and replies[0].contains("needs a go-ahead")
    }
  })
}
