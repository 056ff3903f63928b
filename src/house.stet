// The whole house at a glance.
import server/backend { Now, User }
import ./jobs { Job }
import ./notes { Note }
import ./state { State }
import ./walls { Wall }

pub data WallSummary { wall: Wall, notes: List<Note>, jobs: List<Job> }

export query overview(user: User, db: State) -> List<WallSummary> {
  walls.list(user, db).map(wall => WallSummary {
    wall,
    notes: notes.on_wall(user, db, wall.id).filter(note => note.why_retired is none),
    jobs: jobs.open_on_wall(user, db, wall.id),
  })
}

// A page that follows changes is sent this every two seconds, along with any other news. So it can
// tell a quiet house from a dead line.
export query pulse(_: User, now: Now) -> Moment { now }
