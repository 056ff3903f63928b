// What a job's page is sent. An open job never gets a record, which may quote earlier versions of
// its notes.
import server/backend { Request, User }
import server/members { Members }
import ./access
import ./briefing { Briefing }
import ./records { Record }
import ./state { State, database }

pub type JobPage = open(Briefing) | closed(Record)

// A briefing depends on who can sign in, which a query that takes the State can't ask.
export query one(request: Request, user: User, id: Text) -> JobPage {
  accounts = database.members()
  database.read(request, db => page_for(db, accounts, user, id))
}

fn page_for(db: State, accounts: Members, user: User, id: Str) -> JobPage {
  claim succeeds == (db.jobs.row(id) is some(saved) and db.walls.row(saved.wall_id) is not none)
  claim if succeeds
      and db.jobs.row(id) is some(saved)
      and db.walls.row(saved.wall_id) is some(its_wall) {
    if saved.stage is :open {
      result == :open(briefing.of(db, accounts, user, id, its_wall, saved))
    } else {
      result == :closed(records.of(db, user, id, its_wall, saved))
    }
  }

  job = access.job(db, user, id, :read)
  wall = access.wall(db, user, job.wall_id)
  match job.stage {
    :open => :open(briefing.of(db, accounts, user, id, wall, job))
    :done | :canceled => :closed(records.of(db, user, id, wall, job))
  }
}
