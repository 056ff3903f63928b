// Who may see and do what. Queries and mutations get their rows from these functions, and don't
// test the user themselves. Only invited people have accounts, and each of them may read every row,
// so a function that only reads asks for nothing more than a `User`.
import calls
import server/backend { Staff, User }
import server/members { Member, Members }
import server/store
import ./roles
import ./state { Entry, Job, Note, Stage, State, Wall }

pub fn is_owner(user: User) -> Bool { roles.with_rank(user.role) is :owner }

pub fn can_sign_in(member: Member) -> Bool { not member.disabled and not member.invited }

// ## Walls

pub fn walls(db: State, _user: User) -> List<(Text, Wall)> {
  claim every listed in result { db.walls.row(listed.0) == listed.1 }
  claim every id: Text {
    if db.walls.row(id) is some(saved) { result.has((id, saved)) }
  }

  db.walls.all().to_list()
}

pub fn wall(db: State, _user: User, id: Str) -> Wall { find_wall(db, id) }

// Only an owner's call is given a `Staff`.
pub fn wall_to_change(db: State, _owner: Staff, id: Str) -> Wall { find_wall(db, id) }

fn find_wall(db: State, id: Str) -> Wall {
  db.walls.get(id)
    else fail calls.not_found("That wall isn't in the list. It may have been removed.")
}

// ## Notes

pub type NoteAction = read | change | retire

pub fn notes_on(db: State, _user: User, wall_id: Str) -> List<(Text, Note)> {
  db.notes.all_with_key(it => it.wall, wall_id).to_list()
}

pub fn note(db: State, user: User, id: Str, action: NoteAction) -> Note {
  saved = db.notes.get(id) else fail calls.not_found("There's no such note.")
  if note_refusal(user, saved, action) is some(reason) { fail calls.forbidden(reason) }
  saved
}

// Why `user` may not do that, or none if they may. The queries ask this too, so that the page
// offers only what the server would allow.
pub fn note_refusal(user: User, saved: Note, action: NoteAction) -> Str? {
  note_rules(action, is_author: saved.author_id == user.id, by_owner: is_owner(user))
}

table note_rules(action: NoteAction, is_author: Bool, by_owner: Bool) -> Str? {
  :read   | _     | _     => none
  _       | true  | _     => none
  :retire | false | true  => none
  :retire | false | false => "Only its author or an owner can retire a note or bring it back."
  :change | false | _     => "Only its author can change a note."
}

// ## Jobs

pub type JobAction = read | work_on | cancel | hand_over

pub fn jobs(db: State, _user: User) -> List<(Text, Job)> { db.jobs.all().to_list() }

pub fn jobs_on(db: State, _user: User, wall_id: Str) -> List<(Text, Job)> {
  claim every listed in result {
    db.jobs.row(listed.0) == listed.1 and listed.1.wall_id == wall_id
  }

  claim every id: Text {
    if db.jobs.row(id) is some(job) and job.wall_id == wall_id { result.has((id, job)) }
  }

  db.jobs.all_with_key(it => it.wall, wall_id).to_list()
}

pub fn job(db: State, user: User, id: Str, action: JobAction) -> Job {
  saved = db.jobs.get(id) else fail calls.not_found("There's no such job.")
  if job_refusal(user, saved, action) is some(reason) { fail calls.forbidden(reason) }
  saved
}

pub fn job_refusal(user: User, saved: Job, action: JobAction) -> Str? {
  job_rules(action, saved.stage, is_worker: saved.worker_id == user.id, by_owner: is_owner(user))
}

table job_rules(action: JobAction, stage: Stage, is_worker: Bool, by_owner: Bool) -> Str? {
  :read      | _         | _     | _     => none
  _          | :done     | _     | _     => "That job has already been marked done."
  _          | :canceled | _     | _     => "That job has been canceled."
  _          | :open     | true  | _     => none
  :cancel    | :open     | false | true  => none
  :cancel    | :open     | false | false => "Only its worker or an owner can cancel a job."
  :hand_over | :open     | false | true  => none
  :hand_over | :open     | false | false => "Only its worker or an owner can hand a job over."
  :work_on   | :open     | false | _     => "Only the job's own worker can do that."
}

// Why the job can't be handed to that person, or none if it can.
pub fn successor_refusal(accounts: Members, job: Job, person_id: Str) -> Str? {
  if person_id == job.worker_id { return "It's already their job." }
  if accounts.get(person_id) is some(person) and can_sign_in(person) { return none }
  "A job can only be handed to someone who can sign in."
}

// ## Go-aheads

// Why `user` may not give or withdraw a go-ahead for that note in that job, or none if they may.
pub fn go_ahead_refusal(user: User, job: Job, note: Note) -> Str? {
  go_ahead_rules(
    job.stage,
    by_owner: is_owner(user),
    is_worker: job.worker_id == user.id,
    is_author: note.author_id == user.id,
  )
}

// Whether the note's author can sign in and do so, even without being an owner.
pub fn author_may_decide(accounts: Members, job: Job, note: Note) -> Bool {
  is_worker = job.worker_id == note.author_id
  accounts.get(note.author_id) is some(author)
    and can_sign_in(author)
    and go_ahead_rules(job.stage, by_owner: false, is_worker: is_worker, is_author: true) is none
}

table go_ahead_rules(stage: Stage, by_owner: Bool, is_worker: Bool, is_author: Bool) -> Str? {
  :done     | _     | _     | _     => "That job has already been marked done."
  :canceled | _     | _     | _     => "That job has been canceled."
  :open     | true  | _     | _     => none
  :open     | false | true  | _     => "You can't give or withdraw a go-ahead for your own job."
  :open     | false | false | true  => none
  :open     | false | false | false => "Only the note's author or an owner can do that."
}

pub fn note_to_decide_on(db: State, user: User, job: Job, note_id: Str) -> Note {
  saved = note(db, user, note_id, :read)
  if go_ahead_refusal(user, job, saved) is some(reason) { fail calls.forbidden(reason) }
  saved
}

// ## The log

pub fn log_page(db: State, _user: User, cursor: Str, size: Size) -> store.Page<(Text, Entry)> {
  db.log.all().reversed().page(cursor, size, (id, entry) => some((copy id, copy entry)))
}

// One for each of the note's revisions, oldest first.
pub fn lines_about(db: State, _user: User, note_id: Str) -> List<(Text, Entry)> {
  db.log.all_with_key(it => it.note, note_id).to_list()
}

// Tests the note's newest `count` lines, and reads no more of them than it has to.
pub fn any_recent_line(
  db: State,
  _user: User,
  note_id: Str,
  count: Int,
  test: fn(Entry) -> Bool,
) -> Bool {
  for line in db.log.all_with_key(it => it.note, note_id).reversed().limit(count) {
    if test(line.value()) { return true }
  }

  false
}
