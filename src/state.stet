// What the server saves, and the rules that every change has to keep.
import server/members
import server/saved_state
import server/store
import ../share/depths { Sounding }
import ../share/details { JobPlan, Kind, Name, NoteDetails, Remarks, WallDetails }
import ../share/geometry { Face, Rect }
import ./roles { Role }
import ./rules

pub type UserName = Text
  where not it.is_blank() and it.char_count() <= 100, "Enter a name of up to 100 characters."

pub data Wall {
  details: WallDetails,
  revision: Int = 1,  // This goes up when its size or its rooms change.
  former_rooms: List<Side> = [],
  former_names: List<Name> = [],
}

// A name that one face's room has, or used to have.
pub data Side { face: Face, room: Name }

pub data Note {
  wall_id: Text,
  number: Int,  // Its label in the wall's drawings.
  author_id: Text,
  recorded_at: Moment,
  details: NoteDetails,
  why_retired: Name? = none,  // It's in force while this is none.
  revision: Int = 1,          // This goes up at each change.
}

pub data NoteIndexes { wall: store.Index<Text> }

pub NoteIndexes is store.Indexes<Text, Note> {
  fn add_keys(edit self, _id: Text, note: Note) { @wall.add(note.wall_id) }
}

// One note, as it stood beside one job on one wall, in one worker's `turn` at that job.
pub data Stamp {
  note_id: Text,
  note_revision: Int,
  job_revision: Int,
  wall_revision: Int,
  turn: Int = 0,
}

// It keeps the note as the worker read it, for the record. An earlier release kept only the title.
// The rest is Frozen, so that the lists of jobs don't copy each note's remarks.
pub data Acknowledgement { stamp: Stamp, title: Text, at: Moment, shown: Frozen<Sighting>? = none }

// What a briefing showed of a note, as it's seen from `room`. An earlier release's briefings showed
// no `sounding`.
pub data Sighting {
  kind: Kind,
  remarks: Remarks,
  position: Rect,
  room: Text,
  gap: Int,
  sounding: Sounding? = none,
}

// All that a go-ahead is given for. An acknowledgement outlasts a new day, so it goes by the stamp
// alone.
pub data Occasion { stamp: Stamp, day_revision: Int }

// Leave to drill at one pipe or cable. Its `stamp` and `day_revision` are its Occasion, which
// earlier releases saved in these two fields.
pub data GoAhead {
  stamp: Stamp,
  title: Text,
  giver_id: Text,
  at: Moment,
  reason: Name,
  withdrawal: Withdrawal? = none,
  day_revision: Int = 0,
}

pub fn GoAhead.stands_on(self, occasion: Occasion) -> Bool {
  @stamp == occasion.stamp and @day_revision == occasion.day_revision and @withdrawal is none
}

pub data Withdrawal { person_id: Text, at: Moment }

// `person_id` is whoever handed the job over.
pub data Handover { from_id: Text, to_id: Text, person_id: Text, at: Moment }

pub type Stage = open | done | canceled

pub data Job {
  wall_id: Text,
  worker_id: Text,
  plan: JobPlan,
  stage: Stage = :open,
  acknowledgements: List<Acknowledgement> = [],  // The latest for each note.
  revision: Int = 1,  // This goes up when its area, its margin or its hole changes.
  superseded: List<Acknowledgement> = [],  // Those that lapsed, and were given again.
  go_aheads: List<GoAhead> = [],  // Oldest first. Each is known by its position.
  path_at_close: List<Stamp> = [],  // The notes that were then in the drill's path.
  handovers: List<Handover> = [],  // Oldest first.
  day_revision: Int = 0,  // This goes up when its day is changed, set or cleared.
}

// Its first worker has turn 0, and each handover begins the next.
pub fn Job.turn(self) -> Int { @handovers.size }

pub fn Job.worker_in(self, turn: Int) -> Text { @handovers.get(turn)?.from_id else @worker_id }

pub fn Job.occasion(self, take stamp: Stamp) -> Occasion {
  Occasion { stamp, day_revision: @day_revision }
}

pub data JobIndexes { wall: store.Index<Text> }

pub JobIndexes is store.Indexes<Text, Job> {
  fn add_keys(edit self, _id: Text, job: Job) { @wall.add(job.wall_id) }
}

pub type Subject = wall | note(id: Text) | job(id: Text)

// What a note said, with the name of the room that it was measured in.
pub data Version { details: NoteDetails, room: Text }

// A line that records or changes a note has the version that it `saved`, unless an earlier release
// wrote it. So a change also keeps the one that it `replaced`, which may be in no other line.
pub data Entry {
  at: Moment,
  person_id: Text,
  wall_id: Text,
  subject: Subject,
  deed: Text,
  saved: Version? = none,
  replaced: Version? = none,
}

pub data LogIndexes { note: store.Index<Text> }

pub LogIndexes is store.Indexes<Text, Entry> {
  fn add_keys(edit self, _id: Text, entry: Entry) {
    if entry.subject is :note(note_id) { @note.add(note_id) }
  }
}

// Everyone who is signed in may see all of these rows, so none is private.
pub type State {
  // By user id. Show these to others, and not email addresses.
  pub names: store.Table<Text, UserName> = store.Table(),
  pub walls: store.Table<Text, Wall> = store.Table(),
  pub notes: store.Table<Text, Note, store.InMemory, NoteIndexes> = store.Table(),
  pub jobs: store.Table<Text, Job, store.InMemory, JobIndexes> = store.Table(),
  pub log: store.Table<Text, Entry, store.InMemory, LogIndexes> = store.Table(),
}

pub State is store.Tables

pub const database = saved_state.Database<State>.new()

// Users sign in with an email address that they've shown is theirs. Their session is in a cookie.
pub const store_options: saved_state.Options = saved_state.Options {
  members: members.Options {
    token_transport: :cookie,
    names: :confirmed_emails,
    top_role: Role.owner.rank(),  // This lets one owner remove another who has left.
  },
}

pub State is saved_state.Stored {
  keeps_members = true
  keeps_jobs = true
  staff_role = Role.owner.rank()  // The lowest rank for an export that takes `Staff`.

  // This runs after every change, whichever mutation made it, and nothing is saved if a rule is
  // broken. Each `proved require` also has `stet prove` show that no mutation breaks that rule.
  fn rules(before: State, after: State, edit tx: saved_state.Tx) {
    // A new table won't compile until it's listed here, as a reminder to give it rules.
    State { names: _, walls: _, notes: _, jobs: _, log: _ } = after

    kept_people = tx.keeps_rule(
      "only an owner sets someone else's name",
      rules.names_by_self_or_owner(before, after, tx),
    )
    proved require kept_people

    kept_walls = tx.keeps_rule(
      "only an owner adds, changes or removes a wall",
      rules.walls_by_owner(before, after, tx),
    )
    proved require kept_walls

    kept_layout = tx.keeps_rule(
      "a change to a wall's size or rooms gives it a new revision",
      rules.layout_is_revised(before, after),
    )
    proved require kept_layout

    kept_rooms = tx.keeps_rule(
      "a wall remembers each name that its rooms have had",
      rules.rooms_are_remembered(before, after),
    )
    proved require kept_rooms

    kept_former_names = tx.keeps_rule(
      "a wall remembers what it has been called",
      rules.names_are_remembered(before, after),
    )
    proved require kept_former_names

    kept_own_names = tx.keeps_rule(
      "no wall takes a name that another has or has had",
      rules.names_stay_with_their_walls(before, after),
    )
    proved require kept_own_names

    kept_sides = tx.keeps_rule(
      "no room takes a name that is or has been on its other side",
      rules.rooms_keep_their_sides(before, after),
    )
    proved require kept_sides

    kept_record = tx.keeps_rule(
      "a note is never deleted, and each change gives it a new revision",
      rules.notes_are_kept(before, after),
    )
    proved require kept_record

    kept_notes = tx.keeps_rule(
      "a note is its author's, though an owner may retire it",
      rules.notes_by_author(before, after, tx),
    )
    proved require kept_notes

    kept_origin = tx.keeps_rule(
      "a note keeps its number, and the time that it was recorded",
      rules.notes_keep_their_origin(before, after, tx),
    )
    proved require kept_origin

    kept_history = tx.keeps_rule(
      "a job is never deleted or reopened, and moving it gives it a new revision",
      rules.jobs_are_kept(before, after),
    )
    proved require kept_history

    kept_days = tx.keeps_rule(
      "a change to a job's day gives the day a new revision",
      rules.days_are_revised(before, after),
    )
    proved require kept_days

    kept_jobs = tx.keeps_rule(
      "a job is its worker's, apart from its go-aheads, though an owner may cancel it or hand it over",
      rules.jobs_by_worker(before, after, tx),
    )
    proved require kept_jobs

    kept_handovers = tx.keeps_rule(
      "a job changes hands only by a handover, which stays in its record",
      rules.handovers_are_recorded(before, after, tx),
    )
    proved require kept_handovers

    kept_reading = tx.keeps_rule(
      "a note is acknowledged only as it stands, and while it's in the job's briefing",
      rules.acknowledged_as_it_stands(before, after, tx),
    )
    proved require kept_reading

    kept_acknowledgements = tx.keeps_rule(
      "a job keeps one acknowledgement for each note that its worker has read",
      rules.acknowledgements_are_kept(before, after),
    )
    proved require kept_acknowledgements

    kept_superseded = tx.keeps_rule(
      "an acknowledgement that's given again stays in the record as it was",
      rules.superseded_are_kept(before, after),
    )
    proved require kept_superseded

    kept_giving = tx.keeps_rule(
      "a go-ahead is given only by someone who may, for a note in the drill's path that has none",
      rules.go_aheads_are_due(before, after, tx),
    )
    proved require kept_giving

    kept_go_aheads = tx.keeps_rule(
      "a go-ahead stays as it was given, though someone who could give it may withdraw it",
      rules.go_aheads_are_kept(before, after, tx),
    )
    proved require kept_go_aheads

    kept_close = tx.keeps_rule(
      "a closed job keeps which of its go-aheads had lapsed",
      rules.lapses_are_recorded(before, after),
    )
    proved require kept_close

    kept_briefing = tx.keeps_rule(
      "a job is marked done only while it's briefed",
      rules.done_when_briefed(before, after),
    )
    proved require kept_briefing

    kept_log = tx.keeps_rule(
      "the log is only added to, in one's own name and at the true time",
      rules.log_only_grows(before, after, tx),
    )
    proved require kept_log

    kept_lines = tx.keeps_rule(
      "each change to a wall, a note or a job writes a line about it in the log",
      rules.changes_are_logged(before, after),
    )
    proved require kept_lines

    kept_versions = tx.keeps_rule(
      "the log keeps each version of a note, and none that it never had",
      rules.versions_are_logged(before, after),
    )
    proved require kept_versions
  }

  // These are also tested on all the rows when a new release starts.
  fn invariants(before: State, after: State, edit checks: saved_state.Checks) {
    kept_names = checks.keeps_rule(
      "no wall's name is spelled as another's is or has been",
      rules.no_walls_are_identical(before, after),
    )
    proved require kept_names

    kept_numbers = checks.keeps_rule(
      "no two notes on a wall share a number",
      rules.numbers_are_unique(before, after),
    )
    proved require kept_numbers

    kept_sides = checks.keeps_rule(
      "no room is spelled as the one behind it is or has been",
      rules.no_sides_are_identical(before, after),
    )
    proved require kept_sides

    kept_used_walls = checks.keeps_rule(
      "a wall that has ever had a note or a job isn't removed",
      rules.walls_stay_under_their_work(before, after),
    )
    proved require kept_used_walls

    kept_note_places =
      checks.keeps_rule("every note in force lies on its wall", rules.notes_fit(before, after))
    proved require kept_note_places

    kept_job_places =
      checks.keeps_rule("every open job lies on its wall", rules.jobs_fit(before, after))
    proved require kept_job_places

    proved require if rules.all_is_in_place(before) and checks.have_passed() {
      rules.all_is_in_place(after)
    }
  }
}
