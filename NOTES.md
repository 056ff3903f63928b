# Notes

## Open questions
- **Are the margin's corners round or square?** We made them square: the margin is the drilling area
  grown by the same distance left, right, up and down. That lists every note that round corners
  would, and a few more on the diagonals.
- **Is a job with no notes nearby briefed?** We say yes, since there's nothing to acknowledge. Its
  page adds that an empty log doesn't mean an empty wall.
- **Does a margin reach round a corner?** No. The brief doesn't say which walls meet, so each stands
  alone. A briefing says so when its margin runs past the wall's edge.
- **Should the app guard against one wall being listed twice?** It refuses only a repeated name. If
  the same wall is added from each room under two names, a pipe on one doesn't warn a job on the
  other. It could ask before adding a second wall between the same two rooms.
- **May a wall take a name that another has had?** Yes, and nobody's briefing ends. Someone who goes
  by the name could then record a pipe on the wrong wall. It could be refused, as it is for rooms.
- **Should the record keep what a note used to say?** A change replaces its place and remarks, and
  the log says only that it changed. So a finished job shows which notes its worker acknowledged,
  but not where they were then. The alternative is to keep every version.
- **Should there be a limit on notes and jobs?** There's none. Someone who is invited could slow the
  first screen for everyone by adding thousands of both to one wall.
- **Is there one house or several?** One to a server.

## Rules that always hold

### Who may see and do what
- A visitor sees nothing. People get in only by an owner's invitation.
- Everyone who is signed in sees every wall, note and job, since a hidden note could hurt someone.
- Only owners see email addresses, invite people, give roles and disable accounts.
- Only owners add, change or remove walls.
- Tradespeople and owners record notes and post jobs, and only in their own name.
- Only its author changes what a note says. Its author or an owner may retire it, or bring it back.
- Only its worker changes a job, or acknowledges a note for it. Not even an owner can do it for them.
  An owner may cancel it, as when its worker has left.

### Places
- A spot measured from either side of a wall is the same place, in whole millimeters.
- A wall's rooms never change sides, in one change or over several, since that would mirror all
  that's pinned to it.
- Every note in force and every open job lies wholly on its wall.
- A wall that has ever had a note or a job isn't removed, and nothing moves to another wall.

### Briefings
- A briefing lists every note within the job's margin, whichever side it was measured from.
- A note that just touches the margin is included.
- A job is briefed only while its worker has acknowledged every one of those notes. So it stops being
  briefed when someone adds a nearby note, even if that's the worker.
- No screen says "Briefed" unless it has heard from the server in the last 10 seconds. Otherwise it
  says that it can't check, and still shows the notes that it has.
- An acknowledgement is of what the worker saw. It lapses when the note changes, when the job's area
  or margin does, or when the wall's size or rooms do.
- Nobody acknowledges a note, or a change to one, before it exists, or a note that isn't in the
  job's briefing.
- A job keeps its worker's latest acknowledgement of each note, with the title that they read and
  the time.
- A job is marked done only while it's briefed. One that's done or canceled never changes again.

### The record
- No note or job is ever deleted.
- A note's number is unique on its wall, and never changes.
- The log is only added to. Each change to a wall, a note or a job writes a line about it, with who
  made it and when.

## Other rules that you'd notice
- A wall is 100 to 50,000 mm each way. A rectangle is at least 1 mm each way. A margin is 0 to
  2,000 mm, and starts at 150.
- A wall's two rooms differ, and no two walls share a name. Capitals, spacing and invisible
  characters don't count.
- A measurement is kept as it was taken. If an owner corrects a wall's size, each note and job keeps
  its distance from its own corner. The correction is refused if one would no longer fit.
- Choosing another room or corner in a form keeps the numbers, and so moves the rectangle.
- A retired note or a closed job may lie off a wall that has since shrunk. Its position can then be
  below zero.
- A wall's rooms can be renamed. A name that one side has ever had is refused for the other, even if
  nothing is pinned to the wall yet. Such a wall can be removed and added again.
- Dragging on a form's drawing fills in its measurements, to the centimeter. Once any has been typed
  or saved, only a mouse does that, and a finger or a pen scrolls the page.
- A retired note needs a reason. It stays in the record, but leaves the drawings and briefings.
- A job's day is optional, and can't be set to one that has passed in every time zone. A job whose
  day has gone by stays open, and its worker is still warned.
