# Notes

## Rules that always hold

### Who may see and do what
- A visitor sees nothing. People get in only by an owner's invitation.
- Everyone who is signed in sees every wall, note and job, since a hidden note could hurt someone.
- Only owners see email addresses, invite people, give roles, disable accounts, and add, change or
  remove walls.
- Tradespeople and owners record notes and post jobs, and only in their own name.
- Only its author changes what a note says. Its author or an owner may retire it, or bring it back.
- Only its worker changes a job, acknowledges a note for it or marks it done. Not even an owner can
  do that for them. Its worker or an owner may cancel it, or hand it over.
- Only a note's author or an owner gives or withdraws a go-ahead for it. A tradesperson never does
  either for their own job, but an owner may.

### Places
- A spot measured from either side of a wall is the same place, in whole millimeters.
- So is a depth. It's kept from the face that its note was measured from. From the other face it
  follows from the wall's thickness, and is unknown without one.
- Every note in force and every open job lies wholly on its wall, and no such note goes deeper than
  the wall is thick.
- A wall that has ever had a note or a job isn't removed, and nothing moves to another wall.

### Telling walls apart
- Names of walls or rooms that differ only in capitals, spaces, apostrophes, quotation marks, hyphens,
  dashes or invisible characters are the same name. Each is shown as it was typed.
- A wall never takes a name that another listed wall has or has had. Nor does a side take one that
  the wall's other side has or has had, since that would mirror all that's pinned to it.
- Look-alikes that an earlier release saved are the one exception. They're never renamed or merged,
  and don't stop a correction. Each may keep its name or type it another way, until it gives that
  name up. But it's never made identical to what the other is or was, capitals and extra spaces
  aside, so they can't swap sides either.
- No wall comes to share both rooms with another unless an owner, shown that other wall, said that
  they're different. The rooms' order doesn't matter.

### Briefings
- A briefing lists every note in force within the job's margin, whichever side it was measured from,
  even one that just touches the margin or is out of reach. A note's earlier versions are never in one.
- A note is out of reach only if the hole and the note's depth from the worker's side are both known,
  and the hole stops more than 10 mm short of it.
- A pipe or cable is in the drill's path if it overlaps or touches the drilling area, and isn't out
  of reach. A weak spot never is.
- A job is briefed only while its present worker has acknowledged every note in its briefing, and
  each one in the drill's path has a standing go-ahead. So it stops being briefed when someone adds
  a nearby note, even if that's the worker.
- A job is marked done only while it's briefed. One that's done or canceled never changes again.
- No screen says "Briefed" unless it has heard from the server in the last 10 seconds. Otherwise it
  says that it can't check, and shows the notes that it has for as long as it stays open.

### Acknowledgements and go-aheads
- Each is of what the person saw, so none is given for a note, or a change to one, before it exists.
  A note is acknowledged only while it's in an open job's briefing, and gets a go-ahead only while
  it's in that job's path.
- Both lapse when the note changes, when the job's area, hole or margin does, when the wall's size,
  thickness or rooms do, even in their capitals, or when the job is handed over. A go-ahead also
  lapses when the job's day is changed, set or cleared. Undoing the change revives neither. Nothing
  else lapses them, such as a new title, the day going by, or a giver who is demoted or disabled.
- Only one go-ahead stands for a note and a job at a time, so withdrawing it always ends the
  briefing. It can be withdrawn only while the job is open, and the acknowledgement still stands.

### Handovers and canceling
- A job has exactly one worker at a time. It's never handed to its present worker, or to someone who
  is disabled or hasn't accepted their invitation.
- A handover keeps the job's address, wall and plan, even a day that has gone by. From then on the
  job is the new worker's in every way, and the earlier one has no more say than others in their role.
- Handing over or canceling saves nothing if the job's worker or plan has changed since its question
  was opened, even if the job has come back to the same worker. A plan that has been changed and
  changed back stops either only if the page showed it in between. The page says why, and the person
  can then try again.

### Forms
- A form that someone comes back to never pairs some of what they entered with other values for the
  rest. It's just as they left it, or else it starts wholly afresh and says so. README.md gives the
  one exception, which is a device whose storage fills up.

### The record
- No note or job is ever deleted. A note's number is unique on its wall, and never changes.
- A job keeps each of its workers' acknowledgements, with who gave it, the time and what the briefing
  showed: the note's kind, title and remarks, its position, the room that it's seen from, its
  distance, its depth, the hole and the reach.
- A job keeps every handover, and every go-ahead with its note, giver, time and reason. A closed one
  also keeps whether each go-ahead still stood at the close.
- None of that, and nothing that a note once said, is ever lost or rewritten. Where an earlier
  release didn't keep it, the page says so, and doesn't put today's in its place.
- The log is only added to. Each change to a wall, a note or a job writes a line about it, with who
  made it and when. So does giving or withdrawing a go-ahead, and handing a job over.

## Other rules that you'd notice

### Measurements
- A wall is 100 to 50,000 mm each way. A rectangle is at least 1 mm each way. A margin is 0 to
  2,000 mm, starts at 150, and has square corners. There's no limit on the number of notes or jobs.
- Depths are optional. A wall is 10 to 2,000 mm thick. A hole is 1 to 2,000 mm deep, and may go right
  through. A note has both a start and an end or neither, at least 1 mm apart and from 0 to 2,000.
- A measurement is kept as it was taken. If an owner corrects a wall's size, each note and job keeps
  its distance from its own corner, and each note its depth from its own face. The correction is
  refused if one would no longer fit.
- A retired note or a closed job may lie off a wall that has since shrunk. Its position or its
  depth can then be below zero, and such a note can't be brought back until it fits. A new depth
  always has to fit.

### Walls
- A name that another wall has had is refused with what that wall is called now. A wall or a side may
  take back its own, and a removed wall's names are free again. A side's name is refused for the
  other even if nothing is pinned to the wall yet, but such a wall can be removed and added again.
- The first screen has one button for a room, however many ways its name is typed.
- An owner who puts a wall between the same two rooms as others is shown their names and sizes.
  Declining keeps what they typed. They're asked again if another has appeared meanwhile, or if one
  has a new name or size. A change that leaves a wall between the same two rooms asks nothing.

### Notes
- A retired note needs a reason. It stays in the record, but leaves the drawings and briefings.
- A note's page lists each version, retirement and bringing back, newest first, with who and when.
  Saving with nothing changed adds nothing. A version names its room as it was called then, and
  gives today's name too if that differs.

### Jobs
- A job's day is optional, and can't be set to one that has passed in every time zone. A job whose
  day has gone by stays open, and its worker is still warned.
- A job with no notes nearby is briefed. Its page adds that an empty log doesn't mean an empty wall.
- A briefing gives each note's depth from the worker's side. For those within the margin, it says by
  how much each is out of reach, or that it's within reach, or every figure that's missing.
- Where the thickness is known, a briefing draws a section through the wall. A note or a hole with no
  depth is drawn there in outline, right across the wall.
- A briefing names and links the other walls between its two rooms, and says that their notes aren't
  included. They don't affect whether it's briefed.
- While only go-aheads are missing, a job says "Needs a go-ahead", and its page says who can give
  each. It doesn't name an author who is disabled. The count beside "Jobs" includes such a job, and
  a wall's card counts it separately.
- A go-ahead needs a reason of up to 80 characters, and may come before the acknowledgement. Each
  person's first screen links those that wait and that they could give. A briefed job's verdict has
  each standing one's giver and reason.
- "Cancel job" says whose job it is. "Hand over" offers the other people who can sign in, in
  alphabetical order, and the new worker's notes start as unread.
- A job's page lists its handovers, newest first: from whom, to whom, by whom and when. If it has
  any, its record says who gave each acknowledgement.
- A closed job links each acknowledgement to its note, and says if that has since been changed or
  retired. It also says if the wall's size or rooms, or the job's area, hole or margin, changed
  afterwards. Acknowledgements that were given again are listed below the latest ones.

### Forms and drawings
- What's entered for a wall, a note or a job, even by dragging, stays on that device for that account
  until it's saved, canceled or discarded, or for six months. It outlasts a sign-out. The form opens
  with it, and says that it isn't saved. If the record has changed meanwhile, it's only listed.
- Choosing another room or corner in a form keeps the numbers, and so moves the rectangle. Its depths
  are then from that room too.
- Dragging on a form's drawing fills in its measurements, to the centimeter. Once any has been typed
  or saved, only a mouse does that, and a finger or a pen scrolls the page.
- A pin always points at its own note. If it would cover another, it moves along its note or turns
  to another side, if that alone gets it clear at a phone's size.
- A range such as "1,200–1,250 mm" stays on one line.
