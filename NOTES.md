# Notes

## Open questions
- **May look-alikes from an earlier release be made identical?** We say no, though that clash isn't
  new. "Tom’s wall" can't be respelled "Tom's wall" beside a wall that has or had that spelling, and
  "Bedroom 2" and "Bedroom2" can't swap sides. Either would pass a name on, or mirror a wall.

## Rules that always hold

### Who may see and do what
- A visitor sees nothing. People get in only by an owner's invitation.
- Everyone who is signed in sees every wall, note and job, since a hidden note could hurt someone.
- Only owners see email addresses, invite people, give roles and disable accounts.
- Only owners add, change or remove walls.
- Tradespeople and owners record notes and post jobs, and only in their own name.
- Only its author changes what a note says. Its author or an owner may retire it, or bring it back.
- Only its worker changes a job, or acknowledges a note for it. Not even an owner can do it for them.
  An owner may cancel it, as when its worker has left.
- Only its worker or an owner hands a job over, and only while it's open.
- Only a note's author or an owner gives or withdraws a go-ahead for it. A tradesperson never does
  either for their own job, but an owner may.

### Places
- A spot measured from either side of a wall is the same place, in whole millimeters.
- So is a depth. It's kept from the face that its note was measured from. From the other face it
  follows from the wall's thickness, and is unknown without one.
- A wall's thickness is part of its size, and a job's deepest hole is part of its area.
- A wall's rooms never change sides, in one change or over several, since that would mirror all
  that's pinned to it.
- Every note in force and every open job lies wholly on its wall, and no such note goes deeper than
  the wall is thick.
- A wall that has ever had a note or a job isn't removed, and nothing moves to another wall.

### Telling walls apart
- No wall comes to share both rooms with another unless an owner, shown that other wall, said that
  they're different. The rooms' order doesn't matter.
- Names of walls or rooms that differ only in capitals, spaces, apostrophes, quotation marks, hyphens,
  dashes or invisible characters are the same name. Each is shown as it was typed.
- A name never passes from one listed wall to another.
- Look-alikes that an earlier release saved are never renamed or merged, and don't stop a correction.

### Briefings
- A briefing lists every note within the job's margin, whichever side it was measured from.
- A note that just touches the margin is included, and so is one that's out of reach, however deep.
- A job is briefed only while its present worker has acknowledged every one of those notes. So it
  stops being briefed when someone adds a nearby note, even if that's the worker.
- A note is out of reach only if the hole and the note's depth from the worker's side are both known,
  and the hole stops more than 10 mm short of it. A missing figure never puts it out of reach.
- No screen says "Briefed" unless it has heard from the server in the last 10 seconds. Otherwise it
  says that it can't check, and shows the notes that it has for as long as it stays open.
- An acknowledgement is of what the worker saw. It lapses when the note changes, when the job's area
  or margin does, when the wall's size or rooms do, or when the job is handed over.
- Nobody acknowledges a note, or a change to one, before it exists, or a note that isn't in the
  job's briefing.
- A job keeps each of its workers' acknowledgements, with who gave it, the time and what the briefing
  showed: the note's kind, title and remarks, its position, the room that it's seen from, its
  distance, its depth, the hole and the reach.
- A note's earlier versions are never in a briefing, and never warn anyone.
- A job is marked done only while it's briefed. One that's done or canceled never changes again.

### Go-aheads
- A pipe or cable is in the drill's path if it overlaps or touches the drilling area, and isn't out
  of reach. A weak spot never is.
- No job is briefed, or gets marked done, with one in its path that has no standing go-ahead.
- A go-ahead is given only for a note in an open job's path, and is of what its giver saw. It lapses
  for good whenever an acknowledgement would. It outlasts its giver being demoted or disabled.
- It also lapses for good when its job's day is changed, set or cleared, though the acknowledgements
  stand. A new title, or the day going by, ends neither.
- Only one stands for a note and a job at a time, so withdrawing it always ends the briefing.
- It can be withdrawn only while the job is open, and that leaves the acknowledgement standing.
- A job keeps every go-ahead, with its note, giver, time and reason. A closed one also keeps whether
  each still stood at the close.

### Handovers
- A job has exactly one worker at a time, and no handover is ever lost from its record.
- A handover keeps the job's address, wall and plan, even a day that has gone by. From then on the
  job is the new worker's in every way, and the earlier one has no more say than others in their role.
- It ends the job's acknowledgements and go-aheads, and handing it back revives neither.
- It's never to the job's present worker, or to someone who is disabled or hasn't accepted their
  invitation.
- It saves nothing if the job's worker or plan has changed since the page showed them, even if the
  job has come back to the same worker.
- Canceling likewise saves nothing if either has changed since its question was opened. The page
  says why, and the job can then be canceled afresh.

### Forms
- A form that someone comes back to never pairs some of what they entered with other values for the
  rest. It's just as they left it, or else it starts wholly afresh and says so. README.md gives the
  one exception, which is a device whose storage fills up.

### The record
- No note or job is ever deleted.
- What a note once said, and what a closed job's workers acknowledged, is never lost or rewritten.
  Where an earlier release didn't keep it, the page says so, and doesn't put today's in its place.
- A note's number is unique on its wall, and never changes.
- The log is only added to. Each change to a wall, a note or a job writes a line about it, with who
  made it and when. So does giving or withdrawing a go-ahead, and handing a job over.

## Other rules that you'd notice
- There's one house to a server, and no limit on its notes or jobs.
- A margin has square corners, and doesn't reach round a corner to the next wall. A briefing says so
  when its margin runs past the wall's edge.
- A job with no notes nearby is briefed. Its page adds that an empty log doesn't mean an empty wall.
- A wall is 100 to 50,000 mm each way. A rectangle is at least 1 mm each way. A margin is 0 to
  2,000 mm, and starts at 150.
- Depths are optional. A wall is 10 to 2,000 mm thick. A hole is 1 to 2,000 mm deep, and may go right
  through. A note has both a start and an end or neither, at least 1 mm apart and from 0 to 2,000.
- A briefing gives each note's depth from the worker's side. For those within the margin, it says by
  how much each is out of reach, or that it's within reach, or every figure that's missing.
- Where the thickness is known, an open job's briefing draws a section through the wall. A note or a
  hole with no depth is drawn there in outline, right across the wall.
- While only go-aheads are missing, a job says "Needs a go-ahead", and its page says who can give
  each. It doesn't name an author who is disabled. The count beside "Jobs" includes such a job, and
  a wall's card counts it separately.
- A go-ahead needs a reason of up to 80 characters, and may come before the acknowledgement. It's
  given on the job's page. Each person's first screen links those that wait and that they could give.
- A briefed job's verdict has each standing go-ahead's giver and reason.
- "Hand over" offers the other people who can sign in, by name alone and in alphabetical order, so
  two people with one name look alike there. The new worker's notes start as unread.
- "Cancel job" says whose job it is. A plan that has been changed and changed back doesn't stop a
  cancel or a handover, though a day that has does stop a go-ahead.
- A job's page lists its handovers, open or closed and newest first: from whom, to whom, by whom and
  when. If it has any, its record says who gave each acknowledgement.
- A wall can't take another's name, and a side can't take the other side's. A look-alike from an
  earlier release may keep its name or respell it, but not as the other is or was spelled, capitals
  and extra spaces aside. Once it has given that name up, it can't have it back while they clash.
- Respelling a room, even in capitals, lapses the wall's acknowledgements and go-aheads.
- Walls and rooms are listed in the order of their spellings, where spaces and marks do count. The
  first screen has one button for a room, however many ways it's spelled. The search on "Jobs" goes
  by the text as it's shown.
- A name that another listed wall has had is refused, with what that wall is called now. A wall may
  take back its own, and a removed wall's names are free again.
- An owner who puts a wall between the same two rooms as others is shown their names and sizes, and
  nothing is saved until they confirm. Declining keeps what they typed. They're asked again if
  another has appeared meanwhile, or if one has a new name or size. A change that leaves a wall
  between the same two rooms asks nothing.
- An open job's briefing names and links the other walls between its two rooms, and says that their
  notes aren't included. They don't affect whether it's briefed.
- A measurement is kept as it was taken. If an owner corrects a wall's size, each note and job keeps
  its distance from its own corner, and each note its depth from its own face. The correction is
  refused if one would no longer fit.
- Choosing another room or corner in a form keeps the numbers, and so moves the rectangle. Its depths
  are then from that room too.
- A retired note or a closed job may lie off a wall that has since shrunk. Its position or its
  depth can then be below zero, and such a note can't be brought back until it fits. A new depth
  always has to fit.
- A wall's rooms can be renamed. A name that one side has ever had is refused for the other, even if
  nothing is pinned to the wall yet. Such a wall can be removed and added again.
- What's entered for a wall, a note or a job, even by dragging, stays on that device for that account
  until it's saved, canceled or discarded, or for six months. It outlasts a sign-out. The form opens
  with it, and says that it isn't saved. If the record has changed meanwhile, it's only listed.
- Dragging on a form's drawing fills in its measurements, to the centimeter. Once any has been typed
  or saved, only a mouse does that, and a finger or a pen scrolls the page.
- A pin always points at its own note. If it would cover another, it moves along its note or turns
  to another side, if that alone gets it clear at a phone's size. Crowded pins can still overlap,
  even where there's room for them all.
- A range such as "1,200–1,250 mm" stays on one line.
- A retired note needs a reason. It stays in the record, but leaves the drawings and briefings.
- A note's page lists each version, retirement and bringing back, newest first, with who and when.
  Saving with nothing changed adds nothing. A version names its room as it was called then, and
  gives today's name too if that differs.
- A closed job links each acknowledgement to its note, and says if that has since been changed or
  retired. It also says if the wall's size or rooms, or the job's area, hole or margin, changed
  afterwards. Acknowledgements that were given again are listed below the latest ones.
- A job's day is optional, and can't be set to one that has passed in every time zone. A job whose
  day has gone by stays open, and its worker is still warned.
