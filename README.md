# What Is Behind This Wall

A renovation log for one house. The owners list its walls. Tradespeople pin pipes, cables and weak spots to them, measured from any corner of either side, and post where they plan to drill. Each job's briefing draws the wall from its worker's side, and lists every note within their safety margin for them to acknowledge. It says how deep each is, and whether the hole could reach it. A pipe or cable in the drill's path also needs a go-ahead from its author or an owner. A job can be handed over to someone else, who then has to be briefed afresh. A note's page has its history, and a closed job shows its acknowledgements and go-aheads as they stood then. NOTES.md has the rules.

    ADMIN_EMAIL=you@example.com ADMIN_PASSWORD=a-long-password stet run --watch

That needs Node 22.15 or later. Sign in at http://127.0.0.1:8081 as that first owner, add a wall, and invite the others from People. `stet run` prints the mail that it would send. Any owner can demote or disable any other.

## What's proved, and what's only tested
`stet prove --thorough` proves the rules below for every input, taking Stet's store on trust. None of them says that a call can't panic. Many rely on these three things, which are only tested:
- **Which spellings are the same name,** for a wall or a room. Capitals, spaces, apostrophes, quotation marks, hyphens, dashes and invisible characters don't count.
- **Who is named.** That includes whose job it's shown as, and the names on a note, an acknowledgement, a go-ahead or a handover.
- **Who counts as an owner,** and who is signed in.

A note is *in force* unless it's retired. A pipe or cable in force is *in the drill's path* if it touches the drilling area and isn't out of reach. An acknowledgement or a go-ahead *lapses* when its note, job or wall gets a new revision, or the job is handed over. A go-ahead also lapses when the job's day gets one.

**Places**
- A rectangle is the same place on both faces, to the millimeter, whichever corner it was measured from.
- A note is within the margin exactly when it touches or overlaps it, on either face. The distance that's given is never more than the distance in a straight line.
- A depth is the same place from both faces. From the far one, it's unknown exactly when the wall's thickness is.
- A note is out of reach exactly when the hole is known to stop more than 10 mm short of it. If a figure is missing, its reach is unknown, and just the missing figures are named.
- A rectangle that's dragged out lies on the wall, and its measurements put it in that same place. Turning the pointer into that rectangle, and choosing the face and the corner, are only tested.

**What the server sends**
- A briefing lists every note in force within the job's margin and no other, nearest first, however deep it lies. The wall's other notes in force are listed as further off.
- Each note in a briefing has its saved details, its distance, and its depth and reach from the worker's side. It says whether it's unread, lapsed or acknowledged, and whether it's in the drill's path. If it is, it has any go-ahead that stands.
- An open job is briefed exactly when each of those notes is acknowledged, and each in the drill's path has a go-ahead. Lapsed and withdrawn ones don't count. It needs a go-ahead exactly when only go-aheads are missing. The lists of jobs say the same.
- A briefing's other walls are just those between the same two rooms.
- The first screen lists just the waiting go-aheads that the user could give. The titles beside them are only tested.
- A closed job has each acknowledgement as it was saved, and says whether its note has been revised since, and whether it's now retired. An open job is sent no such record. Telling a changed note from one that was retired and brought back is only tested. So is saying that the job or the wall has changed.
- A closed job lists each go-ahead, with its note, time and reason, and whether it was withdrawn, had lapsed or still stood at the close. A withdrawal's time is only tested.
- A job, open or closed, lists each of its handovers, with its time.
- A note's history has just its own lines from the log, each with its time, its wording and the version that it saved. Their order, and what's shown for an earlier release's lines, are only tested.
- A wall's list of notes, and each list of jobs, has just the rows that it should, with their saved details. Nobody who is signed in is refused one.

These proofs stop before the page, and for a job's page, just before its query passes the answer on. They leave out which buttons are offered, who is offered a job or named as able to give a go-ahead, that no row is listed twice, the first screen's summary of each wall, and the rest of a note's own page.

**What the server accepts**
- A note that fits its wall, in depth too, is saved as it was sent, and ends the briefing of every job that it's near. A job that fits and has no day is saved as it was sent too.
- If a change to a wall, a note or a job's plan is accepted, it's saved as it was sent. A job's new title or day leaves the rest of the job as it was, except that a new day lapses its go-aheads.
- A wall is added, or changed to lie between other rooms, only if every other wall between them is confirmed, with the name and size that it has now. That the page confirms just what the owner agreed to is only tested.
- A worker can acknowledge a note exactly when their job is open and the note is in its briefing, just as they saw it. No other note is acknowledged with it.
- A worker can mark their job done exactly when it's briefed and its plan is as they saw it.
- A job's worker or an owner can cancel it exactly when it's open, its plan is as they saw it, and it hasn't changed hands since. That the page sends what it showed when the question was opened is only tested.
- An owner may give or withdraw a go-ahead, and so may the note's author unless it's their own job. They can give one exactly when the job is open, the note is in its path with none standing, and the note, the wall and the job's area, hole, margin, day and worker are as they saw them. They can withdraw one exactly when it stands and the job is open. Neither changes the rest of the job.
- A job's worker or an owner can hand it over exactly when it's open, its plan is as they saw it, and it hasn't changed hands since. The new worker has to be someone else who has accepted their invitation and isn't disabled. The rest of the job stays as it was.

**What no change to the saved data can do,** even by code that's added later
- Change a note, a job's area, hole, margin or day, or a wall's size, thickness or rooms without a new revision.
- Acknowledge a note that isn't in the briefing, or save the acknowledgement with a false time, revision, kind, title, remarks, position, room, distance, depth, hole or reach.
- Drop or alter an acknowledgement, even one that has been given again.
- Mark a job done that isn't briefed.
- Give a go-ahead for a note that isn't in the drill's path or already has one, with a false time, revision or giver, or from someone who may not give it.
- Drop or alter a go-ahead, except that someone who could give it may withdraw it once. Close a job without keeping which had lapsed.
- Let anyone but an owner change a wall or another person's name, anyone but its author change a note, or anyone but its worker change a job or acknowledge for it. The exceptions are go-aheads, and that an owner may retire or bring back a note, and cancel a job or hand it over.
- Change a job's worker without saving from whom, to whom, by whom and when. Drop or alter a handover, or make one up. Save an acknowledgement or a go-ahead that would count under a later worker.
- Leave a note in force or an open job off its wall, or such a note deeper than its wall is thick. Move either to another wall, or remove a wall that has ever had one.
- Give one side of a wall a name that the other has or has had, or give a wall a name that another listed wall has or has had. One that already has such a name, from an earlier release, may keep it, but is never spelled as the other is or was.
- Delete a note or a job, change a closed job, change a note's number, or give two notes on a wall the same one.
- Rewrite the log, or change a wall, a note or a job without a line there that says who did it and when. The line's wording, which has a retirement's or a go-ahead's reason, is only tested.
- Record or change a note without keeping in that line what it now says and what it said before, or keep a version that it never had.

That last list is also checked at every change. Rows that an earlier release saved are outside the proofs, so a new release checks their places, numbers and spellings before it starts. If it refuses, its log names the rule and the row, which you then mend in the earlier release.

**The rest is only tested,** by `stet test --thorough --scripts`. That includes all that the page draws and says, that a form comes back as it was left, that the page stops saying "Briefed" once it has lost touch with the server, that other allowed changes are accepted, what the other changes save, the limit on a job's day, inviting people and giving roles, and that only owners can tell an email address. Two tests compare the server with plain models over generated steps. The scenes read each screen from both rooms, and try stale and offline screens, races, lost replies, crashes and disk faults. Some run in Chromium.

## Known limits
Each of these could hurt someone who doesn't know of it.

**A job can say "Briefed" when it isn't safe to drill**
- Other spellings are other names, such as "Bedroom two" and "Bedroom 2", "Café" and "Cafe", or "St. John's" and "St John's". A wall that's listed twice like that is saved with no question, and the notes on one don't warn a job on the other.
- A margin doesn't reach round a corner, or into the floor or the ceiling. The briefing says so when it runs past the wall's edge.
- A worker can get round an owner's go-ahead for a note of their own, by retiring it or making it a weak spot.
- A go-ahead can be withdrawn and given again with another condition. The job is then briefed again, though its worker may not have read that.
- A go-ahead outlasts a new title, and its day going by. The app doesn't know what its reason means, or when the drilling is done.
- A slip in a wall's size can move a note out of a margin. The log doesn't say what the size or the rooms were before.
- "Briefed" can be up to 10 seconds old. Back can also show a much older one for a moment, if the line has just dropped. A printed briefing doesn't say when it was printed, so it outlives any new note.

**People can be mixed up**
- Nobody is told when their job is handed over. Their open page can say "Briefed" again, for the new worker, so both might drill.
- Two people with one name look alike, in "Hand over" too. A name can't be corrected once its invitation is accepted. Each owner who is added at startup is called "Owner".

**A screen can hide something**
- On a crowded wall, one pin can cover another's number, even where there's room for both. The list beside the drawing has every note.
- On a phone, long names can hide the log's times and push a room's button off the screen, and a long wall's ruler runs together.
- With no signal, following a link from a briefing and going Back can lose its notes until the signal returns.
- If a device's storage fills up while a form is being filled in, the page says to keep it open. A reload then brings back only what was entered before that.

## What earlier releases didn't keep
Data from before there were handovers opens with none. Earlier acknowledgements and go-aheads stand, even a go-ahead whose job's day had been changed. In data from before there were depths, an open job with a pipe or cable in its area needs a go-ahead, even if it was briefed. Closed jobs stay as they are. Once this release has saved anything new to it, going back takes a backup.
- A name that a wall or a room gave up before former names were kept isn't known, so it isn't refused.
- A note that had been changed has only the version that was current then. Its history says that each earlier one wasn't kept. That version names its room as it's called today, or as it was called when the version was replaced.
- An acknowledgement has only its title and time, and the job's page says so. If it had been given again, only the log has the first.
- Walls that already shared both rooms stay listed, though nobody has confirmed that they differ.
- Look-alike names stay as they were typed, even on two walls or on both sides of one. Those walls can be used and corrected, and briefings link any that now share both rooms. Rooms that had swapped sides under look-alike names stay swapped.

## Finding your way
- share/geometry.stet resolves measurements, share/depths.stet works out depth and reach, and src/readiness.stet decides who is briefed. src/handovers.stet hands a job over, and src/history.stet reads a note's versions from the log, and a closed job's record.
- src/state.stet has the saved data and names its rules, which are in src/rules.stet. src/access.stet says who may do what. No table is private, since everyone who is invited should see every note.
- share/details.stet says which names are the same, and site/src/unsaved.stet when a form's draft comes back.
- The other files in src/ export what the screens in site/src/ call. The scenes share src/farmhouse.tests. src/model.tests and src/walls_model.tests have the plain models, src/faces.tests reads each screen from both rooms, src/phone.tests checks the layout on a phone, and src/upgrade.tests starts on four earlier releases' data.
- After changing a saved type, run `stet accept`.

The page uses Stet's look, icons, dialogs, drafts, data table and zoomable frame. It leaves out tabs, since the two sides of a wall are one drawing and a segmented control says that better. It leaves out the combobox, since a room is free text for which the browser's own suggestions are enough, and a house has few enough people for a plain select. It leaves out the diff view, since a note's history has to show each version whole. The forms' drawings aren't zoomable, because a drag there draws a rectangle. Nor is the section through a wall, whose lanes give their figures in words.

## Putting it online
Stet's pages are experimental, and `stet doc KNOWN.pages` lists their known bugs.

For a hosting service, run `stet release --verify --target x86_64-linux-gnu` and then `stet deploy docker`, which adds a Dockerfile and out/backup. Ship everything in out/, and give it these settings. `stet doc DEPLOY BACKUPS` has the rest.
- HOST=0.0.0.0 serves other machines, and PORT is 8080 by default. HOSTS lists the names that people call it by, separated by commas, such as notes.example.com or a router's nas.lan or nas.fritz.box. The server refuses any other, apart from an address or a local name such as localhost.
- STET_BEHIND_PROXY=https says that a proxy in front of it handles TLS. With no proxy, as on a local network, set it to `none`. Passwords and cookies then travel unencrypted.
- DATA is the folder that it saves in, which has to be on a disk that lasts. After the first start, set DATA_THERE=1, so that it won't start empty if that disk is missing. Back it up with `out/backup --from FOLDER --to NEW_FOLDER`, and never with cp.
- ADMIN_EMAIL and ADMIN_PASSWORD add the first owner. Use an address that's yours, since its mail can reset the password. Starting with a new address adds another owner, even while the first can still sign in.
- SMTP is the mail relay's HOST:PORT, and SMTP_LOGIN is user:password@HOST if it needs a login. MAIL_FROM is the sender's address, and SITE_URL is where a mail's links lead.
