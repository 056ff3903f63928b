# Reviews

## 2027-01-09, at cc7cea9

### What I tried
- **The built server:** both edges of the margin, the area and the 10 mm clearance, a stranger, a repeated handover, 200 rounds of eight handovers at once, a kill and restart, and a data file cut in half, which it refuses to start on. With 100 walls, 3,500 notes, 500 jobs and 500 pipes in one job's path, the calls that I timed took under 0.1 s.
- **Scenes, some in Chromium:** Back and Forward on a bad line, a note changed from two devices, two owners removing each other at once, reloading a half-filled form, a drag that ends off the drawing, odd numbers, days, ids and addresses, look-alike and long names, and the screens at 390 pixels.

I found no wrong distance, depth or status on a single wall, no lost saved data, and no way to act for someone else.

### Bugs, worst first
1. **A curly apostrophe makes another wall and another room, so a job over a pipe is "Briefed".** An iPhone types ’ where a laptop types '.
   - *Input:* add `Tom's wall`, 4,000 × 2,400, between `Tom's room` and `Landing`. Add `Tom’s wall`, the same size, between `Tom’s room` and `Landing`. On the first, record the ticket's "Hot feed" from Tom's room. On the second, post its shelf from the Landing, with a hole of 100.
   - *Right:* the second wall is refused, since to a reader it has the first one's name. Under another name, the owner is asked whether it's a different wall, and the briefing links the first (NOTES.md, "Telling walls apart").
   - *Seen:* it's saved with no question, and the first screen has two cards and two rooms that read the same. The shelf says "Briefed. Nothing is recorded within the margin", and names no other wall.
   - *Also:* a wall between `Ann's room` and `Bo's room` can be changed to `Bo’s room` and `Ann’s room` in one save, though rooms never change sides.
2. **One pin hides another's number, though there's room for both.**
   - *Input:* on a wall of 4,000 × 2,400, record four sockets of 90 × 90 from the Kitchen, in this order, across and up from the bottom left: (1,000, 1,000), (1,700, 900), (1,700, 1,000) and (1,500, 600). Post a job there at (1,000, 900), 900 × 50, with a margin of 300. Open it 390 pixels wide.
   - *Right:* four whole numbers, as the ticket and NOTES.md ask. There's room, as when pin 2 hangs down to the right and pin 4 down to the left.
   - *Seen:* only 1, 3 and 4. Pin 3 is 4 pixels from pin 2, and each is 24 across. The wall's page is the same, and at 1,280 pixels they're still only 8 apart.
3. **On a phone, long names hide the log's times and push a room off the screen.**
   - *Input:* a wall called "Bathroom wall, left of the chimney breast", between "Upstairs family bathroom" and "Master bedroom dressing area", 390 pixels wide.
   - *Right:* each line in the log shows when it was written, and the wall's page fits the screen.
   - *Seen:* each line ends "· Mar 1, 2027,…", and a longer name hides the date too. The wall's "Seen from" buttons run 65 pixels off the screen, so the page scrolls sideways.

### For the owner to decide
I saw each of these. None is plainly against the spec, but each could hurt someone.
- **Should "Cancel job" stop if the job has changed hands?** An owner opens that question on Carl's job. Carl hands it to Eli, who acknowledges its notes. Her "Cancel it" then ends Eli's job for good, with no warning, and he has to type it all again.
- **Should the earlier worker be told?** An owner hands Carl's briefed job to Eli, who acknowledges its notes. Carl's open page again says "Briefed." in green. Only the name under the title and the missing buttons show that it isn't his, so both might drill.
- **How should two people with one name be told apart?** "Hand over" offers "eli" and "eli", so a job can go to the wrong one. A name can't be corrected once its invitation is accepted.
- **May Back show an old "Briefed"?** Carl goes from his briefed job to the log, and a nearby pipe is recorded. Four minutes later he goes Back just as the line drops. For 2 seconds it says "Briefed.", while the count beside "Jobs" says that it isn't. That's within the 10 seconds that NOTES.md allows.
- **Is "Bedroom2" the same room as "Bedroom 2"?** NOTES.md says that spacing doesn't count, but a missing space does. "Wall2" between "Bedroom2" and "Hall" is saved with no question beside "Wall 2" between "Bedroom 2" and "Hall", which risks the same harm as bug 1.
- **Should a margin reach round a corner?** A job 10 mm from a corner is "Briefed", with a pipe recorded at the end of another wall of that room. Its page does say that the next wall isn't listed.

## 2027-01-09, a second review, at dbae629

The code is the same as above, so those three bugs stand. I looked where that review didn't.

### What I tried
- **The built server:** data saved by builds of ac8dc77, 6ce1132, 46f9735 and 4264359, which I then changed, handed over and closed in this one. Also a data folder behind a link, a missing one, another ADMIN_EMAIL, and accents typed two ways.
- **Scenes, some in Chromium:** leaving a form and coming back, with a corner, a depth or a drag in it. A depth changed from two devices, a save whose reply is lost for two minutes, and signing in again over a briefing. Numbers in German and French browsers, and days in the furthest time zones. Repeated, withdrawn and disabled invitations. Searching and sorting the jobs, and the log's pages. Following a link with no signal, printing, and narrow and long walls on a phone.

I found nothing wrong in older data, invitations, numbers, days, the table of jobs or the log's pages.

One thing is unexplained. In a scene with a page open, `wait(30h, jumps: 20)` stops with "The page sent more than 1000 requests with no time passing", though `wait(40h, jumps: 20)` doesn't. It depends on how the simulated clock jumps, so I haven't counted it.

### Bugs, worst first
These use the ticket's wall, pipe and shelf, with a hole of 100.
1. **After Back or a reload, a form pairs the new corner with the old figure, and Save moves the job to the other end of the wall.**
   - *Input:* Carl opens "Change" on his shelf, to give the same place from the right. He types 900 in "From the left", and then chooses "Bottom right". He opens the log and goes Back, or else reloads. He presses Save.
   - *Right:* the form has 900 from the right, as he left it, or 2,700 from the left, as it's saved. Both are over the pipe, so the job says "Don't drill yet."
   - *Seen:* the form has 2,700 from the right, which nobody entered. The shelf is saved 1,800 mm from where it was, and says "Briefed. Nothing is recorded within the margin". The form's drawing does show the move. A notice says that his text "may not have been saved" and quotes “900”, but not that the corner was kept without it.
   - *Also:* a note does the same. Pia types 2,950 for the pipe, chooses "Bottom right", reloads and saves. The pipe is then 1,000 from the right, and Carl's shelf is "Briefed". It doesn't happen if the corner is chosen before the figure is typed.
2. **Typing a depth makes Back or a reload empty the whole note.**
   - *Input:* on "Record a note", type "Cold feed", 1100, 0, 22 and 2400, the remark "Stopcock is under the stairs", and a depth of 30 to 52. Reload, or open the log and go Back.
   - *Right:* the form comes back filled in, as it does when the same note has no depth.
   - *Seen:* every box is empty. A notice quotes “Cold feed 1100 0 22 2400 Stopcock is under the stairs 30 52”, with no labels, so each figure has to be copied again. On "Change a note", typing a depth likewise undoes the other changes.
3. **On a phone, a long wall's ruler runs together.**
   - *Input:* a wall of 16,000 × 2,400, 390 pixels wide.
   - *Right:* each figure can be read.
   - *Seen:* the ruler ends "10,00012,00014,00016,000". The ticket's own wall is as bad at 320 pixels.

### For the owner to decide
I saw each of these. None is plainly against the spec, but each could hurt someone.
- **Should a go-ahead outlast a change of day?** Pia gives one with "Water is off on Tuesday". Carl moves the job to a Friday 17 days later, and retitles it "Chase a channel". It's still "Briefed" on her go-ahead.
- **Should the worker have to read a new condition?** Pia withdraws "Fine, it is a dead pipe", and gives "Water off first". Carl's job is "Briefed" again with no press from him, and only the words in the green box differ.
- **May a worker clear his own way?** Carl's job is over a pipe that he recorded, so it needs an owner's go-ahead. He retires the note, or makes it a weak spot and acknowledges it. The job is then "Briefed", with no owner asked.
- **Should a briefing survive a tap with no signal?** Carl's page says that it can't check, and still shows its notes. He taps one, gets "The server can't be reached", and goes Back. The briefing now says only that too, until the signal returns.
- **Should the log say what a wall was before?** An owner changes the width from 4,000 to 4,400. The pipe leaves the shelf's margin, and the job says "Briefed. Nothing is recorded within the margin". No line in the log has the 4,000, so a slip is hard to find or undo. Changing "Pantry" to "Hall" writes a line that names neither.
- **Should a printed briefing be dated?** It says "Briefed." in green with no time, so a sheet that's taped to the wall outlives any new note.
- **Should a new ADMIN_EMAIL always add an owner?** README.md says that it does if no owner can sign in. It also does while the first one can. Both are then called "Owner", so the log and a go-ahead can't tell them apart.
