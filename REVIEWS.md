# Reviews

## 2027-01-09, at cc7cea9

### What I tried
- **The built server:** both edges of the margin, the area and the 10 mm clearance, a stranger, a repeated handover, 200 rounds of eight handovers at once, a kill and restart, and a data file cut in half, which it refuses to start on. With 100 walls, 3,500 notes, 500 jobs and 500 pipes in one job's path, the calls that I timed took under 0.1 s.
- **Scenes, some in Chromium:** Back and Forward on a bad line, a note changed from two devices, two owners removing each other at once, reloading a half-filled form, a drag that ends off the drawing, odd numbers, days, ids and addresses, look-alike and long names, and the screens at 390 pixels.

I found no wrong distance, depth or status on a single wall, no lost saved data, and no way to act for someone else.

### Bugs, worst first
1. **A curly apostrophe makes another wall and another room, so a job over a pipe is "Briefed".** An iPhone types ’ where a laptop types '.
   - *Input:* add `Tom's wall`, 4,000 × 2,400, between `Tom's room` and `Landing`. Add `Tom’s wall`, the same size, between `Tom’s room` and `Landing`. On the first, record the ticket's "Hot feed" from Tom's room. On the second, post its shelf from the Landing, with a hole of 100.
   - *Right:* the second wall is refused, since to a reader it has the first one's name. Under another name, the owner is asked whether it's a different wall, and the briefing links the first (NOTES.md, "Telling walls apart").
   - *Seen:* it's saved with no question, and the first screen has two cards and two rooms that read the same. The shelf says "Briefed. Nothing is recorded within the margin", and names no other wall.
   - *Also:* a wall between `Ann's room` and `Bo's room` can be changed to `Bo’s room` and `Ann’s room` in one save, though rooms never change sides.
2. **One pin hides another's number, though there's room for both.**
   - *Input:* on a wall of 4,000 × 2,400, record four sockets of 90 × 90 from the Kitchen, in this order, across and up from the bottom left: (1,000, 1,000), (1,700, 900), (1,700, 1,000) and (1,500, 600). Post a job there at (1,000, 900), 900 × 50, with a margin of 300. Open it 390 pixels wide.
   - *Right:* four whole numbers, as the ticket and NOTES.md ask. There's room, as when pin 2 hangs down to the right and pin 4 down to the left.
   - *Seen:* only 1, 3 and 4. Pin 3 is 4 pixels from pin 2, and each is 24 across. The wall's page is the same, and at 1,280 pixels they're still only 8 apart.
3. **On a phone, long names hide the log's times and push a room off the screen.**
   - *Input:* a wall called "Bathroom wall, left of the chimney breast", between "Upstairs family bathroom" and "Master bedroom dressing area", 390 pixels wide.
   - *Right:* each line in the log shows when it was written, and the wall's page fits the screen.
   - *Seen:* each line ends "· Mar 1, 2027,…", and a longer name hides the date too. The wall's "Seen from" buttons run 65 pixels off the screen, so the page scrolls sideways.

### For the owner to decide
I saw each of these. None is plainly against the spec, but each could hurt someone.
- **Should "Cancel job" stop if the job has changed hands?** An owner opens that question on Carl's job. Carl hands it to Eli, who acknowledges its notes. Her "Cancel it" then ends Eli's job for good, with no warning, and he has to type it all again.
- **Should the earlier worker be told?** An owner hands Carl's briefed job to Eli, who acknowledges its notes. Carl's open page again says "Briefed." in green. Only the name under the title and the missing buttons show that it isn't his, so both might drill.
- **How should two people with one name be told apart?** "Hand over" offers "eli" and "eli", so a job can go to the wrong one. A name can't be corrected once its invitation is accepted.
- **May Back show an old "Briefed"?** Carl goes from his briefed job to the log, and a nearby pipe is recorded. Four minutes later he goes Back just as the line drops. For 2 seconds it says "Briefed.", while the count beside "Jobs" says that it isn't. That's within the 10 seconds that NOTES.md allows.
- **Is "Bedroom2" the same room as "Bedroom 2"?** NOTES.md says that spacing doesn't count, but a missing space does. "Wall2" between "Bedroom2" and "Hall" is saved with no question beside "Wall 2" between "Bedroom 2" and "Hall", which risks the same harm as bug 1.
- **Should a margin reach round a corner?** A job 10 mm from a corner is "Briefed", with a pipe recorded at the end of another wall of that room. Its page does say that the next wall isn't listed.
