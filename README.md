# What Is Behind This Wall

This is a renovation log for one house. It warns someone who is about to drill of what's inside the wall, even if that was measured from the other room.

The owners list the walls. Tradespeople pin notes to them about pipes, cables and weak spots, and post a job wherever they plan to drill. The job's page draws the wall from its worker's side, and lists each note within their safety margin. The job is *briefed* once the worker has acknowledged all of those, and each pipe or cable in the drill's path has a *go-ahead* from its author or an owner. NOTES.md has the rules in full.

## Try it
You need Stet, and Node 22.15 or later. Start the app from this folder:

    ADMIN_EMAIL=you@example.com ADMIN_PASSWORD=a-long-password stet run

When it prints "ready", open http://127.0.0.1:8080 and sign in with that address and password. You are now the first owner. All measurements are in millimeters.

1. **Add a wall.** Press "Add a wall". Name it `Sink wall`, between `Kitchen` on one side and `Pantry` on the other. Make it `4000` wide, `2400` high and `150` thick, and press "Add the wall".
2. **Invite a plumber.** Under "People", enter `Pia` and `pia@example.com`, and press "Invite". No mail is sent, but the terminal prints it, on lines marked "mail:". Open its link, without the quotation marks, in a private window, choose a password, and sign in there as Pia.
3. **Record a pipe, as Pia.** Open "Sink wall", and press "Record a note". She is standing in the Kitchen. Call it `Hot feed`, and put it `1000` from the left and `0` from the floor, `22` wide and `2400` high. Its depth starts at `30` and ends at `52`. The form says "On the Pantry side, that's 2,978–3,000 mm from the left, 0–2,400 mm up." Press "Pin it to the wall".
4. **Post a job from the other room, as yourself.** Under "Walls", open "Sink wall", choose "Pantry", and press "Plan to drill". Call the job `Shelf`, and put it `2700` from the left and `1200` from the floor, `400` wide and `50` high. Make its deepest hole `100`, leave the margin at 150, and press "Post the job".
5. **Read the briefing.** It says "Don't drill yet. You have 1 note to acknowledge." The pipe is "In the drilling area", "98–120 mm deep from the Pantry side" and "Within reach of a hole of 100 mm." Press "Acknowledge", and it says "Needs a go-ahead."
6. **Give the go-ahead, as Pia.** Under "Walls", open "Shelf, at Hot feed". Enter the reason `Water off first`, and press "Give a go-ahead". Your own page now says "Briefed. Every note within the margin is acknowledged.", with her reason below.

If anyone now records another note near the shelf, your page goes back to "Don't drill yet." When the drilling is over, press "Mark done", and the job keeps a record of what you acknowledged.

## What's proved, and what's only tested
`stet prove --thorough` proves these for every input. It takes Stet's store on trust, and doesn't rule out a call ending in a panic.
- A rectangle or a depth is the same place from both sides of its wall. A note is within the margin exactly when it touches or overlaps it, and is out of reach only if the hole is known to stop more than 10 mm short.
- The briefing that the server builds lists every note within the margin that isn't retired, and no other. It calls a job briefed exactly when each of those is acknowledged, and each in the drill's path has a go-ahead that stands.
- An acknowledgement or a go-ahead stops counting once its note, the job's area, hole or margin, or the wall's size or rooms change, or the job is handed over. A go-ahead also stops with a new day.
- Acknowledging, giving or withdrawing a go-ahead, handing over, canceling and marking done are each accepted exactly when the person may do so, the job's state allows it, and what the call says that they saw is still so. No change to the saved data can mark a job done that isn't briefed.
- No change can delete a note or a job, alter a closed job, rewrite the log, or lose an acknowledgement, a go-ahead, a handover or what a note once said. Only an owner changes a wall, only its author changes what a note says, and only its worker changes a job's plan.
- No wall takes a name that another listed wall has had, and no side takes one that its other side has had. A wall is put between the same rooms as another only if the call confirms that other wall.

Those proofs rely on three things that are only tested: which names count as the same, who is signed in and counts as an owner, and whose name is shown beside what they did. They stop before the server's answer is sent. They don't cover rows that an earlier release saved.

Everything else is only tested, by `stet test --thorough --scripts`. That includes what the page draws, says and sends, forms coming back as they were left, the page not saying "Briefed" once it has lost touch, the log's wording, invitations, and keeping email addresses from anyone but owners. The tests compare the server with plain models, read each screen from both rooms, and try races, lost replies, crashes and disk faults.

## Known limits
Each of these could hurt someone who doesn't know of it.

**A job can say "Briefed" when it isn't safe to drill**
- Names that differ in a letter, a digit or a full stop are different names, such as "Bedroom two" and "Bedroom 2", "Café" and "Cafe", or "St. John's" and "St John's". A wall that's listed twice like that is saved with no question, and the notes on one don't warn a job on the other.
- A margin doesn't reach round a corner, or into the floor or the ceiling. The briefing says so when it runs past the wall's edge.
- A worker can get round an owner's go-ahead for a note of their own, by retiring it or making it a weak spot.
- A go-ahead can be withdrawn and given again with another condition. The job is then briefed again, though its worker may not have read that.
- A go-ahead outlasts a new title, and its day going by. The app doesn't know what its reason means, or when the drilling is done.
- A slip in a wall's size can move a note out of a margin. The log doesn't say what the size or the rooms were before.
- "Briefed" can be up to 10 seconds old. Back can also show a much older one for a moment, if the line has just dropped. A printed briefing doesn't say when it was printed, so it outlives any new note.

**People can be mixed up**
- Nobody is told when their job is handed over. Their open page can say "Briefed" again, for the new worker, so both might drill.
- Two people with one name look alike, in "Hand over" too. A name can't be corrected once its invitation is accepted. Each owner who is added at startup is called "Owner".

**A screen can hide something**
- On a crowded wall, one pin can cover another's number, even where there's room for both. The list beside the drawing has every note.
- On a phone, long names can hide the log's times and push a room's button off the screen, and a long wall's ruler runs together.
- With no signal, following a link from a briefing and going Back can lose its notes until the signal returns.
- If a device's storage fills up while a form is being filled in, the page says to keep it open. A reload then brings back only what was entered before that.

## Putting it online
Stet's support for web pages is still experimental.

For a hosting service, run `stet release --verify --target x86_64-linux-gnu` and then `stet deploy docker`, which adds a Dockerfile and out/backup. Ship everything in out/, and give it these settings.
- HOST=0.0.0.0 serves other machines, and PORT is 8080 by default. HOSTS lists the names that people call it by, separated by commas, such as notes.example.com or a router's nas.lan or nas.fritz.box. The server refuses any other, apart from an address or a local name such as localhost.
- STET_BEHIND_PROXY=https says that a proxy in front of it handles TLS. With no proxy, as on a local network, set it to `none`. Passwords and cookies then travel unencrypted.
- DATA is the folder that it saves in, which has to be on a disk that lasts. After the first start, set DATA_THERE=1, so that it won't start empty if that disk is missing. Back it up with `out/backup --from FOLDER --to NEW_FOLDER`, and never with cp.
- ADMIN_EMAIL and ADMIN_PASSWORD add the first owner. Use an address that's yours, since its mail can reset the password. Starting with a new address adds another owner, even while the first can still sign in.
- SMTP is the mail relay's HOST:PORT, and SMTP_LOGIN is user:password@HOST if it needs a login. MAIL_FROM is the sender's address, and SITE_URL is where a mail's links lead.

Any owner can demote or disable any other, so choose them with care.

## Upgrading
Back up the data first. Once a new release has saved anything to it, going back takes that backup. A new release checks the saved rows' places, numbers and names before it starts. If it refuses, its log names the rule and the row, which you then mend in the earlier release.

Closed jobs stay as they are. Earlier acknowledgements and go-aheads stand, even a go-ahead whose job's day had been changed. In data from before there were depths, an open job with a pipe or cable in its area needs a go-ahead, even if it was briefed. Earlier releases also kept less:
- A name that a wall or a room gave up before former names were kept isn't known, so it isn't refused.
- A note that had been changed has only the version that was current then. Its history says that each earlier one wasn't kept. That version names its room as it's called today, or as it was called when the version was replaced.
- An acknowledgement has only its title and time, and the job's page says so. If it had been given again, only the log has the first.
- Walls that already shared both rooms stay listed, though nobody has confirmed that they differ.
- Look-alike names stay as they were typed, even on two walls or on both sides of one. Those walls can be used and corrected, and briefings link any that now share both rooms. Rooms that had swapped sides under look-alike names stay swapped.

## Where things are
- share/ has what both the server and the page use. geometry.stet resolves measurements, depths.stet works out reach, names.stet says which names are the same, and details.stet has what people type.
- src/ is the server. state.stet has the saved data, rules.stet has the rules that every change must keep, and access.stet says who may do what. No table is private, since everyone who is invited should see every note.
- src/readiness.stet decides whether a job is briefed. src/job_page.stet sends an open job's page its briefing, from briefing.stet, and a closed one its record, from records.stet. The other files there are named for what their calls are about, such as walls.stet, notes.stet and jobs.stet.
- site/src/ is the page. The screens are in the files that end in `_screen`, `_screens` or `_forms`, and unsaved.stet says when a form's draft comes back.
- The tests are the .tests files. Most are scenes, which run the real server and page, and share the helpers in src/farmhouse.tests. src/model.tests and src/walls_model.tests have the plain models, and src/upgrade.tests starts on the data in src/earlier_data/.
- saved/ records the layout of the saved data, so run `stet accept` after changing a saved type. proofs/ keeps the proofs that took a long search.

While you edit, `stet run --watch` serves the page at port 8081 and swaps in each change. A mailed link still names port 8080, so change that by hand.

The page uses Stet's look, icons, dialogs, drafts, data table and zoomable frame. It leaves out tabs, since the two sides of a wall are one drawing and a segmented control says that better. It leaves out the combobox, since a room is free text for which the browser's own suggestions are enough, and a house has few enough people for a plain select. It leaves out the diff view, since a note's history has to show each version whole. The forms' drawings aren't zoomable, because a drag there draws a rectangle. Nor is the section through a wall, whose lanes give their figures in words.
