# What Is Behind This Wall

A renovation log for one house. The owners list its walls. Tradespeople pin pipes, cables and weak spots to them, measured from any corner of either side, and post where they plan to drill. Each job's briefing draws the wall from its worker's side, and lists every note within their safety margin for them to acknowledge. NOTES.md has the rules.

    ADMIN_EMAIL=you@example.com ADMIN_PASSWORD=a-long-password stet run --watch

That needs Node 22.15 or later. Sign in at http://127.0.0.1:8081 as that first owner, add a wall, and invite the others from People. `stet run` prints the mail that it would send. Any owner can demote or disable any other.

## What's proved, and what's only tested
`stet prove --thorough` proves these for every input, taking Stet's store on trust:
- A rectangle is the same place on both faces, to the millimeter, whichever corner it was measured from.
- A note is within the margin exactly when it touches or overlaps it, on either face.
- The search for a job's nearby notes finds every note in force within its margin, and no other. A job is briefed exactly when each of those is acknowledged at the current revisions of the note, the job and the wall.
- No mutation changes a note, a job's area or margin, or a wall's size or rooms without a new revision. None saves an acknowledgement of any revision but the current one, or marks a job done that isn't briefed.
- No mutation lets anyone but an owner change a wall, anyone but its author change a note, or anyone but its worker change a job or acknowledge for it. The exceptions are that an owner may retire or bring back a note, and cancel a job.
- No mutation deletes a note or a job, changes a closed job, or rewrites the log.

That notes and open jobs lie on their wall is checked at every change, and isn't proved.

The rest is only tested, by `stet test --thorough --scripts`. That includes passing those results to the page, all that the page draws and says, that allowed changes are accepted, what's written in the log, signing in, and that only owners see email addresses. The scenes also try stale screens, races, lost replies, crashes and disk faults. Some run in Chromium.

## Finding your way
- share/geometry.stet resolves measurements, and src/briefing.stet decides who is briefed.
- src/state.stet has the saved data and names its rules, which are in src/rules.stet. src/access.stet says who may do what. No table is private, since everyone who is invited should see every note.
- The other files in src/ export what the screens in site/src/ call. The scenes share src/farmhouse.tests.
- After changing a saved type, run `stet accept`.

The page uses Stet's look, icons, dialogs, data table and zoomable frame. It leaves out tabs, since the two sides of a wall are one drawing and a segmented control says that better. It leaves out the combobox, since a room is free text for which the browser's own suggestions are enough. The forms' drawings aren't zoomable, because a drag there draws a rectangle.

## Putting it online
Stet's pages are experimental, and `stet doc KNOWN.pages` lists their known bugs.

For a hosting service, run `stet release --verify --target x86_64-linux-gnu` and then `stet deploy docker`, which adds a Dockerfile and out/backup. Ship everything in out/, and give it these settings. `stet doc DEPLOY BACKUPS` has the rest.
- HOST=0.0.0.0 serves other machines, and PORT is 8080 by default. HOSTS lists the names that people call it by, separated by commas, such as notes.example.com or a router's nas.lan or nas.fritz.box. The server refuses any other, apart from an address or a local name such as localhost.
- STET_BEHIND_PROXY=https says that a proxy in front of it handles TLS. With no proxy, as on a local network, set it to `none`. Passwords and cookies then travel unencrypted.
- DATA is the folder that it saves in, which has to be on a disk that lasts. After the first start, set DATA_THERE=1, so that it won't start empty if that disk is missing. Back it up with `out/backup --from FOLDER --to NEW_FOLDER`, and never with cp.
- ADMIN_EMAIL and ADMIN_PASSWORD add the first owner. Use an address that's yours, since its mail can reset the password. If no owner can sign in, a new address adds another.
- SMTP is the mail relay's HOST:PORT, and SMTP_LOGIN is user:password@HOST if it needs a login. MAIL_FROM is the sender's address, and SITE_URL is where a mail's links lead.
