# Edit Time Before Air

A queue for a television newsroom's one edit suite. A producer lists the newscasts and opens the suite. Reporters ask for minutes, and are either booked or told how many would fit. The editor starts and finishes jobs, and everyone's start times follow. There's also a log of each day, and a display for the newsroom's wall. NOTES.md has the rules, and who may do what.

## Trying it
You need Stet, and Node 22.15 or later.

    ADMIN_EMAIL=you@example.com ADMIN_PASSWORD=a-long-password stet run --watch

Sign in at http://127.0.0.1:8081. An admin can do everyone's job, so start at Day plan, and then book a story on the Lineup. Invite the others at People. `stet run` prints the mail that it would send. Any admin can demote or disable another.

    stet test --scripts   # runs the tests, and opens the built server's page in Chromium
    stet prove            # proves the claims
    stet accept           # records the stored types, after they change
    stet release          # writes a release of the server, with the page in it, to out/

## How sure it is
**Proved for every mutation,** and checked again as each is saved (`State.rules` in src/state.stet):
- Booking, lengthening, moving, dropping, starting or finishing a story never makes a waiting story late, or a late one later. Only the clock can, or the editor's adding time to a job.
- A waiting story keeps its newscast and its turn among that newscast's stories, and a new or moved one goes behind them.
- Only the story that's next in line can start. While a job is in the suite, its start time, booked minutes and newscast never change, and no other takes its place.

**Proved of the functions that plan** (src/suite.stet and src/booking.stet):
- The line is in order of airtime and then of request, and no two stories' planned times overlap.
- Unless 100 stories are waiting, a request is booked exactly when it and every story that it pushes back would finish in time. The room that's worked out for a newscast is exactly the most that would. Looking up the airtime, and passing that number on to the reporter, are only tested.

**Checked on every change, and tested:** a new airtime or new hours make nothing late, people change only what their role allows, a story is planned by its own newscast's airtime, and a job or a story leaves only by way of the log, which is never rewritten.

**Only tested:** who may read what, how much a booking may grow, the log's figures, and all that the page shows. Scenes cover people acting at once, stale screens, lost replies, crashes and generated days of work. The proofs take it on trust that Stet's store runs changes one at a time.

No table is private, since the whole newsroom may read all of its work. Email addresses are kept by Stet's accounts, and a test shows that reporters and editors can't tell what they are.

## Where things are
- src/suite.stet is the plan, and the place to start reading. booking, progress and replanning change it, and promises says what no change may do.
- src/state.stet is what's saved, and src/access.stet says who may do what. The page calls the files that src/routes.stet lists.
- site/ is the page, which starts in site/src/app.stet. The .tests files are the tests.

The page uses Stet's look, data table, dialogs, menus, toasts, tooltips and icons. It leaves out extra/sortable, since nobody may reorder the line by hand, and the combobox, since a day's few newscasts are better all in view with their room. The lineup is a list and not a data table, because it has one true order, and a heading even for a newscast with no stories.

## Putting it online
Stet's pages are experimental, and `stet doc KNOWN.pages` lists their known bugs.

For a hosting service, run `stet release --verify --target x86_64-linux-gnu` and then `stet deploy docker`, which adds a Dockerfile and out/backup. Ship everything in out/, and give it these settings. `stet doc DEPLOY BACKUPS` has the rest.
- HOST=0.0.0.0 serves other machines, and PORT is 8080 by default. HOSTS lists the names that people call it by, separated by commas, such as notes.example.com or a router's nas.lan or nas.fritz.box. The server refuses any other, apart from an address or a local name such as localhost.
- STET_BEHIND_PROXY=https says that a proxy in front of it handles TLS. With no proxy, as on a local network, set it to `none`. Passwords and cookies then travel unencrypted.
- DATA is the folder that it saves in, which has to be on a disk that lasts. After the first start, set DATA_THERE=1, so that it won't start empty if that disk is missing. Back it up with `out/backup --from FOLDER --to NEW_FOLDER`, and never with cp.
- ADMIN_EMAIL and ADMIN_PASSWORD add an admin. Use an address that's yours, since its mail can reset the password. If no admin can sign in, a new address adds another.
- SMTP is the mail relay's HOST:PORT, and SMTP_LOGIN is user:password@HOST if it needs a login. MAIL_FROM is the sender's address, and SITE_URL is where a mail's links lead.
