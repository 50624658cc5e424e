# Edit Time Before Air

This is a web app for a television newsroom that has one edit suite. It decides the order in which stories are edited, so that each is ready before its newscast airs.

A producer lists the day's newscasts and opens the suite. A reporter asks for some minutes before a newscast, and is either booked or told how many minutes would fit. The video editor starts and finishes each job, and everyone's start times follow. The app also plans around the editor's breaks, keeps a log of each day, and has a display for the newsroom's wall. NOTES.md has the rules, and says who may do what.

## Trying it
You need Stet, and Node 22.15 or later. Start the server from this folder:

    ADMIN_EMAIL=you@example.com ADMIN_PASSWORD=a-long-password stet run --watch

Open http://127.0.0.1:8081, and sign in with that address and password. You're an admin, so you can do everyone's job. The times below are for 9:00 AM, so count yours from the time now.

1. **Plan the day.** Go to Day plan. Type `News` as the Name, set "Airs at" to an hour from now (10:00 AM), and press "Add newscast". Set "Closes" to two hours from now, and press "Open the suite".
2. **Book a story.** Go to Lineup. Type `Fire` as the Story, choose News, type `20` as the Minutes, tick "My footage is in hand", and press "Book the suite". You're told "Booked. Your edit starts at 9:01 AM."
3. **Have one refused.** Ask in the same way for `Storm`, with `45` minutes. You're told "Only 39 minutes would fit before News." That number is one less for each minute that you've taken.
4. **Finish one.** Press "Start" under Fire, wait until the buttons are no longer dimmed, and press "Finish". The Log now lists Fire as "Made air".

To add a reporter, an editor or a producer, invite them at People. `stet run` prints the mail that it would send, with their link in it.

These commands are for working on the program:

    stet test --scripts   # runs the tests, and opens the built server's page in Chromium
    stet prove            # proves the claims
    stet accept           # records the stored types, after they change

## Limits
Nobody can know when a job that's running over will end, so the plan takes it to be about to finish. A request that's booked then can be late a minute later, and so can a story that it pushes back. The request form warns of this until the job is given more time or finished.

"Repeat", on Day plan, copies the newscasts of the last calendar day that's listed, and only that day. So if that day has just a 00:30 newscast, only that one is copied, and the others have to be added by hand.

The log is kept for ever, and the server holds all of it in memory.

## What's proved, and what's only tested
### Proved
Stet's prover shows that these hold of the server for every input, whatever breaks there are.

- **A story that was going to make air still will,** whatever anyone changes. Only the clock, or extra time from the editor or an admin, can cost it its newscast. No request, change of minutes, move, drop, start, finish, reporter's extra time or ending of a break makes a story late, or a late one later. A missed story never gets longer.
- **What fits is accepted.** Unless 100 stories are waiting, a reporter with footage is booked exactly when their story, and every one that it pushes back, would finish in time. Someone who may change a story, and has seen it as it is, can always shorten it. They can lengthen it exactly when it and those behind it would finish in time, and move it exactly when it would finish in time and no other would become late or later.
- **The minutes that are offered are the most that would fit.** That goes for the room that the lineup is sent, and for the refusal of a request, a longer booking, a move or extra time. The longest break that the server works out for a refusal is the longest that it would accept.
- **Work goes by the listed airtime, and then by order of request.** A waiting story keeps its turn, a new or moved one goes last for its newscast, and no two stories get the same minute. Only the story that's next in line can start, and only while the suite is free, has opened and isn't on a break.
- **A job that has started keeps its story, its start time and its booked minutes,** and leaves the suite only by being finished.
- **Extra time adds just the minutes that were asked for,** and changes nothing else. Up to a day over the booking, the editor or an admin always gets it, and the job's reporter gets it exactly when the job would finish in time, and no story in line would become late or later.
- **No minute of a break is promised to a story,** and once a break has been ended early, none is under way.
- **A missed story delays nobody.** Every start time, and the room for a request, is what it would be without that story, unless 100 are waiting. A drop or a move that says that its story was shown as missed takes no story out of line.
- **No story vanishes.** The lineup is sent every waiting story, as in line up to the dot of its airtime and as missed after that. A story stops waiting only by starting, or by being logged as dropped or moved, and one story moved is one story booked. The log says what became of each story, when, and who did it, and is never rewritten.
- **Only those whom NOTES.md allows** can ask for time, change, move or drop a story, run the suite, add time to a job, plan breaks or plan the day.
- **Working out the plan never overflows or panics.** That covers start and ready times, time over, room, and judging whether a change makes a story late or a break is accepted.

The proofs trust Stet's compiler, prover and libraries, including its store. They suppose that changes happen one at a time, that memory and time don't run out, and that what comes from the page or the disk fits its type, which Stet checks. They're about calls that don't panic, and a call that does saves nothing. They cover the changes that this build makes, so of data that another release saved, the server checks only the types and the airtimes. `stet prove -v` lists what each claim rests on.

### Checked on every call
The server checks these before it saves a change, and refuses the change if they fail. Those checks are tested, but they aren't proved to be right.

- A new airtime, new hours, or a break that's added or changed doesn't put a story past closing time, make a late one later, or make one missed.
- A break that's added or changed doesn't put back the job in the suite.
- Only an admin sets someone's role.

### Only tested
- The server accepts every fair drop, start, finish, new airtime, change of hours and change to the breaks, and a missed story stands in the way of none of them. It never wrongly tells a story's reporter or a producer that they may not change or move it.
- The lineup and the log are sent the right order, times and figures. Generated days compare these, and what's accepted or refused, with a plain model (src/routes.tests and src/model.tests).
- A refusal names the right story, and a break's refusal has the right words. Breaks keep to their limits, and are left out of the time to spare, time over and time taken.
- People can read only what NOTES.md allows, and inviting and disabling them works as it says. The whole newsroom may read all of its work, so only email addresses are hidden.
- The page shows the right things, asks its questions when it should, and tells the server truly whether a story was shown as missed. It does its own counting around breaks, for its warnings, its forecast and a job's time left.
- A second press on the spot of Start or Finish changes nothing. Tests tap it in Chromium, at four widths and with slow replies.
- "Repeat" loses no newscast and shifts none, whenever it's pressed, and across a change of the clocks in four time zones.
- The app copes with people acting at once, stale screens, lost replies and crashes.

## Where things are
- src/suite.stet is the plan, and the place to start reading. The files booking, progress, replanning and break_planning change it, and setbacks names the story that a change would harm.
- src/break_time.stet has a break as it's saved, and counts minutes around breaks. share/shown_break.stet has a break as the page is sent it, and site/src/pauses.stet does the page's counting.
- src/state.stet is what's saved. It lists the rules for every change, which are written out in rules, moves, promises, logbook and harms. `stet prove` calls three of its lines "empty", because each follows from the lines above it. They're there to fail if one of those is weakened.
- src/access.stet says who may do what. The page calls the files that src/routes.stet lists.
- site/ is the page, which starts in site/src/app.stet. The .tests files are the tests, and AGENTS.md has advice on changing the program.

The page uses Stet's look, data table, dialogs, menus, toasts, tooltips and icons. It leaves out extra/sortable, since nobody may reorder the line by hand, and the combobox, since a day's few newscasts are better all in view with their room. The lineup is a list and not a data table, because it has one true order, and a heading even for a newscast with no stories. The few breaks are a list to match it.

## Putting it online
Several of these steps haven't been tried, and each says so. The copy of Stet that the app was built with leaves out the tools for deploying, and the pages `stet doc DEPLOY`, `BACKUPS` and `KNOWN.pages`. Read those in a full copy first, since Stet's pages are experimental, and the last lists their known bugs.

1. Run `stet release --verify --target x86_64-linux-gnu`, which writes the server, with the page in it, to out/. That works, but **verifying hasn't been tried**, since its tool is missing.
2. Run `stet deploy docker`, which should add a Dockerfile and out/backup. **This hasn't been tried,** for the same reason.
3. Ship everything in out/, and run out/main with the settings below. **It has only been run on the machine that built it,** and never in Docker or on a hosting service.
4. Back it up with `out/backup --from FOLDER --to NEW_FOLDER`, and never with cp. **Neither a backup nor a restore has been tried.** A release from before there were breaks won't open data that this one has saved, so back up before upgrading.

| Setting | What it does | Tried |
|-|-|-|
| HOST, PORT | HOST=0.0.0.0 serves other machines. PORT is 8080 by default. | PORT only |
| HOSTS | It lists the names that people call the server by, separated by commas. The server refuses any other, apart from an address or a local name such as localhost. | Yes |
| STET_BEHIND_PROXY | It has to be set if HOSTS is, or if other machines are served. `https` says that a proxy in front of the server handles TLS. With no proxy, as on a local network, set it to `none`. Passwords and cookies then travel unencrypted. | `none` only, with no network |
| DATA, DATA_THERE | DATA is the folder that it saves in, which has to be on a disk that lasts. After the first start, set DATA_THERE=1, so that it won't start empty if that disk is missing. | Yes |
| ADMIN_EMAIL, ADMIN_PASSWORD | These add an admin. Use an address that's yours, since its mail can reset the password. Any admin can demote or disable another, and if none can sign in, a new address adds one. | Yes |
| SMTP, SMTP_LOGIN | SMTP is the mail relay's HOST:PORT. If it needs a login, SMTP_LOGIN is user:password@HOST. | Not with a real relay or a login |
| MAIL_FROM, SITE_URL | These are the sender's address, and where a mail's links lead. | Only in tests |
