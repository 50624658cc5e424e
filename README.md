# Edit Time Before Air

A queue for a television newsroom's one edit suite. A producer lists the newscasts and opens the suite. Reporters ask for minutes, and are either booked or told how many would fit. The editor starts and finishes jobs, and everyone's start times follow. A reporter can add time to their own job if that makes no story late, and the editor can add it regardless. The editor or a producer can plan breaks, and every time and answer allows for them. A story that's still waiting after its airtime is marked as missed, and is out of line until someone deals with it. There's also a log of each day, and a display for the newsroom's wall. NOTES.md has the rules, and who may do what.

Nobody can know when a job that's running over will end, so the plan takes it to be about to finish. A request that's booked then can be late a minute later. The request form warns of this until the job is given more time or finished.

"Repeat", on Day plan, copies the last calendar day that's listed, and only that day. So if that day has just a 00:30 newscast, only that one is copied, and the others have to be added by hand.

## Trying it
You need Stet, and Node 22.15 or later.

    ADMIN_EMAIL=you@example.com ADMIN_PASSWORD=a-long-password stet run --watch

Sign in at http://127.0.0.1:8081. An admin can do everyone's job, so start at Day plan, and then book a story on the Lineup. Invite the others at People. `stet run` prints the mail that it would send. Any admin can demote or disable another.

    stet test --scripts   # runs the tests, and opens the built server's page in Chromium
    stet prove            # proves the claims
    stet accept           # records the stored types, after they change
    stet release          # writes a release of the server, with the page in it, to out/

## How sure it is
**Proved of every change,** including any that's added later, and checked again as each is saved (`State.rules` in src/state.stet):
- No change makes a story late, or a late one later, whether it's in line or in the suite. Only the clock can, or the editor or an admin by adding time to a job.
- No change makes a story missed, or a missed one longer. A new airtime can put a missed story back in line, where it may be late.
- A story is always planned by the airtime that's listed for its newscast.
- A waiting story keeps its newscast and its turn, and a new or moved one goes behind the others there. So a newscast's stories are planned, and started, in the order they were requested.
- Only the story that's next in line can start, never a missed one, and not before opening time or during a break.
- No change to the breaks puts back the ready time of the job in the suite.
- While a job is in the suite, its story, start time and booked minutes never change, apart from following its newscast's airtime. It leaves only by being logged as finished, and no story can join the line in that change.
- A story, missed or not, stops waiting only by starting, or by being logged as dropped or moved. Each log entry has the story as it was, what really became of it, when, and who did it. The log is never rewritten.
- One story moved is one story booked, with the same name, reporter and minutes. Any other new story is a reporter's own request.
- Only those whom NOTES.md allows can ask for time, change, move or drop a story, run the suite, plan breaks or plan the day. Only a story's own reporter, the editor or an admin can add time to its job.

**Breaks, new airtimes and new hours are checked on every call,** and less is proved of them. Each is tried out, and refused if it would make a story late, later or missed, or if it's a break that would put back the job. It's proved that this check is always made, and that no story that was going to make air will now miss it. That the check is right about closing time, stories that are late already and the job's ready time is only tested.

That only an admin sets someone's role is checked on every call too, and isn't proved.

A server that refused everything would keep those rules, so these are **proved of the answers** (src/requests.stet, src/booking.stet, src/board.stet, src/progress.stet, src/work.stet, src/break_planning.stet and src/harms.stet), whatever breaks there are:
- Unless 100 stories are waiting, a reporter with footage is booked exactly when their story, and every one that it pushes back, would finish in time.
- A booking is made longer exactly when it and every story behind it would still finish in time. It can always be made shorter.
- A story that's as the person saw it is moved exactly when it would finish in time, and no other would become late or later than it is now.
- A drop or a move that comes with word that its story was shown as missed takes no story out of line. That the page sends what its question said is only tested.
- When a request, a longer booking or a move is refused for lack of time, the number in the message is exactly the most minutes that would fit, even for a story that's late already.
- Up to a day over its booking, the editor or an admin can always add time to the job in the suite. Its reporter can exactly when it would still finish in time, and no story in line would become late or later. Otherwise the refusal gives exactly the most minutes that would fit. Time for any other story is refused.
- Adding time puts the job's ready time back by just that many working minutes, from now if it's running over, and changes nothing else about the job, the line, the hours or the breaks.
- The room that the lineup is sent for a newscast is exactly the most minutes that a request would be booked for at that moment.
- The plan lets a story start exactly when the suite is free, opening time has come, no break is under way, and that story is next.
- The plan goes by airtime and then by order of request, and never gives two stories the same minute.
- No minute of a break is promised to a story. From its planned start to its ready time, a waiting story has exactly its minutes outside the breaks, and its first and last minute are in none. The job in the suite has all of its minutes outside them too.
- When a break is refused for lack of time, the server works out exactly the longest one that it would accept from that start.
- Once a break has been ended early, no break is under way.
- A missed story delays nobody. Every start time, and the room for a request, is what it would be without that story, except that it counts among the 100.
- The lineup is sent every waiting story and its newscast. A story is in line up to the dot of its airtime, and is missed after that.

**Proved never to overflow or panic,** for any stories, breaks and time: working out start and ready times, time over, the minutes that a story can slip, room of every kind and a job's extra minutes, and judging whether a change makes a story late or a break is accepted. So no proof takes that on trust.

**Still on trust** (`stet prove -v` lists it for each claim):
- That Stet's compiler and prover are right, and that its libraries do as they claim. Some of that is proved separately, and some isn't proved at all, such as that the store keeps rows as it says.
- That Stet runs each task, and gives it sole use of what it changes, so that changes happen one at a time.
- That memory and time don't run out, and that a call isn't canceled.
- That what a change is handed, by the page or from the disk, fits its type. Stet checks that as it's read.

**Where the proofs stop.**
- The rest of a call isn't proved never to panic, and the claims about its answer hold when it doesn't. That includes numbering a new ticket, editing the line or the breaks, wording a refusal, and turning the plan into the lineup and the log. A call that panics saves nothing.
- They cover this build's changes, so of data that another release saved, only the types and the airtimes are checked, when the server starts.
- `stet prove` calls a few lines in src/state.stet "empty", because each follows from the lines above it. They're there to fail if one of those is weakened.

**Only tested:**
- That the server accepts every fair drop, start, finish, new airtime, change of hours and change to the breaks.
- The order, times and figures that the lineup and the log are sent. Generated days compare these, and what's accepted or refused, with a plain model (src/routes.tests and src/model.tests).
- That a story's reporter or a producer is never wrongly told that they may not change or move it.
- A break's limits on when it starts and ends and how many there are, what its refusal says, and leaving breaks out of the time to spare, time over and time taken.
- Which story the refusal of a reporter's extra time names, and who is shown the buttons.
- That missed stories don't stand in the way of a break, new hours, another newscast's airtime or "Close now".
- Who may read what, inviting and disabling people, giving roles, and all that the page shows, including its warnings about extra time, new hours and a job that's running over. The page counts around breaks by itself for those, for the forecast and for a job's time left (site/src/break_times.stet).
- That a second press on the spot of Start or Finish changes nothing. Scenes tap it in Chromium, at four widths and with slow replies.
- That "Repeat" loses no newscast and shifts none, whenever it's pressed, and across a change of the clocks in four time zones.
- People acting at once, stale screens, lost replies and crashes, which scenes cover.

No table is private, since the whole newsroom may read all of its work. Email addresses are kept by Stet's accounts, and a test shows that reporters and editors can't tell what they are, from the lineup, the log or a refusal.

## Where things are
- src/suite.stet is the plan, and the place to start reading. booking, progress, replanning and break_planning change it, and break_time counts minutes around breaks.
- src/state.stet is what's saved, and lists the rules for every change, which are written out in promises, logbook, rules and harms.
- src/access.stet says who may do what. The page calls the files that src/routes.stet lists.
- site/ is the page, which starts in site/src/app.stet. The .tests files are the tests.

The page uses Stet's look, data table, dialogs, menus, toasts, tooltips and icons. It leaves out extra/sortable, since nobody may reorder the line by hand, and the combobox, since a day's few newscasts are better all in view with their room. The lineup is a list and not a data table, because it has one true order, and a heading even for a newscast with no stories. The few breaks are a list to match it.

## Putting it online
Stet's pages are experimental, and `stet doc KNOWN.pages` lists their known bugs.

For a hosting service, run `stet release --verify --target x86_64-linux-gnu` and then `stet deploy docker`, which adds a Dockerfile and out/backup. Ship everything in out/, and give it these settings. `stet doc DEPLOY BACKUPS` has the rest.
- HOST=0.0.0.0 serves other machines, and PORT is 8080 by default. HOSTS lists the names that people call it by, separated by commas, such as notes.example.com or a router's nas.lan or nas.fritz.box. The server refuses any other, apart from an address or a local name such as localhost.
- STET_BEHIND_PROXY=https says that a proxy in front of it handles TLS. With no proxy, as on a local network, set it to `none`. Passwords and cookies then travel unencrypted.
- DATA is the folder that it saves in, which has to be on a disk that lasts. After the first start, set DATA_THERE=1, so that it won't start empty if that disk is missing. Back it up with `out/backup --from FOLDER --to NEW_FOLDER`, and never with cp.
- A release from before there were breaks won't open data that this one has saved, so back up before upgrading.
- ADMIN_EMAIL and ADMIN_PASSWORD add an admin. Use an address that's yours, since its mail can reset the password. If no admin can sign in, a new address adds another.
- SMTP is the mail relay's HOST:PORT, and SMTP_LOGIN is user:password@HOST if it needs a login. MAIL_FROM is the sender's address, and SITE_URL is where a mail's links lead.
