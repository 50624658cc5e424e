# Reviews

## 2027-01-09, of fcb29ea
I read the server and the page, and tried them in scenes, on the built server, and in Chromium. I found one bug, on the page. I found no wrong answer from the server.

These all went as they should:
- **Callers:** a stranger, another reporter and a producer trying to add time; 20 requests, 4 starts and 10 extensions at once; a repeated call, before and after a restart; `kill -9`; and ADMIN_EMAIL naming a reporter or an invitee.
- **Input:** blank, long and odd names, minutes out of range, and the years 1 and 9999. With 100 stories, 24 newscasts and 20 breaks, the lineup and a break's refusal took about 3 ms.
- **Pages:** the wall through a 10-minute outage, Day plan left open overnight, a question left open while its story starts or finishes, the hour that repeats when the clocks go back, and the wall and the lineup with very long names.

### Bug: on a phone, tapping Start twice finishes the job
- **Input:** on the built server, the editor has the lineup open on a touch screen of 390 by 844, with a 20-minute story up next. They tap the middle of Start, and tap the same spot again half a second or a second later. I also tried it with replies taking a second, and the second tap coming just as the reply did, too soon for anyone to read the screen.
- **Right answer:** the story is in the suite, and stays there. The editor only meant to start it, and since Finish can't be undone, a repeated press mustn't do it.
- **What it did:** the second tap landed on Finish, in all six tries. The story left the lineup unedited and lost its place, and the suite's minutes were free for others. The log says for good that it took 0 minutes and "Made air". Its reporter isn't told.
- **The other way round,** tapping Finish twice, 0.6 seconds apart, started the next story, which then can't be changed, moved or dropped.
- A fast double tap, a quarter of a second apart or less, did no harm. At widths of 600, 768 and 1280, the two buttons aren't in the same place.

### For the owner to decide
I saw each of these. None breaks a written rule, and most are in NOTES.md or README.md, but each could hurt someone. The worst is first.

1. **While a job runs over, a new request can cost an accepted story its newscast.** At 9:50, Fire is 20 minutes over, and Bo's Vote (60 min, for 12:30) has 99 minutes to spare. Ann is booked for 99 minutes for Noon. At 10:00, Fire is still going, and Vote is 10 minutes late. Without her request it would have had 89 to spare. Ann's form warns her, but it's Bo who loses. Should some minutes be held back during an overrun?
2. **A booking gets no slack.** An hour for Noon is accepted when the suite opens at 11:00. The editor can't start it earlier, and ten seconds after 11:00 it's "1 min late".
3. **A story that can't make air takes others with it.** Fire (120 min, Noon) hasn't started by 11:00, so it's an hour late, and so is Vote (30 min, for 12:30), which would fit by itself. The editor can only start Fire or drop it. Start asks no question, and after it Vote can't be saved without finishing Fire early.
4. **The editor isn't always asked before extra time does harm.** Vote has 19 minutes to spare, and Ann and the editor each press "Add 15 min" within a second. Hers arrives first, both are accepted, and Vote is 11 minutes late with nobody asked. That's likelier now that reporters have the buttons. Nor is the editor asked when the stories that are put back are late already.
5. **One reporter can take the suite from an earlier newscast.** Ann's 10-minute job for Six starts at 9:00, and she presses "Add 15 min" twelve times. Noon is then "Full", and Bo's 10 minutes for it are refused. Nobody can take extra minutes back, even after one wrong press, except by finishing the job.
6. **A reporter whose job is late can't add time,** and is told to ask the editor, which is what the ticket set out to avoid. This is the open question in NOTES.md.
7. **The app can refuse to record what's really happening.** If Noon is brought forward to 11:15 while its job is due at 11:31, the new airtime is refused, and everyone still sees 12:00. A break is refused if it would put back the job, even one with hours to spare, so an editor who presses "End now" by mistake can't put Lunch back.
8. **"Repeat" copies only the last day that's listed.** If the producer repeats Monday at 13:00 on Tuesday, Noon is skipped, and is then missing from Wednesday's copy too. With a newscast at 00:30, it offers just that one, and not the day's others.
9. **After a long outage, a real second press can be taken for a repeat.** Ann's "Add 5 min" at 9:00 is saved, but its replies are lost for 45 seconds. At 9:30 she presses it again for five more minutes, and gets none: "That was the same as your earlier try, so it's been saved only once."

### What's called proved
In a scratch copy, I made each of these slips, and all 142 claims were still proved. The program has none of them, and README.md now says that they're only tested.
- A break, a new airtime or new hours may make a late story later, or put a story past closing time.
- A break may put back the job in the suite by up to an hour.
- A reporter is always refused a change or a move of their own story.
- The lineup is sent its stories in the order of request, and not by airtime.

## 2027-01-09, of a166154
The program is the same as in the review above, so I looked where that one didn't: accounts, the data on disk, the log, and screens that change while someone is using them. I found two bugs, both in rare cases, and no wrong time or room from the planner. I didn't check what's called proved.

These all went as they should, in scenes or on the built server with Chromium:
- **Accounts:** odd and repeated addresses; links that were used, replaced, withdrawn or older than a new password; two admins disabling each other at once; a call from another site; a role changed or an account disabled with its page open; and an invitation sent while the mail relay was down, which arrived after `kill -9` and a restart.
- **Data:** upgrading from the release before breaks, with a job in the suite and pages open, and trying to go back; a file cut short, emptied, missing or with one bit changed; a linked folder; and two servers on one folder. With 20,000 entries in the log, a change took 5 ms or less, and a restart 0.1 s.
- **Pages:** sorting and searching the log, and changing its day while offline; minutes typed as "1,5", "0:30" or "３０"; a newscast retimed or removed under a half-filled request; holding Enter on Start; tapping twice where extra time brings up a question; and the lineup, log, Day plan and People on a phone.

I couldn't try a backup, since `stet deploy docker` doesn't run in this copy of Stet.

### Bug: a story that's back in time is dropped as missed
- **Input:** Ann's Fire (20 min, Noon) is still waiting at 12:01. The editor chooses "Drop from the lineup", and is asked "Drop “Fire”? It has missed its newscast." The producer then puts Noon back to 12:45, so Fire rejoins the line with 23 minutes to spare. Ten seconds later, the editor presses "Drop it".
- **Right answer:** Fire stays in line, and the editor is told that it has changed. They agreed to drop a story that had missed its newscast, which is no longer true, and a drop can't be undone. A newscast that's running late is just when both would be doing this.
- **What it did:** the question went on saying "It has missed its newscast", though the dimmed lineup behind it had Fire up next. The drop was accepted with no warning, so Fire lost its place, and Ann has to ask again. I saw this in a scene, and with other times on the built server in Chromium.

### Bug: "Repeat" goes wrong when the clocks go forward
This needs a newscast in the hour that's skipped. I saw it in scenes, with the producer in New York, where that's 2:00 to 3:00 on Sunday, March 14, 2027.
- **Input:** Saturday has Two (2:00), Three (3:00) and Noon, and the producer presses "Repeat 3 newscasts on Sunday, Mar 14".
- **Right answer:** Sunday gets at least Three and Noon, whose times exist and are free, or the producer is told what's really wrong.
- **What it did:** it copied nothing, and said "Two already airs at that time", though Sunday had no newscasts. The button still offered only Sunday.
- **With Overnight (2:30) and Noon instead,** Sunday's copy is at 3:30, which is fair. But the next press lists Monday's at 3:30 too, and nothing says that it has moved. Its stories would be planned for an hour after it really airs.

### For the owner to decide
I saw each of these, and none is in the list above. None breaks a written rule. The worst is first.

1. **Setting tomorrow's hours shuts the suite for the rest of today.** At 14:00, with nothing in line, the producer plans ahead, and saves 9:00 to 23:00 for tomorrow. Nothing warns them. Tonight's Six is then "Full", and Ann's 5 minutes are refused with "No minutes would fit before Six".
2. **Quick presses of "Add 5 min" don't all count, and nothing says so.** On a phone, three taps 0.4 seconds apart added 10 minutes, and three at half a second added 15. With replies taking a second, three presses 0.7 seconds apart added 10. That guards against a double tap, but the ticket says that the buttons can be pressed more than once.
3. **Start can start a story that the editor hasn't read.** They move the mouse toward Start for Budget, and Bo's Fire takes its place a fifth of a second before the click. Fire started in three tries of three, and can't then be changed, moved or dropped. With a finger, or a mouse that was already on the button, the press is stopped.
4. **A reporter isn't told when a producer cuts or moves their story,** as they are when it's dropped. Ann's 60 minutes for Noon became 10 minutes for Six, and only the figures on her lineup changed. The cut isn't in the log, and the log doesn't show who made the move.
5. **The log hides stories that missed their newscast.** Of three for Noon, one is edited and two are missed, and the day reads "Made air: 1 of 1". The one that's then dropped reads only "Dropped by ed", and the other isn't there.
6. **A producer can enable a reporter whom an admin has disabled,** and the reporter can then sign in again.
7. **The wall display signs itself out after 30 days,** like any session, and shows a sign-in form until someone comes. It also runs as a real person, so "Back to the lineup" gives a passer-by that person's buttons.
