# Reviews

## 2027-01-09, of fcb29ea
I read the server and the page, and tried them in scenes, on the built server, and in Chromium. I found one bug, on the page. I found no wrong answer from the server.

These all went as they should:
- **Callers:** a stranger, another reporter and a producer trying to add time; 20 requests, 4 starts and 10 extensions at once; a repeated call, before and after a restart; `kill -9`; and ADMIN_EMAIL naming a reporter or an invitee.
- **Input:** blank, long and odd names, minutes out of range, and the years 1 and 9999. With 100 stories, 24 newscasts and 20 breaks, the lineup and a break's refusal took about 3 ms.
- **Pages:** the wall through a 10-minute outage, Day plan left open overnight, a question left open while its story starts or finishes, the hour that repeats when the clocks go back, and the wall and the lineup with very long names.

### Bug: on a phone, tapping Start twice finishes the job
- **Input:** on the built server, the editor has the lineup open on a touch screen of 390 by 844, with a 20-minute story up next. They tap the middle of Start, and tap the same spot again half a second or a second later. I also tried it with replies taking a second, and the second tap coming just as the reply did, too soon for anyone to read the screen.
- **Right answer:** the story is in the suite, and stays there. The editor only meant to start it, and since Finish can't be undone, a repeated press mustn't do it.
- **What it did:** the second tap landed on Finish, in all six tries. The story left the lineup unedited and lost its place, and the suite's minutes were free for others. The log says for good that it took 0 minutes and "Made air". Its reporter isn't told.
- **The other way round,** tapping Finish twice, 0.6 seconds apart, started the next story, which then can't be changed, moved or dropped.
- A fast double tap, a quarter of a second apart or less, did no harm. At widths of 600, 768 and 1280, the two buttons aren't in the same place.

### For the owner to decide
I saw each of these. None breaks a written rule, and most are in NOTES.md or README.md, but each could hurt someone. The worst is first.

1. **While a job runs over, a new request can cost an accepted story its newscast.** At 9:50, Fire is 20 minutes over, and Bo's Vote (60 min, for 12:30) has 99 minutes to spare. Ann is booked for 99 minutes for Noon. At 10:00, Fire is still going, and Vote is 10 minutes late. Without her request it would have had 89 to spare. Ann's form warns her, but it's Bo who loses. Should some minutes be held back during an overrun?
2. **A booking gets no slack.** An hour for Noon is accepted when the suite opens at 11:00. The editor can't start it earlier, and ten seconds after 11:00 it's "1 min late".
3. **A story that can't make air takes others with it.** Fire (120 min, Noon) hasn't started by 11:00, so it's an hour late, and so is Vote (30 min, for 12:30), which would fit by itself. The editor can only start Fire or drop it. Start asks no question, and after it Vote can't be saved without finishing Fire early.
4. **The editor isn't always asked before extra time does harm.** Vote has 19 minutes to spare, and Ann and the editor each press "Add 15 min" within a second. Hers arrives first, both are accepted, and Vote is 11 minutes late with nobody asked. That's likelier now that reporters have the buttons. Nor is the editor asked when the stories that are put back are late already.
5. **One reporter can take the suite from an earlier newscast.** Ann's 10-minute job for Six starts at 9:00, and she presses "Add 15 min" twelve times. Noon is then "Full", and Bo's 10 minutes for it are refused. Nobody can take extra minutes back, even after one wrong press, except by finishing the job.
6. **A reporter whose job is late can't add time,** and is told to ask the editor, which is what the ticket set out to avoid. This is the open question in NOTES.md.
7. **The app can refuse to record what's really happening.** If Noon is brought forward to 11:15 while its job is due at 11:31, the new airtime is refused, and everyone still sees 12:00. A break is refused if it would put back the job, even one with hours to spare, so an editor who presses "End now" by mistake can't put Lunch back.
8. **"Repeat" copies only the last day that's listed.** If the producer repeats Monday at 13:00 on Tuesday, Noon is skipped, and is then missing from Wednesday's copy too. With a newscast at 00:30, it offers just that one, and not the day's others.
9. **After a long outage, a real second press can be taken for a repeat.** Ann's "Add 5 min" at 9:00 is saved, but its replies are lost for 45 seconds. At 9:30 she presses it again for five more minutes, and gets none: "That was the same as your earlier try, so it's been saved only once."

### What's called proved
In a scratch copy, I made each of these slips, and all 142 claims were still proved. The program has none of them, and README.md now says that they're only tested.
- A break, a new airtime or new hours may make a late story later, or put a story past closing time.
- A break may put back the job in the suite by up to an hour.
- A reporter is always refused a change or a move of their own story.
- The lineup is sent its stories in the order of request, and not by airtime.
