# Notes

## Rules that must always hold
1. A new request never makes a story in line late, or a late one later, even when two reporters ask at once. Nor does a longer booking, a reporter's extra time, a move to another newscast, a new airtime, new hours or a break. Only the clock can, or the editor's word that a job needs longer. A missed story isn't in line, and may be late when it rejoins.
2. A request is accepted only if it finishes in time, and so does every story that it pushes back. Otherwise, the reporter is told the most minutes that would fit.
3. Work is lined up by airtime, and stories for the same newscast stay in the order they were requested.
4. The suite has one job at a time, and only the story that's next in line can start, once the suite has opened. If its reporter doesn't turn up, the editor can drop it.
5. A job that has started is never moved, and adding time never changes its story, start time or booked minutes. It leaves the suite only by being finished, and adding or changing a break never puts it back.
6. No story vanishes. One that's finished or dropped goes in the log, which says just what happened and is never rewritten.
7. A story that has missed its newscast never delays another, and stays in view until someone deals with it.
8. One story moved is one story booked.
9. No minute of a break is ever promised to a story, and no job starts during one.
10. Pressing Start or Finish twice does just what pressing it once does.
11. However often "Repeat" is pressed, it never loses a newscast from the following days, or shifts its time on them.
12. A story that's in line is never dropped or moved on the word of someone who was told that it had missed its newscast.
13. People do only what their role allows:

| | Reporter | Editor | Producer | Admin |
|-|-|-|-|-|
| See the lineup, its breaks and the log | yes | yes | yes | yes |
| Ask for time, in their own name | yes | | | yes |
| Change or move a waiting story | their own | | any | any |
| Drop a waiting story | their own | any | any | any |
| Start and finish jobs | | yes | | yes |
| Add time to the job in the suite | their own | any | | any |
| Add, change, end and remove breaks | | yes | yes | yes |
| List newscasts and set the suite's hours | | | yes | yes |
| See email addresses, invite reporters, and disable reporters and editors or withdraw their invitations | | | yes | yes |
| Give roles | | | | yes |

Someone who isn't signed in sees nothing, and nobody joins without an invitation.

## Other rules
### The plan
- **Time.** Plans are in whole minutes, and a minute that has begun is gone, so at 9:00:20 the next story is planned for 9:01. There's one line, which carries on past midnight. Times go by the server's clock, and are shown in the time zone of the reader's device.
- **Late stories.** A story is in time if it's finished by its newscast's airtime and by closing time, even on the dot. A late one gets later if it would be ready further past the earlier of those two, or further past its airtime. It keeps its place up to the dot of its airtime, and a request may go behind it, but never ahead.
- **Missed stories.** A story that's still waiting after its airtime is missed, and is no longer in line. It has no times, takes no minutes, and can be renamed, shortened, moved or dropped, but not started or lengthened. It's never the story that a change is refused for making late. If its newscast gets an airtime that's still to come, that newscast's missed stories rejoin the line in their old order, in time or not. Someone who was asked about dropping or moving one as missed is then told that it has changed, and can choose again. If a story is missed after they were asked about it as in line, their answer stands.

### Stories
- **Requests.** A request is for 1 to 480 minutes, and the reporter has to say that their footage is in hand. At most 100 stories can wait at once, counting missed ones, and then every newscast is shown as full.
- **New minutes.** A story whose minutes change keeps its place, and can always be shortened. If a late one asks for more, it's told the most that would be in time, which is less than it has.
- **Moves.** A move is accepted exactly when the moved story would be in time, and no other would become late or later than it is now. A refusal gives the most minutes for which that's true. The story goes behind the others for its new newscast.
- **Drops.** If someone else drops a reporter's story, the reporter's lineup says so for an hour.

### The job in the suite
- **Start and Finish** can't be undone. So from a press until a little over two seconds after its answer, even a refusal, all the controls on that person's lineup are dimmed and do nothing.
- **Extra time.** "Add 5 min" and "Add 15 min" go on from the job's ready time, or from now if it's running over, up to a day in all. They can't be taken back, and are refused once the job has finished. The editor is asked first if they would make a story late, the job included, or make one that only ran past closing miss air. The question names each, going by the lineup on the editor's screen. A reporter isn't asked but refused, and is told the first story in the order of work that would be late or later, and the most minutes that would fit.

### The day
- **Newscasts.** A newscast can be up to a week ahead, and no two air in the same minute. One can't be removed while a story is waiting or being edited for it, even a missed one. Day plan lists them from today on.
- **Hours.** The suite has a closing time as well as an opening one, up to a week ahead. Requests are taken from when the hours are set until closing time, though the editor can work on after that. "Close now" is refused while a job is in the suite or a story is in line. While the suite has hours, the producer is asked before a new opening time shuts out a newscast: one that's still to air, after the present opening time but not after the new one. The question names each, going by the newscasts on their screen, and is asked again if another joins them while it's open.
- **"Repeat"** puts its copies on the first later day on which any of them is still to air, up to six days ahead. When a day can't get them all at their usual times on the clock, the same press also lists the next. The button names the days and counts the newscasts. It isn't offered if one would be over a week ahead, or once the last newscast is over a week old. A newscast in the hour that the clocks skip airs an hour later that day. If another has that minute, it's left out, and a notice that names it stays until it's dismissed.

### Breaks
- **Limits.** A break has a name of up to 40 characters, and lasts 1 to 240 whole minutes. It starts in the minute that the clock shows or later, and ends within a week. Breaks may touch, but not overlap, and at most 20 can be under way or to come. One that's under way keeps its start, and its end can't be put in the past. One that's over can't be changed or removed.
- **Refusals.** A break that would make a story late or later, or put back the job in the suite, even one with time to spare, is refused. The refusal names the first such story in the order of work, and gives the longest break that would be accepted from that start, or says that none would.
- **Ending.** Removing a break that's to come, or ending one that's under way, is always accepted, and the editor can then start at once. The rest of that minute is gone from the plan, but a new break can start in it.
- **Counting.** A story that reaches a break pauses until it ends. One that would begin during a break, or on the dot of its start, begins at its end, and one that finishes on that dot is ready then. A break's minutes never count as time to spare, time used, time over, extra time or time taken in the log, but lateness is by the clock. During a break, a job can be finished or given more time, and one with no minutes left is still taken to be about to finish.

### Screens and people
- **The lineup** has the newscasts and breaks of the next 24 hours, and those who may change breaks can reach later ones. A missed story stays under its newscast, marked "Missed its newscast", and a story that pauses for breaks names them. Each break takes one line where there's room. The timeline leaves out missed stories, and shades breaks without covering a story's name. During a break, the lineup and the wall display show its name, and when the editor is back from it and any that follow with no gap.
- **The wall display** has no buttons. It lists missed stories after those in line, has one row fewer during a break, and counts the stories that it has no room for.
- **Roles.** Inviting someone again, before they've accepted, sends them a new link. They keep their role if a producer does it, and get the one on the form if an admin does. A reporter who's given another role can still change, move and drop their stories, and add time to their own job.
