# Notes

## Rules that must always hold
1. A new request never makes a story in line late, or a late one later, even when two reporters ask at once. Nor does a longer booking, a reporter's extra time, a move to another newscast, a new airtime, new hours or a break. Only the clock can, or the editor's word that a job needs longer. A missed story isn't in line, and may be late when it rejoins.
2. A request is accepted only if it finishes in time, and so does every story that it pushes back. Otherwise, the reporter is told the most minutes that would fit.
3. Work is lined up by airtime, and stories for the same newscast stay in the order they were requested.
4. The suite has one job at a time, and only the story that's next in line can start, once the suite has opened. If its reporter doesn't turn up, the editor can drop it.
5. A job that has started is never moved, and adding time never changes its story, start time or booked minutes. It leaves the suite only by being finished, and adding or changing a break never puts it back.
6. No story vanishes. One that's finished or dropped goes in the log, which says just what happened and is never rewritten.
7. A story that has missed its newscast never delays another, and stays in view until someone deals with it.
8. One story moved is one story booked.
9. No minute of a break is ever promised to a story, and no job starts during one.
10. Pressing Start or Finish twice does just what pressing it once does.
11. However often "Repeat" is pressed, it never loses a newscast from the following days, or shifts its time on them.
12. A story that's in line is never dropped or moved on the word of someone who was told that it had missed its newscast.
13. People do only what their role allows:

| | Reporter | Editor | Producer | Admin |
|-|-|-|-|-|
| See the lineup, its breaks and the log | yes | yes | yes | yes |
| Ask for time, in their own name | yes | | | yes |
| Change or move a waiting story | their own | | any | any |
| Drop a waiting story | their own | any | any | any |
| Start and finish jobs | | yes | | yes |
| Add time to the job in the suite | their own | any | | any |
| Add, change, end and remove breaks | | yes | yes | yes |
| List newscasts and set the suite's hours | | | yes | yes |
| See email addresses, invite reporters, and disable reporters and editors or withdraw their invitations | | | yes | yes |
| Give roles | | | | yes |

Someone who isn't signed in sees nothing, and nobody joins without an invitation.

## Other rules
- A story is in time if it's finished by its newscast's airtime and by closing time. Finishing on the dot counts, and a booking gets no slack. So an hour for noon is accepted when the suite opens at 11:00, and is a minute late as soon as 11:00 has passed.
- A late story gets later if it would be ready further past the earlier of its airtime and closing time, or further past its airtime. So one that misses only closing time is never made to miss air.
- A late story doesn't block a request that goes behind it, but no request may go ahead of it.
- Plans are in whole minutes, and a minute that has begun is gone. At 9:00:20, the next story is planned for 9:01.
- A job that runs over is taken to be about to finish, until time is added to it. Requests are judged that way too, and meanwhile the request form warns that its times may slip.
- A late story keeps its place up to and on the dot of its airtime. If it's still waiting after that, it's *missed*, and is no longer in line. A job that has started is never missed.
- A missed story stays under its newscast, marked "Missed its newscast", with no start or ready time. It takes no minutes, is never up next, and can't be started. It can be renamed, shortened, moved or dropped, but not lengthened.
- The wall display lists missed stories after those in line, and counts the ones that it has no room for. It has one row fewer during a break. The timeline leaves them out.
- A missed story is never why new hours or another newscast's airtime are refused.
- If a newscast is given an airtime that's still to come, its missed stories rejoin the line in their old order, in time or not. That's refused if it would make a story that wasn't missed late or later.
- If a story rejoins the line after someone was asked about dropping or moving it as missed, their answer is refused, and they're told that it has changed. They can then choose again. If it's missed after they were asked about it as in line, their answer stands.
- A move is accepted exactly when the moved story would be in time, and no other would become late or later than it is now. A refusal gives the most minutes for which that's true.
- A story that's moved goes behind the others for its new newscast. One whose minutes change keeps its place.
- A late story can be shortened by any amount, even if it's still late. If it asks for more, it's told the most that would be in time, which is less than it has.
- A request is for 1 to 480 minutes, and the reporter has to say that their footage is in hand. At most 100 stories can wait at once, counting missed ones, and then every newscast is shown as full. No reporter has a quota.
- The suite has a closing time as well as an opening one. Requests are taken from when the hours are set until closing time. The editor can't start before opening time, but can work on after closing.
- While the suite has hours, the producer is asked before saving an opening time that leaves no time for a newscast: one that's still to air, after the present opening time but not after the new one. The question names each, going by the newscasts on their screen, and is asked again if another joins them while it's open.
- New hours have to respect a story that's left over after closing, if its newscast is yet to air.
- The editor is asked before extra time makes a story late, the job itself included, or makes one that only ran past closing miss air. The question names each such story, going by the lineup on the editor's screen.
- While a story is in the suite, its reporter's lineup has "Add 5 min" and "Add 15 min", even during a break or when the job is running over. The wall display never has them. A press that arrives after the job has finished is refused.
- Extra minutes, whoever adds them, go on from the job's ready time, or from now if it's running over. A job can have up to a day of them, and the log still gives the minutes that were booked.
- A reporter isn't asked, as the editor is. Their extra time is refused if it would make their job or a story in line late or later, and missed stories never stand in the way. The refusal names the first such story in the order of work, and gives the most minutes that would fit.
- Start, Finish and extra time can't be undone.
- From a press of Start or Finish until a little over two seconds after its answer, even a refusal, all the controls on that lineup are dimmed and do nothing. Other people's screens aren't held.
- There's one line, which carries on past midnight, so tonight's suite can edit for tomorrow morning's newscast.
- "Close now" is refused while a job is in the suite or a story is in line. Missed stories don't count.
- A newscast or a closing time can be up to a week ahead. No two newscasts air in the same minute, and one can't be removed while a story is waiting or being edited for it, even a missed one.
- "Repeat" copies the last day that's listed to the first day after it that has any of them still to air, up to six days ahead. It isn't offered once the last newscast is over a week old.
- When a day can't get every newscast at its usual time on the clock, the same press also lists the day after it, in full. The button names the days, and counts all the newscasts that it will list. If one would be over a week ahead, it isn't offered yet.
- When the clocks go forward, "Repeat" lists a newscast in the skipped hour an hour later, on that day alone. If another has that minute, it's left out that day, and the producer gets a notice that names it and stays until it's dismissed.
- The lineup offers the newscasts of the next 24 hours.
- Day plan doesn't list an earlier day's newscasts, even one that has missed stories. Those can still be moved or dropped on the lineup.
- The log is kept for ever, in memory.
- Times are shown in the time zone of the reader's device, but go by the server's clock.
- Inviting someone again, before they've accepted, sends them a new link. They keep their role if a producer does it, and get the one on the form if an admin does.
- A reporter who's given another role can still change, move and drop the stories that they have in line, and add time to their own job.
- If someone else drops a reporter's story, the reporter's lineup says so for an hour.

### Breaks
- A break has a name of up to 40 characters, and lasts 1 to 240 whole minutes. It starts now or later, and ends within a week. "Now" is the minute that the clock shows, so at 12:30:20 a break can start at 12:30.
- Breaks may touch, but not overlap. At most 20 can be under way or to come. New hours and "Close now" leave them alone.
- A break that's under way keeps its start, and its end can't be put in the past. One that's over can't be changed or removed.
- Removing a break that's to come, or ending one that's under way, is always accepted, and the editor can then start at once. The rest of that minute is still gone from the plan, so a job that was paused until 13:30:20 is planned from 13:31. A new break can start in that minute.
- A story that reaches a break pauses there, and resumes when it ends. One that would begin during a break, or on the dot of its start, begins at its end. One that finishes on the dot of its start is ready then.
- Every planned time, room, forecast, refusal and question allows for breaks. Time to spare leaves out their minutes, but lateness is by the clock.
- Adding or changing a break is refused if it would make a story in line late or later, or put back the ready time of the job in the suite, even one with time to spare. Missed stories never stand in the way. The refusal names the first such story in the order of work, and gives the longest break that would be accepted from that start, or says that none would.
- During a break, a job can be finished or given more time. A break's minutes never count as time used, as running over, or as time taken in the log, and extra minutes skip them. A job with no minutes left is still taken to be about to finish.
- During a break, the lineup and the wall display show its name and when the editor is back. If other breaks follow with no gap, that's when the last of them ends.
- The lineup lists the breaks of the next 24 hours, and those who may change them can reach later ones too. It says which breaks a story pauses for, and the timeline shades them without covering a story's name. Each break in the list takes one line where there's room.
- Breaks aren't entries in the log, and "Repeat" doesn't copy them.
