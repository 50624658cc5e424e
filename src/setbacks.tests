// The words that name the story which a change would harm.
import test_tabs
import server/scenarios
import ./main { play }
import ./newsroom { add_break, ask_for, at, job, open_newsroom, retime, start_next, wait_until }

with scenarios, test_tabs

test "a new airtime, extra time and a break each have their own words for a job that's late" {
  play(() => {
    room = open_newsroom()
    _ = room.ann.send(ask_for("Fire", room.noon, 60))
    wait_until("11:19")
    start_next(room.ed)
    expect job(room.ed)?.outlook == :misses_air(20)
    expect retime(room, room.noon, at("11:55")) fails e
      and e.message == "That would make “Fire” late, and it's being edited now."

    tab = room.ann.open_tab("/")
    tab.click("Add 5 min")
    expect tab.is_visible(
      "That would make “Fire” even later, so ask the editor. No more minutes would fit."
    )

    puts_back = "That would put back “Fire”, which is being edited now."
    expect room.ed.send(add_break("Tea", at("11:30"), 10)) fails e
      and e.message == "{puts_back} No break would fit from that start."
  })
}
