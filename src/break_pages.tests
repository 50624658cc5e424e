// These plan breaks on the page, and read back what it shows of them.
import test_tabs { BrowserTab, css }
import server/scenarios { becomes_true }
import ./main { play }
import ./newsroom {
  add_break, ask_for, at, new_newscast, open_newsroom, texts, wait_for_dot, wait_until,
}

with scenarios, test_tabs

fn listed_breaks(tab: BrowserTab) -> List<Text> {
  texts(tab, ".pause > time, .pause .about > *").chunks(3).map(parts => parts.join("|"))
}

test "the editor adds a break, a producer changes and removes it, and a reporter only sees it" {
  play(() => {
    room = open_newsroom()
    two = new_newscast(room, "Two", at("14:00"))
    wait_for_dot("12:30")
    _ = room.ann.send(ask_for("Fire", two, 60))
    (ed, pat, ann) = (room.ed.open_tab("/"), room.pat.open_tab("/"), room.ann.open_tab("/"))
    expect ed.is_visible("None in the next 24 hours") and not ann.is_visible("Breaks")

    ed.click("Add a break")
    ed.type("Break name", "Lunch")
    ed.type("Starts", "2027-03-01T13:00")
    ed.type("Break minutes", "45")
    ed.click("Add break")
    expect ed.is_visible(
      "That would make “Fire” late. The longest break from that start is 30 minutes."
    )
    ed.type("Break minutes", "30")
    ed.click("Add break")
    expect becomes_true(3s, () => listed_breaks(ann) == ["1:00 PM|Lunch|30 min · until 1:30 PM"])
    expect ann.count(css(".breaks button")) == 0

    pat.click("Change Lunch")
    pat.type("Starts", "2027-03-01T13:30")
    pat.type("Break minutes", "45")
    pat.click("Save")
    expect listed_breaks(pat) == ["1:30 PM|Lunch|45 min · until 2:15 PM"]
    pat.click("Remove Lunch")
    pat.click("Remove it")
    expect becomes_true(3s, () => not ann.is_visible("Breaks"))
  })
}

test "a break starts at once unless it's given a time, and can then be lengthened or ended" {
  play(() => {
    tab = open_newsroom().ed.open_tab("/")
    tab.click("Add a break")
    tab.type("Break name", "Repair")
    tab.type("Break minutes", "10")
    wait_until("09:02")
    tab.click("Add break")
    expect listed_breaks(tab) == ["9:02 AM|Repair|10 min · until 9:12 AM"]

    wait_until("09:10")
    tab.click("Change Repair")
    expect tab.is_disabled("Starts") and not tab.is_visible("Remove Repair")
    tab.type("Break minutes", "8")
    tab.click("Save")
    expect tab.is_visible("That would put the break's end in the past.")
    tab.type("Break minutes", "20")
    tab.click("Save")
    expect listed_breaks(tab) == ["9:02 AM|Repair|20 min · until 9:22 AM"]
    tab.click("End Repair now")
    expect listed_breaks(tab).is_empty()
  })
}

test "a mistake in a break is explained" {
  play(() => {
    tab = open_newsroom().ed.open_tab("/")
    tab.click("Add a break")
    tab.type("Break name", "x".repeat(41))
    tab.type("Starts", "2027-03-01T15:00")
    tab.type("Break minutes", each("0", "241"))
    tab.click("Add break")
    expect tab.is_visible("A break lasts 1 to 240 minutes.") and listed_breaks(tab).is_empty()
    expect tab.is_visible("Name the break, in up to 40 characters.")
  })
}

test "only those who may change breaks can reach the ones after the next 24 hours" {
  play(() => {
    room = open_newsroom()
    room.ed.send(add_break("Repair", at("09:01") + 24h, 60))
    room.ed.send(add_break("Meeting", at("09:00") + 24h, 1))
    (ed, ann) = (room.ed.open_tab("/"), room.ann.open_tab("/"))
    expect texts(each(copy ed, copy ann), ".pause strong") == ["Meeting"]
    expect not ann.is_visible("Show 1 later")
    ed.click("Show 1 later")
    expect listed_breaks(ed)[1] == "9:01 AM tomorrow|Repair|60 min · until 10:01 AM tomorrow"
    expect ed.is_visible("Change Repair") and ed.is_visible("Remove Repair")
  })
}
