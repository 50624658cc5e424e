import test_tabs
import server/scenarios
import ./main { play }
import ./newsroom { at, list_newscast, texts }
import ./people { invited }

with scenarios

test "a producer lists newscasts, and sees them by day in the order they air" with test_tabs {
  play(() => {
    tab = invited("pat", :producer).0.open_tab("/plan")
    expect tab.is_visible("No newscasts are listed yet.")
    for (name, airs_at) in [
      ("Six", "2027-03-01T18:00"), ("Sunrise", "2027-03-02T06:00"), ("Noon", "2027-03-01T12:00"),
    ] {
      tab.type("Name", name)
      tab.type("Airs at", airs_at)
      tab.click("Add newscast")
    }

    expect texts(tab, ".day h3") == ["Today", "Tomorrow"]
    expect texts(tab, ".day time") == ["12:00 PM", "6:00 PM", "6:00 AM"]
    expect texts(tab, ".day strong") == ["Noon", "Six", "Sunrise"]
  })
}

test "an airtime can't be past, far off or taken" {
  play(() => {
    (pat, _) = invited("pat", :producer)
    list_newscast(pat, "Noon", at("12:00"))
    expect list_newscast(pat, "Dawn", at("06:00")) fails e
      and e.message == "That time has already passed."
    expect list_newscast(pat, "Someday", at("12:00") + 24h * 365) fails e
      and e.message == "Choose a time in the next 7 days."
    expect list_newscast(pat, "Midday", at("12:00") + 30s) fails e
      and e.message == "Noon already airs at that time."
  })
}
