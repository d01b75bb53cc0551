// Days that are borrowed from another route can count against a route, but never lift it.
import test_tabs { BrowserTab, css }
import ../pages { open_commute, set_deadline }
import ../rules/helpers { at, bike_day, bus_day, fuller_commute_with }

with test_tabs

// The quick rides are the oldest, so they're the only ones that the bus days borrow.
fn open_with_three_slow_rides() -> BrowserTab {
  open_commute(fuller_commute_with(List.filled_by(31, n => match n + 1 {
    1..=14 => bike_day(n + 1)
    15..=17 => bike_day(n + 1, minutes: 50, left_home: "6:50")
    else => bus_day(n + 1)
  })))
}

fn bike_card(tab: BrowserTab) -> List<Text> {
  tab.texts(css(".route:last-child :is(.verdict, .detail, .own)"))
}

test "a time has to be reliable enough on the route's own trips too" {
  tab = open_with_three_slow_rides()
  expect bike_card(tab)
    == ["Leave by 6:52", "100% (31 on time, 0 late)", "Its own trips: 100% (17 on time, 0 late)"]
  expect tab.texts(css("h1")) == ["Leave home by 7:10"] and tab.has_text(css(".way"), "By bus")

  // The bus borrows no days, so it has just the one figure.
  expect tab.count(css(".own")) == 1
}

test "trying a later minute shows that the route's own trips aren't reliable enough for it" {
  tab = open_with_three_slow_rides()
  tab.click(css("button b", text: "By bike"))
  tab.type("Leaving time", "{at("7:17")}")
  (counts, own) = ("90% (28 on time, 3 late)", "Its own trips: 82% (14 on time, 3 late)")
  expect tab.texts(css(".explorer :is(.tried, .own)")) == ["By bike: {counts}", own]
  expect tab.attribute("Leaving time", "aria-valuetext") == "7:17, {counts}. {own}"

  // The chart starts at 6:07, and marks the minutes up to 6:52 as good enough.
  expect tab.count(css(".enough")) == 46
  expect tab.is_visible("28 of 31 days needed") and tab.is_visible("16 of its own 17 trips")
}

test "borrowed days still count against a route" {
  tab = open_commute(fuller_commute_with(List.filled_by(24, n => match n + 1 {
    1..=10 => bike_day(n + 1)
    11..=21 => bus_day(n + 1)
    else => bus_day(n + 1, train_loses: 10)
  })))

  expect bike_card(tab)
    == ["Leave by 6:17", "100% (24 on time, 0 late)", "Its own trips: 100% (10 on time, 0 late)"]
  tab.click("Also replay days when I went another way")
  expect bike_card(tab) == ["Leave by 7:17", "100% (10 on time, 0 late)"]
}

test "a route whose own trips are never reliable enough gets no time" {
  tab = open_commute(fuller_commute_with(List.filled_by(20, n => match n + 1 {
    1 | 2 => bike_day(n + 1, train_loses: 10)
    3..=10 => bike_day(n + 1)
    else => bus_day(n + 1)
  })))

  set_deadline(tab, "6:30")
  expect bike_card(tab) == [
    "Not reliable enough",
    "At best 90% (18 on time, 2 late)",
    "Its own trips: 80% (8 on time, 2 late)",
  ]
  expect tab.has_text(css("h1"), "No recommendation")
}
