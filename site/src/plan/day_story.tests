import test_tabs { css }
import ../pages { open_commute }
import ../rules/helpers { at, bike_day, bus_day, busless_day, fuller_commute_with }

with test_tabs

const assumed = "You gave up that day, so the times for the train to City and the walk to Work are "
  + "assumed, from today's timetables and usual minutes."

test "a replay says which of its times are assumed, on its own route and on one that borrows it" {
  tab = open_commute(fuller_commute_with([bus_day(1), busless_day(2), bike_day(3)]))
  (route, leave) = each((1, "6:40"), (2, "7:15"))
  tab.click(css(".route:nth-child({route})"))
  tab.type("Leaving time", "{at(leave)}")
  tab.click("Mar 1, 2025, dry, on time")
  expect tab.count(css(".assumed, .story .badge")) == 0
  tab.click("Mar 2, 2025, dry, on time")
  expect tab.texts(css(".assumed")) == [assumed] and not tab.has_text(css("main"), "as you logged")
  expect tab.texts(css(".story li:has(.badge) time")) == ["7:42", "8:12"]
}
