// A vehicle that left before any in the timetable was due isn't guessed.
import test_tabs { BrowserTab, css, role }
import ../pages { correct_trip, edit_leg, open_commute, saved_log, the_bus }
import ../rules/days { Ride }
import ../rules/helpers { at, bus, fuller_commute_with, run }

with test_tabs

const which_bus = "Which Bus from Stop to Station"
const with_5_30 = "5:30\n6:15 every 30 until 8:15"
const nothing_this_early = "The timetable has nothing this early. Pick the one you took, or add it."

fn type_trip(left_home: Str, bus_left: Str) -> BrowserTab {
  tab = open_commute(fuller_commute_with([]))
  tab.click("Log a trip")
  tab.type("Route", "By bus")
  tab.type("Date", "2025-03-03")
  tab.type("Left Home", left_home)
  tab.type("Bus left Stop", bus_left)
  tab
}

fn bus_rides(tab: BrowserTab) -> List<Ride> {
  saved_log(tab).filter_map(day => day.step_on(bus.id)?.ride)
}

test "a 5:30 isn't taken for the 6:15, and is saved once the timetable has it" {
  tab = type_trip("5:25", "5:30")
  tab.click("Save trip")
  expect bus_rides(tab) == []
  expect tab.texts(role(:alert)) == [nothing_this_early]

  tab.click("Finish later")
  edit_leg(tab, the_bus, "Timetable", with_5_30)
  tab.click("Finish trip")
  tab.click("Save trip")
  expect bus_rides(tab) == [Ride { run: run("5:30", "5:50"), left: at("5:30"), edition: 1 }]
}

test "a bus is guessed if it left 2 minutes early, and has to be picked if it left 3" {
  tab = type_trip("6:05", "6:13")
  expect tab.texts(css(".delay"))[0] == "left 2 min early"
  tab.type("Bus left Stop", "6:12")
  tab.click("Save trip")
  expect bus_rides(tab) == []
  expect tab.texts(role(:alert)) == [nothing_this_early]

  tab.type(which_bus, "The 6:15")
  expect tab.texts(css(".delay"))[0] == "left 3 min early"
  tab.click("Save trip")
  expect bus_rides(tab) == [Ride { run: run("6:15", "6:35"), left: at("6:12") }]
}

test "a bus that's logged as 45 minutes early stays so, and its trip can be corrected" {
  tab = type_trip("5:25", "5:30")
  tab.type(which_bus, "The 6:15")
  tab.click("Save trip")
  tab.click("Log")
  for (field, typed) in [("Date", "2025-03-04"), ("Reached Work", "7:23")] {
    tab.click(css("td button[aria-label^=Edit]"))
    tab.type(field, typed)
    tab.click("Save trip")
  }

  expect saved_log(tab).map(day => "{day.date}, {day.arrived()}") == ["2025-03-04, {at("7:23")}"]
  expect bus_rides(tab) == [Ride { run: run("6:15", "6:35"), left: at("5:30") }]
}

test "a trip on a bus that's logged as 45 minutes early can be moved onto her own, once it's added" {
  tab = type_trip("5:25", "5:30")
  tab.type(which_bus, "The 6:15")
  tab.click("Save trip")
  edit_leg(tab, the_bus, "Timetable", with_5_30)
  correct_trip(tab, 3, which_bus, "The 5:30")
  expect bus_rides(tab) == [Ride { run: run("5:30", "5:50"), left: at("5:30"), edition: 1 }]
}

test "a bus that left before she reached the stop is refused for that, and not as unlisted" {
  tab = type_trip("7:05", "5:30")
  tab.click("Save trip")
  expect tab.texts(role(:alert)) == ["This can't be before 7:10, the time above it."]
}
