// Correcting one of a trip's times leaves alone what had happened by then.
import test_tabs { BrowserTab, css }
import ../pages {
  begin_trip, board, correct_trip, edit_leg, edit_trip, gave_up_at_station, missed_column,
  open_commute, open_with_plain_trips, shown_answers, the_7_15, the_bus, the_walk,
}
import ../rules/helpers { fuller_commute_with, second_train_day }

with test_tabs

// There are 8 plain trips, and 2 on which she reached the stop at 7:17 and the 7:15 was canceled.
// She has since made the walk so slow that she wouldn't have been on course for that bus.
fn open_with_canceled_buses() -> BrowserTab {
  tab = open_with_plain_trips(8)
  for day in [10, 11] {
    begin_trip(tab, "2025-03-{day}")
    tab.type("Reached Stop", "7:17")
    tab.type(the_7_15, "Canceled")
    tab.click("Save trip")
  }

  expect board(tab) == "6:33, 100% (10 on time, 0 late)"
  edit_leg(tab, the_walk, "Usual minutes", "12")
  tab
}

test "a canceled bus stays canceled when a later time is corrected, though the walk was edited" {
  tab = open_with_canceled_buses()
  edit_trip(tab, 11)
  for typed in ["9:22", "9:2", "", "9:23"] {
    tab.type("Reached Work", typed)
    expect shown_answers(tab) == ["Canceled"]
  }

  tab.click("Save trip")
  expect tab.texts(css(".arrived"))[0] == "Late 9:23"
  expect missed_column(tab)[..3] == ["7:15 bus (canceled)", "7:15 bus (canceled)", "None"]
  expect board(tab) == "6:33, 100% (10 on time, 0 late)"
}

test "a canceled bus stays canceled when she gives up at a later stop, though the walk was edited" {
  tab = open_with_canceled_buses()
  edit_trip(tab, 11)
  for press in [gave_up_at_station, "Save trip"] { tab.click(press) }
  expect tab.texts(css(".arrived"))[0] == "Gave up at Station"
  expect missed_column(tab)[0] == "7:15 bus (canceled), 8:42 train"
}

test "correcting when she left works the miss out again by the edited walk, and drops its answer" {
  tab = open_with_canceled_buses()
  correct_trip(tab, 11, "Left Home", "7:04")
  expect missed_column(tab)[..2] == ["None", "7:15 bus (canceled)"]
  expect board(tab) == "7:02, 90% (9 on time, 1 late)"
}

test "correcting a later time invents no miss, and an earlier one works the miss out again" {
  tab = open_commute(fuller_commute_with([]))
  edit_leg(tab, the_walk, "Usual minutes", "12")
  begin_trip(tab, "2025-03-10")
  tab.click("Save trip")
  expect missed_column(tab) == ["None"]
  edit_leg(tab, the_walk, "Usual minutes", "10")
  correct_trip(tab, 10, "Reached Work", "9:23")
  expect missed_column(tab) == ["None"] and tab.texts(css(".arrived")) == ["Late 9:23"]

  begin_trip(tab, "2025-03-11", left_home: "6:05")
  tab.type("Reached Stop", "7:10")
  tab.click("Save trip")
  expect missed_column(tab) == ["6:15 bus", "None"]
  correct_trip(tab, 11, "Left Home", "7:05")
  expect missed_column(tab) == ["None", "None"]
}

test "a canceled train stays canceled when a later time is corrected, though the bus was made slower" {
  day = second_train_day(10, "7:44", fate: :canceled)
  tab = open_commute(fuller_commute_with([day]))
  edit_leg(tab, the_bus, "Usual minutes", "29")
  tab.click("I'm correcting it")
  (field, typed) = each(("Reached City", "9:13"), ("Reached Work", "9:23"))
  correct_trip(tab, 10, field, typed)
  expect missed_column(tab) == ["7:42 train (canceled)"]
}
