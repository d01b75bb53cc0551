// Correcting one of a trip's times leaves alone what had happened by then.
import test_tabs { BrowserTab, css }
import ../pages { open_commute }
import ../rules/helpers { quick_bus_day, quick_commute_with, second_train_day }

with test_tabs

const the_7_15 = "What became of the 7:15 from Stop"

fn begin(tab: BrowserTab, day: Int, left_home: Str) {
  tab.click("Log a trip")
  tab.type("Date", "2025-03-{day}")
  tab.type("Left Home", left_home)
}

fn set_minutes(tab: BrowserTab, leg: Str, minutes: Int) {
  tab.click("Routes")
  tab.click("Edit {leg}")
  tab.type("Usual minutes", "{minutes}")
  tab.click("Save leg")
}

fn edit_trip(tab: BrowserTab, day: Int) {
  tab.click("Log")
  tab.click("Edit Mar {day}, 2025")
}

fn correct(tab: BrowserTab, day: Int, field: Str, typed: Str) {
  edit_trip(tab, day)
  tab.type(field, typed)
  tab.click("Save trip")
}

// The Log's Missed column, newest first.
fn missed(tab: BrowserTab) -> List<Text> {
  tab.click("Log")
  tab.texts(css("tbody td:nth-child(6)"))
}

fn board(tab: BrowserTab) -> Text {
  tab.click("Plan")
  tab.texts(css(".board :is(h1 strong, .evidence b)")).join(", ")
}

fn shown_answers(tab: BrowserTab) -> List<Text> { tab.texts(css(".fate option:checked")) }

test "a canceled bus stays canceled when a later time is corrected, though the walk was edited" {
  tab = open_commute(quick_commute_with(List.filled_by(8, n => quick_bus_day(n + 1))))
  for day in [10, 11] {
    begin(tab, day, "7:05")
    tab.type("Reached Stop", "7:17")
    tab.type(the_7_15, "Canceled")
    tab.click("Save trip")
  }

  expect board(tab) == "6:33, 100% (10 on time, 0 late)"
  set_minutes(tab, "Walk from Home to Stop", 12)
  edit_trip(tab, 11)
  for typed in ["9:22", "9:2", "", "9:23"] {
    tab.type("Reached Work", typed)
    expect shown_answers(tab) == ["Canceled"]
  }

  tab.click("Save trip")
  expect tab.texts(css(".arrived"))[0] == "Late 9:23"
  expect missed(tab)[..3] == ["7:15 bus (canceled)", "7:15 bus (canceled)", "None"]
  expect board(tab) == "6:33, 100% (10 on time, 0 late)"
}

test "correcting a later time invents no miss, and an earlier one works the miss out again" {
  tab = open_commute(quick_commute_with([]))
  set_minutes(tab, "Walk from Home to Stop", 12)
  begin(tab, 10, "7:05")
  tab.click("Save trip")
  expect missed(tab) == ["None"]
  set_minutes(tab, "Walk from Home to Stop", 10)
  correct(tab, 10, "Reached Work", "9:23")
  expect missed(tab) == ["None"] and tab.texts(css(".arrived")) == ["Late 9:23"]

  begin(tab, 11, "6:05")
  tab.type("Reached Stop", "7:10")
  tab.click("Save trip")
  expect missed(tab) == ["6:15 bus", "None"]
  correct(tab, 11, "Left Home", "7:05")
  expect missed(tab) == ["None", "None"]
}

test "a canceled train stays canceled too, though the bus was corrected to get in after it" {
  day = second_train_day(10, "7:44", fate: :canceled)
  tab = open_commute(quick_commute_with([day]))
  set_minutes(tab, "Bus from Stop to Station", 29)
  tab.click("I'm correcting it")
  (field, typed) = each(("Reached City", "9:13"), ("Reached Work", "9:23"))
  correct(tab, 10, field, typed)
  expect missed(tab) == ["7:42 train (canceled)"]
}
