// Today's trip can't be saved until it's over.
import test_tabs { BrowserTab, css, role, wait }
import time { Date }
import ../pages { correct_trip, edit_trip, open_commute, saved_log }
import ../rules/clock
import ../rules/days { Day }
import ../rules/helpers { at, bus_day, fuller_commute_with }

with test_tabs

// Tests begin at 9:00 UTC on March 1, 2027, which is 7:00 in this zone.
fn open_at_7(log: [Day]) -> BrowserTab {
  open_commute(fuller_commute_with(log), zone: "Atlantic/South_Georgia")
}

fn not_until(time: Str) -> Text {
  "This trip wouldn't end until {time}, so it can't be saved yet."
}

test "pressing Enter as she leaves home keeps her time, and logs no trip until it's over" {
  tab = open_at_7(List.filled_by(9, n => bus_day(n + 1)))
  tab.click("Log a trip")
  tab.type("Left Home", "7:00")
  tab.press("enter")
  expect tab.texts(role(:alert)) == [not_until("8:22")] and tab.value("Left Home") == "7:00"
  tab.click("Finish later")
  expect tab.texts(css(".detail"))[0] == "9 of the 10 needed"

  wait(81m)
  tab.reload()
  tab.click("Finish trip")
  tab.click("Save trip")
  expect tab.texts(role(:alert)) == [not_until("8:22")] and saved_log(tab).size == 9
  wait(1m)
  tab.click("Save trip")
  expect saved_log(tab).last()?.left_home() == at("7:00")
  expect tab.texts(css("h1")) == ["Leave home by 7:10"]
}

test "a correction can't move a trip to today before it would be over" {
  tab = open_at_7([bus_day(1)])
  correct_trip(tab, 1, "Date", "2027-03-01")
  expect saved_log(tab) == [bus_day(1)]
  expect tab.texts(role(:alert)) == [not_until("8:22")] and tab.value("Left Home") == "7:05"
}

test "a trip that was saved before it was over stays, and Undo brings it back" {
  early = Day { ..bus_day(1), date: Date.of(2027, 3, 1) else panic("that's a real date") }
  tab = open_at_7([early])
  tab.click("Log")
  tab.click("Delete Mar 1, 2027")
  tab.click("Undo")
  expect saved_log(tab) == [early]
}

type Seconds = Int where 0 <= it < 180
type Dated = yesterday | today | tomorrow
type Ending = filled_in | typed | corrected

test "however it's entered, a trip is saved just if its last time has come" (
  date: Dated,
  ending: Ending,
  before_opening: Seconds,
  while_open: Seconds,
) {
  set_time_limit(3m)
  tab = open_at_7([bus_day(1)])
  wait(80m + 1s * before_opening)
  if ending == :corrected {
    edit_trip(tab, 1)
  } else {
    tab.click("Log a trip")
    tab.type("Left Home", "7:05")
  }

  ends = at(if ending == :filled_in { "8:22" } else { "8:23" })
  if ending != :filled_in { tab.type("Reached Work", clock.show(ends)) }
  tab.type("Date", ["2027-02-28", "2027-03-01", "2027-03-02"][Int(date)])
  wait(1s * while_open)
  tab.click("Save trip")

  now = at("8:20") + (before_opening + while_open) / 60
  has_come = date == :yesterday or (date == :today and ends <= now)
  expect saved_log(tab).any(day => day.date.year == 2027) == has_come
}
