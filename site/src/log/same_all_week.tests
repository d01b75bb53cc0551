// One trip can be logged for the whole of its week.
import json
import test_tabs { BrowserTab, css, open_tab, role, wait }
import time { Date }
import ../pages {
  begin_trip, card, gave_up_at_station, nothing_running, open_commute, saved_log, shown_answers,
  the_7_42,
}
import ../rules/days { Day }
import ../rules/helpers { bike_day, bus_day, fuller_commute_with }

with test_tabs

const box = "Same all week"
const the_rest = "The rest are logged already, or still to come."

fn open_log(log: [Day] = []) -> BrowserTab {
  open_commute(fuller_commute_with(log), address: "/?screen=log")
}

fn plain_trip(date: Str) -> Day {
  Day { ..bus_day(1), date: Date.parse(date) else panic("that isn't a date") }
}

fn begin_week(tab: BrowserTab, date: Str) {
  begin_trip(tab, date)
  expect not tab.is_checked(box) and named(tab) == ""
  tab.click(box)
}

fn named(tab: BrowserTab) -> Text { tab.texts(css(".week small")).join("") }

fn pick_weather(tab: BrowserTab, label: Str) { tab.click(css("dialog button", text: label)) }

// The date, weather, leaving time and arrival of each trip in the Log, newest first.
fn rows(tab: BrowserTab) -> List<Text> {
  tab.click("Log")
  cells = tab.texts(css("tbody td:is(:nth-child(-n+2), :nth-child(4), :nth-child(5))"))
  cells.chunks(4).map(row => row.join(" | "))
}

test "two ticked trips log two weeks, which are enough for a recommendation" {
  tab = open_log()
  begin_week(tab, "2026-11-04")
  expect named(tab) == "Also fills in Monday, Tuesday, Thursday, and Friday."
  tab.click("Save trip")
  expect tab.is_visible("Saved 5 trips.")
  expect rows(tab) == ["Fri, Nov 6", "Thu, Nov 5", "Wed, Nov 4", "Tue, Nov 3", "Mon, Nov 2"].map(
    date => "{date}, 2026 | Dry | 7:05 | 8:22"
  )
  expect card(tab).ends_with("5 of the 10 needed")

  begin_week(tab, "2026-11-09")
  tab.click("Save trip")
  expect card(tab) == "Leave by 7:10, 100% (10 on time, 0 late)"
}

test "a logged day is left alone, and one that was filled in is corrected or deleted by itself" {
  tab = open_log()
  begin_trip(tab, "2026-11-03")
  pick_weather(tab, "Snow")
  tab.type("Reached Station", "7:44")
  tab.click("Save trip")
  snowy = saved_log(tab)

  begin_week(tab, "2026-11-03")
  tab.click("Save trip")
  expect tab.has_text(role(:alert), "in the log already") and named(tab) == ""
  expect snowy.size == 1 and saved_log(tab) == snowy
  tab.type("Date", "2026-11-02")
  expect named(tab) == "Also fills in Wednesday, Thursday, and Friday. {the_rest}"
  tab.click("Save trip")
  expect tab.is_visible("Saved 4 trips.")

  tab.click("Edit Nov 5, 2026")
  expect not tab.is_visible(box)
  pick_weather(tab, "Rain")
  tab.click("Save trip")
  tab.click("Delete Nov 6, 2026")
  four_days: List<Text> = [
    "Thu, Nov 5, 2026 | Rain | 7:05 | 8:22",
    "Wed, Nov 4, 2026 | Dry | 7:05 | 8:22",
    "Tue, Nov 3, 2026 | Snow | 7:05 | Late 9:22",
    "Mon, Nov 2, 2026 | Dry | 7:05 | 8:22",
  ]
  expect rows(tab) == four_days

  // This clears the earlier messages.
  tab.reload()
  begin_week(tab, "2026-11-06")
  expect named(tab) == "The week's other days are logged already, or still to come."
  tab.click("Save trip")
  expect tab.is_visible("Saved the trip.")
  expect rows(tab) == [Text("Fri, Nov 6, 2026 | Dry | 7:05 | 8:22")] + four_days
}

test "a week on which she gave up runs into the new year, and counts five times" {
  tab = open_log(List.filled_by(15, n => plain_trip("2026-10-{(n + 1).zero_pad(2)}")))
  begin_week(tab, "2026-12-31")
  pick_weather(tab, "Snow")
  for press in [gave_up_at_station, nothing_running, "Save trip"] { tab.click(press) }

  dates = [
    "Fri, Jan 1, 2027", "Thu, Dec 31, 2026", "Wed, Dec 30, 2026", "Tue, Dec 29, 2026",
    "Mon, Dec 28, 2026",
  ]
  expect rows(tab)[..5] == dates.map(date => "{date} | Snow | 7:05 | Gave up at Station")
  expect card(tab) == "Not reliable enough, At best 75% (15 on time, 5 late)"
}

test "an unfinished trip remembers Same all week, which has no effect at a weekend" {
  weekend = each("2026-11-14", "2026-11-15")
  tab = open_log()
  begin_week(tab, "2026-11-13")
  tab.click("Finish later")
  tab.reload()
  tab.click("Finish trip")
  expect tab.is_checked(box)
  tab.type("Date", weekend)
  expect not tab.is_visible(box)
  tab.click("Save trip")
  expect tab.is_visible("Saved the trip.") and saved_log(tab) == [plain_trip(weekend)]
}

test "each day of the week has her answer" {
  tab = open_log()
  begin_week(tab, "2026-11-02")
  tab.type("Reached Station", "7:41")
  tab.type("Train left Station", "8:42")
  expect tab.is_visible("Didn't get the 7:42")
  tab.type(the_7_42, "Missed")
  tab.click("Save trip")
  for day in 2..=6 {
    tab.click("Edit Nov {day}, 2026")
    expect shown_answers(tab) == ["Missed"]
    tab.click("Cancel")
  }
}

// Tests begin at 9:00 UTC on Monday, March 1, 2027. This is 8:21 on the Wednesday.
fn open_midweek() -> BrowserTab {
  tab = open_log()
  wait(47h + 21m)
  tab
}

fn march_2027(days: [Int]) -> List<Day> { days.map(day => plain_trip("2027-03-0{day}")) }

test "days that haven't come aren't filled in, and nor is today until the trip would be over" {
  (minutes, names, days) = each((0, "Tuesday", 2), (1, "Tuesday and Wednesday", 3))
  tab = open_midweek()
  begin_week(tab, "2027-03-01")
  wait(1m * minutes + 1s)
  expect named(tab) == "Also fills in {names}. {the_rest}"
  tab.click("Save trip")
  expect tab.is_visible("Saved {days} trips.") and saved_log(tab) == march_2027([1, 2, 3][..days])
}

test "a day that the form hasn't named yet isn't filled in" {
  tab = open_midweek()
  wait(40s)
  begin_week(tab, "2027-03-01")
  wait(30s)
  expect named(tab) == "Also fills in Tuesday. {the_rest}"
  tab.click("Save trip")
  expect saved_log(tab) == march_2027([1, 2])
}

test "whyever her own trip is refused, no other day is saved" {
  (date, left, message) = each(
    ("2027-03-03", "7:05", "wouldn't end until 8:22"),
    ("2027-03-04", "7:05", "hasn't come yet"),
    ("2027-03-02", "7:5", "Write a time"),
    ("", "7:05", "a date"),
  )

  tab = open_midweek()
  begin_week(tab, date)
  tab.type("Left Home", left)
  tab.click("Save trip")
  expect tab.has_text(role(:alert), message) and tab.is_checked(box) and saved_log(tab) == []
}

test "Same all week does nothing once it's unticked, and a trip that's dropped doesn't pass it on" {
  tab = open_log()
  tab.click("Log a trip")
  for press in [box, "Cancel"] { tab.click(press) }
  begin_week(tab, "2026-11-04")
  tab.click("Discard")
  begin_week(tab, "2026-11-04")
  for press in [box, "Save trip"] { tab.click(press) }
  expect saved_log(tab) == [plain_trip("2026-11-04")]
}

test "two tabs share Same all week, and can't both fill in the week" {
  first = open_log()
  begin_trip(first, "2026-11-04")
  second = open_tab("/")
  second.click("Finish trip")
  first.click(box)
  expect second.is_checked(box)
  for tab in [second, first] { tab.click("Save trip") }
  expect saved_log(first) == [4, 2, 3, 5, 6].map(day => plain_trip("2026-11-0{day}"))
  expect first.has_text(role(:alert), "in the log already")
}

test "a day that another tab has only just logged is left alone, and isn't counted" {
  tab = open_log()
  begin_week(tab, "2025-03-03")
  tab.store(:local, "commute", json.encode(fuller_commute_with([bike_day(5)])), is_heard: false)
  tab.click("Save trip")
  expect tab.is_visible("Saved 4 trips.")
  expect saved_log(tab) == [bike_day(5)] + [3, 4, 6, 7].map(day => bus_day(day))
}

test "a trip that was left unfinished before there was Same all week opens with it unticked" {
  tab = open_log()
  older = `{"draft":{"date":"2026-11-04","weather":"dry","left_home":"7:05","entries":[]}}`
  tab.store(:local, "unfinished-trip", older)
  tab.click("Finish trip")
  expect tab.value("Left Home") == "7:05" and not tab.is_checked(box)
}
