// Unticking "I gave up here" brings back all that she had said.
import test_tabs { BrowserTab, css }
import time { Date }
import ../pages {
  begin_trip, by_7_10, card, edit_trip, gave_up_at_station, gave_up_at_stop, missed_column,
  nothing_running, open_commute, open_with_plain_trips, saved_log, shown_answers, the_7_42,
}
import ../rules/days { Day, Fate }
import ../rules/helpers { at, bus_day, fuller_commute_with, gave_up_day, second_train_day }

with test_tabs

test "giving up asks for no later time and saves none, but taking it back loses none" {
  tab = open_with_plain_trips(0)
  begin_trip(tab, "2025-03-20")
  tab.type("Reached Station", "7:41")
  tab.type("Reached Work", "9:25")
  tab.click(gave_up_at_station)
  expect tab.texts(css(".time label"))
    == ["Left Home", "Reached Stop", "Bus left Stop", "Reached Station"]
  expect tab.texts(css(".fate option")) == ["Assumed canceled", "Missed", "Canceled"]
  expect tab.is_visible("The trip ends at Station, at 7:41.")
  tab.click(gave_up_at_station)
  expect tab.value("Reached Work") == "9:25"
  tab.click(gave_up_at_station)
  tab.click("Save trip")
  expect saved_log(tab) == [gave_up_day(20, "7:41")]
}

test "taking back giving up loses no answer, so a week of trains that she let go still counts" {
  october = List.filled_by(15, n => Day {
    ..bus_day(1),
    date: Date.of(2026, 10, n + 1) else panic("that's in October"),
  })

  tab = open_commute(fuller_commute_with(october))
  begin_trip(tab, "2026-11-02")
  tab.type("Train left Station", "8:42")
  tab.type(the_7_42, "Let it go")
  for press in [gave_up_at_station, gave_up_at_station] { tab.click(press) }
  expect shown_answers(tab) == ["Let it go"]
  for press in ["Same all week", "Save trip"] { tab.click(press) }
  expect card(tab) == by_7_10
}

test "in a correction, giving up and taking that back loses nothing that she said of a later stop" {
  day = each(
    second_train_day(20, "7:35", fate: :let_go),
    gave_up_day(20, "7:41", fate: :missed),
    gave_up_day(20, "7:35", no_trains: true),
  )

  tab = open_commute(fuller_commute_with([day]))
  edit_trip(tab, 20)
  tab.click(gave_up_at_stop)
  if each(false, true) { tab.click(nothing_running) }
  for press in [gave_up_at_stop, "Save trip"] { tab.click(press) }
  expect saved_log(tab) == [day]
  if day.gave_up is none { expect missed_column(tab) == ["None"] }
}

test "taking back giving up keeps her newer answer and brings back the others, even after a reload" {
  (first, newer, shown) = each<(Str, [Str], Str)>(
    ("Let it go", ["Canceled"], "Canceled"),
    ("Missed", ["Assumed canceled"], "Assumed canceled"),
    ("Missed", [], "Missed"),
  )

  tab = open_with_plain_trips(0)
  begin_trip(tab, "2025-03-20")
  tab.type("Reached Station", "7:41")
  tab.type("Train left Station", "9:42")
  tab.type(the_7_42, first)
  tab.type("What became of the 8:42 from Station", "Let it go")
  tab.click(gave_up_at_station)
  for answer in newer { tab.type(the_7_42, answer) }
  tab.click(nothing_running)
  tab.reload()
  for press in ["Finish trip", gave_up_at_station] { tab.click(press) }
  expect shown_answers(tab) == [shown, "Let it go"]
}

// She takes the 7:45 bus and the 9:42 train, and can answer for the two that she passed over.
const questions: List<Text> = [
  "What became of the 7:15 from Stop",
  "What became of the 8:42 from Station",
]

type Ending = rode | gave_up | nothing_running
type Meanwhile = nothing | no_trains | other_leaving_time | gave_up_earlier | other_route

fn form(tab: BrowserTab) -> List<Text> {
  times = tab.texts(css(".time label")).map(label => tab.value(label))
  ticks = "{tab.count(css(".times input:checked"))} ticked"
  times + tab.texts(css(".times :is(option:checked, .ending)")) + [ticks]
}

test "whatever the form holds, giving up and taking that back leaves it as it was" (
  fates: [Fate?; 2],
  ending: Ending,
  is_correction: Bool,
  is_at_station: Bool,
  meanwhile: Meanwhile,
) {
  set_time_limit(3m)
  tab = open_commute(fuller_commute_with([]), address: "/?screen=log")
  begin_trip(tab, "2025-03-20")
  tab.type("Reached Station", "8:05")
  tab.type("Which Bus from Stop to Station", "The 7:45")
  tab.type("Train left Station", "9:42")
  for at, fate in fates {
    if fate is some(said) { tab.type(questions[at], said.label) }
  }

  if ending != :rode { tab.click(gave_up_at_station) }
  if ending == :nothing_running { tab.click(nothing_running) }
  if is_correction {
    tab.click("Save trip")
    edit_trip(tab, 20)
  }

  (before, box) = (
    form(tab),
    if is_at_station and ending == :rode { gave_up_at_station } else { gave_up_at_stop },
  )
  tab.click(box)
  match meanwhile {
    :nothing => {}
    :no_trains => tab.click(nothing_running)
    :gave_up_earlier => for _ in 0..2 { tab.click(gave_up_at_stop) }
    :other_route => for route in ["By bike", "By bus"] { tab.type("Route", route) }
    :other_leaving_time => for left in ["7:04", "7:05"] {
      tab.type("Left Home", left)
      tab.press("tab")
    }
  }

  tab.click(box)
  expect form(tab) == before
}
