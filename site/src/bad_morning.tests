// She can say what became of a departure that she didn't take, or that she gave up.
import test_tabs { BrowserTab, css, open_tab, role, wait }
import time { Date }
import ./pages {
  begin_trip, by_6_10, by_6_40, by_7_10, card, copy_to_phone, correct_trip, edit_leg, edit_trip,
  missed_column, open_commute, out_of_reach, saved_log, set_deadline, shown_answers, the_7_42,
  the_bus, the_train,
}
import ./rules/days { Day, Fate }
import ./rules/helpers { at, bike_day, bus_day, fuller_commute_with, gave_up_day, second_train_day }

with test_tabs

const gave_up = "I gave up here, at Station"
const gave_up_earlier = "I gave up here, at Stop"
const no_trains = "Nothing was running"

fn open_with_plain_trips(count: Size) -> BrowserTab {
  open_commute(fuller_commute_with(List.filled_by(count, n => bus_day(n + 1))))
}

// There are 17 plain trips, and 3 on which she took the 8:42.
fn open_with_waits(reached: Str) -> BrowserTab {
  tab = open_with_plain_trips(17)
  for day in 18..=20 {
    begin_trip(tab, "2025-03-{day}")
    tab.type("Reached Station", reached)
    tab.type("Train left Station", "8:42")
    tab.click("Save trip")
  }

  tab
}

// There are 17 plain trips, and 3 on which she gave up at the station.
fn open_with_giving_up(reached: Str) -> BrowserTab {
  tab = open_with_plain_trips(17)
  for day in 18..=20 {
    begin_trip(tab, "2025-03-{day}")
    tab.type("Reached Station", reached)
    tab.click(gave_up)
    tab.click("Save trip")
  }

  tab
}

fn answer_all(tab: BrowserTab, answer: Str) {
  for day in 18..=20 { correct_trip(tab, day, the_7_42, answer) }
}

fn what_if(tab: BrowserTab, leave: Str) -> Text {
  tab.type("Leaving time", "{at(leave)}")
  expect tab.is_visible("What if you left at {leave}?")
  tab.texts(css(".tried b"))[0]
}

fn biggest_risk(tab: BrowserTab) -> Text {
  tab.texts(css(".risks li:first-child :is(.cause, b)")).join(": ")
}

test "a train that she couldn't reach was missed, and not canceled" {
  tab = open_with_waits("7:41")
  expect card(tab) == by_6_10
  answer_all(tab, "Missed")
  expect card(tab) == by_6_40
  expect what_if(tab, "7:10") == "85% (17 on time, 3 late)"
  expect biggest_risk(tab) == "Changing from bus to train at Station: 3 of 3 late days"
}

test "a train that she let go was there to catch, and its answer goes when she takes it" {
  tab = open_with_waits("7:35")
  expect card(tab) == by_6_10
  answer_all(tab, "Let it go")
  expect card(tab) == by_7_10
  expect missed_column(tab)[..3] == ["None", "None", "None"]
  tab.click("Routes")
  expect tab.texts(css(".leg:nth-child(3) .lesson small")) == ["20 dry trips"]

  for (left, expected) in [("7:42", bus_day(20)), ("8:42", second_train_day(20, "7:35"))] {
    edit_trip(tab, 20)
    for field in ["Reached Work", "Reached City"] { tab.type(field, "") }
    tab.type("Train left Station", left)
    tab.click("Save trip")
    expect saved_log(tab).last() == expected
  }
}

test "a train that she let go, and that had to wait for her, gets in that much later" {
  tab = open_with_waits("7:50")
  answer_all(tab, "Let it go")
  expect card(tab) == by_7_10
  for day in 18..=20 {
    tab.click("Mar {day}, 2025, dry, on time")
    expect tab.texts(css(".story time")) == ["7:10", "7:15", "7:50", "8:20", "8:30"]
    expect tab.is_visible("The 7:42, after a 0 min wait. In at 8:20, 8 min late.")
  }
}

test "if it had to wait a minute longer, those days are late" {
  tab = open_with_waits("7:51")
  answer_all(tab, "Let it go")
  expect card(tab) == out_of_reach
}

test "a train that was canceled before she got there stays canceled when it moves" {
  tab = open_with_waits("7:44")
  expect card(tab) == by_6_40
  answer_all(tab, "Canceled")
  expect card(tab) == out_of_reach
  expect missed_column(tab)[..4] == List.filled(3, Text("7:42 train (canceled)")) + ["None"]
  edit_leg(tab, the_train, "Timetable", "5:45 every 60 until 9:45")
  expect card(tab) == by_6_10
}

test "the form shows what's assumed until she answers, and again if she takes that back" {
  (reached, assumed) = each(("7:41", "Assumed canceled"), ("7:42", "Assumed missed"))
  tab = open_with_plain_trips(0)
  begin_trip(tab, "2025-03-20")
  tab.type("Reached Station", reached)
  expect tab.count(css(".fate")) == 0
  tab.type("Train left Station", "8:42")
  expect shown_answers(tab) == [assumed] and tab.is_visible("Didn't get the 7:42")
  tab.type(the_7_42, "Let it go")
  expect shown_answers(tab) == ["Let it go"] and not tab.is_visible("Didn't get the 7:42")
  tab.type(the_7_42, assumed)
  tab.click("Save trip")
  expect saved_log(tab) == [second_train_day(20, reached)]
}

test "each departure that fell due while she waited has its own answer" {
  tab = open_with_plain_trips(0)
  begin_trip(tab, "2025-03-20")
  tab.type("Reached Station", "7:44")
  tab.type("Train left Station", "9:42")
  expect shown_answers(tab) == ["Assumed missed", "Assumed canceled"]
  tab.type("What became of the 8:42 from Station", "Missed")
  tab.type(the_7_42, "Canceled")
  tab.click("Save trip")
  expect missed_column(tab) == ["7:42 train (canceled), 8:42 train"]
}

test "an answer is dropped once she picks that train, but not by a look at another route" {
  tab = open_with_plain_trips(0)
  begin_trip(tab, "2025-03-20")
  tab.type("Reached Station", "7:41")
  tab.type("Which Train from Station to City", "The 8:42")
  tab.type(the_7_42, "Missed")
  for route in ["By bike", "By bus"] { tab.type("Route", route) }
  expect shown_answers(tab) == ["Missed"]
  for train in ["The 7:42", "The 8:42"] { tab.type("Which Train from Station to City", train) }
  expect shown_answers(tab) == ["Assumed canceled"]
}

test "an answer outlasts an unfinished trip, a second tab, a reload, Undo and a backup" {
  fate = each(Fate.missed, Fate.canceled, Fate.let_go)
  first = open_with_plain_trips(0)
  begin_trip(first, "2025-03-20")
  first.type("Reached Station", "7:41")
  first.type("Train left Station", "8:42")
  second = open_tab("/?screen=log")
  second.click("Finish trip")
  first.type(the_7_42, fate.label)
  expect shown_answers(second) == [fate.label]
  first.close()
  second.reload()
  second.click("Finish trip")
  second.click("Save trip")

  second.click("Delete Mar 20, 2025")
  second.click("Undo")
  expect saved_log(copy_to_phone(second)) == [second_train_day(20, "7:41", fate: fate)]
}

test "an unfinished trip's answer follows its train into a new timetable" {
  tab = open_with_plain_trips(0)
  begin_trip(tab, "2025-03-20")
  tab.type("Reached Station", "7:41")
  tab.type("Train left Station", "8:45")
  tab.type(the_7_42, "Canceled")
  tab.click("Finish later")
  edit_leg(tab, the_train, "Timetable", "5:45 every 60 until 9:45")
  tab.click("Finish trip")
  tab.click("Save trip")
  expect missed_column(tab) == ["7:45 train (canceled)"]
}

test "correcting the bus's arrivals changes no answer, which she can still change" {
  tab = open_commute(fuller_commute_with([second_train_day(20, "7:44", fate: :canceled)]))
  edit_leg(tab, the_bus, "Usual minutes", "29")
  tab.click("I'm correcting it")
  edit_trip(tab, 20)
  expect shown_answers(tab) == ["Canceled"]
  tab.type(the_7_42, "Missed")
  tab.click("Save trip")
  expect saved_log(tab)[0].steps[2] == second_train_day(20, "7:44", fate: :missed).steps[2]
}

test "days on which she gave up count against the leaving time that led to them" {
  tab = open_with_giving_up("7:44")
  tab.click("Log")
  expect tab.texts(css("tbody td:nth-child(5)"))[..4]
    == List.filled(3, Text("Gave up at Station")) + ["8:22"]
  expect card(tab) == by_6_40
  tab.click("Mar 20, 2025, dry, on time")
  expect tab.has_text(css(".assumed"), "the times for the walk to Work are assumed")
  expect what_if(tab, "7:10") == "85% (17 on time, 3 late)"
  set_deadline(tab, "9:30")
  expect what_if(tab, "7:10") == "85% (17 on time, 3 late)"
  set_deadline(tab, "8:30")
  edit_leg(tab, the_train, "Timetable", "5:45 every 60 until 9:45")
  expect card(tab) == by_7_10
}

test "what she says of that stop outlasts a reload, a backup and Undo" {
  set_time_limit(3m)
  (answer, advice) = each(("", by_6_10), ("Missed", by_6_40), (no_trains, out_of_reach))
  tab = open_with_giving_up("7:41")
  if answer == "Missed" { answer_all(tab, answer) }
  if answer == no_trains {
    for day in 18..=20 {
      edit_trip(tab, day)
      tab.click(no_trains)
      tab.click("Save trip")
    }
  }

  expect card(tab) == advice
  tab.reload()
  expect card(tab) == advice

  phone = copy_to_phone(tab)
  expect card(phone) == advice

  tab.click("Delete Mar 19, 2025")
  tab.click("Undo")
  expect card(tab) == advice
}

test "today's trip is over once she has reached the stop where she gave up" {
  // Tests begin at 9:00 UTC, which is 7:00 in this zone.
  commute = fuller_commute_with(List.filled_by(9, n => bus_day(n + 1)))
  tab = open_commute(commute, zone: "Atlantic/South_Georgia")
  wait(30m)
  tab.click("Log a trip")
  tab.type("Left Home", "7:05")
  tab.type("Reached Station", "7:35")
  for choice in [gave_up, no_trains, "Save trip"] { tab.click(choice) }
  expect tab.texts(role(:alert)) == ["This trip wouldn't end until 7:35, so it can't be saved yet."]
  expect saved_log(tab).size == 9

  wait(each(5m, 20m))
  tab.click("Save trip")
  expect card(tab) == "Leave by 7:10, 90% (9 on time, 1 late)"
  expect biggest_risk(tab) == "Changing from bus to train at Station: 1 of 1 late day"
}

test "days with no trains count against the bike too, and teach nothing of the walk after" {
  tab = open_commute(fuller_commute_with(List.filled_by(23, n => match n {
    0..=9 => bike_day(n + 1)
    10..=19 => bus_day(n + 1)
    else => gave_up_day(n + 1, "7:35", no_trains: true)
  })))

  expect card(tab) == "Not reliable enough, At best 76% (10 on time, 3 late)"
  expect tab.texts(css(".route:last-child :is(.verdict, .detail, .own)")) == [
    "Not reliable enough",
    "At best 86% (20 on time, 3 late)",
    "Its own trips: 100% (10 on time, 0 late)",
  ]

  // These are the walk to the stop, the bus, the train, the walk to work and the bike.
  tab.click("Routes")
  expect tab.texts(css(".lesson small")) == [13, 13, 20, 20, 10].map(trips => "{trips} dry trips")
}

test "giving up asks for no later time and saves none, but taking it back loses none" {
  tab = open_with_plain_trips(0)
  begin_trip(tab, "2025-03-20")
  tab.type("Reached Station", "7:41")
  tab.type("Reached Work", "9:25")
  tab.click(gave_up)
  expect tab.texts(css(".time label"))
    == ["Left Home", "Reached Stop", "Bus left Stop", "Reached Station"]
  expect tab.texts(css(".fate option")) == ["Assumed canceled", "Missed", "Canceled"]
  expect tab.is_visible("The trip ends at Station, at 7:41.")
  tab.click(gave_up)
  expect tab.value("Reached Work") == "9:25"
  tab.click(gave_up)
  tab.click("Save trip")
  expect saved_log(tab) == [gave_up_day(20, "7:41")]
}

test "taking it back loses no answer, so a week of trains that she let go still counts" {
  october = List.filled_by(15, n => Day {
    ..bus_day(1),
    date: Date.of(2026, 10, n + 1) else panic("that's in October"),
  })

  tab = open_commute(fuller_commute_with(october))
  begin_trip(tab, "2026-11-02")
  tab.type("Train left Station", "8:42")
  tab.type(the_7_42, "Let it go")
  for press in [gave_up, gave_up] { tab.click(press) }
  expect shown_answers(tab) == ["Let it go"]
  for press in ["Same all week", "Save trip"] { tab.click(press) }
  expect card(tab) == by_7_10
}

test "nor does a correction lose what she had said of a later stop" {
  day = each(
    second_train_day(20, "7:35", fate: :let_go),
    gave_up_day(20, "7:41", fate: :missed),
    gave_up_day(20, "7:35", no_trains: true),
  )

  tab = open_commute(fuller_commute_with([day]))
  edit_trip(tab, 20)
  tab.click(gave_up_earlier)
  if each(false, true) { tab.click(no_trains) }
  for press in [gave_up_earlier, "Save trip"] { tab.click(press) }
  expect saved_log(tab) == [day]
  if day.gave_up is none { expect missed_column(tab) == ["None"] }
}

test "an answer that she gives meanwhile stands, and her others come back even after a reload" {
  (first, newer, shown) = each<(Str, [Str], Str)>(
    ("Let it go", ["Canceled"], "Canceled"),
    ("Missed", ["Assumed canceled"], "Assumed canceled"),
    ("Missed", [], "Missed"),
  )

  tab = open_with_plain_trips(0)
  begin_trip(tab, "2025-03-20")
  tab.type("Reached Station", "7:41")
  tab.type("Train left Station", "9:42")
  tab.type(the_7_42, first)
  tab.type("What became of the 8:42 from Station", "Let it go")
  tab.click(gave_up)
  for answer in newer { tab.type(the_7_42, answer) }
  tab.click(no_trains)
  tab.reload()
  for press in ["Finish trip", gave_up] { tab.click(press) }
  expect shown_answers(tab) == [shown, "Let it go"]
}

// She takes the 7:45 bus and the 9:42 train, and can answer for the two that she passed over.
const questions: List<Text> = [
  "What became of the 7:15 from Stop",
  "What became of the 8:42 from Station",
]

type Ending = rode | gave_up | nothing_running
type Meanwhile = nothing | no_trains | other_leaving_time | gave_up_earlier | other_route

fn form(tab: BrowserTab) -> List<Text> {
  times = tab.texts(css(".time label")).map(label => tab.value(label))
  ticks = "{tab.count(css(".times input:checked"))} ticked"
  times + tab.texts(css(".times :is(option:checked, .ending)")) + [ticks]
}

test "whatever the form holds, giving up and taking that back leaves it as it was" (
  fates: [Fate?; 2],
  ending: Ending,
  is_correction: Bool,
  is_at_station: Bool,
  meanwhile: Meanwhile,
) {
  set_time_limit(3m)
  tab = open_commute(fuller_commute_with([]), address: "/?screen=log")
  begin_trip(tab, "2025-03-20")
  tab.type("Reached Station", "8:05")
  tab.type("Which Bus from Stop to Station", "The 7:45")
  tab.type("Train left Station", "9:42")
  for at, fate in fates {
    if fate is some(said) { tab.type(questions[at], said.label) }
  }

  if ending != :rode { tab.click(gave_up) }
  if ending == :nothing_running { tab.click(no_trains) }
  if is_correction {
    tab.click("Save trip")
    edit_trip(tab, 20)
  }

  (before, box) =
    (form(tab), if is_at_station and ending == :rode { gave_up } else { gave_up_earlier })
  tab.click(box)
  match meanwhile {
    :nothing => {}
    :no_trains => tab.click(no_trains)
    :gave_up_earlier => for _ in 0..2 { tab.click(gave_up_earlier) }
    :other_route => for route in ["By bike", "By bus"] { tab.type("Route", route) }
    :other_leaving_time => for left in ["7:04", "7:05"] {
      tab.type("Left Home", left)
      tab.press("tab")
    }
  }

  tab.click(box)
  expect form(tab) == before
}

test "where she gave up, an answer is still dropped with its departure" {
  tab = open_with_plain_trips(0)
  begin_trip(tab, "2025-03-20")
  tab.type("Reached Station", "7:41")
  tab.click(gave_up)
  tab.type(the_7_42, "Missed")
  for left in ["6:05", "7:05"] {
    tab.type("Left Home", left)
    tab.press("tab")
  }

  expect shown_answers(tab) == ["Assumed canceled"]
}

test "a correction can give up, move where she did, and take that back" {
  tab = open_commute(fuller_commute_with([bus_day(20)]))
  for (press, expected) in [
    (gave_up, gave_up_day(20, "7:35")),
    (no_trains, gave_up_day(20, "7:35", no_trains: true)),
    (gave_up_earlier, helpers.busless_day(20)),
    (gave_up_earlier, bus_day(20)),
  ] {
    edit_trip(tab, 20)
    tab.click(press)
    tab.click("Save trip")
    expect saved_log(tab) == [expected]
  }
}

test "giving up outlasts an unfinished trip and a second tab, even before she types a time" {
  first = open_with_plain_trips(0)
  first.click("Log a trip")
  first.click(gave_up)
  first.click("Finish later")
  second = open_tab("/")
  second.click("Finish trip")
  first.reload()
  first.click("Finish trip")
  second.click(no_trains)
  expect first.is_checked(gave_up) and first.is_checked(no_trains)
}

test "correcting the train's arrivals asks why, and changes nothing where she gave up" {
  day = gave_up_day(20, "7:41", fate: :missed)
  tab = open_commute(fuller_commute_with([day]), address: "/?screen=routes")
  tab.click("Edit Train from Station to City")
  tab.type("Usual minutes", "33")
  tab.click("Save leg")
  tab.click("I'm correcting it")
  expect saved_log(tab) == [day]
}
