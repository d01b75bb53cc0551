// She can say that she gave up at a stop.
import test_tabs { BrowserTab, css, open_tab, role, wait }
import ../pages {
  begin_trip, biggest_risk, board, by_6_10, by_6_40, by_7_10, card, copy_to_phone, correct_trip,
  edit_leg, edit_trip, gave_up_at_station, gave_up_at_stop, missed_column, nothing_running,
  open_commute, open_with_plain_trips, out_of_reach, saved_log, set_deadline, shown_answers,
  the_7_42, the_train, what_if,
}
import ../rules/helpers { at, bike_day, bus_day, busless_day, fuller_commute_with, gave_up_day }

with test_tabs

// There are 17 plain trips, and 3 on which she gave up at the station.
fn open_with_giving_up(reached: Str) -> BrowserTab {
  tab = open_with_plain_trips(17)
  for day in 18..=20 {
    begin_trip(tab, "2025-03-{day}")
    tab.type("Reached Station", reached)
    tab.click(gave_up_at_station)
    tab.click("Save trip")
  }

  tab
}

test "days on which she gave up count against the leaving time that led to them" {
  tab = open_with_giving_up("7:44")
  tab.click("Log")
  expect tab.texts(css("tbody td:nth-child(5)"))[..4]
    == List.filled(3, Text("Gave up at Station")) + ["8:22"]
  expect card(tab) == by_6_40
  tab.click("Mar 20, 2025, dry, on time")
  expect tab.has_text(css(".assumed"), "the times for the walk to Work are assumed")
  expect what_if(tab, "7:10") == "85% (17 on time, 3 late)"
  set_deadline(tab, "9:30")
  expect what_if(tab, "7:10") == "85% (17 on time, 3 late)"
  set_deadline(tab, "8:30")
  edit_leg(tab, the_train, "Timetable", "5:45 every 60 until 9:45")
  expect card(tab) == by_7_10
}

test "what she says of the stop where she gave up outlasts a reload, a backup and Undo" {
  set_time_limit(3m)
  (answer, advice) = each(("", by_6_10), ("Missed", by_6_40), (nothing_running, out_of_reach))
  tab = open_with_giving_up("7:41")
  for day in 18..=20 {
    if answer == "Missed" { correct_trip(tab, day, the_7_42, answer) }
    if answer == nothing_running {
      edit_trip(tab, day)
      tab.click(nothing_running)
      tab.click("Save trip")
    }
  }

  expect card(tab) == advice
  tab.reload()
  expect card(tab) == advice

  phone = copy_to_phone(tab)
  expect card(phone) == advice

  tab.click("Delete Mar 19, 2025")
  tab.click("Undo")
  expect card(tab) == advice
}

test "today's trip is over once she has reached the stop where she gave up" {
  // Tests begin at 9:00 UTC, which is 7:00 in this zone.
  commute = fuller_commute_with(List.filled_by(9, n => bus_day(n + 1)))
  tab = open_commute(commute, zone: "Atlantic/South_Georgia")
  wait(30m)
  tab.click("Log a trip")
  tab.type("Left Home", "7:05")
  tab.type("Reached Station", "7:35")
  for choice in [gave_up_at_station, nothing_running, "Save trip"] { tab.click(choice) }
  expect tab.texts(role(:alert)) == ["This trip wouldn't end until 7:35, so it can't be saved yet."]
  expect saved_log(tab).size == 9

  wait(each(5m, 20m))
  tab.click("Save trip")
  expect card(tab) == "Leave by 7:10, 90% (9 on time, 1 late)"
  expect biggest_risk(tab) == "Changing from bus to train at Station: 1 of 1 late day"
}

test "days with no trains count against the bike too, and teach nothing of the walk after" {
  tab = open_commute(fuller_commute_with(List.filled_by(23, n => match n {
    0..=9 => bike_day(n + 1)
    10..=19 => bus_day(n + 1)
    else => gave_up_day(n + 1, "7:35", no_trains: true)
  })))

  expect card(tab) == "Not reliable enough, At best 76% (10 on time, 3 late)"
  expect tab.texts(css(".route:last-child :is(.verdict, .detail, .own)")) == [
    "Not reliable enough",
    "At best 86% (20 on time, 3 late)",
    "Its own trips: 100% (10 on time, 0 late)",
  ]

  // These are the walk to the stop, the bus, the train, the walk to work and the bike.
  tab.click("Routes")
  expect tab.texts(css(".lesson small")) == [13, 13, 20, 20, 10].map(trips => "{trips} dry trips")
}

test "where she gave up, an answer is still dropped with its departure" {
  tab = open_with_plain_trips(0)
  begin_trip(tab, "2025-03-20")
  tab.type("Reached Station", "7:41")
  tab.click(gave_up_at_station)
  tab.type(the_7_42, "Missed")
  for left in ["6:05", "7:05"] {
    tab.type("Left Home", left)
    tab.press("tab")
  }

  expect shown_answers(tab) == ["Assumed canceled"]
}

test "a correction can give up, move where she did, and take that back" {
  tab = open_commute(fuller_commute_with([bus_day(20)]))
  for (press, expected) in [
    (gave_up_at_station, gave_up_day(20, "7:35")),
    (nothing_running, gave_up_day(20, "7:35", no_trains: true)),
    (gave_up_at_stop, busless_day(20)),
    (gave_up_at_stop, bus_day(20)),
  ] {
    edit_trip(tab, 20)
    tab.click(press)
    tab.click("Save trip")
    expect saved_log(tab) == [expected]
  }
}

test "giving up outlasts an unfinished trip and a second tab, even before she types a time" {
  first = open_with_plain_trips(0)
  first.click("Log a trip")
  first.click(gave_up_at_station)
  first.click("Finish later")
  second = open_tab("/")
  second.click("Finish trip")
  first.reload()
  first.click("Finish trip")
  second.click(nothing_running)
  expect first.is_checked(gave_up_at_station) and first.is_checked(nothing_running)
}

test "correcting the train's arrivals asks why, and changes nothing where she gave up" {
  day = gave_up_day(20, "7:41", fate: :missed)
  tab = open_commute(fuller_commute_with([day]), address: "/?screen=routes")
  tab.click("Edit Train from Station to City")
  tab.type("Usual minutes", "33")
  tab.click("Save leg")
  tab.click("I'm correcting it")
  expect saved_log(tab) == [day]
}

test "a day when nothing was running is told by the way to travel that the leg has now" {
  plain = List.filled_by(9, n => bus_day(n + 1))
  log = plain + [gave_up_day(10, "7:35", no_trains: true)]
  tab = open_commute(fuller_commute_with(log), address: "/?screen=routes")
  for press in ["Edit {the_train}", "Ferry", "Save leg"] { tab.click(press) }
  expect missed_column(tab)[0] == "No ferry was running"
  expect board(tab) == "7:10, 90% (9 on time, 1 late)"
  expect tab.texts(css(".main-risk b")) == ["Changing from bus to ferry at Station"]
}
