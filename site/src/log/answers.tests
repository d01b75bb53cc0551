// She can say what became of a departure that she didn't take.
import test_tabs { BrowserTab, css, open_tab, wait }
import ../pages {
  begin_trip, biggest_risk, by_6_10, by_6_40, by_7_10, card, copy_to_phone, correct_trip, edit_leg,
  edit_trip, missed_column, open_commute, open_with_plain_trips, out_of_reach, saved_log,
  shown_answers, the_7_42, the_bus, the_train, what_if,
}
import ../rules/days { Fate }
import ../rules/helpers { at, bus_day, fuller_commute_with, second_train_day }

with test_tabs

// There are 17 plain trips, and 3 on which she took the 8:42.
fn open_with_waits(reached: Str) -> BrowserTab {
  tab = open_with_plain_trips(17)
  for day in 18..=20 {
    begin_trip(tab, "2025-03-{day}")
    tab.type("Reached Station", reached)
    tab.type("Train left Station", "8:42")
    tab.click("Save trip")
  }

  tab
}

fn answer_all(tab: BrowserTab, answer: Str) {
  for day in 18..=20 { correct_trip(tab, day, the_7_42, answer) }
}

test "a train that she couldn't reach was missed, and not canceled" {
  tab = open_with_waits("7:41")
  expect card(tab) == by_6_10
  answer_all(tab, "Missed")
  expect card(tab) == by_6_40
  expect what_if(tab, "7:10") == "85% (17 on time, 3 late)"
  expect biggest_risk(tab) == "Changing from bus to train at Station: 3 of 3 late days"
}

test "a train that she let go was there to catch, and its answer goes when she takes it" {
  tab = open_with_waits("7:35")
  expect card(tab) == by_6_10
  answer_all(tab, "Let it go")
  expect card(tab) == by_7_10
  expect missed_column(tab)[..3] == ["None", "None", "None"]
  tab.click("Routes")
  expect tab.texts(css(".leg:nth-child(3) .lesson small")) == ["20 dry trips"]

  for (left, expected) in [("7:42", bus_day(20)), ("8:42", second_train_day(20, "7:35"))] {
    edit_trip(tab, 20)
    for field in ["Reached Work", "Reached City"] { tab.type(field, "") }
    tab.type("Train left Station", left)
    tab.click("Save trip")
    expect saved_log(tab).last() == expected
  }
}

test "a train that she let go, and that had to wait for her, gets in that much later" {
  tab = open_with_waits("7:50")
  answer_all(tab, "Let it go")
  expect card(tab) == by_7_10
  for day in 18..=20 {
    tab.click("Mar {day}, 2025, dry, on time")
    expect tab.texts(css(".story time")) == ["7:10", "7:15", "7:50", "8:20", "8:30"]
    expect tab.is_visible("The 7:42, after a 0 min wait. In at 8:20, 8 min late.")
  }
}

test "a train that she let go makes her late, if it had to wait too long for her" {
  tab = open_with_waits("7:51")
  answer_all(tab, "Let it go")
  expect card(tab) == out_of_reach
}

test "a train that was canceled before she got there stays canceled when it moves" {
  tab = open_with_waits("7:44")
  expect card(tab) == by_6_40
  answer_all(tab, "Canceled")
  expect card(tab) == out_of_reach
  expect missed_column(tab)[..4] == List.filled(3, Text("7:42 train (canceled)")) + ["None"]
  edit_leg(tab, the_train, "Timetable", "5:45 every 60 until 9:45")
  expect card(tab) == by_6_10
}

test "the form shows what's assumed until she answers, and again if she takes that back" {
  (reached, assumed) = each(("7:41", "Assumed canceled"), ("7:42", "Assumed missed"))
  tab = open_with_plain_trips(0)
  begin_trip(tab, "2025-03-20")
  tab.type("Reached Station", reached)
  expect tab.count(css(".fate")) == 0
  tab.type("Train left Station", "8:42")
  expect shown_answers(tab) == [assumed] and tab.is_visible("Didn't get the 7:42")
  tab.type(the_7_42, "Let it go")
  expect shown_answers(tab) == ["Let it go"] and not tab.is_visible("Didn't get the 7:42")
  tab.type(the_7_42, assumed)
  tab.click("Save trip")
  expect saved_log(tab) == [second_train_day(20, reached)]
}

test "each departure that fell due while she waited has its own answer" {
  tab = open_with_plain_trips(0)
  begin_trip(tab, "2025-03-20")
  tab.type("Reached Station", "7:44")
  tab.type("Train left Station", "9:42")
  expect shown_answers(tab) == ["Assumed missed", "Assumed canceled"]
  tab.type("What became of the 8:42 from Station", "Missed")
  tab.type(the_7_42, "Canceled")
  tab.click("Save trip")
  expect missed_column(tab) == ["7:42 train (canceled), 8:42 train"]
}

test "an answer is dropped once she picks that train, but not by a look at another route" {
  tab = open_with_plain_trips(0)
  begin_trip(tab, "2025-03-20")
  tab.type("Reached Station", "7:41")
  tab.type("Which Train from Station to City", "The 8:42")
  tab.type(the_7_42, "Missed")
  for route in ["By bike", "By bus"] { tab.type("Route", route) }
  expect shown_answers(tab) == ["Missed"]
  for train in ["The 7:42", "The 8:42"] { tab.type("Which Train from Station to City", train) }
  expect shown_answers(tab) == ["Assumed canceled"]
}

test "an answer outlasts an unfinished trip, a second tab, a reload, Undo and a backup" {
  fate = each(Fate.missed, Fate.canceled, Fate.let_go)
  first = open_with_plain_trips(0)
  begin_trip(first, "2025-03-20")
  first.type("Reached Station", "7:41")
  first.type("Train left Station", "8:42")
  second = open_tab("/?screen=log")
  second.click("Finish trip")
  first.type(the_7_42, fate.label)
  expect shown_answers(second) == [fate.label]
  first.close()
  second.reload()
  second.click("Finish trip")
  second.click("Save trip")

  second.click("Delete Mar 20, 2025")
  second.click("Undo")
  expect saved_log(copy_to_phone(second)) == [second_train_day(20, "7:41", fate: fate)]
}

test "an unfinished trip's answer follows its train into a new timetable" {
  tab = open_with_plain_trips(0)
  begin_trip(tab, "2025-03-20")
  tab.type("Reached Station", "7:41")
  tab.type("Train left Station", "8:45")
  tab.type(the_7_42, "Canceled")
  tab.click("Finish later")
  edit_leg(tab, the_train, "Timetable", "5:45 every 60 until 9:45")
  tab.click("Finish trip")
  tab.click("Save trip")
  expect missed_column(tab) == ["7:45 train (canceled)"]
}

test "correcting the bus's arrivals changes no answer, which she can still change" {
  tab = open_commute(fuller_commute_with([second_train_day(20, "7:44", fate: :canceled)]))
  edit_leg(tab, the_bus, "Usual minutes", "29")
  tab.click("I'm correcting it")
  edit_trip(tab, 20)
  expect shown_answers(tab) == ["Canceled"]
  tab.type(the_7_42, "Missed")
  tab.click("Save trip")
  expect saved_log(tab)[0].steps[2] == second_train_day(20, "7:44", fate: :missed).steps[2]
}
