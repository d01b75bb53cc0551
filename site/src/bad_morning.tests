// She can say what became of a departure that she didn't take.
import test_tabs { BrowserTab, css, open_tab }
import ./pages { choose_file, open_commute, saved_log }
import ./rules/days { Fate }
import ./rules/helpers { at, quick_bus_day, quick_commute_with, second_train_day }

with test_tabs

const the_7_42 = "What became of the 7:42 from Station"

const by_7_10 = "Leave by 7:10, 100% (20 on time, 0 late)"
const by_6_40 = "Leave by 6:40, 100% (20 on time, 0 late)"
const by_6_10 = "Leave by 6:10, 100% (20 on time, 0 late)"
const out_of_reach = "Not reliable enough, At best 85% (17 on time, 3 late)"

fn open_with_plain_trips(count: Size) -> BrowserTab {
  open_commute(quick_commute_with(List.filled_by(count, n => quick_bus_day(n + 1))))
}

fn begin(tab: BrowserTab, day: Int, reached: Str) {
  tab.click("Log a trip")
  tab.type("Date", "2025-03-{day}")
  tab.type("Left Home", "7:05")
  tab.type("Reached Station", reached)
}

// There are 17 plain trips, and 3 on which she took the 8:42.
fn open_with_waits(reached: Str) -> BrowserTab {
  tab = open_with_plain_trips(17)
  for day in 18..=20 {
    begin(tab, day, reached)
    tab.type("Train left Station", "8:42")
    tab.click("Save trip")
  }

  tab
}

fn edit_trip(tab: BrowserTab, day: Int) {
  tab.click("Log")
  tab.click("Edit Mar {day}, 2025")
}

fn answer_all(tab: BrowserTab, answer: Str) {
  for day in 18..=20 {
    edit_trip(tab, day)
    tab.type(the_7_42, answer)
    tab.click("Save trip")
  }
}

fn card(tab: BrowserTab) -> Text {
  tab.click("Plan")
  tab.texts(css(".route:first-child :is(.verdict, .detail)")).join(", ")
}

fn what_if(tab: BrowserTab, leave: Str) -> Text {
  tab.type("Leaving time", "{at(leave)}")
  expect tab.is_visible("What if you left at {leave}?")
  tab.texts(css(".tried b"))[0]
}

fn biggest_risk(tab: BrowserTab) -> Text {
  tab.texts(css(".risks li:first-child :is(.cause, b)")).join(": ")
}

// The Log's newest rows.
fn column(tab: BrowserTab, number: Int, rows: Size) -> List<Text> {
  tab.click("Log")
  tab.texts(css("tbody tr:nth-child(-n+{rows}) td:nth-child({number})"))
}

fn move_trains(tab: BrowserTab) {
  tab.click("Routes")
  tab.click("Edit Train from Station to City")
  tab.type("Timetable", "5:45 every 60 until 9:45")
  tab.click("Save leg")
}

fn shown_answers(tab: BrowserTab) -> List<Text> { tab.texts(css(".fate option:checked")) }

test "a train that she couldn't reach was missed, and not canceled" {
  tab = open_with_waits("7:41")
  expect card(tab) == by_6_10
  answer_all(tab, "Missed")
  expect card(tab) == by_6_40
  expect what_if(tab, "7:10") == "85% (17 on time, 3 late)"
  expect biggest_risk(tab) == "Changing from bus to train at Station: 3 of 3 late days"
}

test "a train that she let go was there to catch, and its answer goes when she takes it" {
  tab = open_with_waits("7:35")
  expect card(tab) == by_6_10
  answer_all(tab, "Let it go")
  expect card(tab) == by_7_10
  expect column(tab, 6, 3) == ["None", "None", "None"]
  tab.click("Routes")
  expect tab.texts(css(".leg:nth-child(3) .lesson small")) == ["20 dry trips"]

  for (left, expected) in [("7:42", quick_bus_day(20)), ("8:42", second_train_day(20, "7:35"))] {
    edit_trip(tab, 20)
    for field in ["Reached Work", "Reached City"] { tab.type(field, "") }
    tab.type("Train left Station", left)
    tab.click("Save trip")
    expect saved_log(tab).last() == expected
  }
}

test "a train that was canceled before she got there stays canceled when it moves" {
  tab = open_with_waits("7:44")
  expect card(tab) == by_6_40
  answer_all(tab, "Canceled")
  expect card(tab) == out_of_reach
  expect column(tab, 6, 4) == List.filled(3, Text("7:42 train (canceled)")) + ["None"]
  move_trains(tab)
  expect card(tab) == by_6_10
}

test "the form shows what's assumed until she answers, and again if she takes that back" {
  (reached, assumed) = each(("7:41", "Assumed canceled"), ("7:42", "Assumed missed"))
  tab = open_with_plain_trips(0)
  begin(tab, 20, reached)
  expect tab.count(css(".fate")) == 0
  tab.type("Train left Station", "8:42")
  expect shown_answers(tab) == [assumed] and tab.is_visible("Missed the 7:42")
  tab.type(the_7_42, "Let it go")
  expect shown_answers(tab) == ["Let it go"] and not tab.is_visible("Missed the 7:42")
  tab.type(the_7_42, assumed)
  tab.click("Save trip")
  expect saved_log(tab) == [second_train_day(20, reached)]
}

test "each departure that fell due while she waited has its own answer" {
  tab = open_with_plain_trips(0)
  begin(tab, 20, "7:44")
  tab.type("Train left Station", "9:42")
  expect shown_answers(tab) == ["Assumed missed", "Assumed canceled"]
  tab.type("What became of the 8:42 from Station", "Missed")
  tab.type(the_7_42, "Canceled")
  tab.click("Save trip")
  expect column(tab, 6, 1) == ["7:42 train (canceled), 8:42 train"]
}

test "an answer is dropped once she picks that train, but not by a look at another route" {
  tab = open_with_plain_trips(0)
  begin(tab, 20, "7:41")
  tab.type("Which Train from Station to City", "The 8:42")
  tab.type(the_7_42, "Missed")
  for route in ["By bike", "By bus"] { tab.type("Route", route) }
  expect shown_answers(tab) == ["Missed"]
  for train in ["The 7:42", "The 8:42"] { tab.type("Which Train from Station to City", train) }
  expect shown_answers(tab) == ["Assumed canceled"]
}

test "an answer outlasts an unfinished trip, a second tab, a reload, Undo and a backup" {
  fate = each(Fate.missed, Fate.canceled, Fate.let_go)
  first = open_with_plain_trips(0)
  begin(first, 20, "7:41")
  first.type("Train left Station", "8:42")
  second = open_tab("/?screen=log")
  second.click("Finish trip")
  first.type(the_7_42, fate.label)
  expect shown_answers(second) == [fate.label]
  first.close()
  second.reload()
  second.click("Finish trip")
  second.click("Save trip")

  second.click("Delete Mar 20, 2025")
  second.click("Undo")
  second.click("Download a backup")
  phone = open_tab("/?screen=log", browser: "phone")
  choose_file(phone, second.downloads()[0].text())
  expect saved_log(phone) == [second_train_day(20, "7:41", fate: fate)]
}

test "an unfinished trip's answer follows its train into a new timetable" {
  tab = open_with_plain_trips(0)
  begin(tab, 20, "7:41")
  tab.type("Train left Station", "8:45")
  tab.type(the_7_42, "Canceled")
  tab.click("Finish later")
  move_trains(tab)
  tab.click("Finish trip")
  tab.click("Save trip")
  expect column(tab, 6, 1) == ["7:45 train (canceled)"]
}

test "correcting the bus's arrivals changes no answer, which she can still change" {
  tab = open_commute(quick_commute_with([second_train_day(20, "7:44", fate: :canceled)]))
  tab.click("Routes")
  tab.click("Edit Bus from Stop to Station")
  tab.type("Usual minutes", "29")
  tab.click("Save leg")
  tab.click("I'm correcting it")
  edit_trip(tab, 20)
  expect shown_answers(tab) == ["Canceled"]
  tab.type(the_7_42, "Missed")
  tab.click("Save trip")
  expect saved_log(tab)[0].steps[2] == second_train_day(20, "7:44", fate: :missed).steps[2]
}
