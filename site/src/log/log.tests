import test_tabs { css, role }
import ../pages { edit_trip, missed_column, open_commute, open_with, saved_log }
import ../rules/days { Answer, Fate }
import ../rules/helpers {
  at, bike_day, bus_day, busless_day, fuller_commute_with, gave_up_day, second_train_day,
}

with test_tabs

const address = "/?screen=log"

test "trips are listed newest first, with what was missed" {
  log = [bus_day(4, train_delay: 8), bike_day(5), bus_day(3, bus_loses: 9, weather: :snow)]
  tab = open_with(log, address: address)
  expect tab.texts(css(".total")) == ["3 days logged, as they really went."]
  expect tab.texts(css(".arrived")) == ["8:22", "8:30", "Late 9:22"]
  expect tab.texts(css("tbody tr:last-child td"))[..6]
    == ["Mon, Mar 3, 2025", "Snow", "By bus", "7:05", "Late 9:22", "7:42 train"]
}

test "the Missed column and the train's card follow her answers" {
  fates = [none, some(Fate.missed), some(Fate.canceled), some(Fate.let_go)]
  log = List.filled_by(fates.size, n => second_train_day(9 - n, "7:41", fate: fates[n]))
  tab = open_commute(fuller_commute_with(log), address: address)
  expect missed_column(tab) == ["7:42 train", "7:42 train", "7:42 train (canceled)", "None"]
  tab.click("Routes")
  expect tab.texts(css(".leg:nth-child(3) .lesson small")) == ["4 dry trips, missed on 2"]
}

test "a departure that she wasn't on course for is listed, in order, once she answers for it" {
  var day = second_train_day(1, "7:41")
  if edit day.steps[2].ride is some(ride) {
    ride.answers = [
      Answer { departs: at("8:12"), fate: :missed },
      Answer { departs: at("7:57"), fate: :canceled },
    ]
  }

  tab = open_commute(fuller_commute_with([day]), address: address)
  expect tab.texts(css(".missed")) == ["7:42 train, 7:57 train (canceled), 8:12 train"]
}

test "a trip that she gave up says where, in place of its arrival" {
  log = [
    busless_day(9),
    gave_up_day(8, "7:41", fate: :canceled),
    gave_up_day(7, "7:41", no_trains: true),
    second_train_day(6, "7:44"),
  ]

  tab = open_commute(fuller_commute_with(log), address: address)
  expect tab.texts(css("tbody tr:first-child td"))[2..5] == ["By bus", "7:05", "Gave up at Stop"]
  expect tab.texts(css(".missed"))
    == ["7:15 bus", "7:42 train (canceled)", "No train was running", "7:42 train"]
  expect tab.texts(css(".arrived"))[1..]
    == ["Gave up at Station", "Gave up at Station", "Late 9:22"]
  tab.click(css("th button", text: "Arrived"))
  expect tab.texts(css(".arrived"))[0] == "Late 9:22"

  tab.click("Routes")
  expect tab.texts(css(".lesson small"))
    == ["4 dry trips", "3 dry trips", "1 dry trip, missed on 1", "1 dry trip"]
}

test "an empty log says what to do" {
  expect open_with([], address: address).has_text(css("main"), "Press “Log a trip”")
}

test "a correction replaces its day, and leaves an unfinished trip alone" {
  tab = open_with([bus_day(3), bus_day(4)], address: address)
  tab.click("Log a trip")
  tab.type("Left Home", "659")
  tab.press("escape")

  tab.click("Edit Mar 3, 2025")
  expect tab.value("Reached Station") == "7:35"
  tab.type("Date", "2025-03-02")
  tab.type("Reached Station", "7:41")
  tab.click("Save trip")
  expect saved_log(tab) == [bus_day(4), bus_day(2, bus_loses: 6)]
  tab.click("Finish trip")
  expect tab.value("Left Home") == "659"
}

test "a correction can say that she missed her train after all" {
  tab = open_with([bus_day(3)], address: address)
  tab.click("Edit Mar 3, 2025")
  tab.type("Reached Station", "7:44")
  for field in ["Train left Station", "Reached City", "Reached Work"] { tab.type(field, "") }
  tab.click("Save trip")
  expect tab.texts(css(".arrived")) == ["Late 9:22"]
  expect saved_log(tab) == [bus_day(3, bus_loses: 9)]
}

test "a trip can still be corrected after its route and its train have gone" {
  loses = each(0, 9)
  tab = open_with([bus_day(3, bus_loses: loses)], address: "/?screen=routes")
  tab.click("Delete By bus")
  tab.click("Edit Train from Station to City")
  tab.type("Timetable", "7:50")
  tab.click("Save leg")
  edit_trip(tab, 3)
  tab.click(role(:button, "Rain"))
  tab.click("Save trip")
  expect saved_log(tab) == [bus_day(3, bus_loses: loses, weather: :rain)]
}

test "a deleted trip can be brought back" {
  tab = open_with([bus_day(3), bike_day(4)], address: address)
  tab.click("Delete Mar 4, 2025")
  expect saved_log(tab) == [bus_day(3)]
  tab.click("Undo")
  expect saved_log(tab) == [bus_day(3), bike_day(4)]
}
