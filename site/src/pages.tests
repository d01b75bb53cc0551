// What the page tests share.
import json
import test_tabs { BrowserTab, css, open_blank_tab, open_tab }
import ./rules/commute { Commute }
import ./rules/days { Day }
import ./rules/helpers { at, bike_day, bus_day, commute_with, fuller_commute_with }

// Opens the page on the small commute of rules/helpers.tests, with this log.
pub fn open_with(log: [Day], address: Str = "/", zone: Str = "UTC") -> BrowserTab {
  open_commute(commute_with(log), address: address, zone: zone)
}

pub fn open_commute(commute: Commute, address: Str = "/", zone: Str = "UTC") -> BrowserTab {
  open_saved(json.encode(commute), address: address, zone: zone)
}

// Opens the page in a browser that has saved this text as her commute.
pub fn open_saved(text: Str, address: Str = "/", zone: Str = "UTC") -> BrowserTab {
  tab = open_blank_tab()
  tab.store(:local, "commute", text)
  tab.set_time_zone(zone)
  tab.visit(address)
  tab
}

// Opens it on the fuller commute, with a trip that went to plan on each of March's first days.
pub fn open_with_plain_trips(count: Size) -> BrowserTab {
  open_commute(fuller_commute_with(List.filled_by(count, n => bus_day(n + 1))))
}

// Twelve trips by bus, and two by bike. In the snow, the bus misses the train on the 3rd, and the
// train is ten minutes late on the 4th. On the 5th the bus is as late as on the 3rd, but the train
// waits.
pub fn fortnight() -> List<Day> {
  List.filled_by(14, n => match n + 1 {
    3 => bus_day(3, bus_loses: 9, weather: :snow)
    4 => bus_day(4, train_delay: 10, weather: :snow)
    5 => bus_day(5, bus_loses: 9, train_delay: 2, weather: :rain)
    13 | 14 => bike_day(n + 1)
    else => bus_day(n + 1)
  })
}

pub fn saved_commute(tab: BrowserTab) -> Commute {
  json.decode<Commute>(tab.stored(:local, "commute") else panic("nothing is saved"))
}

pub fn saved_log(tab: BrowserTab) -> List<Day> { saved_commute(tab).log }

pub fn choose_file(tab: BrowserTab, text: Str) {
  tab.add_file("backup.json", "application/json", text.bytes)
  tab.click("Restore a backup")
  tab.type(css("input[type=file]"), "backup.json")
}

// Downloads a backup, and restores it in another browser.
pub fn copy_to_phone(tab: BrowserTab) -> BrowserTab {
  tab.click("Log")
  tab.click("Download a backup")
  phone = open_tab("/?screen=log", browser: "phone")
  choose_file(phone, tab.downloads()[0].text())
  phone
}

pub const the_walk = "Walk from Home to Stop"
pub const the_bus = "Bus from Stop to Station"
pub const the_train = "Train from Station to City"

// Types over one of a leg's fields, and presses Save.
pub fn edit_leg(tab: BrowserTab, leg: Str, field: Str, typed: Str) {
  tab.click("Routes")
  tab.click("Edit {leg}")
  tab.type(field, typed)
  tab.click("Save leg")
}

pub fn begin_trip(tab: BrowserTab, date: Str, left_home: Str = "7:05") {
  tab.click("Log a trip")
  tab.type("Date", date)
  tab.type("Left Home", left_home)
}

// Opens the form on the trip of this day in March 2025.
pub fn edit_trip(tab: BrowserTab, day: Int) {
  tab.click("Log")
  tab.click("Edit Mar {day}, 2025")
}

pub fn correct_trip(tab: BrowserTab, day: Int, field: Str, typed: Str) {
  edit_trip(tab, day)
  tab.type(field, typed)
  tab.click("Save trip")
}

pub const the_7_15 = "What became of the 7:15 from Stop"
pub const the_7_42 = "What became of the 7:42 from Station"

pub const gave_up_at_stop = "I gave up here, at Stop"
pub const gave_up_at_station = "I gave up here, at Station"
pub const nothing_running = "Nothing was running"

// What the trip's form says became of each departure that it lists.
pub fn shown_answers(tab: BrowserTab) -> List<Text> { tab.texts(css(".fate option:checked")) }

// The Log's Missed column, newest first.
pub fn missed_column(tab: BrowserTab) -> List<Text> {
  tab.click("Log")
  tab.texts(css("tbody td:nth-child(6)"))
}

pub fn set_deadline(tab: BrowserTab, time: Str) {
  tab.type("Arrive by", time)
  tab.press("enter")
}

// The board's leaving time and counts.
pub fn board(tab: BrowserTab) -> Text {
  tab.click("Plan")
  tab.texts(css(".board :is(h1 strong, .evidence b)")).join(", ")
}

// The counts that "What if" gives for leaving at this time.
pub fn what_if(tab: BrowserTab, leave: Str) -> Text {
  tab.type("Leaving time", "{at(leave)}")
  expect tab.is_visible("What if you left at {leave}?")
  tab.texts(css(".tried b"))[0]
}

pub fn biggest_risk(tab: BrowserTab) -> Text {
  tab.texts(css(".risks li:first-child :is(.cause, b)")).join(": ")
}

// What the first route's card advises.
pub fn card(tab: BrowserTab) -> Text {
  tab.click("Plan")
  tab.texts(css(".route:first-child :is(.verdict, .detail)")).join(", ")
}

// The cards that a log of 20 trips most often gets.
pub const by_7_10 = "Leave by 7:10, 100% (20 on time, 0 late)"
pub const by_6_40 = "Leave by 6:40, 100% (20 on time, 0 late)"
pub const by_6_10 = "Leave by 6:10, 100% (20 on time, 0 late)"
pub const out_of_reach = "Not reliable enough, At best 85% (17 on time, 3 late)"
