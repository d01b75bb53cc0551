// The log outlasts a change of timetable.
import json
import test_tabs { BrowserTab, css, open_tab, role }
import ./pages {
  begin_trip, by_6_10, by_6_40, by_7_10, card, choose_file, copy_to_phone, correct_trip, edit_leg,
  edit_trip, missed_column, open_saved, out_of_reach, saved_commute, saved_log, set_deadline,
  the_train,
}
import ./rules/clock
import ./rules/commute { Commute }
import ./rules/days { Day }
import ./rules/draft { Draft }
import ./rules/helpers { at, filled_in, march }
import ./rules/timetable

with test_tabs

// A walk, a bus at 6:15 and every 30 minutes, a train at 5:42 and every hour, and another walk.
// This is how the page wrote them before it kept earlier timetables, so don't bring it up to date.
const first_format_route = `"goal":{"deadline":510,"reliability":"careful","may_borrow":true},`
  + `"legs":[{"id":1,"mode":"walk","from":"Home","to":"Stop","minutes":5,"runs":[]},`
  + `{"id":2,"mode":"bus","from":"Stop","to":"Station","minutes":20,"runs":[`
  + `{"departs":375,"arrives":395},{"departs":405,"arrives":425},{"departs":435,"arrives":455},`
  + `{"departs":465,"arrives":485},{"departs":495,"arrives":515}]},`
  + `{"id":3,"mode":"train","from":"Station","to":"City","minutes":30,"runs":[`
  + `{"departs":342,"arrives":372},{"departs":402,"arrives":432},{"departs":462,"arrives":492},`
  + `{"departs":522,"arrives":552},{"departs":582,"arrives":612}]},`
  + `{"id":4,"mode":"walk","from":"City","to":"Work","minutes":10,"runs":[]}],`
  + `"routes":[{"id":1,"name":"By bus","legs":[1,2,3,4]}]`

const first_format_caught = `[{"leg":1,"began":425,"ended":430},`
  + `{"leg":2,"began":430,"ended":455,"ride":{"run":{"departs":435,"arrives":455},"left":435}},`
  + `{"leg":3,"began":455,"ended":492,"ride":{"run":{"departs":462,"arrives":492},"left":462}},`
  + `{"leg":4,"began":492,"ended":502}]`

const first_format_missed = `[{"leg":1,"began":425,"ended":430},`
  + `{"leg":2,"began":430,"ended":464,"ride":{"run":{"departs":435,"arrives":455},"left":435}},`
  + `{"leg":3,"began":464,"ended":552,`
  + `"ride":{"run":{"departs":522,"arrives":552},"left":522,"missed":462}},`
  + `{"leg":4,"began":552,"ended":562}]`

// The first days of the log that's called `missed` below.
fn first_format(days: Size) -> Text {
  log = List.filled_by(days, n => {
    steps = if n < 3 { first_format_missed } else { first_format_caught }
    "\{\"date\":\"{march(n + 1)}\",\"weather\":\"dry\",\"steps\":{steps}}"
  })

  "\{{first_format_route},\"log\":[{log.join(",")}]}"
}

// Each log has 20 trips. The last two columns are for the first three, and the rest go to plan.
table Trips | left_home: Str | reached_station: Str | train_left: Str {
  missed    | "7:05"         | "7:44"               | "8:42"
  early     | "6:35"         | ""                   | ""
  canceled  | "7:05"         | "7:35"               | "8:42"
}

fn saved(trips: Trips) -> Text {
  var commute = json.decode<Commute>(first_format(0))
  for day in 1..=20 {
    var draft = Draft { date: march(day), left_home: trips.left_home }
    draft.follow(commute.routes[0].legs)
    if day <= 3 {
      draft.entries[1].ended = trips.reached_station
      draft.entries[2].left = trips.train_left
    }

    steps = filled_in(draft, route: commute.legs).steps
    commute.save_day(Day { date: march(day), weather: :dry, steps })
  }

  json.encode(commute)
}

fn hourly(minute: Int) -> Text { "5:{minute} every 60 until 9:{minute}" }

test "with no change of timetable, a missed, an early and a canceled train each give their advice" {
  (trips, advice) = each((Trips.missed, by_6_40), (Trips.early, by_7_10), (Trips.canceled, by_6_10))
  expect card(open_saved(saved(trips))) == advice
}

test "a missed train that moves late enough is caught, even after a reload" {
  tab = open_saved(each(saved(:missed), first_format(20)))
  edit_leg(tab, the_train, "Timetable", hourly(45))
  expect card(tab) == by_7_10
  tab.reload()
  expect card(tab) == by_7_10
}

test "a missed train that moves too little is still missed" {
  tab = open_saved(saved(:missed))
  edit_leg(tab, the_train, "Timetable", hourly(43))
  expect card(tab) == by_6_40
}

test "a train that moves far into her wait wasn't canceled" {
  tab = open_saved(saved(:early))
  edit_leg(tab, the_train, "Timetable", hourly(30))
  expect card(tab) == by_6_40
}

test "a train that's added during her wait runs" {
  tab = open_saved(saved(:early))
  set_deadline(tab, "8:00")
  edit_leg(tab, the_train, "Timetable", "{hourly(42)}\n7:12")
  expect card(tab) == by_6_40
}

test "a canceled train stays canceled when it moves" {
  tab = open_saved(saved(:canceled))
  edit_leg(tab, the_train, "Timetable", hourly(33))
  expect card(tab) == out_of_reach
}

test "a cancellation comes back with its timetable" {
  tab = open_saved(saved(:canceled))
  for minute in [30, 42] { edit_leg(tab, the_train, "Timetable", hourly(minute)) }
  expect card(tab) == by_6_10
}

test "a trip is replayed by its own timetable and today's, and by none that came between" {
  tab = open_saved(saved(:missed))
  for minute in [30, 45] { edit_leg(tab, the_train, "Timetable", hourly(minute)) }
  expect card(tab) == by_7_10
}

test "an old backup's trips keep their timetable through corrections and another backup" {
  tab = open_tab("/?screen=log")
  choose_file(tab, first_format(20))
  edit_leg(tab, the_train, "Timetable", hourly(45))
  tab.click("Log")
  for day in 1..=3 {
    tab.click("Edit Mar {day}, 2025")
    tab.click(role(:button, "Rain"))
    tab.click("Save trip")
  }

  phone = copy_to_phone(tab)
  expect card(phone) == by_7_10
}

test "a trip keeps its timetable when its date is corrected" {
  tab = open_saved(saved(:missed))
  edit_leg(tab, the_train, "Timetable", hourly(45))
  correct_trip(tab, 3, "Date", "2025-03-21")
  expect tab.is_visible("Edit Mar 21, 2025")
  expect card(tab) == by_7_10
}

test "a deleted trip comes back with its timetable" {
  tab = open_saved(saved(:missed))
  tab.click("Log")
  tab.click("Delete Mar 3, 2025")
  edit_leg(tab, the_train, "Timetable", hourly(45))
  tab.click("Undo")
  expect card(tab) == by_7_10
}

test "a deleted trip doesn't come back under the timetable of a backup that's restored meanwhile" {
  tab = open_saved(saved(:early))
  tab.click("Log")
  tab.click("Delete Mar 3, 2025")

  // This has a 7:12, which would count as canceled since she waited from 7:05.
  the_7_42 = `{"departs":462,"arrives":492}`
  choose_file(tab, first_format(0).replace(the_7_42, `{"departs":432,"arrives":462},` + the_7_42))
  tab.click("Replace")
  tab.click("Undo")
  expect saved_log(tab) == []
  expect tab.is_visible("The timetable that this trip was logged under has gone.")
}

test "a trip that's logged after the change goes by the new timetable" {
  tab = open_saved(saved(:missed))
  edit_leg(tab, the_train, "Timetable", hourly(45))
  begin_trip(tab, "2025-03-21")
  tab.type("Reached Station", "7:44")
  tab.type("Train left Station", "8:45")
  tab.click("Save trip")
  expect card(tab) == "Leave by 7:10, 95% (20 on time, 1 late)"

  // That day's 7:45 was canceled, so an earlier start doesn't help.
  tab.type("Leaving time", "{at("6:40")}")
  expect tab.texts(css("h2")).has("What if you left at 6:40?") and tab.count(css(".tile.late")) == 1
}

fn pick_the_7_42_and_finish_later(tab: BrowserTab) {
  tab.click("Log a trip")
  tab.type("Which Train from Station to City", "The 7:42")
  tab.type("Left Home", "6:35")
  tab.click("Finish later")
}

test "a train that's picked before the timetable changes is logged under the one that has it" {
  tab = open_saved(saved(:early))
  pick_the_7_42_and_finish_later(tab)
  for minute in [35, 30] { edit_leg(tab, the_train, "Timetable", hourly(minute)) }
  tab.click("Finish trip")
  tab.click("Save trip")

  // She reached the station at 7:05, but the 7:30 didn't exist, so it wasn't canceled.
  expect card(tab) == "Leave by 6:40, 100% (21 on time, 0 late)"
}

test "a train that's picked before its arrival changes goes by today's, as a guessed one does" {
  tab = open_saved(saved(:early))
  pick_the_7_42_and_finish_later(tab)
  edit_leg(tab, the_train, "Timetable", "5:42 6:22 every 60 until 9:42")
  tab.click("The timetable changed")
  tab.click("Finish trip")
  expect tab.attribute("Reached City", "placeholder") == "8:22"
}

test "a train that's in none of its leg's timetables has to be picked again" {
  tab = open_saved(saved(:early))
  pick_the_7_42_and_finish_later(tab)
  tab.click("Log")
  choose_file(
    tab,
    first_format(0).replace(`"departs":462,"arrives":492`, `"departs":450,"arrives":480`),
  )
  tab.click("Replace")
  tab.click("Finish trip")
  tab.click("Save trip")
  expect tab.texts(css("dialog .alert")) == ["The timetable has no 7:42. Pick another, or add it."]
  expect saved_log(tab) == []

  tab.type("Which Train from Station to City", "The 7:30")
  tab.click("Save trip")
  expect saved_log(tab).map(day => day.arrived()) == [at("8:10")]
}

test "an older log's trip can be corrected, though its train is in none of the timetables" {
  (was, now) = (`{"departs":462,"arrives":492},{`, `{"departs":465,"arrives":495},{`)
  tab = open_saved(first_format(4).replace(was, now))
  correct_trip(tab, 4, "Reached Work", "8:23")
  expect saved_log(tab).last()?.arrived() == at("8:23")
}

test "correcting a time doesn't move an old trip onto the new timetable" {
  tab = open_saved(saved(:missed))
  edit_leg(tab, the_train, "Timetable", hourly(45))
  tab.click("Log")
  for day in 1..=3 {
    tab.click("Edit Mar {day}, 2025")
    tab.type("Reached Work", "9:23")
    expect tab.texts(css("dialog .badge")) == ["Didn't get the 7:42"]
    tab.click("Save trip")
  }

  expect tab.texts(css(".missed")) == ["7:42 train", "7:42 train", "7:42 train"]
  expect card(tab) == by_7_10
}

fn shift_time(tab: BrowserTab, field: Str, minutes: Int) {
  edit_trip(tab, 3)
  tab.type(field, clock.show(at(tab.value(field)) + minutes))
  tab.click("Save trip")
}

test "a correction logs the same trip, whether it's made before a change of timetable or after" {
  set_time_limit(3m)
  text = saved(each(Trips.missed, Trips.early, Trips.canceled))
  (field, minutes) = each(("Left Home", -1), ("Reached Station", 1), ("Train left Station", 2))
  before = open_saved(text)
  shift_time(before, field, minutes)
  expected = saved_log(before)
  expect expected != json.decode<Commute>(text).log
  before.close()

  after = open_saved(text)
  edit_leg(after, the_train, "Timetable", each(hourly(30), hourly(45), "{hourly(42)}\n7:12\n8:12"))
  shift_time(after, field, minutes)
  expect saved_log(after) == expected
}

test "a correction can pick a train from that day's timetable, or move the ride onto today's" {
  (departs, missed) = each(("8:42", "7:42 train"), ("8:45", "7:45 train"))
  tab = open_saved(saved(:early))
  edit_leg(tab, the_train, "Timetable", hourly(45))
  edit_trip(tab, 3)
  for field in ["Train left Station", "Reached City", "Reached Work"] { tab.type(field, "") }
  tab.type("Which Train from Station to City", "The {departs}")
  tab.click("Save trip")
  expect tab.texts(css(".missed")) == [missed]
}

test "a train that's picked in a correction gets in when that day's timetable said" {
  tab = open_saved(saved(:early))
  edit_leg(tab, the_train, "Timetable", "5:42 6:22 every 60 until 9:42")
  tab.click("The timetable changed")
  edit_trip(tab, 3)
  for field in ["Train left Station", "Reached City", "Reached Work"] { tab.type(field, "") }
  tab.type("Which Train from Station to City", "The 8:42")
  expect tab.attribute("Reached City", "placeholder") == "9:12"
  expect tab.texts(css("dialog option")).count(option => option == "The 7:42") == 1
}

test "forms that are open while another tab changes the timetable lose none of its past" {
  first = open_saved(saved(:missed))
  (second, third) = (open_tab("/?screen=routes"), open_tab("/?screen=log"))
  second.click("Edit Train from Station to City")
  second.type("Timetable", hourly(45))
  third.click("Edit Mar 3, 2025")
  third.type("Reached Work", "9:23")
  edit_leg(first, the_train, "Timetable", hourly(30))
  second.click("Save leg")
  third.click("Save trip")
  expect saved_log(first).last()?.arrived() == at("9:23")
  expect card(first) == by_7_10
}

test "an older log goes by the timetable that was saved with it, and keeps what it says was missed" {
  (was, now) = (`{"departs":462,"arrives":492},{`, `{"departs":465,"arrives":495},{`)
  tab = open_saved(first_format(20).replace(was, now))

  // On the missed days the 7:45 counts as canceled, and the slow bus misses the 6:42.
  expect card(tab) == out_of_reach
  edit_trip(tab, 3)
  tab.click(role(:button, "Rain"))
  tab.click("Save trip")
  expect tab.texts(css(".missed")) == ["7:42 train", "7:42 train", "7:42 train"]
}

// Restores 10 plain trips on the 7:42, from a backup whose trains had since moved to :40.
fn restore_moved_trains() -> BrowserTab {
  (was, now) = (timetable.parse(hourly(42), 30), timetable.parse(hourly(40), 30))
  plain = first_format(10).replace(first_format_missed, first_format_caught)
  tab = open_tab("/?screen=log")
  choose_file(tab, plain.replace(json.encode(was), json.encode(now)))
  expect saved_commute(tab).legs[2].runs == now
  tab
}

fn correct_without_a_miss(tab: BrowserTab, day: Int, field: Str, typed: Str) {
  edit_trip(tab, day)
  tab.type(field, typed)
  expect tab.count(css("dialog :is(.badge, .fate)")) == 0
  tab.click("Save trip")
  expect missed_column(tab) == List.filled(10, Text("None"))
}

const ten_by_7_10 = "Leave by 7:10, 100% (10 on time, 0 late)"

test "in an older log, no correction cancels the train that she took" {
  tab = restore_moved_trains()
  expect card(tab) == ten_by_7_10
  for day in [1, 2] { correct_without_a_miss(tab, day, "Reached Work", "8:23") }
  for day in [3, 4] { correct_without_a_miss(tab, day, "Reached Station", "7:36") }
  expect card(tab) == ten_by_7_10
}

test "in an older log, no correction cancels her train if today's timetable has both of its times" {
  tab = restore_moved_trains()
  edit_leg(tab, the_train, "Timetable", "{hourly(40)}\n7:42")
  for day in [3, 4] { correct_without_a_miss(tab, day, "Reached Station", "7:36") }
  edit_leg(tab, the_train, "Timetable", hourly(40))
  expect card(tab) == ten_by_7_10
}

test "in an older log, an earlier train than her own moved one can be the one that she missed" {
  (was, now) = (timetable.parse(hourly(42), 30), timetable.parse("7:36\n7:40\n8:40", 30))
  plain = first_format(1).replace(first_format_missed, first_format_caught)
  tab = open_tab("/?screen=log")
  choose_file(tab, plain.replace(json.encode(was), json.encode(now)))
  expect missed_column(tab) == ["None"]
  correct_trip(tab, 1, "Reached Station", "7:34")
  expect missed_column(tab) == ["7:36 train"]
}
