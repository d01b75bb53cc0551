// Other arrivals for the same departures are either a new timetable or a correction.
import json
import test_tabs { BrowserTab, css, open_tab }
import ./pages {
  begin_trip, by_6_40, by_7_10, card, choose_file, copy_to_phone, edit_leg, open_commute,
  saved_commute, saved_log, set_deadline, the_bus, the_train,
}
import ./rules/commute { Commute }
import ./rules/clock
import ./rules/days { Day }
import ./rules/draft { Draft }
import ./rules/helpers {
  at, bus_day, commute_with, filled_in, fuller_bus, fuller_commute_with, fuller_train, march,
}
import ./rules/legs { Leg }
import ./rules/outlook
import ./rules/timetable

with test_tabs

const correcting = "I'm correcting it"
const changed = "The timetable changed"

// Her 20-minute bus always takes 24.
fn open_with_slow_bus() -> BrowserTab {
  open_commute(fuller_commute_with(List.filled_by(20, n => bus_day(n + 1, bus_loses: 4))))
}

test "a corrected arrival doesn't count a delay twice, even after a reload or a backup" {
  (field, typed) = each(("Usual minutes", "24"), ("Timetable", "6:15 6:39 every 30 until 8:15"))
  tab = open_with_slow_bus()
  edit_leg(tab, the_bus, field, typed)
  tab.click(correcting)
  expect card(tab) == by_7_10
  tab.reload()
  expect card(tab) == by_7_10
  expect tab.is_visible("The 7:15, after a 0 min wait. In at 7:39, on time.")

  phone = copy_to_phone(tab)
  phone.click("Edit Mar 20, 2025")
  expect phone.value("Reached Station") == "7:39"
  phone.click("Cancel")
  expect card(phone) == by_7_10
}

test "new arrivals aren't saved until she says why, and a changed timetable keeps the old delays" {
  tab = open_with_slow_bus()
  before = tab.stored(:local, "commute")
  edit_leg(tab, the_bus, "Usual minutes", "24")
  expect tab.is_visible(correcting) and tab.stored(:local, "commute") == before
  if each(true, false) { tab.press("escape") } else { tab.click("Back") }
  expect not tab.is_visible(correcting) and tab.value("Usual minutes") == "24"
  tab.click("Cancel")
  expect tab.stored(:local, "commute") == before

  edit_leg(tab, the_bus, "Usual minutes", "24")
  tab.click(changed)
  expect card(tab) == by_6_40
}

test "an edit that leaves the arrivals alone, or changes the departures, asks nothing" {
  (field, typed) = each(
    ("From", "Shrine"),
    ("Timetable", "6:15 every 30 until 8:45"),
    ("Timetable", "6:15 6:39 every 30 until 8:45"),
    ("Timetable", "6:15 6:39 every 30 until 7:45"),
  )

  tab = open_with_slow_bus()
  (before, log) = (tab.stored(:local, "commute"), saved_log(tab))
  edit_leg(tab, the_bus, field, typed)
  expect tab.count(css("dialog")) == 0
  expect tab.stored(:local, "commute") != before and saved_log(tab) == log
}

test "other arrivals ask nothing if no trip is logged under the present timetable" {
  tab = open_with_slow_bus()
  edit_leg(tab, the_bus, "Usual minutes", "22")
  tab.click(changed)
  edit_leg(tab, the_bus, "Usual minutes", "24")
  expect tab.count(css("dialog")) == 0 and card(tab) == by_6_40
}

test "pressing Enter twice on new arrivals picks neither reason for them" {
  tab = open_with_slow_bus()
  before = tab.stored(:local, "commute")
  tab.click("Routes")
  tab.click("Edit Bus from Stop to Station")
  tab.type("Usual minutes", "24")
  tab.press("enter")
  expect tab.is_visible(correcting)
  tab.press("enter")
  expect tab.stored(:local, "commute") == before
}

test "a correction is refused if another tab changes the departures while she's asked" {
  first = open_with_slow_bus()
  edit_leg(first, the_bus, "Usual minutes", "24")
  second = open_tab("/")
  edit_leg(second, the_bus, "Timetable", "6:15 every 30 until 8:45")
  before = second.stored(:local, "commute")
  first.click(correcting)
  expect first.has_text(css("dialog .alert"), "departures have changed")
  expect first.stored(:local, "commute") == before
}

test "a deleted trip comes back with the corrections that were made meanwhile" {
  (tab, undeleted) = (open_with_slow_bus(), open_tab("/", browser: "phone"))
  undeleted.store(:local, "commute", tab.stored(:local, "commute") else "")
  tab.click("Log")
  tab.click("Delete Mar 20, 2025")
  for each_tab in [tab, undeleted] {
    for (minutes, answer) in [("22", correcting), ("24", correcting), ("21", changed)] {
      edit_leg(each_tab, the_bus, "Usual minutes", minutes)
      each_tab.click(answer)
    }
  }

  tab.click("Undo")
  expect saved_log(tab).size == 20 and saved_commute(tab) == saved_commute(undeleted)
}

test "a deleted trip doesn't come back under a backup's arrivals, which aren't a correction" {
  tab = open_with_slow_bus()
  tab.click("Log")
  tab.click("Delete Mar 20, 2025")
  choose_file(tab, json.encode(logged_under(24, [])))
  tab.click("Replace")
  tab.click("Undo")
  expect saved_log(tab) == []
  expect tab.is_visible("The timetable that this trip was logged under has gone.")
}

// She has entered her 30-minute train as 40, and logs 10 trips.
fn open_with_mistyped_train(reached_city: Str) -> BrowserTab {
  runs = timetable.parse("5:42 every 60 until 9:42", 40)
  tab = open_commute(commute_with([], lines: [
    fuller_bus,
    Leg { ..fuller_train, minutes: 40, runs },
  ]))
  for monday in ["2025-03-03", "2025-03-10"] {
    begin_trip(tab, monday)
    tab.type("Reached City", reached_city)
    for press in ["Same all week", "Save trip"] { tab.click(press) }
  }

  tab
}

const with_10_42 = "5:42 every 60 until 10:42"
const ten_on_time = "100% (10 on time, 0 late)"

test "a correction reaches the trips from before she added a departure" {
  (answer, leave) = each((correcting, "6:10"), (changed, "7:10"))
  tab = open_with_mistyped_train("8:12")
  set_deadline(tab, "8:15")
  expect card(tab) == "Leave by 6:10, {ten_on_time}"
  edit_leg(tab, the_train, "Timetable", with_10_42)
  edit_leg(tab, the_train, "Usual minutes", "30")
  tab.click(answer)
  expect card(tab) == "Leave by {leave}, {ten_on_time}"
  tab.reload()
  expect card(tab) == "Leave by {leave}, {ten_on_time}"
  tab.click("Log")
  expect tab.texts(css(".arrived")) == List.filled(10, Text("Late 8:22"))
}

test "a correction wouldn't reach a timetable that had other arrivals, so nothing is asked" {
  tab = open_with_mistyped_train("")
  expect saved_log(tab).all(day => day.arrived() == at("8:32"))
  expect card(tab) == "Leave by 6:10, {ten_on_time}"
  edit_leg(tab, the_train, "Usual minutes", "35")
  tab.click(changed)
  expect card(tab) == "Leave by 7:10, {ten_on_time}"
  edit_leg(tab, the_train, "Usual minutes", "30")
  expect tab.count(css("dialog")) == 0 and card(tab) == "Leave by 7:10, {ten_on_time}"
}

test "nothing is asked if a correction would reach only a departure that she never took" {
  tab = open_with_mistyped_train("8:12")
  edit_leg(tab, the_train, "Timetable", with_10_42)
  edit_leg(tab, the_train, "Timetable", "5:42 6:12\n6:42 every 60 until 10:42")
  expect tab.count(css("dialog")) == 0
}

test "a correction reaches a deleted trip from before she added a departure" {
  tab = open_with_mistyped_train("8:12")
  tab.click("Log")
  tab.click("Delete Mar 14, 2025")
  edit_leg(tab, the_train, "Timetable", with_10_42)
  edit_leg(tab, the_train, "Usual minutes", "30")
  for press in [correcting, "Undo"] { tab.click(press) }
  expect saved_log(tab).map(day => day.steps) == List.filled(10, bus_day(1).steps)
}

test "a departure that she drops and puts back is corrected only if it's put back first" {
  (is_back_first, leave) = each((true, "6:10"), (false, "7:10"))
  tab = open_with_mistyped_train("8:12")
  set_deadline(tab, "8:15")
  edit_leg(tab, the_train, "Timetable", "5:42\n6:42\n8:42\n9:42")
  var edits: List<(Text, Text)> = [
    ("Timetable", "5:42 every 60 until 9:42"),
    ("Usual minutes", "30"),
  ]
  if not is_back_first { edits.reverse() }
  for (field, typed) in edits { edit_leg(tab, the_train, field, typed) }
  if is_back_first { tab.click(correcting) }
  expect tab.count(css("dialog")) == 0 and card(tab) == "Leave by {leave}, {ten_on_time}"
}

test "two corrections both reach a deleted trip from before she added a departure" {
  tab = open_with_mistyped_train("8:12")
  set_deadline(tab, "8:15")
  tab.click("Log")
  tab.click("Delete Mar 14, 2025")
  edit_leg(tab, the_train, "Timetable", with_10_42)
  for minutes in ["35", "30"] {
    edit_leg(tab, the_train, "Usual minutes", minutes)
    tab.click(correcting)
  }

  tab.click("Undo")
  expect tab.texts(css(".leg:nth-child(3) .words > *")) == ["Got in on time", "10 dry trips"]
  expect card(tab) == "Leave by 6:10, {ten_on_time}"
}

type BusMinutes = Int where 15 <= it <= 35

// She logs a trip for each of `rides`, under a timetable whose buses take `listed` minutes.
fn logged_under(listed: BusMinutes, rides: [BusMinutes]) -> Commute {
  runs = timetable.parse("6:15 every 30 until 8:15", listed)
  var commute = commute_with([], lines: [Leg { ..fuller_bus, minutes: listed, runs }, fuller_train])
  for n, minutes in rides {
    var draft = Draft { date: march(n + 1), left_home: "7:05" }
    draft.follow(commute.routes[0].legs)
    draft.entries[1].ended = clock.show(at("7:15") + minutes)
    steps = filled_in(draft, route: commute.legs_of(draft.legs())).steps
    commute.save_day(Day { date: march(n + 1), weather: :dry, steps })
  }

  commute
}

test "after any corrections, her days replay as if the timetable had always been right" (
  rides: [BusMinutes; 4],
  corrections: [BusMinutes; 2],
) {
  set_time_limit(3m)
  tab = open_commute(logged_under(20, rides))
  var listed = 20
  for minutes in corrections {
    edit_leg(tab, the_bus, "Usual minutes", "{minutes}")
    if minutes != listed { tab.click(correcting) }
    listed = minutes
    expect outlook.of_routes(saved_commute(tab), none)[0].trials
      == outlook.of_routes(logged_under(minutes, rides), none)[0].trials
  }
}
