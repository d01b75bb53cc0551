import ./commute { Refusal }
import ./helpers {
  at, bike, bike_day, bus_day, fuller_commute_with, gave_up_day, march, second_train_day,
}

// March 3 to 7, 2025 is a Monday to Friday.
const whole_month = march(1).through(march(31))
const month_end = Now { date: march(31), minute: at("23:59") }

fn on(date: Str) -> Date { Date.parse(date) else panic("that isn't a date") }

fn logged_days(commute: Commute) -> List<Int> { commute.log.map(day => Int(day.date.day)).sorted() }

test "a week runs from Monday to Friday, even into a new year" {
  expect other_days(march(3)) == [4, 5, 6, 7].map(day => march(day))
  expect other_days(march(7)) == [3, 4, 5, 6].map(day => march(day))
  expect other_days(on("2026-12-31"))
    == ["2026-12-28", "2026-12-29", "2026-12-30", "2027-01-01"].map(date => on(date))
}

test "a Saturday or Sunday has no other days" {
  expect other_days(each(march(8), march(9), on("0000-01-01"))) == []
}

test "the calendar's first and last weeks are whole" {
  expect other_days(on(each("0000-01-03", "9999-12-31"))).size == 4
}

test "each day gets the same trip, with its answers and where she gave up" {
  day = each(second_train_day(5, "7:41", fate: :missed), gave_up_day(5, "7:35", no_trains: true))
  var commute = fuller_commute_with([])
  expect save(edit commute, day, none, whole_month, month_end) == 5
  expect commute.log == [5, 3, 4, 6, 7].map(n => Day { ..day, date: march(n) })
}

test "a day that's logged already is left alone, even if it was named" {
  var commute = fuller_commute_with([bike_day(4)])
  expect save(edit commute, bus_day(3), none, whole_month, month_end) == 4
  expect commute.day_on(march(4)) == bike_day(4) and logged_days(commute) == [3, 4, 5, 6, 7]
}

test "a day that the form didn't name isn't filled in" {
  var commute = fuller_commute_with([])
  expect save(edit commute, bus_day(3), none, [march(6)], month_end) == 2
  expect logged_days(commute) == [3, 6]
}

test "no day is filled in until the trip would be over" {
  (day, time, last) = each(
    (bus_day(3), "8:21", 4),
    (bus_day(3), "8:22", 5),
    (gave_up_day(3, "7:35"), "7:34", 4),
    (gave_up_day(3, "7:35"), "7:35", 5),
  )

  var commute = fuller_commute_with([])
  now = Now { date: march(5), minute: at(time) }
  expect save(edit commute, day, none, whole_month, now) == last - 2
  expect logged_days(commute) == [3, 4, 5][..last - 2]
}

test "a trip that's refused fills in nothing" {
  var commute = fuller_commute_with([bus_day(4)])
  commute.remove_route(2)
  commute.remove_leg(bike.id)
  expect save(edit commute, bus_day(4), none, whole_month, month_end) fails Refusal.already_logged
  expect save(edit commute, bike_day(5), none, whole_month, month_end) fails Refusal.leg_gone
  expect commute.log == [bus_day(4)]
}

test "a correction fills in nothing" {
  var commute = fuller_commute_with([bus_day(4)])
  expect save(edit commute, bike_day(5), march(4), whole_month, month_end) == 1
  expect commute.log == [bike_day(5)]
}
