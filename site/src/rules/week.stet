// Logs one trip for the rest of its week too, from Monday to Friday.
import time { Date }
import ./clock { Minute, Now }
import ./commute { Commute }
import ./days { Day }

pub fn is_weekday(date: Date) -> Bool { date.weekday() <= 5 }

// The other days of this date's week, in order. A Saturday or Sunday has none.
pub fn other_days(date: Date) -> List<Date> {
  claim every other: Date {
    result.has(other) == (other != date and share_a_week(date, other))
  }

  claim every later in 0..result.size {
    every earlier in 0..later { result[earlier] < result[later] }
  }

  if not is_weekday(date) { return [] }
  monday = date.monday()
  friday = monday.plus_days(4) else panic("the calendar ends on a Friday")
  monday.through(friday).filter(other => other != date)
}

// Those of them that aren't logged, and on which a trip that `ends` at this minute would be over.
pub fn free_days(date: Date, ends: Minute, log: [Day], now: Now) -> List<Date> {
  claim every other: Date { result.has(other) == is_free(other, date, ends, log, now) }
  claim result.all_distinct(other => other)

  other_days(date)
    .filter(other => now.has_reached(other, ends) and log.all(day => day.date != other))
}

// Logs a trip, and the same again for each of the `named` days that's still free. Returns how many
// trips were saved. If it's a correction, `replaces` is the date that it had before.
pub fn save(edit commute: Commute, day: Day, replaces: Date?, named: [Date], now: Now) -> Size {
  // If her own trip is refused, nothing is saved.
  claim if fails { identical(commute, old commute) } else { commute.log.has(day) }
  claim succeeds == old commute.accepts(day, replaces)

  // No trip that's already logged is changed.
  claim every other in old commute.log { other.date == replaces or commute.log.has(other) }
  claim commute.legs == old commute.legs and commute.routes == old commute.routes

  // Each free day that was named gets the same trip, and no other does.
  claim if succeeds and replaces is none {
    every date in named {
      if is_free(date, day.date, day.arrived(), old commute.log, now) {
        commute.log.has(Day { ..day, date })
      }
    }
  }

  claim every added in commute.log {
    old commute.log.has(added)
      or added == day
      or (added == Day { ..day, date: added.date }
        and replaces is none
        and named.has(added.date)
        and share_a_week(day.date, added.date))
  }

  // No day is filled in with a time that hasn't come yet.
  claim every added in commute.log {
    if added != day and not old commute.log.has(added) {
      added.date < now.date or (added.date == now.date and added.arrived() <= now.minute)
    }
  }

  claim if succeeds {
    result == if replaces is none { commute.log.size - old commute.log.size } else { 1 }
  }

  commute.save_day(day, replaces: replaces)
  if replaces is not none { return 1 }

  dates = free_days(day.date, day.arrived(), commute.log, now).filter(date => named.has(date))
  spec before = commute
  for done, date in dates {
    invariant commute.log == before.log + dates[..done].map(it => Day { ..day, date: it })

    commute.save_day(Day { ..copy day, date })
  }

  1 + dates.size
}

spec fn is_free(other: Date, date: Date, ends: Minute, log: [Day], now: Now) -> Bool {
  other != date
    and share_a_week(date, other)
    and log.all(day => day.date != other)
    and (other < now.date or (other == now.date and ends <= now.minute))
}

// Both are from Monday to Friday, with no weekend between them.
spec fn share_a_week(one: Date, other: Date) -> Bool {
  one.weekday() <= 5
    and other.weekday() <= 5
    and other.day_number() - one.day_number() == other.weekday() - one.weekday()
}
