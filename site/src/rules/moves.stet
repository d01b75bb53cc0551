// Which departure of one timetable is the same as which of another.
import ./clock { Minute, minutes_in_day }
import ./timetable { Run, lists }

// A new timetable can move a run by this many minutes, and it still counts as the same one.
pub const retiming_allowance = 10

// When this departure of `runs` was due in another timetable, or none if that didn't have it.
pub fn when_due(departs: Minute, runs: [Run], other: [Run]) -> Minute? {
  former(departs, by_minute(runs), by_minute(other))
}

// Whether each minute of the day has a departure.
pub type Listed = [Bool; minutes_in_day]

pub fn by_minute(runs: [Run]) -> Listed {
  claim every minute: Minute { result[minute] == lists(runs, minute) }

  var listed = [false; minutes_in_day]
  for run in runs { listed[run.departs] = true }
  listed
}

// When one of today's departures was due in the logged timetable, or none if it's new.
pub fn former(departs: Minute, listed_now: Listed, listed_then: Listed) -> Minute? {
  claim if listed_then[departs] { result == departs }
  claim if not listed_then[departs] and result is some(was) {
    listed_then[was] and not listed_now[was] and (was - departs).abs() <= retiming_allowance
  }

  claim every other: Minute {
    if listed_then[other]
        and not listed_now[other]
        and (other - departs).abs() <= retiming_allowance {
      result is some(was) and not is_nearer(other, was, departs)
    }
  }

  if listed_then[departs] { return departs }
  for moved in 1..=retiming_allowance {
    for minute in [departs - moved, departs + moved] {
      was = Minute.of(minute) else continue
      if listed_then[was] and not listed_now[was] { return was }
    }
  }

  none
}

// A departure at the same minute in both timetables is the same one. Any other of today's is the
// nearest within 10 minutes that's no longer listed.
pub spec fn is_same(now: Minute, was: Minute, runs: [Run], logged: [Run]) -> Bool {
  if lists(logged, now) { return was == now }
  (now - was).abs() <= 10 and not lists(runs, was) and every other in logged {
    lists(runs, other.departs) or not is_nearer(other.departs, was, now)
  }
}

// `was` is the same departure as today's run, or is its own time if it's new.
pub spec fn was_due(run: Run, was: Minute, runs: [Run], logged: [Run]) -> Bool {
  if lists(logged, was) { return is_same(run.departs, was, runs, logged) }
  was == run.departs and logged.all(other => not is_same(was, other.departs, runs, logged))
}

pub spec fn has_moved_later(run: Run, runs: [Run], logged: [Run]) -> Bool {
  logged.any(was => was.departs < run.departs and is_same(run.departs, was.departs, runs, logged))
}

// Whether today's run is the departure that `was` due at this minute.
pub spec fn is_about(was: Minute, run: Run, runs: [Run], logged: [Run]) -> Bool {
  was == run.departs or (lists(logged, was) and is_same(run.departs, was, runs, logged))
}

// Of two that are equally near, the earlier wins.
spec fn is_nearer(one: Minute, other: Minute, to: Minute) -> Bool {
  (gap, other_gap) = ((one - to).abs(), (other - to).abs())
  gap < other_gap or (gap == other_gap and one < other)
}
