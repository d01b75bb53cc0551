// Works out how a whole line ran on a logged day, from the one vehicle that she took.
import ./clock { Minute, minutes_in_day }
import ./days { Ride }
import ./timetable { Run, lists }

// A run, with the times that it kept on one day.
pub data Vehicle { run: Run, left: Int, arrived: Int } where left <= arrived

// A new timetable can move a run by this many minutes, and it still counts as the same one.
const retiming_allowance = 10

// Gives each run the delays of the one that she took, with one exception. She didn't get any
// earlier run, so however late hers was, those were gone by the time that she `reached` the stop.
// Any that fell due while she stood there is taken to have been canceled.
//
// All that is settled by the timetable that the ride was `logged` under. Each of today's `runs`
// fares as the same departure did there, and a new one is never the exception.
pub fn on_the_day(
  runs: [Run],
  logged: [Run],
  ride: Ride,
  reached: Minute,
  arrived: Minute,
) -> List<Vehicle> {
  require ride.left <= arrived

  // Nothing is invented, and nothing makes better time than her own ride did.
  claim every vehicle in result {
    runs.has(vehicle.run)
      and vehicle.left - vehicle.run.departs <= ride.left - ride.run.departs
      and vehicle.arrived - vehicle.run.arrives >= arrived - ride.run.arrives
  }

  // The vehicle that she took keeps the times that she logged.
  claim if runs.has(ride.run) {
    any vehicle in result {
      vehicle.run == ride.run and vehicle.left == ride.left and vehicle.arrived == arrived
    }
  }

  // A connection that she really missed is never still there when she reaches the stop, unless it
  // has moved later.
  claim if lists(logged, ride.run.departs) {
    every vehicle in result {
      every was in logged {
        if was.departs < ride.run.departs
            and vehicle.run.departs <= was.departs
            and is_same(vehicle.run.departs, was.departs, runs, logged) {
          vehicle.left < reached
        }
      }
    }
  }

  // Whatever any timetable says, nor is the one that her log names as missed.
  claim every vehicle in result {
    if vehicle.run.departs == ride.missed and vehicle.run.departs < ride.run.departs {
      vehicle.left < reached
    }
  }

  // No edit invents a cancellation, or forgets one.
  claim if lists(logged, ride.run.departs) {
    every run in runs {
      result.all(vehicle => vehicle.run != run)
        == ((is_unlisted_miss(run, ride, logged) and run.departs > reached) or any was in logged {
          reached < was.departs < ride.run.departs
            and is_same(run.departs, was.departs, runs, logged)
        })
    }
  }

  // A new departure leaves exactly as late as hers did.
  spec her_delay = ride.left - ride.run.departs
  claim every vehicle in result {
    if logged.all(was => not is_same(vehicle.run.departs, was.departs, runs, logged)) {
      vehicle.left == vehicle.run.departs + her_delay or is_unlisted_miss(vehicle.run, ride, logged)
    }
  }

  // So does any other, but an earlier one had left by the minute before she reached the stop.
  claim if lists(logged, ride.run.departs) {
    every vehicle in result {
      every was in logged {
        if is_same(vehicle.run.departs, was.departs, runs, logged)
            and not is_unlisted_miss(vehicle.run, ride, logged) {
          is_too_late = was.departs < ride.run.departs and was.departs + her_delay >= reached
          vehicle.left - vehicle.run.departs
            == if is_too_late { reached - 1 - was.departs } else { her_delay }
        }
      }
    }
  }

  // Each gets in exactly as late as hers did, though never before it has left.
  claim every vehicle in result {
    vehicle.arrived == max(vehicle.left, vehicle.run.arrives + arrived - ride.run.arrives)
  }

  taken = retimed(logged, ride)
  (listed_now, listed_then) = (by_minute(runs), by_minute(logged))
  runs.filter_map(run => {
    prove every was in logged {
      is_same(run.departs, was.departs, runs, logged)
        == (former(run.departs, listed_now, listed_then) == was.departs)
    }

    var delay = ride.left - ride.run.departs
    is_hers = run.departs == ride.run.departs
    if not is_hers and former(run.departs, listed_now, listed_then) is some(was) and was < taken {
      if was > reached { return none }
      delay = min(delay, reached - 1 - was)
    }

    // The timetable that was saved with an older log may not have the one that she missed.
    if run.departs == missed_before(ride) {
      if run.departs > reached { return none }
      delay = min(delay, reached - 1 - run.departs)
    }

    left = run.departs + delay
    some(Vehicle { run, left, arrived: max(left, run.arrives + arrived - ride.run.arrives) })
  })
}

// A departure that has moved leaves as late as it did before the timetable changed. If it takes as
// long as it did, it gets in as late too.
pub proof fn moved_keeps_its_delays(
  runs: [Run],
  logged: [Run],
  ride: Ride,
  reached: Minute,
  arrived: Minute,
) {
  require ride.left <= arrived and lists(logged, ride.run.departs)
  claim every now in on_the_day(runs, logged, ride, reached, arrived) {
    every was in on_the_day(logged, logged, ride, reached, arrived) {
      if is_same(now.run.departs, was.run.departs, runs, logged)
          and not is_unlisted_miss(now.run, ride, logged) {
        moved = now.run.departs - was.run.departs
        now.left == was.left + moved
          and if now.run.arrives == was.run.arrives + moved { now.arrived == was.arrived + moved }
      }
    }
  }
}

// Whether each minute of the day has a departure.
type Listed = [Bool; minutes_in_day]

fn by_minute(runs: [Run]) -> Listed {
  claim every minute: Minute { result[minute] == lists(runs, minute) }

  var listed = [false; minutes_in_day]
  for run in runs { listed[run.departs] = true }
  listed
}

// When one of today's departures was due in the logged timetable, or none if it's new.
fn former(departs: Minute, listed_now: Listed, listed_then: Listed) -> Minute? {
  claim if listed_then[departs] { result == departs }
  claim if not listed_then[departs] and result is some(was) {
    listed_then[was] and not listed_now[was] and (was - departs).abs() <= retiming_allowance
  }

  claim every other: Minute {
    if listed_then[other]
        and not listed_now[other]
        and (other - departs).abs() <= retiming_allowance {
      result is some(was) and not is_nearer(other, was, departs)
    }
  }

  if listed_then[departs] { return departs }
  for moved in 1..=retiming_allowance {
    for minute in [departs - moved, departs + moved] {
      was = Minute.of(minute) else continue
      if listed_then[was] and not listed_now[was] { return was }
    }
  }

  none
}

// A departure at the same minute in both timetables is the same one. Any other of today's is the
// nearest within 10 minutes that's no longer listed.
spec fn is_same(now: Minute, was: Minute, runs: [Run], logged: [Run]) -> Bool {
  if lists(logged, now) { return was == now }
  (now - was).abs() <= 10 and not lists(runs, was) and every other in logged {
    lists(runs, other.departs) or not is_nearer(other.departs, was, now)
  }
}

// Her log names this departure as missed, though the timetable that it goes by doesn't have it.
spec fn is_unlisted_miss(run: Run, ride: Ride, logged: [Run]) -> Bool {
  run.departs == ride.missed and run.departs < ride.run.departs and not lists(logged, run.departs)
}

// Of two that are equally near, the earlier wins.
spec fn is_nearer(one: Minute, other: Minute, to: Minute) -> Bool {
  (gap, other_gap) = ((one - to).abs(), (other - to).abs())
  gap < other_gap or (gap == other_gap and one < other)
}

// Finds the departure that she took in the timetable that it was logged under. It may have moved
// already, if the log is from before editions were kept, but it's after any that she missed.
fn retimed(runs: [Run], ride: Ride) -> Minute {
  claim if lists(runs, ride.run.departs) { result == ride.run.departs }

  (departs, missed) = (ride.run.departs, missed_before(ride) else -1)
  candidates = runs.filter(run => run.departs > missed)
  nearest = candidates.min_by(run => (run.departs - departs).abs()) else return departs
  if (nearest.departs - departs).abs() <= retiming_allowance { nearest.departs } else { departs }
}

// The form only ever names an earlier departure as missed, but a backup could name any.
fn missed_before(ride: Ride) -> Minute? {
  missed = try ride.missed
  if missed < ride.run.departs { missed } else { none }
}
