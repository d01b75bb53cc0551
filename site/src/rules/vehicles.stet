// Works out how a whole line ran on a logged day, from the one vehicle that she took, or from her
// giving up on it.
import ./clock { Minute }
import ./days { GaveUp, Ride, fate_of }
import ./fates { assumed, delay_given }
import ./moves { by_minute, former, has_moved_later, is_about, is_same, was_due }
import ./older_logs { is_ordinary }
import ./timetable { Run, lists }

// A run, with the times that it kept on one day.
pub data Vehicle { run: Run, left: Int, arrived: Int } where left <= arrived

// Gives each run the delays of the one that she took, with one exception. She didn't get any
// earlier run, so however late hers was, those were gone by the time that she `reached` the stop.
// Any that fell due while she stood there is taken to have been canceled. Her answer for a
// departure overrides that.
//
// All that is settled by the timetable that the ride was `logged` under. Each of today's `runs`
// fares as the same departure did there, and a new one is never the exception.
pub fn on_the_day(
  runs: [Run],
  logged: [Run],
  ride: Ride,
  reached: Minute,
  arrived: Minute,
) -> List<Vehicle> {
  require ride.left <= arrived
  spec her_delay = ride.left - ride.run.departs

  // Nothing is invented, and nothing makes better time than her own ride did. Only one that she let
  // go can have waited longer.
  claim every vehicle in result {
    runs.has(vehicle.run)
      and (vehicle.left - vehicle.run.departs <= her_delay
        or is_let_go(vehicle.run, ride, runs, logged))
      and vehicle.arrived - vehicle.run.arrives >= arrived - ride.run.arrives
  }

  // The vehicle that she took keeps the times that she logged.
  claim if runs.has(ride.run) {
    any vehicle in result {
      vehicle.run == ride.run and vehicle.left == ride.left and vehicle.arrived == arrived
    }
  }

  // The one that her log names as missed is never still there when she reaches the stop.
  claim every vehicle in result {
    if vehicle.run.departs == ride.missed and vehicle.run.departs < ride.run.departs {
      vehicle.left < reached or fate_of(vehicle.run.departs, ride.answers) == :let_go
    }
  }

  // One that she said was canceled doesn't run, and one that she said she missed has gone.
  claim every answer in ride.answers {
    every vehicle in result {
      if vehicle.run.departs == answer.departs {
        answer.fate != :canceled and (vehicle.left < reached) == (answer.fate == :missed)
      }
    }
  }

  // Each gets in exactly as late as hers did, though never before it has left. One that she let go
  // is later by as long as it waited for her.
  claim every vehicle in result {
    waited = if is_let_go(vehicle.run, ride, runs, logged) {
      max(0, vehicle.left - (vehicle.run.departs + her_delay))
    } else {
      0
    }

    vehicle.arrived == max(vehicle.left, vehicle.run.arrives + arrived - ride.run.arrives + waited)
  }

  // None makes up more time on the way than hers did.
  claim every vehicle in result {
    (vehicle.arrived - vehicle.left) - (vehicle.run.arrives - vehicle.run.departs)
      >= (arrived - ride.left) - (ride.run.arrives - ride.run.departs)
  }

  // The claims above hold whatever any timetable says. Those below compare the two timetables, and
  // leave to this one what an older log's may lack.
  claim older_logs.covers_the_rest(result, runs, logged, ride, reached)

  // A connection that she really missed is never still there when she reaches the stop, unless it
  // has moved later.
  claim every vehicle in result {
    every was in logged {
      if is_ordinary(vehicle.run, ride, logged)
          and was.departs < ride.run.departs
          and vehicle.run.departs <= was.departs
          and is_same(vehicle.run.departs, was.departs, runs, logged) {
        vehicle.left < reached or is_let_go(vehicle.run, ride, runs, logged)
      }
    }
  }

  // An answer follows its departure, wherever that has moved to.
  claim every run in runs {
    every answer in ride.answers {
      if is_ordinary(run, ride, logged) and is_about(answer.departs, run, runs, logged) {
        result.all(vehicle => vehicle.run != run) == (answer.fate == :canceled)
      }
    }
  }

  claim every vehicle in result {
    every answer in ride.answers {
      if is_ordinary(vehicle.run, ride, logged)
          and is_about(answer.departs, vehicle.run, runs, logged) {
        left_then = vehicle.left - (vehicle.run.departs - answer.departs)
        left_then
          == if answer.fate == :missed {
            min(answer.departs + her_delay, reached - 1)
          } else {
            max(answer.departs + her_delay, reached)
          }
      }
    }
  }

  // Where she gave no answer, no edit invents a cancellation, or forgets one.
  claim every run in runs {
    if is_ordinary(run, ride, logged) and not is_answered(run, ride, runs, logged) {
      result.all(vehicle => vehicle.run != run) == any was in logged {
        reached < was.departs < ride.run.departs and is_same(run.departs, was.departs, runs, logged)
      }
    }
  }

  // A new departure leaves exactly as late as hers did.
  claim every vehicle in result {
    if is_ordinary(vehicle.run, ride, logged)
        and logged.all(was => not is_same(vehicle.run.departs, was.departs, runs, logged)) {
      vehicle.left == vehicle.run.departs + her_delay
    }
  }

  // So does any other that has no answer, but an earlier one had left by the minute before she
  // reached the stop.
  claim every vehicle in result {
    every was in logged {
      if is_ordinary(vehicle.run, ride, logged)
          and is_same(vehicle.run.departs, was.departs, runs, logged)
          and not is_answered(vehicle.run, ride, runs, logged) {
        is_too_late = was.departs < ride.run.departs and was.departs + her_delay >= reached
        vehicle.left - vehicle.run.departs
          == if is_too_late { reached - 1 - was.departs } else { her_delay }
      }
    }
  }

  taken = older_logs.own_minute(logged, ride)
  (listed_now, listed_then) = (by_minute(runs), by_minute(logged))
  prove every run in runs {
    then = former(run.departs, listed_now, listed_then)
    (if then is some(was) { lists(logged, was) })
      and (if lists(logged, run.departs) { then == run.departs })
      and every was in logged {
        is_same(run.departs, was.departs, runs, logged) == (then == was.departs)
      }
  }

  prove every answer in ride.answers { fate_of(answer.departs, ride.answers) == answer.fate }

  line = runs.filter_map(run => {
    then = former(run.departs, listed_now, listed_then)
    delay = try delay_of(run.departs, then, ride, taken, reached)
    left = run.departs + delay

    // Only one that waited for her can have left later than her own delay gives.
    waited = max(0, delay - ride.delay())
    gets_in = run.arrives + arrived - ride.run.arrives + waited
    some(Vehicle { run, left, arrived: max(left, gets_in) })
  })

  prove every run in runs {
    then = former(run.departs, listed_now, listed_then)
    line.all(vehicle => vehicle.run != run)
      == (delay_of(run.departs, then, ride, taken, reached) is none)
  }

  line
}

// How late one of today's departures left, or none if it didn't run. `then` is when it was due in
// the logged timetable, and `taken` is when hers was.
fn delay_of(departs: Minute, then: Minute?, ride: Ride, taken: Minute, reached: Minute) -> Int? {
  delay: Int? = match then {
    some(was) if fate_of(was, ride.answers) is some(fate) =>
      delay_given(fate, was, reached, ride.delay())
    some(was) if was < taken => delay_given(assumed(was, reached), was, reached, ride.delay())
    else => ride.delay()
  }

  if then == departs { delay } else { older_logs.named_delay(departs, delay, ride, reached) }
}

// The line that she gave up on. What was due by the time that she got there ran to the timetable
// and had gone, and nothing later ran, unless she says otherwise. Each of today's `runs` fares as
// the same departure did in the `logged` timetable, and a new one goes by its own time.
pub fn where_she_gave_up(runs: [Run], logged: [Run], stop: GaveUp) -> List<Vehicle> {
  claim every vehicle in result {
    runs.has(vehicle.run) and vehicle.arrived == vehicle.run.arrives
  }

  claim if stop.was_nothing_running { result.is_empty() }

  // Nothing is left for whoever gets there when she did, unless it has since moved later.
  claim every vehicle in result {
    vehicle.left < stop.reached or has_moved_later(vehicle.run, runs, logged)
  }

  // A departure runs just if she missed it, by her own answer or else by when it was due.
  claim every run in runs {
    every was: Minute {
      if was_due(run, was, runs, logged) and not stop.was_nothing_running {
        is_answered = was == stop.missed and stop.answer is not none
        result.any(vehicle => vehicle.run == run)
          == if is_answered { stop.answer == :missed } else { was <= stop.reached }
      }
    }
  }

  // It has no delay, but had left by the minute before she got there.
  claim every vehicle in result {
    every was: Minute {
      if was_due(vehicle.run, was, runs, logged) {
        vehicle.left - (vehicle.run.departs - was) == min(was, stop.reached - 1)
      }
    }
  }

  if stop.was_nothing_running { return [] }
  answers = stop.answers()
  (listed_now, listed_then) = (by_minute(runs), by_minute(logged))
  runs.filter_map(run => {
    was = former(run.departs, listed_now, listed_then) else run.departs
    fate = fate_of(was, answers) else assumed(was, stop.reached)
    delay = try delay_given(fate, was, stop.reached, 0)
    some(Vehicle { run, left: run.departs + delay, arrived: run.arrives })
  })
}

// A departure that has moved leaves as late as it did before the timetable changed. If it takes as
// long as it did, it gets in as late too.
pub proof fn moved_keeps_its_delays(
  runs: [Run],
  logged: [Run],
  ride: Ride,
  reached: Minute,
  arrived: Minute,
) {
  require ride.left <= arrived
  claim every now in on_the_day(runs, logged, ride, reached, arrived) {
    every was in on_the_day(logged, logged, ride, reached, arrived) {
      if is_same(now.run.departs, was.run.departs, runs, logged)
          and is_ordinary(now.run, ride, logged) {
        moved = now.run.departs - was.run.departs
        now.left == was.left + moved
          and if now.run.arrives == was.run.arrives + moved { now.arrived == was.arrived + moved }
      }
    }
  }

  prove every was in logged {
    every other in logged {
      is_same(was.departs, other.departs, logged, logged) == (was.departs == other.departs)
    }
  }
}

spec fn is_answered(run: Run, ride: Ride, runs: [Run], logged: [Run]) -> Bool {
  ride.answers.any(answer => is_about(answer.departs, run, runs, logged))
}

spec fn is_let_go(run: Run, ride: Ride, runs: [Run], logged: [Run]) -> Bool {
  ride.answers.any(answer => answer.fate == :let_go and is_about(answer.departs, run, runs, logged))
}
