// Logs and backups from before trips kept their timetables. Such a trip goes by the timetable that
// was saved with it, which she may have edited since that day. So a ride's timetable may lack:
//
// - her vehicle's minute, if that had moved. `own_minute` finds where it is instead.
// - her vehicle's arrival. The ride keeps its own, until a correction of the timetable reaches it.
// - the departure that she missed, with any answer for it. `named_delay` still goes by those.
//
// Any other ride's timetable has all three, and nothing in this file makes a difference to it.
import ./clock { Minute }
import ./days { Ride, fate_of }
import ./fates { assumed, delay_given }
import ./moves { is_same, retiming_allowance }
import ./timetable { Run, lists }
import ./vehicles { Vehicle }

// When her vehicle is due in the timetable that the ride is `logged` under. If that lacks it, it's
// the nearest departure within the allowance, after any that she missed.
//
// `moves.former` can't answer this. It compares two timetables, and rules out what both of them
// list. Here the first is lost, and only her miss rules anything out.
pub fn own_minute(logged: [Run], ride: Ride) -> Minute {
  claim if lists(logged, ride.run.departs) { result == ride.run.departs }

  (departs, missed) = (ride.run.departs, ride.missed_before() else -1)
  candidates = logged.filter(run => run.departs > missed)
  nearest = candidates.min_by(run => (run.departs - departs).abs()) else return departs
  if (nearest.departs - departs).abs() <= retiming_allowance { nearest.departs } else { departs }
}

// Today's timetable may have a departure that the ride names, though its own timetable doesn't.
// What the ride says of it then outranks the `delay` that comparing the two timetables gave.
pub fn named_delay(departs: Minute, delay: Int?, ride: Ride, reached: Minute) -> Int? {
  if departs == ride.run.departs { return ride.delay() }
  if fate_of(departs, ride.answers) is some(fate) {
    return delay_given(fate, departs, reached, ride.delay())
  }

  if departs != ride.missed_before() { return delay }
  delay_given(assumed(departs, reached), departs, reached, try delay)
}

// Nothing above applies to this one of today's runs. That's so of every run, unless the log is an
// older one.
pub spec fn is_ordinary(run: Run, ride: Ride, logged: [Run]) -> Bool {
  lists(logged, ride.run.departs) and (lists(logged, run.departs) or not is_named(run, ride))
}

spec fn is_named(run: Run, ride: Ride) -> Bool {
  (run.departs == ride.missed and run.departs < ride.run.departs)
    or fate_of(run.departs, ride.answers) is not none
}

// The timetable has her vehicle, and each that she answered for.
pub spec fn lists_hers(logged: [Run], ride: Ride) -> Bool {
  lists(logged, ride.run.departs) and ride.answers.all(answer => lists(logged, answer.departs))
}

// What holds of the runs that aren't ordinary, beside what `on_the_day` claims of every run.
pub spec fn covers_the_rest(
  line: [Vehicle],
  runs: [Run],
  logged: [Run],
  ride: Ride,
  reached: Minute,
) -> Bool {
  every run in runs {
    if not lists(logged, ride.run.departs) {
      // Even if her own vehicle is lacking, a new departure leaves exactly as late as it did.
      if not is_named(run, ride)
          and logged.all(was => not is_same(run.departs, was.departs, runs, logged)) {
        every vehicle in line {
          if vehicle.run == run { vehicle.left - run.departs == ride.left - ride.run.departs }
        }
      }
    } else if not is_ordinary(run, ride, logged) and fate_of(run.departs, ride.answers) is none {
      // A miss that's lacking is canceled just if it fell due while she waited, or if the same
      // departure was canceled in that timetable.
      line.all(vehicle => vehicle.run != run)
        == (run.departs > reached or any was in logged {
          is_same(run.departs, was.departs, runs, logged)
            and match fate_of(was.departs, ride.answers) {
              some(fate) => fate == :canceled
              none => reached < was.departs < ride.run.departs
            }
        })
    }
  }
}
