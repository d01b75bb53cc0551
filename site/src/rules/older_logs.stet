// Logs and backups from before trips kept their timetables. Such a trip goes by the timetable that
// was saved with it, which she may have edited since that day. So a ride's timetable may lack:
//
// - her vehicle's minute, if that had moved. `own_minute` finds where it is instead.
// - her vehicle's arrival. `ride_again` keeps the ride's own when she corrects the trip.
// - the departure that she missed, with any answer for it. `named_delay` still goes by those.
//
// Any other ride's timetable has all three, and nothing in this file makes a difference to it.
import ./clock { Minute }
import ./days { Ride, fate_of }
import ./fates { assumed, delay_given }
import ./guesses
import ./legs { Leg }
import ./moves { is_same, retiming_allowance }
import ./timetable { Run, lists }
import ./vehicles { Vehicle }

// When her vehicle is due in the timetable that the ride is `logged` under. If that lacks it, it's
// the nearest departure within the allowance, after any that she missed.
//
// `moves.former` can't answer this. It compares two timetables, and rules out what both of them
// list. Here the first is lost, and only her miss rules anything out.
pub fn own_minute(logged: [Run], ride: Ride) -> Minute {
  claim if lists(logged, ride.run.departs) { result == ride.run.departs }

  (departs, missed) = (ride.run.departs, ride.missed_before() else -1)
  candidates = logged.filter(run => run.departs > missed)
  nearest = candidates.min_by(run => (run.departs - departs).abs()) else return departs
  if (nearest.departs - departs).abs() <= retiming_allowance { nearest.departs } else { departs }
}

// Today's timetable may have a departure that the ride names, though its own timetable doesn't.
// What the ride says of it then outranks the `delay` that comparing the two timetables gave.
pub fn named_delay(departs: Minute, delay: Int?, ride: Ride, reached: Minute) -> Int? {
  if departs == ride.run.departs { return ride.delay() }
  if fate_of(departs, ride.answers) is some(fate) {
    return delay_given(fate, departs, reached, ride.delay())
  }

  if departs != ride.missed_before() { return delay }
  delay_given(assumed(departs, reached), departs, reached, try delay)
}

// Whether she has `picked` the vehicle that `was` logged, and its timetable lacks its minute or its
// arrival.
pub fn is_lacking(picked: Run, was: Ride, leg: Leg) -> Bool {
  picked.departs == was.run.departs
    and leg.runs_in(was.edition).first_where(run => run.departs == picked.departs) != was.run
}

// Such a ride, worked out again in a correction. It stays on its vehicle as that was logged, and
// doesn't miss that vehicle at its other minute.
pub fn ride_again(picked: Run, was: Ride, leg: Leg, left: Minute, expected: Int) -> Ride? {
  own = own_minute(leg.runs_in(was.edition), was)
  edition = try edition_again(picked, was, leg, own)
  missed = guesses.missed_connection(leg.runs_in(edition), was.run, expected)
  Ride { run: was.run, left, missed: if missed == own { none } else { missed }, edition }
}

// Like any ride, it moves to the newest timetable that has its minute, if its own doesn't. But it
// needn't be in any, and it stays out of one that would make it two departures.
fn edition_again(picked: Run, was: Ride, leg: Leg, own: Minute) -> Size? {
  if lists(leg.runs_in(was.edition), picked.departs) { return was.edition }
  newest = leg.newest_with(picked.departs) else {
    return if picked == was.run { was.edition } else { none }
  }

  if own != picked.departs and lists(leg.runs_in(newest), own) { was.edition } else { newest }
}

// The ride's timetable lacks nothing that bears on this one of today's runs. That's so of every
// run, unless the log is an older one.
pub spec fn is_ordinary(run: Run, ride: Ride, logged: [Run]) -> Bool {
  lists(logged, ride.run.departs) and (lists(logged, run.departs) or not is_named(run, ride))
}

spec fn is_named(run: Run, ride: Ride) -> Bool {
  (run.departs == ride.missed and run.departs < ride.run.departs)
    or fate_of(run.departs, ride.answers) is not none
}

// The timetable has her vehicle, and each that she answered for.
pub spec fn lists_hers(logged: [Run], ride: Ride) -> Bool {
  lists(logged, ride.run.departs) and ride.answers.all(answer => lists(logged, answer.departs))
}

// What holds of the runs that aren't ordinary, beside what `on_the_day` claims of every run.
pub spec fn covers_the_rest(
  line: [Vehicle],
  runs: [Run],
  logged: [Run],
  ride: Ride,
  reached: Minute,
) -> Bool {
  every run in runs {
    if not lists(logged, ride.run.departs) {
      // Even if her own vehicle is lacking, a new departure leaves exactly as late as it did.
      if not is_named(run, ride)
          and logged.all(was => not is_same(run.departs, was.departs, runs, logged)) {
        every vehicle in line {
          if vehicle.run == run { vehicle.left - run.departs == ride.left - ride.run.departs }
        }
      }
    } else if not is_ordinary(run, ride, logged) and fate_of(run.departs, ride.answers) is none {
      // A miss that's lacking is canceled just if it fell due while she waited, or if the same
      // departure was canceled in that timetable.
      line.all(vehicle => vehicle.run != run)
        == (run.departs > reached or any was in logged {
          is_same(run.departs, was.departs, runs, logged)
            and match fate_of(was.departs, ride.answers) {
              some(fate) => fate == :canceled
              none => reached < was.departs < ride.run.departs
            }
        })
    }
  }
}

// This timetable also has the other minute that the ride's own timetable gave her vehicle.
pub spec fn is_twice(was: Ride, leg: Leg, edition: Size) -> Bool {
  if was.edition > leg.edition() or edition > leg.edition() { return false }
  moved = own_minute(leg.runs_in(was.edition), was)
  moved != was.run.departs and lists(leg.runs_in(edition), moved)
}
