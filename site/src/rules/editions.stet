// Chooses which of its timetables each leg of a trip is logged under.
import ./clock { Minute }
import ./days { Day, Filing, GaveUp, Ride, Step }
import ./guesses
import ./legs { Leg }
import ./older_logs
import ./timetable { Run, lists }

// A leg of the trip that's being typed, with the timetable that it goes by. That's today's, unless
// the leg is logged already. If she rode it then, that ride is `logged`.
pub data TripLeg { leg: Leg, edition: Size, logged: Ride? }
  where (logged?.edition else edition) == edition

// If the trip is a correction, `original` is the day as it was logged.
pub fn along(route: [Leg], original: Day? = none) -> List<TripLeg> {
  claim result == route.map(leg => in_trip(leg, original))

  route.map(leg => TripLeg {
    leg,
    edition: original?.edition_of(leg.id) else leg.edition(),
    logged: original?.step_on(leg.id)?.ride,
  })
}

pub fn TripLeg.runs(self) -> [Run] { @leg.runs_in(@edition) }

// How the leg is logged if she doesn't finish it.
pub fn TripLeg.filing(self) -> Filing {
  Filing { leg: @leg.id, edition: if @leg.mode.has_timetable { @edition } else { none } }
}

// Her ride on the departure that she `picked`, or none if no timetable has it. She'd `expected` to
// be at the stop by that minute.
pub fn TripLeg.ride_on(self, picked: Run, left: Minute, expected: Int) -> Ride? {
  claim if result is some(ride) {
    (ride.run.departs, ride.left) == (picked.departs, left)
      and is_its_ride(ride, self)
      and not misses_itself(ride, self)
  } else {
    is_in_none(picked, @leg)
  }

  if @logged is some(was) and older_logs.is_lacking(picked, was, @leg) {
    return older_logs.ride_again(picked, was, @leg, left, expected)
  }

  // By picking a departure that only another timetable has, she says that one was in force that
  // day. It may be an old one, if she picked it in an unfinished trip.
  is_listed = lists(@runs(), picked.departs)
  edition = if is_listed { @edition } else { try @leg.newest_with(picked.departs) }

  // She picks just a departure, which another timetable may have given another arrival.
  runs = @leg.runs_in(edition)
  run = picked.due_by(runs)
  Ride { run, left, missed: guesses.missed_connection(runs, run, expected), edition }
}

// A new trip goes by today's timetable, and a correction by the one that the leg was logged under.
pub spec fn in_trip(leg: Leg, original: Day?) -> TripLeg {
  day = original else return TripLeg { leg, edition: leg.edition(), logged: none }
  edition = day.edition_of(leg.id) else leg.edition()
  TripLeg { leg, edition, logged: day.step_on(leg.id)?.ride }
}

// The step is on this leg, and has a ride just if the leg has a timetable.
pub spec fn is_filed(step: Step, line: TripLeg) -> Bool {
  step.leg == line.leg.id and match step.ride {
    some(ride) => line.leg.mode.has_timetable and is_its_ride(ride, line)
    none => not line.leg.mode.has_timetable
  }
}

// It has just these legs, each under the timetable that it goes by. The departure that she was on
// course for is in the first one's.
pub spec fn is_given_up(stop: GaveUp, rest: [TripLeg]) -> Bool {
  stop.legs.size == rest.size
    and (if stop.missed is some(missed) { lists(rest[0].leg.runs_in(stop.edition()), missed) })
    and every at, line in rest {
      stop.legs[at].leg == line.leg.id
        and stop.legs[at].edition
          == if line.leg.mode.has_timetable { some(line.edition) } else { none }
    }
}

pub spec fn is_its_ride(ride: Ride, line: TripLeg) -> Bool {
  is_its_edition(ride.edition, ride.run, line) and goes_by_its_edition(ride, line)
}

// A ride keeps its leg's timetable if that has its departure, and is otherwise logged under the
// newest that has it. Only a ride that's logged already can be in none of them, or stay out of one
// that has it twice.
spec fn is_its_edition(edition: Int, run: Run, line: TripLeg) -> Bool {
  leg = line.leg
  if is_in(run, leg, line.edition) { return edition == line.edition }
  if is_in_none(run, leg) { return run == line.logged?.run and edition == line.edition }

  any newest in 0..=leg.edition() {
    is_in(run, leg, newest)
      and (every newer in newest + 1..=leg.edition() { not is_in(run, leg, newer) })
      and if line.logged is some(was)
          and was.run.departs == run.departs
          and older_logs.is_twice(was, leg, newest) {
            edition == line.edition
          } else {
            edition == newest
          }
  }
}

spec fn is_in_none(run: Run, leg: Leg) -> Bool {
  every edition in 0..=leg.edition() { not is_in(run, leg, edition) }
}

spec fn is_in(run: Run, leg: Leg, edition: Int) -> Bool {
  0 <= edition <= leg.edition() and lists(leg.runs_in(edition), run.departs)
}

// Her vehicle and any that she missed are that timetable's, arrival and all, since delays are
// counted from it. Only a vehicle that's logged already can be excused.
spec fn goes_by_its_edition(ride: Ride, line: TripLeg) -> Bool {
  if ride.edition > line.leg.edition() { return false }
  runs = line.leg.runs_in(ride.edition)
  (runs.has(ride.run) or ride.run == line.logged?.run)
    and if ride.missed is some(missed) { lists(runs, missed) }
}

// Her miss is her own departure, or the one that replays took for the vehicle that she's still on.
pub spec fn misses_itself(ride: Ride, line: TripLeg) -> Bool {
  ride.missed == ride.run.departs
    or (line.logged is some(was)
      and was.run.departs == ride.run.departs
      and was.edition <= line.leg.edition()
      and ride.missed == older_logs.own_minute(line.leg.runs_in(was.edition), was))
}
