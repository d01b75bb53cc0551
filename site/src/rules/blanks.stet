// Reads the times that she has typed. She gives just those that she noticed, and the blanks follow
// from them, by the timetable and her usual pace.
import ./clock { Minute }
import ./days { GaveUp, Ride, Step }
import ./draft { Draft, Entry }
import ./editions { TripLeg, is_filed, is_given_up, is_its_ride, misses_itself }
import ./guesses

// One of the form's times. The number is the leg's position in the route.
pub type Field = left_home | left(Size) | ended(Size)

pub type Mistake =
  | blank
  | unreadable
  | before(Minute)
  | no_runs_yet
  | no_more_runs
  | not_listed(Minute)
  | past_midnight

pub data Problem { field: Field, mistake: Mistake }

// The trip as far as it makes sense, and what stopped it there.
pub data Filled { steps: List<Step>, problem: Problem?, gave_up: GaveUp? = none }

// The last of its times so far.
pub fn Filled.ends(self) -> Minute? { @gave_up?.reached else @steps.last()?.ended }

// `route` has the leg for each entry.
pub fn fill_in(draft: Draft, route: [TripLeg]) -> Filled {
  require route.size == draft.entries.size

  claim result.steps.size <= route.size

  // The trip ends at the first stop where she says that she gave up, and nowhere else.
  claim if result.problem is none {
    result.steps.size == (draft.gives_up_at(route) else route.size)
      and (result.gave_up is none) == (result.steps.size == route.size)
  }

  claim if result.gave_up is some(stop) { is_given_up(stop, route[result.steps.size..]) }
  claim every at, step in result.steps { is_filed(step, route[at]) }

  // Her own vehicle is never the one that she missed, even if an older log's timetable has moved
  // it.
  claim every at, step in result.steps {
    if step.ride is some(ride) { not misses_itself(ride, route[at]) }
  }

  // Only a vehicle that she picked can have left more than 2 minutes early.
  claim every at, step in result.steps {
    if step.ride is some(ride) and draft.entries[at].run is none {
      ride.run.departs <= ride.left + 2
    }
  }

  var steps = List<Step>()
  gave_up = read_legs(draft, route, edit steps) catch problem { return Filled { steps, problem } }
  Filled { steps, problem: none, gave_up }
}

// Adds a step for each leg that she finished, and returns the stop where she gave up.
fn read_legs(draft: Draft, route: [TripLeg], edit steps: List<Step>) -> GaveUp? {
  if draft.left_home.is_blank() { fail Problem { field: :left_home, mistake: :blank } }
  var now = read_time(draft.left_home, :left_home, 0, 0)

  // When she'd have got here if the last vehicle had kept time, and she'd kept her usual pace.
  var planned: Int = now
  stop = draft.gives_up_at(route)
  for at, line in route {
    (entry, leg) = (draft.entries[at], line.leg)
    if at == stop { return read_stop(entry, route[at..], now, planned) }

    ride: Ride? = if leg.mode.has_timetable {
      read_ride(entry, at, line, now, planned)
    } else {
      none
    }

    start = ride?.left else now
    minutes = ride.map(taken => taken.run.arrives - taken.run.departs) else leg.minutes
    ended = read_time(entry.ended, :ended(at), start, start + minutes)
    steps.push(entry.applied_to_step(Step { leg: leg.id, began: now, ended, ride }, leg))
    now = ended
    planned = ride?.run.arrives else (planned + minutes)
  }

  none
}

// `rest` is the line that she gave up on, and the legs after it.
fn read_stop(entry: Entry, rest: [TripLeg], reached: Minute, planned: Int) -> GaveUp {
  require rest.size > 0 and rest[0].leg.mode.has_timetable
  claim result.reached == reached and is_given_up(result, rest)

  legs = rest.map(untaken => untaken.filing())
  missed = guesses.on_course_for(rest[0].runs(), min(planned, reached))?.departs
  entry.applied_to_stop(GaveUp { legs, reached, missed }, rest[0].leg)
}

fn read_ride(entry: Entry, at: Size, line: TripLeg, reached: Minute, planned: Int) -> Ride {
  claim if succeeds {
    is_its_ride(result, line) and not misses_itself(result, line)
  }

  claim if succeeds and entry.run is none { result.run.departs <= result.left + 2 }

  seen = clock.parse(entry.left)
  picked = entry.run
    else guesses.likely_run(line.runs(), reached, seen)
    else fail Problem { field: :left(at), mistake: why_no_guess(reached, seen) }
  left = read_time(entry.left, :left(at), reached, max(reached, picked.departs))
  line.ride_on(picked, left, min(planned, reached))
    else fail Problem { field: :left(at), mistake: :not_listed(picked.departs) }
}

fn why_no_guess(reached: Minute, left: Minute?) -> Mistake {
  seen = left else return :no_more_runs
  if seen < reached { :before(reached) } else { :no_runs_yet }
}

fn read_time(typed: Str, field: Field, earliest: Minute, if_blank: Int) -> Minute {
  if typed.is_blank() {
    return Minute.of(if_blank) else fail Problem { field, mistake: :past_midnight }
  }

  minute = clock.parse(typed) else fail Problem { field, mistake: :unreadable }
  if minute < earliest { fail Problem { field, mistake: :before(earliest) } }
  minute
}
