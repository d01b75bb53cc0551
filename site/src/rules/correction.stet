// Corrects a logged trip. Today's usual minutes and arrivals may not give the connections that she
// missed, so what had happened before her first change isn't worked out again.
import time { Date }
import ./blanks { Filled }
import ./clock
import ./commute { Commute }
import ./days { Day, GaveUp, Step }
import ./draft { Draft, Entry }
import ./editions { TripLeg }
import ./guesses
import ./questions { is_kept }
import ./timetable { Run }

// The draft that a correction of this date's trip starts from.
pub fn begin(date: Date, commute: Commute) -> Draft? { of_day(try commute.day_on(date), commute) }

fn of_day(day: Day, commute: Commute) -> Draft {
  proved require commute.log.has(day)
  claim result.entries.size == day.steps.size + day.untaken().size
  claim every at, entry in result.entries { not entry.gave_up or at == day.steps.size }

  var entries = day.steps.map(step => Entry {
    leg: step.leg,
    run: picked_run(step, commute),
    left: step.ride.map(ride => clock.show(ride.left)) else "",
    ended: clock.show(step.ended),
    answers: step.ride?.answers else [],
  })

  if day.gave_up is some(stop) {
    (leg, was_nothing_running) = (stop.legs[0].leg, stop.was_nothing_running)
    entries.push(Entry { leg, answers: stop.answers(), gave_up: true, was_nothing_running })
    entries.append(stop.legs[1..].map(untaken => Entry { leg: untaken.leg }))
  }

  left_home = clock.show(day.left_home())
  Draft { date: day.date, weather: day.weather, left_home, entries, replaces: day.date }
}

// Her vehicle, if the times alone wouldn't give it. One that they would is left to follow them.
fn picked_run(step: Step, commute: Commute) -> Run? {
  proved require commute.log.any(day => day.steps.has(step))

  (ride, leg) = (try step.ride, try commute.leg(step.leg))
  guess = guesses.likely_run(leg.runs_in(ride.edition), step.began, ride.left)
  if guess == ride.run { none } else { ride.run }
}

// Whether she has changed no leg, time or vehicle of the logged trip, or where it ends.
pub fn has_times_of(draft: Draft, day: Day, commute: Commute) -> Bool {
  proved require commute.log.has(day)
  claim if result { draft.entries.size == day.steps.size + day.untaken().size }

  logged = of_day(day, commute)
  draft.left_home == logged.left_home and draft.entries.map(times) == logged.entries.map(times)
}

fn times(entry: Entry) -> (Int, Run?, Text, Text, Bool) {
  (entry.leg, entry.run, entry.left, entry.ended, entry.gave_up)
}

// Each ride that had left before her first change is put back as it `was` logged. So is her miss at
// the stop where she gave up, if she had got there.
pub fn with_past(draft: Draft, filled: Filled, was: Day, route: [TripLeg]) -> Filled {
  proved require filled.steps.size <= route.size == draft.entries.size
  proved require filled.gave_up is none or filled.steps.size < route.size
  claim keeps_the_past(result.steps, result.gave_up, was, draft.entries)

  // No change of hers is undone.
  claim result.problem == filled.problem and result.steps.size == filled.steps.size
  claim result.gave_up?.legs == filled.gave_up?.legs
    and result.gave_up?.reached == filled.gave_up?.reached
  claim every at, step in result.steps {
    step == filled.steps[at]
      or (step.ended == filled.steps[at].ended
        and is_unchanged_until(at + 1, filled.steps, was)
        and is_unchanged_until(at + 1, result.steps, was))
  }

  unchanged = count_unchanged(filled.steps, was)
  steps = List.filled_by(filled.steps.size, at => if at < unchanged {
    past = Step { ..was.steps[at], ended: filled.steps[at].ended }
    draft.entries[at].applied_to_step(past, route[at].leg)
  } else {
    filled.steps[at]
  })

  var gave_up = filled.gave_up
  if filled.gave_up is some(stop)
      and was.gave_up is some(before)
      and unchanged == steps.size == was.steps.size
      and (stop.legs[0], stop.reached) == (before.legs[0], before.reached) {
    past = GaveUp { ..before, legs: stop.legs }
    gave_up = draft.entries[unchanged].applied_to_stop(past, route[unchanged].leg)
  }

  Filled { steps, problem: filled.problem, gave_up }
}

// How many of the first steps began as they were logged, on the same leg and vehicle.
fn count_unchanged(steps: [Step], day: Day) -> Size {
  claim result <= steps.size and is_unchanged_until(result, steps, day)
  claim result == steps.size or not is_unchanged_until(result + 1, steps, day)

  for at, step in steps {
    was = day.steps.get(at) else return at
    if (step.leg, step.began, step.ride?.run.departs, step.ride?.left)
        != (was.leg, was.began, was.ride?.run.departs, was.ride?.left) {
      return at
    }
  }

  steps.size
}

// Up to the first leg, time or vehicle that differs from the trip that `was` logged, only she can
// have changed what became of a departure.
pub spec fn keeps_the_past(steps: [Step], gave_up: GaveUp?, was: Day, entries: [Entry]) -> Bool {
  (every at, step in steps {
    if is_unchanged_until(at + 1, steps, was) { is_kept(step, was.steps[at], entries[at].answers) }
  })
    and if gave_up is some(stop) and was.gave_up is some(before) {
      if steps.size == was.steps.size
          and is_unchanged_until(steps.size, steps, was)
          and (stop.legs[0], stop.reached) == (before.legs[0], before.reached) {
        entry = entries[steps.size]
        stop.missed == before.missed
          and if entry.answers == before.answers() and not entry.was_nothing_running {
            stop.answer == before.answer
          }
      }
    }
}

// The first `count` legs are the logged ones, and each began and set off just as it did. Only when
// the last of them ended can differ.
pub spec fn is_unchanged_until(count: Int, steps: [Step], was: Day) -> Bool {
  count <= was.steps.size and every at in 0..count {
    (step, before) = (steps[at], was.steps[at])
    (step.leg, step.began) == (before.leg, before.began)
      and (step.ride?.run.departs, step.ride?.left) == (before.ride?.run.departs, before.ride?.left)
  }
}
