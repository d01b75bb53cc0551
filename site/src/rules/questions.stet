// The departures that the form asks about, and the answers that they keep as a trip is changed.
import ./clock { Minute }
import ./days { Answer, Fate, GaveUp, Ride, Step, fate_of }
import ./fates
import ./legs { Leg }
import ./moves
import ./older_logs
import ./timetable { Run, lists }

// One that was due after hers has no `assumed` fate, since it just ran behind hers.
pub data Question { departs: Minute, assumed: Fate?, answer: Fate? }

// Lists the departure that she was on course for, and any other that fell due while she waited.
pub fn under_ride(ride: Ride, reached: Minute, logged: [Run]) -> List<Question> {
  claim if lists(logged, ride.run.departs) {
    every departs: Minute {
      result.any(question => question.departs == departs)
        == is_listed(departs, ride, reached, logged)
    }
  }

  claim result.all(question => question.departs != ride.run.departs)

  (taken, missed) = (older_logs.own_minute(logged, ride), ride.missed_before())
  var due = logged
    .map(run => run.departs)
    .filter(
      departs => reached < departs < max(taken, ride.left)
        and departs != taken
        and departs != missed
    )

  if missed is some(departs) { due.push(departs) }
  due.sorted().map(departs => Question {
    departs,
    assumed: if departs < taken { fates.assumed(departs, reached) } else { none },
    answer: fate_of(departs, ride.answers),
  })
}

spec fn is_listed(departs: Minute, ride: Ride, reached: Minute, logged: [Run]) -> Bool {
  if departs == ride.missed and departs < ride.run.departs { return true }
  lists(logged, departs)
    and departs != ride.run.departs
    and reached < departs
    and (departs < ride.run.departs or departs < ride.left)
}

// Where she gave up, only the departure that she was on course for is listed.
pub fn at_stop(stop: GaveUp) -> List<Question> {
  departs = stop.missed else return []
  if stop.was_nothing_running { return [] }
  [Question { departs, assumed: fates.assumed(departs, stop.reached), answer: stop.answer }]
}

// Her answers, once she has given this one or taken it back.
pub fn answering(asked: [Question], departs: Minute, fate: Fate?) -> List<Answer> {
  asked.filter_map(question => {
    said = if question.departs == departs { fate } else { question.answer }
    some(Answer { departs: question.departs, fate: try said })
  })
}

// The ride, with those of the `given` answers whose departures it lists.
pub fn ride_with(ride: Ride, reached: Minute, leg: Leg, given: [Answer]) -> Ride {
  require ride.edition <= leg.edition()
  claim result == Ride { ..ride, answers: result.answers }
  claim if given == ride.answers { result == ride }

  // An answer is kept just while its departure is listed, and none is made up.
  claim if given != ride.answers
      and under_ride(ride, reached, leg.runs_in(ride.edition)) returns asked {
    result.answers.all(answer => asked.any(question => question.departs == answer.departs))
      and result.answers.all(answer => given.any(it => it.fate == answer.fate))
      and every question in asked {
        if fate_of(question.departs, given) is some(fate) {
          fate_of(question.departs, result.answers) == fate
        }
      }
  }

  if given == ride.answers { return ride }
  runs = leg.runs_in(ride.edition)
  answers = under_ride(ride, reached, runs).filter_map(question => {
    some(Answer {
      departs: question.departs,
      fate: try said_of(question.departs, given, runs, leg),
    })
  })

  Ride { ..ride, answers }
}

// The same for the stop where she gave up, at which she can't have let a departure go.
pub fn stop_with(stop: GaveUp, line: Leg, given: [Answer], was_nothing_running: Bool) -> GaveUp {
  claim (result.legs, result.reached, result.missed) == (stop.legs, stop.reached, stop.missed)
  claim result.was_nothing_running == was_nothing_running
  claim if given == stop.answers() and was_nothing_running == stop.was_nothing_running {
    result == stop
  }

  claim if result.answer is some(fate) { given.any(answer => answer.fate == fate) }
  claim if stop.missed is some(departs) and fate_of(departs, given) is some(fate) {
    result.answer == if was_nothing_running or fate == :let_go { none } else { some(fate) }
  }

  unanswered = GaveUp { ..stop, answer: none, was_nothing_running }
  departs = stop.missed else return unanswered
  answer = said_of(departs, given, line.runs_in(stop.edition()), line)
  if was_nothing_running or answer == :let_go {
    unanswered
  } else {
    GaveUp { ..unanswered, answer }
  }
}

// She may have answered before the trip came to go by these `runs`, for a departure that has moved.
fn said_of(departs: Minute, given: [Answer], runs: [Run], leg: Leg) -> Fate? {
  if fate_of(departs, given) is some(fate) { return fate }
  for answer in given {
    edition = leg.newest_with(answer.departs) else continue
    if moves.when_due(departs, runs, leg.runs_in(edition)) == answer.departs { return answer.fate }
  }

  none
}

// Only its answers can differ, and not even those if they're the ones `given`.
pub spec fn is_reanswered(step: Step, was: Step, given: [Answer]) -> Bool {
  step.ended == was.ended and is_kept(step, was, given)
}

// The same, but it may have ended at another time.
pub spec fn is_kept(step: Step, was: Step, given: [Answer]) -> Bool {
  if (step.leg, step.began) != (was.leg, was.began) { return false }
  (some(ride), some(before)) = (step.ride, was.ride) else return step.ride == was.ride
  (ride.run, ride.left, ride.missed, ride.edition)
      == (before.run, before.left, before.missed, before.edition)
    and if given == before.answers { ride.answers == given }
}
