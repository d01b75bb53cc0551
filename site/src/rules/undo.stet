// Deletes a piece of the commute, and puts it back. In between she may have restored a backup, or
// worked in another tab.
import ./commute { Commute, Refusal }
import ./days { Day, Filing, Step }
import ./legs { Leg, Route }
import ./misprints
import ./timetable { Run }

pub type Piece = day(Day) | leg(Leg) | route(Route)

pub fn delete(edit commute: Commute, piece: Piece) {
  match piece {
    :day(day) => commute.remove_day(day.date)
    :leg(leg) => commute.remove_leg(leg.id)
    :route(route) => commute.remove_route(route.id)
  }
}

// `before` is the commute that the piece was deleted from.
pub fn put_back(edit commute: Commute, piece: Piece, before: Commute) {
  claim if fails {
    identical(commute, old commute)
  } else {
    match piece {
      :day(day) => commute.log.any(back => is_back(back, day, commute, before))
      :leg(leg) => commute.legs.has(leg)
      :route(route) => commute.routes.has(route)
    }
  }

  // Undo loses nothing.
  claim every day in old commute.log { commute.log.has(day) }
  claim every leg in old commute.legs { commute.legs.has(leg) }
  claim every route in old commute.routes { commute.routes.has(route) }

  // A trip never comes back under another timetable, though its own may have been corrected.
  claim if succeeds and piece is :day(day) {
    day.steps.all(step => is_kept(step.filing(), commute, before))
      and day.untaken().all(untaken => is_kept(untaken, commute, before))
  }

  match piece {
    :day(day) => {
      if not day.filings().all(filing => is_kept(filing, commute, before)) {
        fail Refusal.timetable_gone
      }

      steps = day.steps.map(step => step_now(step, commute, before))
      commute.save_day(Day { ..day, steps })
    }
    :leg(leg) => {
      if commute.legs.any(other => other.id == leg.id) { fail Refusal.already_back }
      commute.save_leg(leg)
    }
    :route(route) => {
      if commute.routes.any(other => other.id == route.id) { fail Refusal.already_back }
      commute.save_route(route)
    }
  }
}

// The step as it would be by now, if it had stayed in the log.
fn step_now(step: Step, commute: Commute, before: Commute) -> Step {
  runs = timetable_of(step.filing(), commute)
  if runs == timetable_of(step.filing(), before) or is_spared(step, commute) { return step }
  step.due_by(runs else fail Refusal.timetable_gone)
}

// Whether this leg of a trip has the timetable that it had `before`, or her correction of that.
fn is_kept(filing: Filing, commute: Commute, before: Commute) -> Bool {
  was = timetable_of(filing, before)
  if timetable_of(filing, commute) == was { return true }
  (some(leg), some(edition), some(runs)) =
    (commute.leg(filing.leg), filing.edition, was) else return false
  misprints.was_corrected(leg, edition, runs)
}

// A ride that no correction reached keeps its arrival, which in an older log may not be its
// timetable's.
fn is_spared(step: Step, commute: Commute) -> Bool {
  (some(ride), some(leg)) = (step.ride, commute.leg(step.leg)) else return false
  misprints.was_spared(leg, ride.edition, ride.run.departs)
}

// It's just as it was, except that its delays are counted from any corrected arrivals.
spec fn is_back(back: Day, day: Day, commute: Commute, before: Commute) -> Bool {
  back.went_as(day) and every at, step in day.steps {
    if timetable_of(step.filing(), commute) == timetable_of(step.filing(), before)
        or is_spared(step, commute) {
      back.steps[at] == step
    } else {
      timetable_of(step.filing(), commute) is some(runs) and back.steps[at].is_due_by(runs, step)
    }
  }
}

// The timetable that this leg of a trip would go by, if it were in this commute's log.
fn timetable_of(filing: Filing, commute: Commute) -> List<Run>? {
  (edition, leg) = (try filing.edition, try commute.leg(filing.leg))
  if edition > leg.edition() { return none }
  some(copy leg.runs_in(edition))
}
