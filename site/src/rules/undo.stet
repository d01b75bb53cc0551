// Deletes a piece of the commute, and puts it back. In between she may have restored a backup, or
// worked in another tab.
import ./commute { Commute, Refusal }
import ./days { Day, Filing, Step }
import ./legs { Leg, Route }
import ./timetable { Run }

pub type Piece = day(Day) | leg(Leg) | route(Route)

pub fn delete(edit commute: Commute, piece: Piece) {
  match piece {
    :day(day) => commute.remove_day(day.date)
    :leg(leg) => commute.remove_leg(leg.id)
    :route(route) => commute.remove_route(route.id)
  }
}

// `before` is the commute that the piece was deleted from.
pub fn put_back(edit commute: Commute, piece: Piece, before: Commute) {
  claim if fails {
    identical(commute, old commute)
  } else {
    match piece {
      :day(day) => commute.log.any(back => is_back(back, day, commute, before))
      :leg(leg) => commute.legs.has(leg)
      :route(route) => commute.routes.has(route)
    }
  }

  // Undo loses nothing.
  claim every day in old commute.log { commute.log.has(day) }
  claim every leg in old commute.legs { commute.legs.has(leg) }
  claim every route in old commute.routes { commute.routes.has(route) }

  // A trip never comes back under another timetable, though its own may have been corrected.
  claim if succeeds and piece is :day(day) {
    day.steps.all(step => is_kept(step.filing(), commute, before))
      and day.untaken().all(untaken => is_kept(untaken, commute, before))
  }

  match piece {
    :day(day) => {
      if not day.untaken().all(untaken => is_kept(untaken, commute, before)) {
        fail Refusal.timetable_gone
      }

      steps = day.steps.map(step => step_now(step, commute, before))
      commute.save_day(Day { ..day, steps })
    }
    :leg(leg) => {
      if commute.legs.any(other => other.id == leg.id) { fail Refusal.already_back }
      commute.save_leg(leg)
    }
    :route(route) => {
      if commute.routes.any(other => other.id == route.id) { fail Refusal.already_back }
      commute.save_route(route)
    }
  }
}

// The step as it would be by now, if it had stayed in the log.
fn step_now(step: Step, commute: Commute, before: Commute) -> Step {
  runs = timetable_of(step.filing(), commute)
  if runs == timetable_of(step.filing(), before) { return step }
  if not is_corrected(step.filing(), commute, before) { fail Refusal.timetable_gone }
  if is_spared(step, commute) { return step }
  step.due_by(runs else fail Refusal.timetable_gone)
}

fn is_kept(filing: Filing, commute: Commute, before: Commute) -> Bool {
  timetable_of(filing, commute) == timetable_of(filing, before)
    or is_corrected(filing, commute, before)
}

// Whether she has corrected the timetable that this leg of a trip went by `before`.
fn is_corrected(filing: Filing, commute: Commute, before: Commute) -> Bool {
  (some(edition), some(leg), some(runs)) =
    (filing.edition, commute.leg(filing.leg), timetable_of(filing, before)) else return false
  leg.misprints.any(misprint => misprint.edition == edition and misprint.runs == runs)
}

// Whether its timetable has been corrected, but never at this ride's departure. That matters in an
// older log, whose ride may not have its timetable's arrival.
fn is_spared(step: Step, commute: Commute) -> Bool {
  (some(ride), some(leg)) = (step.ride, commute.leg(step.leg)) else return false
  misprints = leg.misprints.filter(misprint => misprint.edition == ride.edition)
  not misprints.is_empty() and misprints.all(misprint => misprint.spared.has(ride.run.departs))
}

// It's just as it was, except that its delays are counted from any corrected arrivals.
spec fn is_back(back: Day, day: Day, commute: Commute, before: Commute) -> Bool {
  back.went_as(day) and every at, step in day.steps {
    if timetable_of(step.filing(), commute) == timetable_of(step.filing(), before)
        or is_spared(step, commute) {
      back.steps[at] == step
    } else {
      timetable_of(step.filing(), commute) is some(runs) and back.steps[at].is_due_by(runs, step)
    }
  }
}

// The timetable that this leg of a trip would go by, if it were in this commute's log.
fn timetable_of(filing: Filing, commute: Commute) -> List<Run>? {
  (edition, leg) = (try filing.edition, try commute.leg(filing.leg))
  if edition > leg.edition() { return none }
  some(copy leg.runs_in(edition))
}
