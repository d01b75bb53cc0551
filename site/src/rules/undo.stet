// Deletes a piece of the commute, and puts it back. In between she may have restored a backup, or
// worked in another tab.
import ./commute { Commute, Refusal }
import ./days { Day, Step }
import ./legs { Leg, Route }
import ./timetable { Run }

pub type Piece = day(Day) | leg(Leg) | route(Route)

pub fn delete(edit commute: Commute, piece: Piece) {
  match piece {
    :day(day) => commute.remove_day(day.date)
    :leg(leg) => commute.remove_leg(leg.id)
    :route(route) => commute.remove_route(route.id)
  }
}

// `before` is the commute that the piece was deleted from.
pub fn put_back(edit commute: Commute, piece: Piece, before: Commute) {
  claim if fails {
    identical(commute, old commute)
  } else {
    match piece {
      :day(day) => commute.log.has(day)
      :leg(leg) => commute.legs.has(leg)
      :route(route) => commute.routes.has(route)
    }
  }

  // Undo loses nothing.
  claim every day in old commute.log { commute.log.has(day) }
  claim every leg in old commute.legs { commute.legs.has(leg) }
  claim every route in old commute.routes { commute.routes.has(route) }

  // A trip never comes back under another timetable.
  claim if succeeds and piece is :day(day) {
    every step in day.steps { timetable_of(step, commute) == timetable_of(step, before) }
  }

  match piece {
    :day(day) => {
      if day.steps.any(step => timetable_of(step, commute) != timetable_of(step, before)) {
        fail Refusal.timetable_gone
      }

      commute.save_day(day)
    }
    :leg(leg) => {
      if commute.legs.any(other => other.id == leg.id) { fail Refusal.already_back }
      commute.save_leg(leg)
    }
    :route(route) => {
      if commute.routes.any(other => other.id == route.id) { fail Refusal.already_back }
      commute.save_route(route)
    }
  }
}

// The timetable that this step's ride would go by, if it were in this commute's log.
fn timetable_of(step: Step, commute: Commute) -> List<Run>? {
  (ride, leg) = (try step.ride, try commute.leg(step.leg))
  if ride.edition > leg.edition() { return none }
  some(copy leg.runs_in(ride.edition))
}
