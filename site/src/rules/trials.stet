// Lays each logged day along a route, ready to be replayed.
import time { Date }
import ./days { Day, Step, Weather }
import ./legs { Leg }
import ./replay { Stage }
import ./vehicles

// One logged day on one route, with a stage for each leg. If she took another route that day, then
// `is_own_trip` is false, and any walking, cycling or driving that she skipped is borrowed.
pub data Trial { key date: Date, weather: Weather, stages: List<Stage>, is_own_trip: Bool }

// Returns a trial for each day that has enough to say about these legs.
pub fn for_route(route: [Leg], log: [Day], may_borrow: Bool) -> List<Trial> {
  claim result.size <= log.size
  claim every found in result { log.any(day => day.date == found.date) }
  claim every day in log {
    if day.is_on(route) {
      result.any(found => found.date == day.date and found.is_own_trip)
    }
  }

  claim result.count(found => found.is_own_trip) == log.count(day => day.is_on(route))

  log.filter_map(day => trial(route, day, log, may_borrow))
}

// A day on another route will do if it shares all of this one's vehicles. A route with no vehicles
// would be borrowed whole, so only its own trips count.
fn trial(route: [Leg], day: Day, log: [Day], may_borrow: Bool) -> Trial? {
  claim if result is some(found) {
    found.date == day.date
      and found.weather == day.weather
      and found.stages.size == route.size
      and found.is_own_trip == day.is_on(route)
  }

  // A day's delays stay together. Whatever she logged that day is used as it was.
  claim if result is some(found) {
    every at, leg in route {
      if day.step_on(leg.id) is some(step) { found.stages[at] == stage(leg, step) }
    }
  }

  // A vehicle's delays never come from another day, and nothing does unless she allows it.
  claim if result is not none {
    every leg in route {
      day.step_on(leg.id) is not none or (may_borrow and not leg.mode.has_timetable)
    }
  }

  // A trip that she made on this route is never left out.
  claim if day.is_on(route) { result is not none }

  is_own_trip = day.is_on(route)
  if not is_own_trip and not (may_borrow and shares_vehicles(route, day)) { return none }

  var stages = List<Stage>()
  for leg in route {
    step = day.step_on(leg.id) else try borrowed_step(leg, day, log)
    stages.push(stage(leg, step))
  }

  Trial { date: day.date, weather: day.weather, stages, is_own_trip }
}

fn shares_vehicles(route: [Leg], day: Day) -> Bool {
  route.any(leg => leg.mode.has_timetable)
    and route.all(leg => not leg.mode.has_timetable or day.step_on(leg.id) is not none)
}

// How this leg went on another day with the same weather. Those days lend in turn, so that one
// lucky ride can't stand in for a whole season.
fn borrowed_step(leg: Leg, day: Day, log: [Day]) -> Step? {
  lenders =
    log.filter_map(other => if other.weather == day.weather { other.step_on(leg.id) } else { none })
  if lenders.is_empty() { return none }
  turn = log.count(
    other => other.weather == day.weather
      and other.date < day.date
      and other.step_on(leg.id) is none
  )
  lenders[turn % lenders.size]
}

fn stage(leg: Leg, step: Step) -> Stage {
  ride = step.ride else return :paced(step.ended - step.began)
  :timetabled(
    vehicles.on_the_day(leg.runs, leg.runs_in(ride.edition), ride, step.began, step.ended)
  )
}
