// Lays each logged day along a route, ready to be replayed.
import time { Date }
import ./days { Day, GaveUp, Step, Weather }
import ./legs { Leg }
import ./moves
import ./older_logs
import ./replay { Hop, Stage }
import ./timetable { Run }
import ./vehicles { Vehicle }

// One logged day on one route, with a stage for each leg. If she took another route that day, then
// `is_own_trip` is false, and any walking, cycling or driving that she skipped is borrowed.
pub data Trial {
  key date: Date,
  weather: Weather,
  stages: List<Stage>,
  is_own_trip: Bool,
  // The ids of any legs that came after the stop where she gave up, whose times nobody logged.
  assumed: List<Int> = [],
}

// Returns a trial for each day that has enough to say about these legs.
pub fn for_route(route: [Leg], log: [Day], may_borrow: Bool) -> List<Trial> {
  proved require log.all(day => was_logged_on(day, route))

  claim are_all_days(result, route, log, may_borrow)
  claim every found in result { lies_along(found, route) }
  claim if log.all_distinct(day => day.date) { result.all_distinct(found => found.date) }

  // A trip that she made on this route is never left out, and no other passes for one.
  claim every day in log {
    if day.is_on(route) {
      result.any(found => found.date == day.date and found.is_own_trip)
    }
  }

  claim result.count(found => found.is_own_trip) == log.count(day => day.is_on(route))

  log.filter_map(day => trial(route, day, log, may_borrow))
}

// A day on another route will do if it shares all of this one's vehicles. A route with no vehicles
// would be borrowed whole, so only its own trips count.
fn trial(route: [Leg], day: Day, log: [Day], may_borrow: Bool) -> Trial? {
  proved require was_logged_on(day, route) and log.all(other => was_logged_on(other, route))

  claim (result is not none) == can_replay(day, route, log, may_borrow)
  claim if result is some(found) { replays(found, day, route, log) }

  is_own_trip = day.is_on(route)
  if not is_own_trip and not (may_borrow and shares_vehicles(route, day)) { return none }

  var stages = List<Stage>()
  for at, leg in route {
    invariant every done in 0..at { is_of_day(stages[done], route[done], day, log) }

    if day.gave_up is some(stop) and day.left_untaken(leg.id) {
      stages.push(untaken_stage(leg, stop))
    } else {
      step = day.step_on(leg.id) else try borrowed_step(leg, route, day, log)
      stages.push(stage(leg, step))
    }
  }

  assumed: List<Int> = if day.gave_up is some(stop) { stop.legs[1..].map(it => it.leg) } else { [] }
  Trial { date: day.date, weather: day.weather, stages, is_own_trip, assumed }
}

fn shares_vehicles(route: [Leg], day: Day) -> Bool {
  route.any(leg => leg.mode.has_timetable)
    and route.all(leg => not leg.mode.has_timetable or day.has_leg(leg.id))
}

// How this leg went on another day with the same weather. Those days lend in turn, so that one
// lucky ride can't stand in for a whole season.
fn borrowed_step(leg: Leg, route: [Leg], day: Day, log: [Day]) -> Step? {
  claim (result is not none) == can_borrow(leg, day, log)
  claim if result is some(step) {
    log.any(other => other.weather == day.weather and other.step_on(leg.id) == step)
  }

  lenders =
    log.filter_map(other => if other.weather == day.weather { other.step_on(leg.id) } else { none })
  if lenders.is_empty() { return none }

  // Only a day that's replayed on this route uses up a turn.
  turn = log.count(
    other => other.weather == day.weather
      and other.date < day.date
      and not other.has_leg(leg.id)
      and shares_vehicles(route, other)
  )
  lenders[turn % lenders.size]
}

fn stage(leg: Leg, step: Step) -> Stage {
  proved require goes_with(step, leg)
  claim is_as_logged(result, leg, step)

  ride = step.ride else return :paced(step.ended - step.began)
  :timetabled(
    vehicles.on_the_day(leg.runs, leg.runs_in(ride.edition), ride, step.began, step.ended)
  )
}

// Past the stop where she gave up, a leg goes by today's timetable or its usual minutes.
fn untaken_stage(leg: Leg, stop: GaveUp) -> Stage {
  proved require agrees_with(stop, leg)
  claim is_as_given_up(result, leg, stop)

  if stop.legs[0].leg == leg.id and stop.legs[0].edition is some(edition) {
    return :timetabled(vehicles.where_she_gave_up(leg.runs, leg.runs_in(edition), stop))
  }

  if not leg.mode.has_timetable { return :paced(leg.minutes) }
  :timetabled(leg.runs.map(run => Vehicle { run, left: run.departs, arrived: run.arrives }))
}

// Commute's claims ensure this of its own legs and days.
pub spec fn was_logged_on(day: Day, route: [Leg]) -> Bool {
  every leg in route {
    day.steps.all(step => step.leg != leg.id or goes_with(step, leg))
      and if day.gave_up is some(stop) { agrees_with(stop, leg) }
  }
}

spec fn agrees_with(stop: GaveUp, leg: Leg) -> Bool {
  if stop.legs[0].leg == leg.id and stop.legs[0].edition is some(edition) {
    leg.mode.has_timetable and edition <= leg.past_editions.size
  }
}

spec fn goes_with(step: Step, leg: Leg) -> Bool {
  ride = step.ride else return not leg.mode.has_timetable
  leg.mode.has_timetable and ride.edition <= leg.past_editions.size
}

// There's one trial for each day that can be replayed, in the same order.
pub spec fn are_all_days(found: [Trial], route: [Leg], log: [Day], may_borrow: Bool) -> Bool {
  found.map(it => it.date)
      == log.filter(day => can_replay(day, route, log, may_borrow)).map(day => day.date)
    and every each in found { log.any(day => replays(each, day, route, log)) }
}

// There's a stage for each leg, with vehicles just where the leg has a timetable.
pub spec fn lies_along(found: Trial, route: [Leg]) -> Bool {
  found.stages.size == route.size and every at, leg in route {
    (found.stages[at] is :timetabled(_)) == leg.mode.has_timetable
  }
}

// Her own trips always count. Another day does only if she allows it, the route has a vehicle, she
// set out to ride all of them that day, and whatever else she skipped can be borrowed.
pub spec fn can_replay(day: Day, route: [Leg], log: [Day], may_borrow: Bool) -> Bool {
  if day.is_on(route) { return true }
  may_borrow and route.any(leg => leg.mode.has_timetable) and every leg in route {
    day.has_leg(leg.id) or (not leg.mode.has_timetable and can_borrow(leg, day, log))
  }
}

spec fn can_borrow(leg: Leg, day: Day, log: [Day]) -> Bool {
  log.any(other => other.weather == day.weather and other.step_on(leg.id) is not none)
}

// A day's delays stay together. Whatever she logged that day is used as it was. No vehicle comes
// from another day, and anything that does is from one with the same weather.
pub spec fn replays(found: Trial, day: Day, route: [Leg], log: [Day]) -> Bool {
  found.date == day.date
    and found.weather == day.weather
    and found.is_own_trip == day.is_on(route)
    and found.assumed == day.untaken()[min(1, day.untaken().size)..].map(untaken => untaken.leg)
    and found.stages.size == route.size
    and every at, leg in route { is_of_day(found.stages[at], leg, day, log) }
}

spec fn is_of_day(found: Stage, leg: Leg, day: Day, log: [Day]) -> Bool {
  if day.gave_up is some(stop) and day.left_untaken(leg.id) {
    return is_as_given_up(found, leg, stop)
  }

  if day.step_on(leg.id) is some(step) { return is_as_logged(found, leg, step) }
  not leg.mode.has_timetable and any other in log {
    other.weather == day.weather
      and other.step_on(leg.id) is some(step)
      and is_as_logged(found, leg, step)
  }
}

// A line's vehicles follow from this step's ride, today's timetable and the one that the ride was
// logged under. So all that `on_the_day` claims is true of them.
spec fn is_as_logged(found: Stage, leg: Leg, step: Step) -> Bool {
  match found {
    :paced(minutes) => not leg.mode.has_timetable and step.began + minutes == step.ended
    :timetabled(line) => {
      ride = step.ride else return false
      logged = logged_under(ride.edition, leg)
      leg.mode.has_timetable
        and line == vehicles.on_the_day(leg.runs, logged, ride, step.began, step.ended)
    }
  }
}

// The line that she gave up on goes by `where_she_gave_up`, and each later leg goes to plan.
spec fn is_as_given_up(found: Stage, leg: Leg, stop: GaveUp) -> Bool {
  is_the_line = stop.legs[0].leg == leg.id
  match found {
    :paced(minutes) => not leg.mode.has_timetable and not is_the_line and minutes == leg.minutes
    :timetabled(line) => leg.mode.has_timetable
      and if is_the_line {
        line == vehicles.where_she_gave_up(leg.runs, logged_under(stop.legs[0].edition, leg), stop)
      } else {
        line.size == leg.runs.size and every at, vehicle in line {
          run = leg.runs[at]
          vehicle.run == run and vehicle.left == run.departs and vehicle.arrived == run.arrives
        }
      }
  }
}

spec fn logged_under(edition: Size?, leg: Leg) -> [Run] {
  if edition is some(at) and at < leg.past_editions.size { leg.past_editions[at] } else { leg.runs }
}

// The replay never tells her that a trip that she really made couldn't have been made. From when
// she left, it gets her in no later than she got in, as long as her vehicles are still in the
// timetable. If she gave up, that goes for the legs before.
pub proof fn no_worse_than_it_was(found: Trial, day: Day, route: [Leg], log: [Day], count: Size) {
  require replays(found, day, route, log) and day.is_on(route) and 1 <= count <= day.steps.size
  require every at, leg in route[..day.steps.size] {
    day.step_on(leg.id) == day.steps[at]
      and not day.left_untaken(leg.id)
      and if day.steps[at].ride is some(ride) { leg.runs.has(ride.run) }
  }

  claim replay.soonest(found.stages[..count], day.left_home()) is some(arrived)
    and arrived <= day.steps[count - 1].ended

  if count > 1 { no_worse_than_it_was(found, day, route, log, count - 1) }
}

// No replay boards a vehicle that she said was canceled, on any route or from any leaving time.
pub proof fn never_boards_canceled(
  found: Trial,
  day: Day,
  route: [Leg],
  log: [Day],
  hops: [Hop],
  leave: Int,
) {
  require replays(found, day, route, log) and replay.is_journey(hops, found.stages, leave)
  claim every at, hop in hops {
    if hop.run is some(run) { not was_canceled(run, route[at], day) }
  }

  prove every at, leg in route { has_none_canceled(found.stages[at], leg, day) } by {
    leaves_out_canceled(found.stages[at], leg, day, log)
  }
}

proof fn leaves_out_canceled(found: Stage, leg: Leg, day: Day, log: [Day]) {
  require is_of_day(found, leg, day, log)
  claim has_none_canceled(found, leg, day)
}

spec fn has_none_canceled(found: Stage, leg: Leg, day: Day) -> Bool {
  :timetabled(line) = found else return true
  line.all(vehicle => not was_canceled(vehicle.run, leg, day))
}

// She said so of this departure, or of the one that it was before it moved, or of its whole line.
spec fn was_canceled(run: Run, leg: Leg, day: Day) -> Bool {
  if day.gave_up is some(stop) and day.left_untaken(leg.id) {
    logged = logged_under(stop.legs[0].edition, leg)
    is_the_one = stop.missed is some(was)
      and timetable.lists(logged, was)
      and moves.is_about(was, run, leg.runs, logged)
    return stop.legs[0].leg == leg.id
      and (stop.was_nothing_running or (is_the_one and stop.answer == :canceled))
  }

  ride = day.step_on(leg.id)?.ride else return false
  logged = logged_under(ride.edition, leg)
  any answer in ride.answers {
    answer.fate == :canceled
      and (answer.departs == run.departs
        or (older_logs.lists_hers(logged, ride)
          and moves.is_about(answer.departs, run, leg.runs, logged)))
  }
}

// Nobody who reaches the stop where she gave up when she did, or later, gets past it, except on a
// departure that has since moved later.
pub proof fn nobody_gets_past(
  found: Trial,
  day: Day,
  route: [Leg],
  log: [Day],
  hops: [Hop],
  leave: Int,
) {
  require replays(found, day, route, log) and replay.is_journey(hops, found.stages, leave)
  claim if day.gave_up is some(stop) {
    every at, hop in hops {
      leg = route[at]
      if leg.id == stop.legs[0].leg and hop.began >= stop.reached {
        hop.run is some(run)
          and moves.has_moved_later(run, leg.runs, logged_under(stop.legs[0].edition, leg))
      }
    }
  }
}
