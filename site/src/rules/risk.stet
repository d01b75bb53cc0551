// Finds where each late day was lost.
import time { Date }
import ./days { Weather }
import ./legs { Leg }
import ./replay { Hop }
import ./spread
import ./trials { Trial }

// `missed` has the position in the route of the leg whose vehicle went without her. A day that
// `ran_late` made its connections, and was late anyway.
pub type Outcome = on_time | missed(at: Size) | ran_late

pub data Journey {
  key date: Date,
  weather: Weather,
  is_own_trip: Bool,
  hops: List<Hop>,
  arrived: Int?,
  outcome: Outcome,
}

pub data Risk { key cause: Outcome, days: Size }

pub fn journeys(route: [Leg], trials: [Trial], leave: Int, deadline: Int) -> List<Journey> {
  claim result.size == trials.size
  claim every at, journey in result {
    journey.arrived == replay.soonest(trials[at].stages, leave)
      and (journey.outcome == :on_time)
        == (journey.arrived is some(arrived) and arrived <= deadline)
  }

  limits = last_chances(route, trials, deadline)
  trials.map(trial => {
    hops = replay.travel(trial.stages, leave)
    is_on_time = replay.is_on_time(trial.stages, leave, deadline)
    Journey {
      date: trial.date,
      weather: trial.weather,
      is_own_trip: trial.is_own_trip,
      hops,
      arrived: replay.arrival(trial.stages, leave),
      outcome: if is_on_time { :on_time } else { blame(hops, limits) },
    }
  })
}

// For each vehicle on the route, the last departure that gets her there in time if everything keeps
// to its timetable and she goes at her usual pace. Other legs have none.
fn last_chances(route: [Leg], trials: [Trial], deadline: Int) -> List<Int?> {
  var limits = List<Int?>.filled(route.size, none), due = deadline
  for at, leg in reverse route {
    if leg.mode.has_timetable {
      due = leg.runs.filter(run => run.arrives <= due).map(run => run.departs).max() else break
      limits[at] = due
    } else {
      due -= usual_minutes(trials, at)
    }
  }

  limits
}

fn usual_minutes(trials: [Trial], at: Size) -> Int {
  taken = trials.filter_map(trial => if trial.stages[at] is :paced(minutes) {
    some(Int(minutes))
  } else {
    none
  })

  spread.of(taken)?.usual else 0
}

// One miss often leads to the next, so the blame goes to the first that she never made up for.
fn blame(hops: [Hop], limits: [Int?]) -> Outcome {
  claim result != :on_time

  var first_miss: Size? = none
  for at, hop in hops {
    (some(run), some(limit)) = (hop.run, limits[at]) else continue
    first_miss = if run.departs > limit { first_miss else at } else { none }
  }

  if first_miss is some(at) { return :missed(at) }
  if hops.size < limits.size { :missed(hops.size) } else { :ran_late }
}

// Counts the late days by their cause, with the commonest first. Each transfer is listed, even if
// it never failed.
pub fn ranked(route: [Leg], replayed: [Journey]) -> List<Risk> {
  claim every risk in result {
    risk.days == replayed.count(journey => journey.outcome == risk.cause)
  }

  claim every at in 1..result.size { result[at - 1].days >= result[at].days }
  claim result.any(risk => risk.cause == :ran_late)
  claim every at, leg in route {
    if leg.mode.has_timetable { result.any(risk => risk.cause == :missed(at)) }
  }

  var causes = List<Outcome>()
  for at, leg in route {
    if leg.mode.has_timetable { causes.push(:missed(at)) }
  }

  causes.push(:ran_late)
  risks =
    causes.map(cause => Risk { cause, days: replayed.count(journey => journey.outcome == cause) })
  risks.sorted_by(risk => -risk.days)
}

// The journey in the middle, by when it arrived. It's none if she's stranded on most days.
pub fn typical(replayed: [Journey]) -> Journey? {
  in_order = replayed.sorted_by(journey => journey.arrived else Int.max_value())
  middle = try in_order.get(in_order.size / 2)
  if middle.arrived is none { none } else { middle }
}
