// Finds where each late day was lost.
import time { Date }
import ./blame { plan_for }
import ./days { Weather }
import ./legs { Leg }
import ./replay { Hop }
import ./trials { Trial, lies_along }

// `missed` has the position in the route of the leg whose vehicle went without her. A day that
// `ran_late` made its connections, and was late anyway.
pub type Outcome = on_time | missed(at: Size) | ran_late

pub data Journey {
  key date: Date,
  weather: Weather,
  is_own_trip: Bool,
  // The ids of any legs whose times nobody logged, since she had given up.
  assumed: List<Int>,
  hops: List<Hop>,
  arrived: Int?,
  outcome: Outcome,
}

pub data Risk { key cause: Outcome, days: Size }

pub fn journeys(route: [Leg], trials: [Trial], leave: Int, deadline: Int) -> List<Journey> {
  proved require every trial in trials { lies_along(trial, route) }

  claim result.size == trials.size
  claim every at, journey in result {
    journey.date == trials[at].date
      and journey.weather == trials[at].weather
      and journey.is_own_trip == trials[at].is_own_trip
      and journey.assumed == trials[at].assumed
      and replay.is_journey(journey.hops, trials[at].stages, leave)
      and journey.arrived == replay.soonest(trials[at].stages, leave)
      and (journey.outcome == :on_time)
        == (journey.arrived is some(arrived) and arrived <= deadline)
  }

  claim if plan_for(route, trials, deadline) returns plan {
    every journey in result {
      journey.outcome == :on_time or plan.blames(journey.outcome, journey.hops)
    }
  }

  // The blame never falls on a walk, or on a stop that she didn't reach. A day on which she was
  // stranded never just ran late.
  claim every journey in result {
    is_possible(journey.outcome, route) and match journey.outcome {
      :missed(at) => at <= journey.hops.size
      else => journey.arrived is not none
    }
  }

  plan = plan_for(route, trials, deadline)
  limits = plan.limits()
  trials.map(trial => {
    hops = replay.travel(trial.stages, leave)
    is_on_time = replay.is_on_time(trial.stages, leave, deadline)
    Journey {
      date: trial.date,
      weather: trial.weather,
      is_own_trip: trial.is_own_trip,
      assumed: copy trial.assumed,
      hops,
      arrived: replay.arrival(trial.stages, leave),
      outcome: if is_on_time { :on_time } else { plan.blame(hops, limits) },
    }
  })
}

// Counts the late days by their cause, with the commonest first. Each transfer is listed, even if
// it never failed.
pub fn ranked(route: [Leg], replayed: [Journey]) -> List<Risk> {
  claim every risk in result {
    risk.days == replayed.count(journey => journey.outcome == risk.cause)
  }

  claim every at in 1..result.size { result[at - 1].days >= result[at].days }
  claim result.any(risk => risk.cause == :ran_late)
  claim every at, leg in route {
    if leg.mode.has_timetable { result.any(risk => risk.cause == :missed(at)) }
  }

  // No late day is dropped, or counted under two causes.
  claim if replayed.all(journey => is_possible(journey.outcome, route)) {
    result.sum(risk => risk.days) == replayed.count(journey => journey.outcome != :on_time)
  }

  claim every risk in result { risk.cause != :on_time and is_possible(risk.cause, route) }

  var causes = List<Outcome>()
  for at, leg in route {
    invariant every line in 0..at {
      if route[line].mode.has_timetable { causes.has(:missed(line)) }
    }

    invariant every cause in causes {
      cause is :missed(line) and line < at and route[line].mode.has_timetable
    }

    if leg.mode.has_timetable { causes.push(:missed(at)) }
  }

  causes.push(:ran_late)
  risks =
    causes.map(cause => Risk { cause, days: replayed.count(journey => journey.outcome == cause) })
  proof causes_add_up(causes, replayed)
  prove if replayed.all(journey => is_possible(journey.outcome, route)) {
    every journey in replayed { causes.has(journey.outcome) == (journey.outcome != :on_time) }
  }

  risks.sorted_by(risk => -risk.days)
}

proof fn causes_add_up(causes: [Outcome], replayed: [Journey]) {
  require causes.all_distinct(cause => cause)
  claim causes.sum(cause => replayed.count(journey => journey.outcome == cause))
    == replayed.count(journey => causes.has(journey.outcome))

  if causes.last() is some(last) {
    rest = causes[..causes.size - 1]
    causes_add_up(rest, replayed)
  }
}

// The cause that lost the most days, or several if they tie. There's none if no day was late.
pub fn biggest(route: [Leg], replayed: [Journey]) -> List<Outcome> {
  spec are_possible = replayed.all(journey => is_possible(journey.outcome, route))
  claim if are_possible {
    every cause in result {
      days_lost(cause, replayed) > 0
        and replayed.all(other => days_lost(other.outcome, replayed) <= days_lost(cause, replayed))
    }
  }

  claim if are_possible and result.first() is some(first) {
    every journey in replayed {
      days_lost(journey.outcome, replayed) < days_lost(first, replayed)
        or result.has(journey.outcome)
    }
  }

  claim if are_possible {
    result.is_empty() == replayed.all(journey => journey.outcome == :on_time)
  }

  risks = ranked(route, replayed)
  prove every risk in risks {
    risk.days == days_lost(risk.cause, replayed) and risk.days <= risks[0].days
  }

  prove if are_possible {
    every journey in replayed {
      journey.outcome == :on_time or risks.any(risk => risk.cause == journey.outcome)
    }
  }

  prove if are_possible {
    every journey in replayed { days_lost(journey.outcome, replayed) <= risks[0].days }
  }

  prove risks[0].days == 0 or replayed.any(journey => journey.outcome == risks[0].cause)
  risks.filter(risk => risk.days > 0 and risk.days == risks[0].days).map(risk => risk.cause)
}

spec fn days_lost(cause: Outcome, replayed: [Journey]) -> Int {
  if cause == :on_time { 0 } else { replayed.count(journey => journey.outcome == cause) }
}

// Only a bus, train or ferry on the route can be missed.
spec fn is_possible(outcome: Outcome, route: [Leg]) -> Bool {
  if outcome is :missed(at) { at < route.size and route[at].mode.has_timetable }
}

// The journey in the middle, by when it arrived. It's none if she's stranded on most days.
pub fn typical(replayed: [Journey]) -> Journey? {
  in_order = replayed.sorted_by(journey => journey.arrived else Int.max_value())
  middle = try in_order.get(in_order.size / 2)
  if middle.arrived is none { none } else { middle }
}
