// Compares the routes.
import ./advice { Advice }
import ./commute { Commute }
import ./days { Day, Weather }
import ./legs { Leg, Route }
import ./risk { Journey }
import ./spread
import ./trials { Trial }

// What the log has to say about one route.
pub type Outlook {
  pub readonly key id: Int,
  pub readonly name: Text,
  pub readonly legs: List<Leg>,
  pub readonly trials: List<Trial>,
  // How many of the days in the chosen weather have no trial.
  pub readonly left_out: Size,
  pub readonly advice: Advice,
}
  claim every found in @trials { trials.lies_along(found, @legs) }

// With no `weather`, every logged day is replayed.
pub fn of_routes(commute: Commute, weather: Weather?) -> List<Outlook> {
  claim result.size == commute.routes.size
  claim every outlook in result {
    if outlook.advice is :leave_by(_, _) {
      outlook.trials.count(trial => trial.is_own_trip) >= commute.goal.reliability.trips_needed
    }
  }

  // Each card is about its own route, on just the days that have the chosen weather.
  claim if days_with(weather, commute) returns days {
    every at, outlook in result { is_right(outlook, commute.routes[at], commute, days) }
  }

  // No day in another weather is counted, and none is counted twice.
  claim every outlook in result {
    outlook.trials.all(found => weather is none or found.weather == weather)
      and outlook.trials.all_distinct(found => found.date)
  }

  // The days that a leaving time counts, and those that it leaves out, are all that she logged.
  claim every outlook in result {
    if outlook.advice is :leave_by(_, counts) {
      counts.all.days() + outlook.left_out
        == commute.log.count(day => weather is none or day.weather == weather)
    }
  }

  log = days_with(weather, commute)
  commute.routes.map(route => of_route(route, commute, log))
}

fn days_with(weather: Weather?, commute: Commute) -> List<Day> {
  claim is_permutation(result, commute.log.filter(day => weather is none or day.weather == weather))
  claim result.all_distinct(day => day.date)
  claim every at in 1..result.size { result[at - 1].date <= result[at].date }

  commute.log.filter(day => weather is none or day.weather == weather).sorted_by(day => day.date)
}

fn of_route(route: Route, commute: Commute, log: [Day]) -> Outlook {
  proved require commute.routes.has(route) and log.all(day => commute.log.has(day))
  claim is_right(result, route, commute, log)
  claim if log.all_distinct(day => day.date) { result.trials.all_distinct(found => found.date) }

  (legs, goal) = (commute.legs_of(route.legs), commute.goal)
  found = trials.for_route(legs, log, goal.may_borrow)
  given = advice.advise(found, goal.deadline, goal.reliability)
  left_out = log.size - found.size
  Outlook { id: route.id, name: route.name, legs, trials: found, left_out, advice: given }
}

// The outlook has the route's legs, and each of these days that can be replayed on them. Its own
// trips are those on that very route. Its advice follows from those, her deadline and her
// reliability.
spec fn is_right(outlook: Outlook, route: Route, commute: Commute, log: [Day]) -> Bool {
  goal = commute.goal
  outlook.id == route.id
    and outlook.name == route.name
    and outlook.legs.map(leg => leg.id) == route.legs
    and outlook.legs.all(leg => commute.legs.has(leg))
    and trials.are_all_days(outlook.trials, outlook.legs, log, goal.may_borrow)
    and outlook.trials.size + outlook.left_out == log.size
    and outlook.trials.count(found => found.is_own_trip)
      == log.count(day => day.way() == route.legs)
    and advice.is_right(outlook.advice, outlook.trials, goal.deadline, goal.reliability)
}

// The route that lets her leave latest. Of two that tie, it's the more reliable.
pub fn best(outlooks: [Outlook]) -> Outlook? {
  claim (result is none) == outlooks.all(outlook => outlook.advice is not :leave_by(_, _))
  claim if result is some(chosen) {
    outlooks.has(chosen) and chosen.advice is :leave_by(latest, _) and every other in outlooks {
      if other.advice is :leave_by(leave, _) { leave <= latest }
    }
  }

  // No route with the same leaving time was on time on a larger share of its days.
  claim if result?.advice is :leave_by(latest, chosen) {
    every other in outlooks {
      if other.advice is :leave_by(leave, counts) and leave == latest {
        counts.all.on_time * chosen.all.days() <= chosen.all.on_time * counts.all.days()
      }
    }
  }

  var top = try outlooks.find_where(outlook => outlook.advice is :leave_by(_, _))
  for at, outlook in outlooks {
    if outlook.beats(outlooks[top]) { top = at }
  }

  outlooks[top]
}

// The shares are compared exactly, since 9 days in 10 and 10 in 11 are both shown as 90%.
fn Outlook.beats(self, other: Outlook) -> Bool {
  (:leave_by(leave, counts), :leave_by(other_leave, others)) =
    (@advice, other.advice) else return false
  if leave != other_leave { return leave > other_leave }
  counts.all.on_time * others.all.days() > others.all.on_time * counts.all.days()
}

pub fn Outlook.journeys(self, leave: Int, deadline: Int) -> List<Journey> {
  risk.journeys(@legs, @trials, leave, deadline)
}

// The kinds of weather that the log has seen and this route hasn't, on which its figure is silent.
pub fn Outlook.untried_weather(self, log: [Day]) -> List<Weather> {
  Weather.all.filter(
    weather => log.any(day => day.weather == weather)
      and not @trials.any(trial => trial.weather == weather)
  )
}

// Where to start exploring this route. With nothing to recommend, that's when she usually leaves.
pub fn Outlook.starting_time(self, log: [Day]) -> Int {
  if @advice is :leave_by(leave, _) { return leave }
  own_trips = log.filter(day => day.is_on(@legs))
  usual_leaving(own_trips) else usual_leaving(log) else 0
}

fn usual_leaving(log: [Day]) -> Int? { spread.of(log.map(day => Int(day.left_home())))?.usual }
