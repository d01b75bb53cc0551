// Compares the routes.
import ./advice { Advice }
import ./commute { Commute }
import ./days { Day, Weather }
import ./legs { Leg }
import ./spread
import ./trials { Trial }

// What the log has to say about one route.
pub data Outlook { key id: Int, name: Text, legs: List<Leg>, trials: List<Trial>, advice: Advice }

// With no `weather`, every logged day is replayed.
pub fn of_routes(commute: Commute, weather: Weather?) -> List<Outlook> {
  claim result.size == commute.routes.size
  claim every outlook in result {
    if outlook.advice is :leave_by(_, _) {
      outlook.trials.count(trial => trial.is_own_trip) >= commute.goal.reliability.trips_needed
    }
  }

  goal = commute.goal
  log = commute.log
    .filter(day => weather is none or day.weather == weather)
    .sorted_by(day => day.date)
  commute.routes.map(route => {
    legs = commute.legs_of(route.legs)
    found = trials.for_route(legs, log, goal.may_borrow)
    given = advice.advise(found, goal.deadline, goal.reliability)
    Outlook { id: route.id, name: route.name, legs, trials: found, advice: given }
  })
}

// The route that lets her leave latest. Of two that tie, it's the more reliable.
pub fn best(outlooks: [Outlook]) -> Outlook? {
  claim (result is none) == outlooks.all(outlook => outlook.advice is not :leave_by(_, _))
  claim if result is some(chosen) {
    outlooks.has(chosen) and chosen.advice is :leave_by(latest, _) and every other in outlooks {
      if other.advice is :leave_by(leave, _) { leave <= latest }
    }
  }

  outlooks.filter(outlook => outlook.advice is :leave_by(_, _)).max_by(merit)
}

fn merit(outlook: Outlook) -> (Int, Int) {
  if outlook.advice is :leave_by(leave, counts) { (leave, counts.percent()) } else { (-1, 0) }
}

// The kinds of weather that the log has seen and this route hasn't, on which its figure is silent.
pub fn Outlook.untried_weather(self, log: [Day]) -> List<Weather> {
  Weather.all.filter(
    weather => log.any(day => day.weather == weather)
      and not @trials.any(trial => trial.weather == weather)
  )
}

// Where to start exploring this route. With nothing to recommend, that's when she usually leaves.
pub fn Outlook.starting_time(self, log: [Day]) -> Int {
  if @advice is :leave_by(leave, _) { return leave }
  own_trips = log.filter(day => day.is_on(@legs))
  usual_leaving(own_trips) else usual_leaving(log) else 0
}

fn usual_leaving(log: [Day]) -> Int? { spread.of(log.map(day => Int(day.left_home())))?.usual }
