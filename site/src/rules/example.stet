// A made-up winter of commuting, which the page shows until someone starts a log of their own.
import random { Rng }
import time { Date }
import ./blanks
import ./clock
import ./commute { Commute }
import ./days { Day, Weather }
import ./draft { Draft, Entry }
import ./editions
import ./legs { Leg, Route }
import ./timetable

pub const winter: Commute = make_up()

const bus_times = "6:18\n6:48\n7:13\n7:48\n8:18"
const train_times = "5:42 every 60 until 9:42"

fn make_up() -> Commute {
  var commute = Commute(), rng = random.new(7)
  for leg in example_legs() { commute.save_leg(leg) }
  commute.save_route(Route { id: 1, name: "Bus and train", legs: [1, 2, 3, 4] })
  commute.save_route(Route { id: 2, name: "Bike and train", legs: [5, 3, 4] })
  commute.save_route(Route { id: 3, name: "Lift to the station", legs: [6, 3, 4] })

  first = Date.of(2025, 12, 1) else panic("that's a real date")
  for n in 0..91 {
    date = first.plus_days(n) else break
    if date.weekday() > 5 { continue }
    weather = [Weather.dry, :dry, :dry, :rain, :snow][rng.below(5)]
    (route, leave) = choose_route(weather, edit rng)
    route_legs = commute.legs_of(commute.routes[route].legs)
    commute.save_day(make_up_day(date, weather, route_legs, leave + rng.below(4), edit rng))
  }

  commute
}

fn example_legs() -> List<Leg> {
  (buses, trains) = (timetable.parse(bus_times, 22), timetable.parse(train_times, 31))
  [
    Leg { id: 1, mode: :walk, from: "Home", to: "Shrine stop", minutes: 6 },
    Leg { id: 2, mode: :bus, from: "Shrine stop", to: "Sawai Station", minutes: 22, runs: buses },
    Leg { id: 3, mode: :train, from: "Sawai Station", to: "Kitahama", minutes: 31, runs: trains },
    Leg { id: 4, mode: :walk, from: "Kitahama", to: "Work", minutes: 8 },
    Leg { id: 5, mode: :bike, from: "Home", to: "Sawai Station", minutes: 38 },
    Leg { id: 6, mode: :car, from: "Home", to: "Sawai Station", minutes: 17 },
  ]
}

// Gives the route's position, and about when she leaves for it.
fn choose_route(weather: Weather, edit rng: Rng) -> (Size, Int) {
  if weather == :dry and rng.chance(0.3) { return (1, 6 * 60 + 54) }
  if rng.chance(0.05) { (2, 7 * 60 + 14) } else { (0, 7 * 60 + 1) }
}

// The worse the morning, the slower everything is, and the roads most of all.
fn make_up_day(date: Date, weather: Weather, route: [Leg], leave: Int, edit rng: Rng) -> Day {
  trouble = rng.below(worst_trouble(weather) + 1)
  var typed = Draft { date, left_home: clock.show(leave) }, now = leave
  for leg in route {
    slowing = if leg.mode is :walk | :train { trouble / 3 } else { trouble }
    var entry = Entry { leg: leg.id }
    if leg.mode.has_timetable {
      delay = slowing / 2 + rng.below(2)
      run = leg.runs.first_where(it => it.departs + delay >= now) else panic("she's stranded")
      (entry.run, entry.left) = (run, clock.show(run.departs + delay))
      now = run.arrives + slowing + rng.below(3) + (if rng.chance(0.03) { 9 } else { 0 })
    } else {
      now += leg.minutes + slowing + rng.below(2 + leg.minutes / 5) - 1
    }

    entry.ended = clock.show(now)
    typed.entries.push(entry)
  }

  Day { date, weather, steps: blanks.fill_in(typed, editions.along(route)).steps }
}

table worst_trouble(weather: Weather) -> Int {
  :dry  => 2
  :rain => 6
  :snow => 10
}
