import ./helpers {
  at, bike, bike_day, bus_day, busless_day, by_bike, by_bus, gave_up_day, march, to_work,
}
import ./replay

type Delay = Int where 0 <= it <= 43

test "a day replayed from its own leaving time ends as it really did" (bus: Delay, train: Delay) {
  day = bus_day(1, bus_loses: bus, train_delay: train)
  stages = for_route(by_bus, [day], true)[0].stages
  expect replay.arrival(stages, day.left_home()) == day.arrived()
}

test "a late bus meets the late train of its own day, and not another's" {
  log = [bus_day(1, bus_loses: 11, train_delay: 5), bus_day(2, bus_loses: 11), bus_day(3)]
  arrivals = for_route(by_bus, log, true).map(trial => replay.arrival(trial.stages, at("7:05")))
  expect arrivals == [some(at("8:27")), some(at("9:22")), some(at("8:22"))]
}

test "a bus day is replayed by bike with its own train, and a ride in like weather" {
  log = [
    bike_day(1, minutes: 20),
    bike_day(8, minutes: 30),
    bike_day(9, minutes: 40, weather: :rain),
    bus_day(10, train_delay: 6),
  ]

  borrowed = for_route(by_bike, log, true)[3]
  expect not borrowed.is_own_trip and borrowed.stages[0] == :paced(20)
  expect replay.arrival(borrowed.stages, at("7:00")) == at("8:28")
  expect for_route(by_bike, log, false).size == 3
}

test "every ride is borrowed as often as the others" {
  rides: List<Day> = [bike_day(1, minutes: 40), bike_day(2, minutes: 20)]
  log = rides + List.filled_by(6, n => bus_day(n + 3))
  expect for_route(by_bike, log, true).count(trial => trial.stages[0] == :paced(40)) == 4
}

// She took the bus, and went no further than the station.
fn trainless_day(day: Int, weather: Weather = :dry) -> Day {
  Day { date: march(day), weather, steps: bus_day(day).steps[..2] }
}

test "a day that can't be replayed doesn't use up a ride's turn" {
  rides: List<Day> = [bike_day(1, minutes: 20), bike_day(2, minutes: 50)]
  others = List.filled_by(12, n => if n % 2 == 0 { bus_day(n + 3) } else { trainless_day(n + 3) })
  expect for_route(by_bike, rides + others, true).count(trial => trial.stages[0] == :paced(50)) == 4
}

type Way = cycled | bussed | trainless | gave_up

test "in any log, no ride stands in for two days more than another in its weather" (
  days: [(Way, Bool); 24],
) {
  // Each ride takes its own number of minutes, which tells them apart.
  log = List.filled_by(days.size, n => {
    weather: Weather = if days[n].1 { :rain } else { :dry }
    match days[n].0 {
      :cycled => bike_day(n + 1, minutes: 10 + n, weather: weather)
      :bussed => bus_day(n + 1, weather: weather)
      :trainless => trainless_day(n + 1, weather: weather)
      :gave_up => Day { ..busless_day(n + 1), weather }
    }
  })

  found = for_route(by_bike, log, true)
  for weather in [Weather.dry, :rain] {
    rides = found.filter(trial => trial.is_own_trip and trial.weather == weather)
    uses = rides.map(ride => found.count(trial => trial.stages[0] == ride.stages[0]))
    expect (uses.max() else 0) - (uses.min() else 0) <= 1
  }
}

test "a day is left out if nothing is known of a leg" {
  expect for_route(by_bus, [bus_day(1), bike_day(2)], true).size == 1
  expect for_route(by_bike, [bus_day(1, weather: :snow), bike_day(2)], true).size == 1
}

test "a route with no vehicles counts only its own trips" {
  cycled = Day { ..bike_day(2), steps: bike_day(2).steps[..1] }
  expect for_route([bike], [bus_day(1), cycled, bike_day(3)], true).map(trial => trial.date)
    == [cycled.date]
  expect for_route([bike, to_work], [bus_day(1), bike_day(2)], true).is_empty()
}

test "a trip that has all of a route's legs, but others too or in another order, isn't its own" {
  route: List<Leg> = each(by_bike[1..], by_bike.reversed())
  expect for_route(route, [bike_day(1)], true).map(trial => trial.is_own_trip) == [false]
  expect for_route(route, [bike_day(1)], false).is_empty()
}

test "a day when she gave up is its route's own, and goes to plan after that stop" {
  trial = for_route(by_bus, [busless_day(1)], false)[0]
  expect trial.is_own_trip and trial.assumed == [helpers.train.id, to_work.id]
  expect replay.arrival(trial.stages, at("6:40")) == at("8:22")
  expect replay.arrival(trial.stages, at("6:41")) is none
}

test "another route borrows a day when she gave up, with that line and the legs after" {
  log = [bike_day(1), gave_up_day(2, "7:44"), busless_day(3)]
  found = for_route(by_bike, log, true)
  expect found.map(trial => replay.arrival(trial.stages, at("7:18")))
    == [some(at("9:22")), none, some(at("9:22"))]
}

test "a leg that she didn't finish lends nothing, and takes no turn at borrowing" {
  train_only = Day { ..bike_day(4), steps: bike_day(4).steps[..2] }
  expect for_route(by_bike, [gave_up_day(1, "7:44"), train_only], true).map(trial => trial.date)
    == [march(1)]

  var slow = bike_day(2)
  slow.steps[2].ended += 5
  found = for_route(by_bike, [bike_day(1), slow, gave_up_day(3, "7:44"), train_only], true)
  expect found.map(trial => trial.stages[2]) == [:paced(10), :paced(15), :paced(10), :paced(10)]
}
