import ./example
import ./helpers { at, bike_day, bus_day, commute_with }

fn both_routes(bike_minutes: Int) -> Commute {
  commute_with(List.filled_by(20, n => if n < 10 {
    bus_day(n + 1)
  } else {
    bike_day(n + 1, minutes: bike_minutes)
  }))
}

test "the best route is the one that leaves latest" {
  expect best(of_routes(both_routes(31), none))?.name == "By bike"
  expect best(of_routes(both_routes(33), none))?.name == "By bus"
}

test "a faster route with too few trips isn't recommended" {
  commute =
    commute_with(List.filled_by(19, n => if n < 10 { bus_day(n + 1) } else { bike_day(n + 1) }))
  expect best(of_routes(commute, none))?.name == "By bus"
}

test "of two that leave together, the more reliable wins" {
  var commute = both_routes(32)
  commute.save_day(bus_day(21, bus_delay: 9))
  outlooks = of_routes(commute, none)
  expect outlooks.all(outlook => outlook.advice is :leave_by(leave, _) and leave == at("7:10"))
  expect best(outlooks)?.name == "By bike"
}

test "choosing the weather leaves out the other days" {
  var commute = both_routes(25)
  commute.save_day(bus_day(21, weather: :snow))
  expect of_routes(commute, :snow).map(outlook => outlook.advice) == [:too_few(1), :too_few(0)]
  expect of_routes(commute, none).map(outlook => outlook.untried_weather(commute.log))
    == [[], [:snow]]
}

test "with no recommendation, exploring starts when she usually leaves" {
  log = [bus_day(1), bus_day(2), bike_day(3)]
  outlooks = of_routes(commute_with(log), none)
  expect outlooks.map(outlook => outlook.starting_time(log)) == [at("7:05"), at("7:00")]

  // On a route that she has never taken, it's when she leaves for the others.
  expect outlooks[1].starting_time(log[..2]) == at("7:05")
}

test "the example has a route to recommend, and one with too few trips" {
  outlooks = of_routes(example.winter, none)
  expect best(outlooks)?.name == "Bus and train"
  expect outlooks[2].advice is :too_few(_)
}
