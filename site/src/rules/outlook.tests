import ./advice { Reliability }
import ./days { Step }
import ./example
import ./helpers { at, bike, bike_day, bus_day, commute_with, fuller_commute_with, own_counts }

fn both_routes(bike_minutes: Int) -> Commute {
  commute_with(List.filled_by(20, n => if n < 10 {
    bus_day(n + 1)
  } else {
    bike_day(n + 1, minutes: bike_minutes)
  }))
}

test "the best route is the one that leaves latest" {
  expect best(of_routes(both_routes(31), none))?.name == "By bike"
  expect best(of_routes(both_routes(33), none))?.name == "By bus"
}

test "a faster route with too few trips isn't recommended" {
  commute =
    commute_with(List.filled_by(19, n => if n < 10 { bus_day(n + 1) } else { bike_day(n + 1) }))
  expect best(of_routes(commute, none))?.name == "By bus"
}

test "of two routes that leave together, the more reliable wins" {
  var commute = both_routes(32)
  commute.save_day(bus_day(21, bus_loses: 12))
  outlooks = of_routes(commute, none)
  expect outlooks.all(outlook => outlook.advice is :leave_by(leave, _) and leave == at("7:10"))
  expect best(outlooks)?.name == "By bike"
}

test "the more reliable wins a tie even if both round down to the same percentage" {
  by_bus = List.filled_by(10, n => bus_day(n + 1, bus_loses: if n == 0 { 12 } else { 0 }))
  by_bike = List.filled_by(11, n => bike_day(n + 11, minutes: if n == 0 { 40 } else { 32 }))
  var commute = commute_with(by_bus + by_bike)
  commute.goal.may_borrow = false
  outlooks = of_routes(commute, none)
  expect outlooks.map(outlook => outlook.advice) == [
    :leave_by(at("7:10"), own_counts(9, 1)),
    :leave_by(at("7:10"), own_counts(10, 1)),
  ]

  expect best(outlooks)?.name == "By bike" and best(outlooks.reversed())?.name == "By bike"
}

test "choosing the weather leaves out the other days" {
  var commute = both_routes(25)
  commute.save_day(bus_day(21, weather: :snow))
  expect of_routes(commute, :snow).map(outlook => outlook.advice) == [:too_few(1), :too_few(0)]
  expect of_routes(commute, none).map(outlook => outlook.untried_weather(commute.log))
    == [[], [:snow]]
}

test "with no recommendation, exploring starts when she usually leaves" {
  log = [bus_day(1), bus_day(2), bike_day(3)]
  outlooks = of_routes(commute_with(log), none)
  expect outlooks.map(outlook => outlook.starting_time(log)) == [at("7:05"), at("7:00")]

  // On a route that she has never taken, it's when she leaves for the others.
  expect outlooks[1].starting_time(log[..2]) == at("7:05")
}

test "a longer trip doesn't say when she usually leaves for a route that's part of it" {
  cycled = Day {
    ..bike_day(1),
    steps: [Step { leg: bike.id, began: at("7:20"), ended: at("7:45") }],
  }

  var commute = commute_with([cycled, bike_day(2), bike_day(3)])
  commute.save_route(Route { id: 3, name: "To the station", legs: [bike.id] })
  expect of_routes(commute, none)[2].starting_time(commute.log) == at("7:20")
}

test "the example has a route to recommend, and one with too few trips" {
  outlooks = of_routes(example.winter, none)
  expect best(outlooks)?.name == "Bus and train"
  expect outlooks[2].advice is :too_few(_)
}

type Delay = Int where 0 <= it <= 10
type BusDelay = Int where 3 <= it <= 13
data Morning { bus: BusDelay, train: Delay, is_snowy: Bool }

// The advice for the bus route, worked out by hand and with no replay. The 7:15 bus has 7 minutes
// to spare at the station, the 6:45 has plenty, and the train has 8 to spare at the end.
fn advice_by_hand(mornings: [Morning], wanted: Reliability) -> Advice {
  days = mornings.size
  if days < wanted.trips_needed { return :too_few(days) }

  by_later_bus = mornings.count(it => it.train <= 8 and it.bus <= 7 + it.train)
  by_earlier_bus = mornings.count(it => it.train <= 8)
  for (leave, on_time) in [(at("7:10"), by_later_bus), (at("6:40"), by_earlier_bus)] {
    if 100 * on_time >= wanted.percent * days {
      return :leave_by(leave, own_counts(on_time, days - on_time))
    }
  }

  :out_of_reach(own_counts(by_earlier_bus, days - by_earlier_bus))
}

test "the advice for any month is what she'd work out by hand" (
  month: [Morning; 22],
  wanted: Reliability,
) {
  var commute = commute_with(
    List.filled_by(
      month.size,
      n => bus_day(
        n + 1,
        bus_loses: month[n].bus,
        train_delay: month[n].train,
        weather: if month[n].is_snowy { :snow } else { :dry },
      ),
    )
  )

  commute.goal.reliability = wanted
  expect of_routes(commute, none)[0].advice == advice_by_hand(month, wanted)
  expect of_routes(commute, :snow)[0].advice
    == advice_by_hand(month.filter(it => it.is_snowy), wanted)
}

// On a day by bus, the bike's route has to borrow a ride.
data Outing { is_by_bus: Bool, ride: Delay, is_train_slow: Bool }

fn bike_leaves_by(commute: Commute) -> Int? {
  if of_routes(commute, none)[1].advice is :leave_by(leave, _) { leave } else { none }
}

test "borrowing days never gives a later time, or one where there was none" (
  month: [Outing; 31],
  is_due_early: Bool,
) {
  var commute = fuller_commute_with(List.filled_by(month.size, n => {
    train_loses = if month[n].is_train_slow and n % 4 == 0 { 10 } else { 0 }
    if month[n].is_by_bus and n >= 10 {
      bus_day(n + 1, train_loses: train_loses)
    } else {
      bike_day(n + 1, minutes: 25 + month[n].ride, train_loses: train_loses)
    }
  }))

  commute.goal.deadline = at(if is_due_early { "6:30" } else { "8:30" })
  for wanted in Reliability.all {
    (commute.goal.reliability, commute.goal.may_borrow) = (wanted, true)
    borrowing = bike_leaves_by(commute) else continue
    commute.goal.may_borrow = false
    expect bike_leaves_by(commute) is some(alone) and borrowing <= alone
  }
}
