import ./advice
import ./days { Day }
import ./helpers { at, bus_day, by_bus }
import ./trials

fn replayed(log: [Day], leave: Int, deadline: Int = at("8:30")) -> List<Journey> {
  journeys(by_bus, trials.for_route(by_bus, log, true), leave, deadline)
}

fn outcome(day: Day, leave: Str) -> Outcome { replayed([day], at(leave))[0].outcome }

test "a late bus is blamed on the change to the train" {
  expect outcome(bus_day(1, bus_delay: 5), "7:10") == :missed(2)
}

test "a missed bus is blamed, and not the train that she misses because of it" {
  expect outcome(bus_day(1), "7:11") == :missed(1)
}

test "a miss that she makes up for isn't blamed" {
  expect outcome(bus_day(1, train_delay: 30), "7:11") == :ran_late
}

test "a slow train is no transfer's fault" {
  expect outcome(bus_day(1, train_delay: 9), "7:10") == :ran_late
}

test "being stranded is blamed on the vehicle that had gone" {
  expect outcome(bus_day(1), "7:41") == :missed(1)
  expect typical(replayed([bus_day(1)], at("7:41"))) is none
}

test "the worst transfer comes first" {
  log = [bus_day(1, train_delay: 9), bus_day(2, bus_delay: 5), bus_day(3, bus_delay: 6), bus_day(4)]
  expect ranked(by_bus, replayed(log, at("7:10"))) == [
    Risk { cause: :missed(2), days: 2 },
    Risk { cause: :ran_late, days: 1 },
    Risk { cause: :missed(1), days: 0 },
  ]
}

type Delay = Int where 0 <= it <= 40
type Morning = Int where 360 <= it <= 600

test "every late day has one cause" (
  delays: [(Delay, Delay); 6],
  leave: Morning,
  deadline: Morning,
) {
  log = delays.map(((bus, train)) => bus_day(1, bus_delay: bus, train_delay: train))
  late = advice.tally(trials.for_route(by_bus, log, true), leave, deadline).late
  expect ranked(by_bus, replayed(log, leave, deadline: deadline)).sum(risk => risk.days) == late
}
