import ./advice
import ./days { Day, Ride, Step }
import ./helpers { at, bus_day, by_bus, run }
import ./trials

fn replayed(log: [Day], leave: Int, deadline: Int = at("8:30")) -> List<Journey> {
  journeys(by_bus, trials.for_route(by_bus, log, true), leave, deadline)
}

fn outcome(day: Day, leave: Str) -> Outcome { replayed([day], at(leave))[0].outcome }

test "a late bus is blamed on the change to the train" {
  expect outcome(bus_day(1, bus_loses: 8), "7:10") == :missed(2)
}

test "a missed bus is blamed, and not the train that she misses because of it" {
  expect outcome(bus_day(1), "7:11") == :missed(1)
}

test "a miss that she makes up for isn't blamed" {
  expect outcome(bus_day(1, train_delay: 30), "7:11") == :ran_late
}

test "a slow train is no transfer's fault" {
  expect outcome(bus_day(1, train_delay: 9), "7:10") == :ran_late
}

// An express overtakes a local that's too slow for her. She reached the station between the two,
// and the express never came.
fn express_canceled(leave: Str) -> Outcome {
  line = Leg { ..by_bus[2], runs: [run("7:30", "8:25"), run("7:42", "8:05"), run("8:42", "9:12")] }
  ride = Ride { run: line.runs[2], left: at("8:42") }
  step = Step { leg: line.id, began: at("7:35"), ended: at("9:12"), ride }
  found = trials.for_route([line], [Day { ..bus_day(1), steps: [step] }], true)
  journeys([line], found, at(leave), at("8:15"))[0].outcome
}

test "a lost express is blamed, whether she takes the local before it or the one after" {
  expect express_canceled(each("7:25", "7:35")) == :missed(0)
}

test "if nothing was due to get her there in time, only being stranded is a transfer's fault" {
  outcomes = ["7:10", "7:41"].map(
    leave => replayed([bus_day(1)], at(leave), deadline: at("7:21"))[0].outcome
  )
  expect outcomes == [:ran_late, :missed(1)]
}

test "being stranded is blamed on the vehicle that had gone" {
  expect outcome(bus_day(1), "7:41") == :missed(1)
  expect typical(replayed([bus_day(1)], at("7:41"))) is none
}

test "the worst transfer comes first" {
  log = [bus_day(1, train_delay: 9), bus_day(2, bus_loses: 8), bus_day(3, bus_loses: 9), bus_day(4)]
  expect ranked(by_bus, replayed(log, at("7:10"))) == [
    Risk { cause: :missed(2), days: 2 },
    Risk { cause: :ran_late, days: 1 },
    Risk { cause: :missed(1), days: 0 },
  ]
}

type Delay = Int where 0 <= it <= 43
type Morning = Int where 360 <= it <= 600

test "every late day has one cause" (
  delays: [(Delay, Delay); 6],
  leave: Morning,
  deadline: Morning,
) {
  log = delays.map(((bus, train)) => bus_day(1, bus_loses: bus, train_delay: train))
  late = advice.count(trials.for_route(by_bus, log, true), leave, deadline).all.late
  expect ranked(by_bus, replayed(log, leave, deadline: deadline)).sum(risk => risk.days) == late
}
