// A small commute that the tests can work out by hand. The bus meets an hourly train, with seven
// minutes to spare, and a bike can take the place of the bus.
import time { Date }
import ./advice { Counts, Tally }
import ./blanks { Filled }
import ./clock { Minute, Now }
import ./commute { Commute }
import ./correction
import ./days { Answer, Day, Fate, Filing, GaveUp, Ride, Step, Weather }
import ./draft { Draft }
import ./editions
import ./legs { Leg, Route }
import ./timetable { Run }

pub fn at(typed: Str) -> Minute { clock.parse(typed) else panic("that isn't a time") }

pub fn run(departs: Str, arrives: Str) -> Run { Run { departs: at(departs), arrives: at(arrives) } }

pub fn march(day: Int) -> Date { Date.of(2025, 3, day) else panic("that isn't in March") }

// The counts of a route that borrows no days.
pub fn own_counts(on_time: Size, late: Size) -> Counts {
  Counts { all: Tally { on_time, late }, own: Tally { on_time, late } }
}

pub const to_stop = Leg { id: 1, mode: :walk, from: "Home", to: "Stop", minutes: 5 }

pub const bus = Leg {
  id: 2,
  mode: :bus,
  from: "Stop",
  to: "Station",
  minutes: 20,
  runs: [run("6:45", "7:05"), run("7:15", "7:35"), run("7:45", "8:05")],
}

pub const train = Leg {
  id: 3,
  mode: :train,
  from: "Station",
  to: "City",
  minutes: 30,
  runs: [run("6:42", "7:12"), run("7:42", "8:12"), run("8:42", "9:12")],
}

pub const to_work = Leg { id: 4, mode: :walk, from: "City", to: "Work", minutes: 10 }
pub const bike = Leg { id: 5, mode: :bike, from: "Home", to: "Station", minutes: 25 }

pub const by_bus: List<Leg> = [to_stop, bus, train, to_work]
pub const by_bike: List<Leg> = [bike, train, to_work]

// With just three buses and three trains, a slow train can't be saved by an earlier one, and it's
// easy to be stranded.
pub fn commute_with(log: [Day], lines: [Leg] = [bus, train]) -> Commute {
  var commute = Commute()
  for leg in [to_stop] + lines + [to_work, bike] { commute.save_leg(leg) }
  commute.save_route(Route { id: 1, name: "By bus", legs: by_bus.map(leg => leg.id) })
  commute.save_route(Route { id: 2, name: "By bike", legs: by_bike.map(leg => leg.id) })
  for day in log { commute.save_day(day) }
  commute
}

pub const fuller_bus = Leg { ..bus, runs: timetable.parse("6:15 every 30 until 8:15", 20) }
pub const fuller_train = Leg { ..train, runs: timetable.parse("5:42 every 60 until 9:42", 30) }

// The same commute, with one more departure at each end of both timetables. Each day below can be
// logged in either.
pub fn fuller_commute_with(log: [Day]) -> Commute {
  commute_with(log, lines: [fuller_bus, fuller_train])
}

// She leaves at 7:05 for the 7:15 bus, which leaves on time and `bus_loses` minutes on its way.
pub fn bus_day(
  day: Int,
  bus_loses: Int = 0,
  train_delay: Int = 0,
  train_loses: Int = 0,
  weather: Weather = :dry,
) -> Day {
  (ride, reached) = (Ride { run: bus.runs[1], left: at("7:15") }, at("7:35") + bus_loses)
  to_station: List<Step> = [
    Step { leg: to_stop.id, began: at("7:05"), ended: at("7:10") },
    Step { leg: bus.id, began: at("7:10"), ended: reached, ride },
  ]

  Day { date: march(day), weather, steps: to_station + onward(reached, train_delay, train_loses) }
}

// She cycles to the station in this many minutes.
pub fn bike_day(
  day: Int,
  minutes: Int = 25,
  left_home: Str = "7:00",
  train_delay: Int = 0,
  train_loses: Int = 0,
  weather: Weather = :dry,
) -> Day {
  reached = at(left_home) + minutes
  ride: List<Step> = [Step { leg: bike.id, began: at(left_home), ended: reached }]
  Day { date: march(day), weather, steps: ride + onward(reached, train_delay, train_loses) }
}

// The train leaves `delay` minutes late, and `loses` more on its way.
fn onward(reached: Minute, delay: Int, loses: Int) -> List<Step> {
  is_caught = reached <= at("7:42") + delay
  taken = train.runs[if is_caught { 1 } else { 2 }]
  ride = Ride {
    run: taken,
    left: taken.departs + delay,
    missed: if is_caught { none } else { at("7:42") },
  }

  arrived = taken.arrives + delay + loses
  [
    Step { leg: train.id, began: reached, ended: arrived, ride },
    Step { leg: to_work.id, began: arrived, ended: arrived + 10 },
  ]
}

// She reaches the station at this time, and takes the 8:42. `fate` is her answer for the 7:42.
pub fn second_train_day(day: Int, reached: Str, fate: Fate? = none) -> Day {
  answers: List<Answer> = if fate is some(said) {
    [Answer { departs: at("7:42"), fate: said }]
  } else {
    []
  }

  ride = Ride { run: train.runs[2], left: at("8:42"), missed: at("7:42"), answers }
  to_the_end: List<Step> = [
    Step { leg: train.id, began: at(reached), ended: at("9:12"), ride },
    Step { leg: to_work.id, began: at("9:12"), ended: at("9:22") },
  ]

  to_station = bus_day(day, bus_loses: at(reached) - at("7:35")).steps[..2]
  Day { date: march(day), weather: :dry, steps: to_station + to_the_end }
}

// She reaches the station at this time, and gives up. `fate` is her answer for the 7:42.
pub fn gave_up_day(day: Int, reached: Str, fate: Fate? = none, no_trains: Bool = false) -> Day {
  gave_up = GaveUp {
    legs: [Filing { leg: train.id, edition: 0 }, Filing { leg: to_work.id, edition: none }],
    reached: at(reached),
    missed: at("7:42"),
    answer: fate,
    was_nothing_running: no_trains,
  }

  Day { date: march(day), weather: :dry, steps: second_train_day(day, reached).steps[..2], gave_up }
}

// She reaches the bus stop at 7:10, and no bus comes.
pub fn busless_day(day: Int) -> Day {
  legs = by_bus[1..].map(leg => Filing {
    leg: leg.id,
    edition: if leg.mode.has_timetable { 0 } else { none },
  })

  gave_up = GaveUp { legs, reached: at("7:10"), missed: at("7:15") }
  Day { date: march(day), weather: :dry, steps: bus_day(day).steps[..1], gave_up }
}

// What a new trip on this route is filled in as.
pub fn filled_in(draft: Draft, route: [Leg] = by_bus) -> Filled {
  blanks.fill_in(draft, editions.along(route))
}

// A new trip by bus on the 1st, with just this time typed.
pub fn bus_draft(left_home: Str) -> Draft {
  var draft = Draft { date: march(1), left_home }
  draft.follow(by_bus.map(leg => leg.id))
  draft
}

// The draft that a correction of this day starts from, in the small commute.
pub fn draft_of(day: Day) -> Draft { correcting(day.date, commute_with([day])) }

pub fn correcting(date: Date, commute: Commute) -> Draft {
  correction.begin(date, commute) else panic("that day is logged")
}

// By now, any trip on the 1st is over.
pub const next_day = Now { date: march(2), minute: 0 }
