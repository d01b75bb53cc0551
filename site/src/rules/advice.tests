import ./days { Day }
import ./helpers { at, bike_day, bus_day, by_bike, by_bus, own_counts }
import ./trials

// Ten trips, on which the bus misses the train this many times.
fn ten_trips(misses: Int) -> List<Trial> {
  log = List.filled_by(10, n => bus_day(n + 1, bus_loses: if n < misses { 12 } else { 0 }))
  trials.for_route(by_bus, log, true)
}

test "one miss in ten is still nine days in ten" {
  expect advise(ten_trips(1), at("8:30"), :careful) == :leave_by(at("7:10"), own_counts(9, 1))
}

test "two misses in ten call for the earlier bus" {
  expect advise(ten_trips(2), at("8:30"), :careful) == :leave_by(at("6:40"), own_counts(10, 0))
  expect advise(ten_trips(2), at("8:30"), :usual) is :leave_by(430, _)
}

test "too few trips get no recommendation, however well they went" {
  expect advise([], at("8:30"), :relaxed) == :too_few(0)
  expect advise(ten_trips(0)[..9], at("8:30"), :relaxed) == :too_few(9)
  expect advise(ten_trips(0), at("8:30"), :strict) == :too_few(10)
}

test "days that are borrowed from another route aren't trips on this one" {
  log: List<Day> = List.filled_by(20, n => if n < 2 { bike_day(n + 1) } else { bus_day(n + 1) })
  found = trials.for_route(by_bike, log, true)
  expect found.size == 20 and advise(found, at("8:30"), :relaxed) == :too_few(2)
}

test "a deadline before the first train can't be met" {
  expect advise(ten_trips(0), at(each("0:00", "8:21")), :relaxed)
    == :out_of_reach(own_counts(0, 10))
}

test "each reliability asks for what its label says, and for as many trips as README.md gives" {
  for wanted in Reliability.all {
    [on_time, days] = wanted.label.words().list().filter_map(word => word.to_int())
      else panic("a label has two numbers")
    expect wanted.percent * days == 100 * on_time
  }

  expect Reliability.all.map(it => it.trips_needed) == [10, 10, 10, 20, 50]
}

expect Tally { on_time: 199, late: 1 }.text() == "99% (199 on time, 1 late)"

test "a route with no trips of its own isn't said to be on time on 0% of them" {
  counts = Counts { ..own_counts(0, 0), all: Tally { on_time: 3, late: 0 } }
  expect counts.has_borrowed()
    and counts.own_text() == "Its own trips: none yet (0 on time, 0 late)"
}
