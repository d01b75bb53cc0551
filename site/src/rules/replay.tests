import ./clock
import ./helpers { at, run }

fn vehicle(departs: Str, arrives: Str, delay: Size = 0) -> Vehicle {
  Vehicle { run: run(departs, arrives), left: at(departs) + delay, arrived: at(arrives) + delay }
}

// Five minutes to the bus, three across to the hourly train, and ten at the far end.
fn morning(bus_delay: Size) -> List<Stage> {
  [
    :paced(5),
    :timetabled([vehicle("7:15", "7:35", delay: bus_delay)]),
    :paced(3),
    :timetabled([vehicle("7:42", "8:12"), vehicle("8:42", "9:12")]),
    :paced(10),
  ]
}

test "one more minute on the bus costs an hour" {
  expect arrival(morning(4), at("7:10")) == at("8:22")
  expect arrival(morning(5), at("7:10")) == at("9:22")
}

test "arriving in the deadline's own minute is on time" {
  expect is_on_time(morning(0), at("7:10"), at("8:22"))
  expect not is_on_time(morning(0), at("7:10"), at("8:21"))
}

test "she's stranded once the last bus has gone" {
  expect travel(morning(0), at("7:11")).size == 1
  expect not is_on_time(morning(0), at("7:11"), at("23:59"))
}

test "she lets a local go by for an express that gets in first" {
  line = Stage.timetabled([vehicle("7:00", "7:50"), vehicle("7:10", "7:35")])
  expect travel([line], at("6:55")).map(hop => clock.show(hop.left)) == ["7:10"]
}
