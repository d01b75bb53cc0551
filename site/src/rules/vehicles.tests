import ./clock
import ./helpers { at, run }

const hourly: List<Run> = [run("6:42", "7:12"), run("7:42", "8:12"), run("8:42", "9:12")]

fn times(runs: [Run], taken: Run, reached: Str, left: Str, arrived: Str) -> List<Text> {
  found = on_the_day(runs, Ride { run: taken, left: at(left) }, at(reached), at(arrived))
  found.map(vehicle => "{clock.show(vehicle.left)}-{clock.show(vehicle.arrived)}")
}

test "the whole line shares the day's delays" {
  expect times(hourly, hourly[1], "7:38", "7:45", "8:20") == ["6:45-7:20", "7:45-8:20", "8:45-9:20"]
}

test "a late 8:42 doesn't bring back the 7:42 that she missed" {
  expect times(hourly, hourly[2], "7:44", "8:52", "9:22") == ["6:52-7:22", "7:43-8:22", "8:52-9:22"]
}

test "a train that she missed by seconds had left the minute before" {
  expect times(hourly, hourly[2], "7:42", "8:42", "9:12") == ["6:42-7:12", "7:41-8:12", "8:42-9:12"]
}

test "a train that never came while she waited doesn't run" {
  expect times(hourly, hourly[2], "7:30", "8:42", "9:12") == ["6:42-7:12", "8:42-9:12"]
}

test "a run that a new timetable moves a little keeps its delays" {
  expect times([run("7:40", "8:10")], hourly[1], "7:38", "7:45", "8:20") == ["7:43-8:18"]
}
