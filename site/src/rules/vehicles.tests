import ./clock
import ./days { Answer, Day, Fate }
import ./helpers { at, gave_up_day, run }

const hourly: List<Run> = [run("6:42", "7:12"), run("7:42", "8:12"), run("8:42", "9:12")]

fn times(
  runs: [Run],
  taken: Run,
  reached: Str,
  left: Str,
  arrived: Str,
  logged: [Run] = hourly,
) -> List<Text> {
  found = on_the_day(runs, logged, Ride { run: taken, left: at(left) }, at(reached), at(arrived))
  found.map(vehicle => "{clock.show(vehicle.left)}-{clock.show(vehicle.arrived)}")
}

test "the whole line shares the day's delays" {
  expect times(hourly, hourly[1], "7:38", "7:45", "8:20") == ["6:45-7:20", "7:45-8:20", "8:45-9:20"]
}

test "a late 8:42 doesn't bring back the 7:42 that she missed" {
  expect times(hourly, hourly[2], "7:44", "8:52", "9:22") == ["6:52-7:22", "7:43-8:22", "8:52-9:22"]
}

test "a train that she missed by seconds had left the minute before" {
  expect times(hourly, hourly[2], "7:42", "8:42", "9:12") == ["6:42-7:12", "7:41-8:12", "8:42-9:12"]
}

test "a train that never came while she waited doesn't run" {
  expect times(hourly, hourly[2], "7:30", "8:42", "9:12") == ["6:42-7:12", "8:42-9:12"]
}

test "a run that a new timetable moves a little keeps its delays" {
  expect times([run("7:40", "8:10")], hourly[1], "7:38", "7:45", "8:20") == ["7:43-8:18"]
}

fn trains(departures: [Str]) -> List<Run> {
  departures.map(departs => Run { departs: at(departs), arrives: at(departs) + 30 })
}

test "a missed train that moves keeps its own delay, and a new one gets hers" {
  expect times(trains(["7:45", "7:53"]), hourly[2], "7:44", "8:52", "9:22")
    == ["7:46-8:25", "8:03-8:33"]
}

test "a cancellation follows a move of 10 minutes, but not of 11" {
  expect times(trains(["7:31", "7:32", "7:52", "7:53"]), hourly[2], "7:30", "8:42", "9:12")
    == ["7:31-8:01", "7:53-8:23"]
}

test "a train that's added beside a canceled one is new" {
  expect times(trains(["7:42", "7:43"]), hourly[2], "7:30", "8:42", "9:12") == ["7:43-8:13"]
}

test "a train between two that have gone is the nearer, or else the earlier" {
  logged = trains(each(["7:34", "7:42"], ["7:42", "7:34"]))
  expect times(trains(["7:38", "7:39"]), hourly[1], "7:30", "7:42", "8:12", logged: logged)
    == ["7:39-8:09"]
}

test "an old log whose train had already moved is read by the timetable that was saved with it" {
  saved = trains(["7:30", "7:40"])
  expect times(saved, hourly[1], "7:20", "7:45", "8:20", logged: saved) == ["7:43-8:18"]
}

test "the train that she took runs, even if an old log's timetable lacks it" {
  saved = trains(["7:35", "7:45"])
  expect times(trains(["7:42", "7:45"]), hourly[1], "7:30", "7:42", "8:12", logged: saved)
    == ["7:42-8:12", "7:45-8:15"]
}

// She reached the station at 7:44, missed the 7:42, and took a train that left 10 minutes late.
fn first_leaves_at(today: [Str], saved: [Str], taken: Str) -> Text {
  ride = Ride { run: trains([taken])[0], left: at(taken) + 10, missed: at("7:42") }
  clock.show(on_the_day(trains(today), trains(saved), ride, at("7:44"), at(taken) + 40)[0].left)
}

test "a train that she missed isn't taken for her own, if an old log's timetable lacks hers" {
  expect first_leaves_at(["7:42", "8:42"], ["7:42", "8:42"], "7:50") == "7:43"
  expect first_leaves_at(["7:40", "8:42"], ["7:42", "8:42"], "7:50") == "7:41"
}

test "a train that she missed is still gone, if an old log's timetable lacks it" {
  expect first_leaves_at(["7:42", "8:42"], [each("7:00", "7:35"), "8:42"], "8:42") == "7:43"
}

test "a new departure can be at either end of the day" {
  expect times([run("0:00", "0:30"), run("23:59", "23:59")], hourly[1], "7:38", "7:42", "8:12")
    == ["0:00-0:30", "23:59-23:59"]
}

// She answered for the 7:42, and took an 8:42 that ran `late`. This is when each train left.
fn leaving(fate: Fate, reached: Str, late: Int = 0, today: [Run] = hourly) -> List<Text> {
  answers: List<Answer> = [Answer { departs: at("7:42"), fate }]
  ride = Ride { run: hourly[2], left: at("8:42") + late, missed: at("7:42"), answers }
  on_the_day(today, hourly, ride, at(reached), at("9:12") + late).map(it => clock.show(it.left))
}

test "a train that she says she missed had left by the minute before, however late hers was" {
  expect leaving(:missed, "7:41") == ["6:42", "7:40", "8:42"]
  expect leaving(:missed, "7:44", late: 10) == ["6:52", "7:43", "8:52"]
  expect leaving(:missed, "7:50", late: 3) == ["6:45", "7:45", "8:45"]
}

test "a train that she says was canceled doesn't run, whenever it was due" {
  expect leaving(:canceled, each("7:35", "7:42", "7:44")) == ["6:42", "8:42"]
}

test "a train that she let go has her delay, but was there when she reached the stop" {
  expect leaving(:let_go, "7:35", late: 3) == ["6:45", "7:45", "8:45"]
  expect leaving(:let_go, "7:44") == ["6:42", "7:44", "8:42"]
}

// She let the 7:42 go, and took an 8:42 that left `late` and then `lost` more. This is how the
// first of today's trains ran.
fn let_go(reached: Str, late: Int = 0, lost: Int = 0, today: [Run] = hourly[1..]) -> Text {
  answers: List<Answer> = [Answer { departs: at("7:42"), fate: :let_go }]
  ride = Ride { run: hourly[2], left: at("8:42") + late, missed: at("7:42"), answers }
  first = on_the_day(today, hourly, ride, at(reached), at("9:12") + late + lost)[0]
  "{clock.show(first.left)}-{clock.show(first.arrived)}"
}

test "a train that she let go gets in later by as long as it waited for her" {
  expect let_go(each("7:35", "7:42")) == "7:42-8:12"
  expect let_go("8:05") == "8:05-8:35"
  expect let_go("8:20") == "8:20-8:50"
}

test "the wait of a train that she let go is counted from when her own train's delay has it leave" {
  expect let_go("7:44", late: 3, lost: 4) == "7:45-8:19"
  expect let_go("7:50", late: 3, lost: 4) == "7:50-8:24"
  expect let_go("7:41", late: -2) == "7:41-8:11"
}

test "a train that she let go keeps its wait when it moves" {
  expect let_go("7:50", today: trains(["7:45"])) == "7:53-8:23"
}

test "an answer follows a move of 10 minutes, but not of 11" {
  today = trains(["7:52", "7:53"])
  expect leaving(:missed, "7:41", today: today) == ["7:50", "7:53"]
  expect leaving(:canceled, "7:44", today: today) == ["7:53"]
  expect leaving(:let_go, "7:44", today: today) == ["7:54", "7:53"]
}

test "she can answer for a missed train that an old log's timetable lacks" {
  (fate, left) = each((Fate.missed, "7:40"), (Fate.let_go, "7:42"), (Fate.canceled, "8:42"))
  answers: List<Answer> = [Answer { departs: at("7:42"), fate }]
  ride = Ride { run: hourly[2], left: at("8:42"), missed: at("7:42"), answers }
  found = on_the_day(hourly[1..], trains(["7:45", "8:42"]), ride, at("7:41"), at("9:12"))
  expect found[0].left == at(left)
}

fn given_up(day: Day, today: [Run] = hourly) -> List<Text> {
  found = where_she_gave_up(today, hourly, day.gave_up else panic("she gave up"))
  found.map(vehicle => "{clock.show(vehicle.left)}-{clock.show(vehicle.arrived)}")
}

test "where she gave up, what was due had gone, and nothing later ran" {
  expect given_up(gave_up_day(1, "7:44")) == ["6:42-7:12", "7:42-8:12"]
  expect given_up(gave_up_day(1, "7:42")) == ["6:42-7:12", "7:41-8:12"]
  expect given_up(gave_up_day(1, "7:41")) == ["6:42-7:12"]
}

test "where she gave up, her answer overrides what's assumed" {
  expect given_up(gave_up_day(1, "7:41", fate: :missed)) == ["6:42-7:12", "7:40-8:12"]
  expect given_up(gave_up_day(1, "7:44", fate: :canceled)) == ["6:42-7:12"]
  expect given_up(gave_up_day(1, "7:44", no_trains: true), today: trains(["6:42", "7:00"])) == []
}

test "where she gave up, a train that moves keeps its fate, and a new one goes by when she got there" {
  today = trains(["7:20", "7:45", "8:00", "8:35"])
  expect given_up(gave_up_day(1, "7:44"), today: today) == ["7:20-7:50", "7:45-8:15"]
  expect given_up(gave_up_day(1, "7:44", fate: :canceled), today: today) == ["7:20-7:50"]
  expect given_up(gave_up_day(1, "7:41"), today: trains(["7:35"])) == []
  expect given_up(gave_up_day(1, "8:00"), today: trains(["8:00", "8:01"])) == ["7:59-8:30"]
}

// How a line was worked out before she could answer. Don't bring this up to date.
fn before_answers(
  runs: [Run],
  logged: [Run],
  ride: Ride,
  reached: Minute,
  arrived: Minute,
) -> List<Vehicle> {
  runs.filter_map(run => {
    var delay = ride.left - ride.run.departs
    if run.departs != ride.run.departs
        and moves.when_due(run.departs, runs, logged) is some(was)
        and was < older_logs.own_minute(logged, ride) {
      if was > reached { return none }
      delay = min(delay, reached - 1 - was)
    }

    if run.departs == ride.missed and run.departs < ride.run.departs {
      if run.departs > reached { return none }
      delay = min(delay, reached - 1 - run.departs)
    }

    left = run.departs + delay
    some(Vehicle { run, left, arrived: max(left, run.arrives + arrived - ride.run.arrives) })
  })
}

// Times fall within 20 minutes, so that they often coincide.
type Close = Int where 420 <= it <= 440

test "with no answers a line runs as it always did, even if an old log's timetable lacks her trains" (
  today: [Close; 5],
  saved: [Close; 4],
  taken: Close,
  missed: Close?,
  left: Close,
  reached: Close,
) {
  runs = today.map(departs => Run { departs, arrives: departs + 30 })
  logged = saved.map(departs => Run { departs, arrives: departs + 30 })
  ride = Ride {
    run: Run { departs: taken, arrives: taken + 30 },
    left,
    missed: missed.map(it => Minute(it)),
  }

  expect on_the_day(runs, logged, ride, min(reached, left), left + 33)
    == before_answers(runs, logged, ride, min(reached, left), left + 33)
}
