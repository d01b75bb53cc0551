import ./fates
import ./helpers {
  at, bike_day, bus_day, bus_draft, busless_day, by_bike, by_bus, commute_with, filled_in,
  fuller_bus, fuller_commute_with, fuller_train, gave_up_day, march, run, second_train_day, train,
}
import ./vehicles

const next_day = Now { date: march(2), minute: 0 }

fn correction(day: Day) -> Draft {
  correcting(day.date, commute_with([day])) else panic("it's logged")
}

test "changing route keeps the times of the legs that they share" {
  var draft = correction(bike_day(1, train_delay: 3))
  draft.follow(by_bus.map(leg => leg.id))
  expect draft.entries.map(entry => entry.ended) == ["", "", "8:15", "8:25"]
}

type LegId = Int where 1 <= it <= 5

test "through any changes of route, each leg keeps what was last typed for it" (
  visits: [(List<LegId>, Minute); 5],
) {
  var draft = Draft { date: march(1) }, last_typed = Map<Int, Text>()
  for (route, minute) in visits {
    ids = Set.of(route.map(id => Int(id))).keys()
    draft.follow(ids)
    expect draft.legs() == ids and draft.is_begun() == (last_typed.size > 0)
    for edit entry in draft.entries {
      expect entry.ended == (last_typed.get(entry.leg) else "")
      entry.ended = clock.show(minute)
      last_typed[entry.leg] = entry.ended
    }
  }
}

test "a correction saves whichever time was changed, and nothing while one is wrong" {
  commute = commute_with([bus_day(1)])
  var draft = correction(bus_day(1))
  expect draft.day(commute, next_day) == bus_day(1)
  draft.left_home = "7:04"
  expect draft.day(commute, next_day)?.left_home() == at("7:04")
  draft.left_home = "7:11"
  expect draft.day(commute, next_day) is none

  draft = correction(bus_day(1))
  draft.entries[1].ended = "7:41"
  expect draft.day(commute, next_day) == bus_day(1, bus_loses: 6)
}

test "an answer changes nothing else, though the bus has since been corrected to miss the train" {
  var commute = fuller_commute_with([second_train_day(1, "7:44", fate: :canceled)])
  commute.correct_leg(Leg { ..fuller_bus, runs: timetable.parse("6:15 every 30 until 8:15", 29) })
  var draft = correcting(march(1), commute) else panic("it's logged")
  draft.drop_unlisted(commute)
  expect draft.day(commute, next_day) == commute.log[0]

  draft.entries[2].answers = [Answer { departs: at("7:42"), fate: :let_go }]
  expect draft.day(commute, next_day)?.step_on(train.id)
    == second_train_day(1, "7:44", fate: :let_go).steps[2]
}

test "an answer is dropped with its departure, but not while a time is half typed" {
  commute = fuller_commute_with([second_train_day(1, "7:35", fate: :let_go)])
  var draft = correcting(march(1), commute) else panic("it's logged")
  for (left, answers) in [("8:4", 1), ("8:43", 1), ("7:42", 0), ("8:42", 0)] {
    draft.entries[2].left = left
    draft.drop_unlisted(commute)
    expect draft.entries[2].answers.size == answers
  }
}

test "a trip ends at the first stop where she gave up, whatever is typed after it" {
  commute = fuller_commute_with([])
  var draft = bus_draft("7:05")
  draft.entries[1].ended = "7:44"
  (draft.entries[2].gave_up, draft.entries[2].left, draft.entries[3].ended) = (true, "?", "6:00")
  expect draft.day(commute, next_day) == gave_up_day(1, "7:44")
  draft.entries[1].gave_up = true
  expect draft.day(commute, next_day) == busless_day(1)
}

test "she can give up at the first stop, or after the last departure" {
  entry = Entry { leg: train.id, gave_up: true }
  draft = Draft { date: march(1), left_home: "23:00", entries: [entry] }
  day = draft.day(fuller_commute_with([]), next_day) else panic("it's sound")
  expect day.steps.is_empty() and day.left_home() == at("23:00") and day.gave_up?.missed is none
  expect correction(day).day(commute_with([day]), next_day) == day
}

test "where she gave up she can't have let a train go, and no answer stays if nothing was running" {
  (fate, no_trains, kept) = each<(days.Fate, Bool, days.Fate?)>(
    (:missed, false, :missed),
    (:let_go, false, none),
    (:missed, true, none),
  )

  commute = fuller_commute_with([second_train_day(1, "7:41", fate: fate)])
  var draft = correcting(march(1), commute) else panic("it's logged")
  (draft.entries[2].gave_up, draft.entries[2].was_nothing_running) = (true, no_trains)
  expect draft.day(commute, next_day) == gave_up_day(1, "7:41", fate: kept, no_trains: no_trains)
}

test "a trip that she gave up keeps its timetables when it's corrected, even past that stop" {
  var commute = fuller_commute_with([busless_day(1)])
  commute.save_leg(Leg { ..fuller_bus, runs: [run("7:17", "7:37")] })
  commute.save_leg(Leg { ..train, runs: [run("7:45", "8:15")] })
  var draft = correcting(march(1), commute) else panic("it's logged")
  draft.left_home = "7:04"
  expect draft.day(commute, next_day)?.gave_up == busless_day(1).gave_up
  (draft.left_home, draft.entries[1].gave_up) = ("7:05", false)
  expect draft.day(commute, next_day) == bus_day(1)
}

test "a correction keeps a vehicle that she had to pick" {
  logged = bus_day(1, train_delay: 60)
  var draft = correction(logged)
  draft.entries[2].left = "8:43"
  expect draft.day(commute_with([logged]), next_day)?.step_on(train.id)?.ride
    == days.Ride { run: train.runs[1], left: at("8:43") }
}

type Delay = Int where 0 <= it <= 43

test "a logged day comes back unchanged from its own draft" (minutes: Delay, delay: Delay) {
  by_road = bus_day(1, bus_loses: minutes, train_delay: delay)
  expect filled_in(correction(by_road)).steps == by_road.steps
  cycled = bike_day(1, minutes: 20 + minutes, train_delay: delay)
  expect filled_in(correction(cycled), route: by_bike).steps == cycled.steps
}

// The minutes after 7:05 at which each vehicle left and got in, if she noted them.
type Later = Int where 0 <= it <= 150
data Noted { bus_left: Later?, bus_in: Later?, train_left: Later?, train_in: Later? }

fn Draft.type_over(edit self, noted: Noted) {
  for edit entry in @entries { entry.ended = "" }
  (@entries[1].left, @entries[1].ended) = (typed(noted.bus_left), typed(noted.bus_in))
  (@entries[2].left, @entries[2].ended) = (typed(noted.train_left), typed(noted.train_in))
}

fn typed(later: Later?) -> Text { later.map(it => clock.show(at("7:05") + it)) else "" }

test "a correction logs what a new trip with the same times would" (
  bus_loses: Delay,
  train_delay: Delay,
  noted: Noted,
) {
  logged = bus_day(1, bus_loses: bus_loses, train_delay: train_delay)
  commute = commute_with([logged])
  var corrected = correction(logged), afresh = bus_draft("7:05")
  corrected.type_over(noted)
  afresh.type_over(noted)
  expect corrected.day(commute, next_day) == afresh.day(commute, next_day)
}

// Her walk to the stop and her bus take this long, and then she waits for the `later`th departure.
type Pace = Int where 1 <= it <= 30
type ZeroOrOne = Int where 0 <= it <= 1
data Morning { walk: Pace, bus: Pace, later: [ZeroOrOne; 2], fate: days.Fate?, gave_up: Bool }

fn Morning.log(self, edit commute: Commute) {
  var draft = bus_draft("6:35")
  reached = at("6:35") + @walk
  bus = fuller_bus.runs.filter(run => run.departs >= reached)[@later[0]]
  trains = fuller_train.runs.filter(run => run.departs >= bus.departs + @bus)
  (draft.entries[0].ended, draft.entries[1].ended) =
    (clock.show(reached), clock.show(bus.departs + @bus))
  (draft.entries[1].run, draft.entries[2].run) = (bus, trains[@later[1]])
  draft.entries[2].gave_up = @gave_up
  if @fate is some(fate) {
    draft.entries[1].answers = fuller_bus.runs.map(run => Answer { departs: run.departs, fate })
    draft.entries[2].answers = fuller_train.runs.map(run => Answer { departs: run.departs, fate })
  }

  commute.save_day(draft.day(commute, next_day) else panic("it's sound"))
}

type RoutesEdit = walk(Pace) | corrected_bus(Pace) | changed_bus(Pace) | moved_trains(Pace)

fn RoutesEdit.make(self, edit commute: Commute) {
  buses = "6:15 every 30 until 8:15"
  match self {
    :walk(minutes) => commute.save_leg(Leg { ..by_bus[0], minutes })
    :corrected_bus(it) =>
      commute.correct_leg(Leg { ..fuller_bus, runs: timetable.parse(buses, it) })
    :changed_bus(it) => commute.save_leg(Leg { ..fuller_bus, runs: timetable.parse(buses, it) })
    :moved_trains(it) => commute.save_leg(Leg {
      ..train,
      runs: timetable.parse("5:{29 + it} every 60 until 9:59", 30),
    })
  }
}

// `rides` is how many had left by then.
table Change        | rides: Size {
  bus_in            | 1
  gave_up_for_train | 1
  train_left        | 1
  train_in          | 2
  at_work           | 2
  no_last_walk      | 2
  retyped           | 2
}

fn Draft.make(edit self, change: Change) {
  match change {
    :bus_in => @entries[1].ended = a_minute_before(@entries[1].ended)
    :gave_up_for_train => @entries[2].gave_up = not @entries[2].gave_up
    :train_left => @entries[2].left = "10:00"
    :train_in => @entries[2].ended = "11:00"
    :at_work => @entries[3].ended = "11:00"
    :no_last_walk => @follow(@legs()[..3])
    :retyped => @left_home = "0635"
  }

  if change == :train_left { @entries[2].ended = "" }
  if change is :train_left | :train_in { @entries[3].ended = "" }
}

fn a_minute_before(typed: Str) -> Text { clock.show(at(typed) - 1) }

test "whatever she has edited under Routes, a correction keeps what had happened by then" (
  morning: Morning,
  edits: [RoutesEdit; 2],
  change: Change,
) {
  var commute = fuller_commute_with([])
  morning.log(edit commute)
  for each_edit in edits { each_edit.make(edit commute) }
  was = commute.log[0]
  var draft = correcting(march(1), commute) else panic("it's logged")
  draft.make(change)
  draft.drop_unlisted(commute)

  day = draft.day(commute, next_day) else panic("it's sound")
  expect day.steps[1].ride == was.steps[1].ride
  if change.rides == 2 {
    expect day.step_on(train.id)?.ride == was.step_on(train.id)?.ride
    expect (day.gave_up?.missed, day.gave_up?.answer) == (was.gave_up?.missed, was.gave_up?.answer)
  }
}

type Shift = Int where -10 <= it <= 10

// The line with each of its runs moved, and perhaps with the old ones beside them.
fn moved(line: Leg, minutes: Shift, has_both: Bool = false) -> Leg {
  runs = line.runs.map(it => Run { departs: it.departs + minutes, arrives: it.arrives + minutes })
  kept = line.runs.filter(it => has_both and not runs.has(it))
  Leg { ..line, runs: (runs + kept).sorted_by(it => it.departs) }
}

test "whichever time she corrects in an older log, her own vehicles are never missed or canceled" (
  bus_loses: Delay,
  shifts: [Shift; 2],
  has_both: Bool,
  earlier_by: [ZeroOrOne; 6],
) {
  (was, lines) = (bus_day(1, bus_loses: bus_loses), by_bus[1..3])
  saved = List.filled_by(2, n => moved(lines[n], shifts[n]))
  var commute = commute_with([was], lines: saved)
  for n, line in lines { commute.save_leg(moved(line, shifts[n], has_both: has_both)) }

  var draft = correcting(march(1), commute) else panic("it's logged")
  draft.left_home = clock.show(was.left_home() - earlier_by[0])
  for n in 0..3 {
    draft.entries[n].ended = clock.show(was.steps[n].ended - earlier_by[n + 1])
  }

  for n in 1..3 {
    ride = was.steps[n].ride else panic("it's a ride")
    draft.entries[n].left = clock.show(max(ride.left - earlier_by[n + 3], was.steps[n].began))
  }

  day = draft.day(commute, next_day) else panic("it's sound")
  for n, line in saved {
    step = day.steps[n + 1]
    ride = step.ride else panic("it's a ride")
    (own, logged) = (ride.run.departs + shifts[n], commute.legs[n + 1].runs_in(ride.edition))
    expect fates.waits_of(day)[n].losses().all(loss => loss.departs != own)
    expect vehicles.on_the_day(line.runs, logged, ride, step.began, step.ended)
      .any(vehicle => vehicle.run.departs == own and vehicle.left == ride.left + shifts[n])
  }
}

test "a train that an older log names as missed isn't taken for her own, however near it was" {
  ride = days.Ride { run: run("7:50", "8:20"), left: at("7:55"), missed: at("7:42") }
  steps: List<Step> = [Step { leg: train.id, began: at("7:44"), ended: at("8:25"), ride }]
  was = Day { date: march(1), weather: :dry, steps: bus_day(1, bus_loses: 9).steps[..2] + steps }
  var draft = correction(was)
  draft.entries[1].ended = "7:45"
  expect draft.day(commute_with([was]), next_day)?.step_on(train.id)?.ride == ride
}
