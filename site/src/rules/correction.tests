import ./clock
import ./days { Answer, Fate }
import ./form
import ./helpers {
  at, bike_day, bus_day, bus_draft, busless_day, by_bike, by_bus, commute_with, correcting,
  draft_of, filled_in, fuller_bus, fuller_commute_with, fuller_train, march, next_day, run,
  second_train_day, train,
}
import ./legs { Leg }

test "a correction saves whichever time was changed, and nothing while one is wrong" {
  commute = commute_with([bus_day(1)])
  var draft = draft_of(bus_day(1))
  expect form.day_to_save(draft, commute, next_day) == bus_day(1)
  draft.left_home = "7:04"
  expect form.day_to_save(draft, commute, next_day)?.left_home() == at("7:04")
  draft.left_home = "7:11"
  expect form.day_to_save(draft, commute, next_day) is none

  draft = draft_of(bus_day(1))
  draft.entries[1].ended = "7:41"
  expect form.day_to_save(draft, commute, next_day) == bus_day(1, bus_loses: 6)
}

test "an answer changes nothing else, though the bus has since been corrected to miss the train" {
  var commute = fuller_commute_with([second_train_day(1, "7:44", fate: :canceled)])
  commute.correct_leg(Leg { ..fuller_bus, runs: timetable.parse("6:15 every 30 until 8:15", 29) })
  var draft = correcting(march(1), commute)
  form.drop_unlisted(edit draft, commute)
  expect form.day_to_save(draft, commute, next_day) == commute.log[0]

  draft.entries[2].answers = [Answer { departs: at("7:42"), fate: :let_go }]
  expect form.day_to_save(draft, commute, next_day)?.step_on(train.id)
    == second_train_day(1, "7:44", fate: :let_go).steps[2]
}

test "a trip that she gave up keeps its timetables when it's corrected, even past that stop" {
  var commute = fuller_commute_with([busless_day(1)])
  commute.save_leg(Leg { ..fuller_bus, runs: [run("7:17", "7:37")] })
  commute.save_leg(Leg { ..train, runs: [run("7:45", "8:15")] })
  var draft = correcting(march(1), commute)
  draft.left_home = "7:04"
  expect form.day_to_save(draft, commute, next_day)?.gave_up == busless_day(1).gave_up
  (draft.left_home, draft.entries[1].gave_up) = ("7:05", false)
  expect form.day_to_save(draft, commute, next_day) == bus_day(1)
}

test "a correction keeps a vehicle that she had to pick" {
  logged = bus_day(1, train_delay: 60)
  var draft = draft_of(logged)
  draft.entries[2].left = "8:43"
  expect form.day_to_save(draft, commute_with([logged]), next_day)?.step_on(train.id)?.ride
    == days.Ride { run: train.runs[1], left: at("8:43") }
}

type Delay = Int where 0 <= it <= 43

test "a logged day comes back unchanged from its own draft" (minutes: Delay, delay: Delay) {
  by_road = bus_day(1, bus_loses: minutes, train_delay: delay)
  expect filled_in(draft_of(by_road)).steps == by_road.steps
  cycled = bike_day(1, minutes: 20 + minutes, train_delay: delay)
  expect filled_in(draft_of(cycled), route: by_bike).steps == cycled.steps
}

// The minutes after 7:05 at which each vehicle left and got in, if she noted them.
type Later = Int where 0 <= it <= 150
data Noted { bus_left: Later?, bus_in: Later?, train_left: Later?, train_in: Later? }

fn Draft.type_over(edit self, noted: Noted) {
  for edit entry in @entries { entry.ended = "" }
  (@entries[1].left, @entries[1].ended) = (typed(noted.bus_left), typed(noted.bus_in))
  (@entries[2].left, @entries[2].ended) = (typed(noted.train_left), typed(noted.train_in))
}

fn typed(later: Later?) -> Text { later.map(it => clock.show(at("7:05") + it)) else "" }

test "a correction logs what a new trip with the same times would" (
  bus_loses: Delay,
  train_delay: Delay,
  noted: Noted,
) {
  logged = bus_day(1, bus_loses: bus_loses, train_delay: train_delay)
  commute = commute_with([logged])
  var corrected = draft_of(logged), afresh = bus_draft("7:05")
  corrected.type_over(noted)
  afresh.type_over(noted)
  expect form.day_to_save(corrected, commute, next_day)
    == form.day_to_save(afresh, commute, next_day)
}

// Her walk to the stop and her bus take this long, and then she waits for the `later`th departure.
type Pace = Int where 1 <= it <= 30
type ZeroOrOne = Int where 0 <= it <= 1
data Morning { walk: Pace, bus: Pace, later: [ZeroOrOne; 2], fate: Fate?, gave_up: Bool }

fn Morning.log(self, edit commute: Commute) {
  var draft = bus_draft("6:35")
  reached = at("6:35") + @walk
  bus = fuller_bus.runs.filter(run => run.departs >= reached)[@later[0]]
  trains = fuller_train.runs.filter(run => run.departs >= bus.departs + @bus)
  (draft.entries[0].ended, draft.entries[1].ended) =
    (clock.show(reached), clock.show(bus.departs + @bus))
  (draft.entries[1].run, draft.entries[2].run) = (bus, trains[@later[1]])
  draft.entries[2].gave_up = @gave_up
  if @fate is some(fate) {
    draft.entries[1].answers = fuller_bus.runs.map(run => Answer { departs: run.departs, fate })
    draft.entries[2].answers = fuller_train.runs.map(run => Answer { departs: run.departs, fate })
  }

  commute.save_day(form.day_to_save(draft, commute, next_day) else panic("it's sound"))
}

type RoutesEdit = walk(Pace) | corrected_bus(Pace) | changed_bus(Pace) | moved_trains(Pace)

fn RoutesEdit.make(self, edit commute: Commute) {
  buses = "6:15 every 30 until 8:15"
  match self {
    :walk(minutes) => commute.save_leg(Leg { ..by_bus[0], minutes })
    :corrected_bus(it) =>
      commute.correct_leg(Leg { ..fuller_bus, runs: timetable.parse(buses, it) })
    :changed_bus(it) => commute.save_leg(Leg { ..fuller_bus, runs: timetable.parse(buses, it) })
    :moved_trains(it) => commute.save_leg(Leg {
      ..train,
      runs: timetable.parse("5:{29 + it} every 60 until 9:59", 30),
    })
  }
}

// `rides` is how many had left by then.
table Change        | rides: Size {
  bus_in            | 1
  gave_up_for_train | 1
  train_left        | 1
  train_in          | 2
  at_work           | 2
  no_last_walk      | 2
  retyped           | 2
}

fn Draft.make(edit self, change: Change) {
  match change {
    :bus_in => @entries[1].ended = a_minute_before(@entries[1].ended)
    :gave_up_for_train => @entries[2].gave_up = not @entries[2].gave_up
    :train_left => @entries[2].left = "10:00"
    :train_in => @entries[2].ended = "11:00"
    :at_work => @entries[3].ended = "11:00"
    :no_last_walk => @follow(@legs()[..3])
    :retyped => @left_home = "0635"
  }

  if change == :train_left { @entries[2].ended = "" }
  if change is :train_left | :train_in { @entries[3].ended = "" }
}

fn a_minute_before(typed: Str) -> Text { clock.show(at(typed) - 1) }

test "whatever she has edited under Routes, a correction keeps what had happened by then" (
  morning: Morning,
  edits: [RoutesEdit; 2],
  change: Change,
) {
  var commute = fuller_commute_with([])
  morning.log(edit commute)
  for each_edit in edits { each_edit.make(edit commute) }
  was = commute.log[0]
  var draft = correcting(march(1), commute)
  draft.make(change)
  form.drop_unlisted(edit draft, commute)

  day = form.day_to_save(draft, commute, next_day) else panic("it's sound")
  expect day.steps[1].ride == was.steps[1].ride
  if change.rides == 2 {
    expect day.step_on(train.id)?.ride == was.step_on(train.id)?.ride
    expect (day.gave_up?.missed, day.gave_up?.answer) == (was.gave_up?.missed, was.gave_up?.answer)
  }
}
