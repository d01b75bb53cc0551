// Takes one line through any history of trips, answers, giving up, timetables and corrections, and
// compares each day's vehicles with a slow model of the rules in README.md. The model writes down
// the fate of every departure as the trip is logged, so no later edit can reach it.
import json
import ./clock
import ./commute { Commute }
import ./days { Answer, Day }
import ./draft { Draft, Entry }
import ./helpers { filled_in, march }
import ./legs { Leg, Mode, Route }
import ./outlook
import ./replay { Stage }
import ./timetable { Run }
import ./undo
import ./vehicles { Vehicle }

// Departures fall within 40 minutes, so that ties, and moves of 10 and 11 minutes, are common.
type Offset = Int where 0 <= it <= 40
type Delay = Int where -3 <= it <= 15

data Service { offset: Offset, minutes: Offset }
data Edition { first: Service, others: [Service?; 5] }

// She may answer for each departure, whether or not the form lists it.
data Trip {
  choice: u8,
  wait: Offset,
  delay: Delay,
  minutes: Offset,
  answers: [days.Fate?; 6],
  ending: Ending,
}

type Ending = rode | rode_unasked | gave_up | nothing_running

// A stretch of time that begins with an edit of the timetable, which keeps some of the old runs. It
// may end with a correction, which gives the minutes that each departure really takes.
data Season { edition: Edition, keeps: [Bool; 6], trips: [Trip?; 2], correction: [Offset; 6]? }

// A departure with no delay was canceled. One that she let go may have `waited` for her.
data Fate { departs: Int, delay: Int?, waited: Int = 0 }

data Morning {
  fates: List<Fate>,
  // A new departure's delay, or none if she gave up.
  delay: Int?,
  // If she gave up, new departures ran until this minute.
  last_new: Int = -1,
  taken: Run? = none,
  arrived: Int = 0,
}

fn Season.runs(self, before: [Run]) -> List<Run> {
  var runs = List<Run>()
  for at, run in before {
    if @keeps[at] { runs.push(run) }
  }

  for service in @edition.others.filter_map(it => it) + [@edition.first] {
    departs = 7 * 60 + service.offset
    if runs.size == 6 or runs.any(run => run.departs == departs) { continue }
    runs.push(Run { departs, arrives: departs + service.minutes })
  }

  runs.sorted_by(run => run.departs)
}

fn Trip.run(self, runs: [Run]) -> Run { runs[Int(@choice) % runs.size] }

fn Trip.answer(self, at: Size) -> days.Fate? {
  if @ending == :rode_unasked { none } else { @answers[at] }
}

fn Trip.typed(self, runs: [Run]) -> Draft {
  run = @run(runs)
  left = run.departs + @delay
  var entry = Entry { leg: 1, run, left: clock.show(left), ended: clock.show(left + @minutes) }
  entry.gave_up = @ending is :gave_up | :nothing_running
  entry.was_nothing_running = @ending == :nothing_running
  for at, other in runs {
    if @answer(at) is some(fate) { entry.answers.push(Answer { departs: other.departs, fate }) }
  }

  Draft { date: none, left_home: clock.show(left - @wait), entries: [entry] }
}

fn Trip.morning(self, runs: [Run]) -> Morning {
  taken = @run(runs)
  reached = taken.departs + @delay - @wait
  best = runs.filter(run => run.departs >= reached).min_by(run => run.arrives)
  var fates = List<Fate>()
  for at, run in runs {
    var delay: Int? = @delay
    var waited = 0
    if run.departs < taken.departs {
      if run.departs + @delay >= reached { delay = reached - 1 - run.departs }
      if run.departs > reached { delay = none }
    }

    is_named = run == best and run.departs < taken.departs and run.arrives < taken.arrives
    fell_due = reached < run.departs < taken.departs + max(@delay, 0)
    if run != taken and (is_named or fell_due) and @answer(at) is some(answer) {
      leaves = run.departs + @delay
      delay = match answer {
        :missed => if leaves < reached { @delay } else { reached - 1 - run.departs }
        :canceled => none
        :let_go => if leaves >= reached { @delay } else { reached - run.departs }
      }

      if answer == :let_go and leaves < reached { waited = reached - leaves }
    }

    fates.push(Fate { departs: run.departs, delay, waited })
  }

  arrived = taken.departs + @delay + @minutes
  Morning { fates, delay: @delay, taken, arrived }
}

fn Trip.given_up(self, runs: [Run]) -> Morning {
  if @ending == :nothing_running {
    return Morning {
      fates: runs.map(run => Fate { departs: run.departs, delay: none }),
      delay: none,
    }
  }

  reached = @run(runs).departs + @delay - @wait
  best = runs.filter(run => run.departs >= reached).min_by(run => run.arrives)
  var fates = List<Fate>()
  for at, run in runs {
    var did_run = run.departs <= reached
    if run == best and @answer(at) == :missed { did_run = true }
    if run == best and @answer(at) == :canceled { did_run = false }
    delay = if run.departs < reached { 0 } else { reached - 1 - run.departs }
    fates.push(Fate { departs: run.departs, delay: if did_run { delay } else { none } })
  }

  Morning { fates, delay: none, last_new: reached }
}

fn Morning.fate_of(self, departs: Int, today: [Run]) -> Fate {
  for distance in 0..=10 {
    for minute in [departs - distance, departs + distance] {
      fate = @fates.first_where(it => it.departs == minute) else continue
      if distance == 0 or today.all(run => run.departs != minute) { return fate }
    }
  }

  if departs < @last_new { return Fate { departs, delay: 0 } }
  Fate { departs, delay: if departs == @last_new { -1 } else { @delay } }
}

fn Morning.vehicles(self, today: [Run]) -> List<Vehicle> {
  today.filter_map(run => {
    fate = @fate_of(run.departs, today)
    left = run.departs + (try fate.delay)
    late = @arrived - (@taken?.arrives else 0)
    some(Vehicle { run, left, arrived: max(left, run.arrives + late + fate.waited) })
  })
}

test "each day's vehicles follow from its own timetable and today's, whatever came between" (
  seasons: [Season; 5],
  mode: u8,
) {
  var commute = Commute(), mornings = List<Morning>(), runs = List<Run>()
  for season in seasons {
    runs = season.runs(runs)
    line = [Mode.bus, :train, :ferry][mode % 3]
    commute.save_leg(Leg { id: 1, mode: line, from: "Home", to: "Work", minutes: 20, runs })
    commute.save_route(Route { id: 1, name: "Direct", legs: [1] })
    for trip in season.trips.filter_map(it => it) {
      did_ride = trip.ending is :rode | :rode_unasked
      mornings.push(if did_ride { trip.morning(runs) } else { trip.given_up(runs) })
      filled = filled_in(trip.typed(runs), route: commute.legs)
      (steps, gave_up) = (filled.steps, filled.gave_up)
      commute.save_day(Day { date: march(mornings.size), weather: :dry, steps, gave_up })
    }

    if season.correction is some(minutes) {
      for at, edit run in runs {
        right = Run { ..run, arrives: run.departs + minutes[at] }
        for edit morning in mornings {
          if morning.taken == run { morning.taken = right }
        }

        run = right
      }

      commute.correct_leg(Leg { ..commute.legs[0], runs })
    }

    commute = json.decode<Commute>(json.encode(commute))
    expect outlook.of_routes(commute, none)[0].trials.map(trial => trial.stages[0])
      == mornings.map(morning => Stage.timetabled(morning.vehicles(runs)))
  }
}

// Saves these runs as the leg's form does, if she says that she's correcting it whenever she's
// asked.
fn enter(edit commute: Commute, runs: [Run]) {
  leg = Leg { id: 1, mode: :train, from: "Home", to: "Work", minutes: 20, runs }
  if commute.may_be_correction(leg) { commute.correct_leg(leg) } else { commute.save_leg(leg) }
}

// If `older` is given, the log began as an older one, whose timetable had been changed to that.
fn logged_through(seasons: [Season], older: Season?) -> Commute {
  var commute = Commute(), runs = List<Run>()
  for number, season in seasons {
    runs = season.runs(runs)
    commute.save_leg(Leg { id: 1, mode: :train, from: "Home", to: "Work", minutes: 20, runs })
    commute.save_route(Route { id: 1, name: "Direct", legs: [1] })
    for trip in season.trips.filter_map(it => it) {
      filled = filled_in(trip.typed(runs), route: commute.legs)
      (steps, gave_up) = (filled.steps, filled.gave_up)
      commute.save_day(Day { date: march(commute.log.size + 1), weather: :dry, steps, gave_up })
    }

    if number == 0 and older is some(changed) {
      text = json.encode(commute)
      (was, now) = (json.encode(runs), json.encode(changed.runs(runs)))
      commute = json.decode<Commute>(text.replace(`"runs":` + was, `"runs":` + now))
      runs = copy commute.legs[0].runs
    }
  }

  commute
}

fn taking(minutes: [Offset?], runs: [Run]) -> List<Run> {
  List.filled_by(runs.size, at => Run {
    ..runs[at],
    arrives: minutes[at].map(it => runs[at].departs + it) else runs[at].arrives,
  })
}

test "adding a departure and correcting the arrivals replay alike in either order" (
  seasons: [Season; 3],
  older: Season?,
  added: Service,
  minutes: [Offset?; 7],
) {
  var one = logged_through(seasons, older)
  var other = copy one

  // README.md gives the limit for a departure that an earlier timetable had already.
  (leg, departs) = (copy one.legs[0], 7 * 60 + added.offset)
  extra = Run {
    departs: if leg.newest_with(departs) is none { departs } else { 8 * 60 },
    arrives: 500,
  }

  right = taking(minutes, leg.runs + [extra])
  for runs in [right[..leg.runs.size], right] { enter(edit one, runs) }
  for runs in [leg.runs + [extra], right] { enter(edit other, runs) }
  expect outlook.of_routes(one, none)[0].trials == outlook.of_routes(other, none)[0].trials
}

test "a deleted trip comes back as it would be if it had stayed through the corrections" (
  seasons: [Season; 3],
  older: Season?,
  minutes: [Offset?; 6],
) {
  before = logged_through(seasons, older)
  runs = taking(minutes, before.legs[0].runs)
  if runs == before.legs[0].runs { return }
  var stayed = copy before
  stayed.correct_leg(Leg { ..before.legs[0], runs })
  for day in before.log {
    var commute = copy before
    undo.delete(edit commute, :day(day))
    commute.correct_leg(Leg { ..before.legs[0], runs })
    undo.put_back(edit commute, :day(day), before)
    expect commute.day_on(day.date) == stayed.day_on(day.date)
  }
}
