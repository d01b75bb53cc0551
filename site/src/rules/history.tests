// Takes one line through any history of trips, answers, timetables and corrections, and compares
// each day's vehicles with a slow model of the rules in README.md. The model writes down the fate
// of every departure as the trip is logged, so no later edit can reach it.
import json
import ./clock
import ./commute { Commute }
import ./days { Answer, Day }
import ./draft { Draft, Entry }
import ./helpers { march }
import ./legs { Leg, Mode, Route }
import ./outlook
import ./replay { Stage }
import ./timetable { Run }
import ./vehicles { Vehicle }

// Departures fall within 40 minutes, so that ties, and moves of 10 and 11 minutes, are common.
type Offset = Int where 0 <= it <= 40
type Delay = Int where -3 <= it <= 15

data Service { offset: Offset, minutes: Offset }
data Edition { first: Service, others: [Service?; 5] }

// She may answer for each departure, whether or not the form lists it.
data Trip { choice: u8, wait: Offset, delay: Delay, minutes: Offset, answers: [days.Fate?; 6] }

// A stretch of time that begins with an edit of the timetable. It may end with a correction, which
// gives the minutes that each departure really takes.
data Season { edition: Edition, trips: [Trip?; 2], correction: [Offset; 6]? }

// A departure with no delay was canceled.
data Fate { departs: Int, delay: Int? }
data Morning { fates: List<Fate>, delay: Int, taken: Int, arrived: Int, due: Int }

fn Edition.runs(self) -> List<Run> {
  var runs = List<Run>()
  for service in @others.filter_map(it => it) + [@first] {
    departs = 7 * 60 + service.offset
    if runs.any(run => run.departs == departs) { continue }
    runs.push(Run { departs, arrives: departs + service.minutes })
  }

  runs.sorted_by(run => run.departs)
}

fn Trip.run(self, runs: [Run]) -> Run { runs[Int(@choice) % runs.size] }

fn Trip.typed(self, runs: [Run]) -> Draft {
  run = @run(runs)
  left = run.departs + @delay
  var entry = Entry { leg: 1, run, left: clock.show(left), ended: clock.show(left + @minutes) }
  for at, other in runs {
    if @answers[at] is some(fate) { entry.answers.push(Answer { departs: other.departs, fate }) }
  }

  Draft { date: none, left_home: clock.show(left - @wait), entries: [entry] }
}

fn Trip.morning(self, runs: [Run]) -> Morning {
  taken = @run(runs)
  reached = taken.departs + @delay - @wait
  best = runs.filter(run => run.departs >= reached).min_by(run => run.arrives)
  var fates = List<Fate>()
  for at, run in runs {
    var delay: Int? = @delay
    if run.departs < taken.departs {
      if run.departs + @delay >= reached { delay = reached - 1 - run.departs }
      if run.departs > reached { delay = none }
    }

    is_named = run == best and run.departs < taken.departs and run.arrives < taken.arrives
    fell_due = reached < run.departs < taken.departs + max(@delay, 0)
    if run != taken and (is_named or fell_due) and @answers[at] is some(answer) {
      leaves = run.departs + @delay
      delay = match answer {
        :missed => if leaves < reached { @delay } else { reached - 1 - run.departs }
        :canceled => none
        :let_go => if leaves >= reached { @delay } else { reached - run.departs }
      }
    }

    fates.push(Fate { departs: run.departs, delay })
  }

  arrived = taken.departs + @delay + @minutes
  Morning { fates, delay: @delay, taken: taken.departs, arrived, due: taken.arrives }
}

fn Morning.delay_of(self, departs: Int, today: [Run]) -> Int? {
  for distance in 0..=10 {
    for minute in [departs - distance, departs + distance] {
      fate = @fates.first_where(it => it.departs == minute) else continue
      if distance == 0 or today.all(run => run.departs != minute) { return fate.delay }
    }
  }

  @delay
}

fn Morning.vehicles(self, today: [Run]) -> List<Vehicle> {
  today.filter_map(run => {
    left = run.departs + (try @delay_of(run.departs, today))
    some(Vehicle { run, left, arrived: max(left, run.arrives + @arrived - @due) })
  })
}

test "each day's vehicles follow from its own timetable and today's, whatever came between" (
  seasons: [Season; 5],
  mode: u8,
) {
  var commute = Commute(), mornings = List<Morning>()

  // Today's timetable, and the first of the mornings that were logged under it.
  var runs = List<Run>(), first = 0
  for season in seasons {
    if season.edition.runs() != runs { (runs, first) = (season.edition.runs(), mornings.size) }
    line = [Mode.bus, :train, :ferry][mode % 3]
    commute.save_leg(Leg { id: 1, mode: line, from: "Home", to: "Work", minutes: 20, runs })
    commute.save_route(Route { id: 1, name: "Direct", legs: [1] })
    for trip in season.trips.filter_map(it => it) {
      mornings.push(trip.morning(runs))
      steps = trip.typed(runs).fill(commute.legs).steps
      commute.save_day(Day { date: march(mornings.size), weather: :dry, steps })
    }

    if season.correction is some(minutes) {
      for at, edit run in runs { run = Run { ..run, arrives: run.departs + minutes[at] } }
      commute.correct_leg(Leg { ..commute.legs[0], runs })
      for edit morning in mornings[first..] {
        for run in runs {
          if run.departs == morning.taken { morning.due = run.arrives }
        }
      }
    }

    commute = json.decode<Commute>(json.encode(commute))
    expect outlook.of_routes(commute, none)[0].trials.map(trial => trial.stages[0])
      == mornings.map(morning => Stage.timetabled(morning.vehicles(runs)))
  }
}
