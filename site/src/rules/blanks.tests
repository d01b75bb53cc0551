import ./helpers { at, bus_day, bus_draft, filled_in, march, run, train }
import ./legs { Leg }
import ./timetable { Run }

test "blanks follow the timetable" {
  expect filled_in(bus_draft("7:05")) == Filled { steps: bus_day(1).steps, problem: none }
}

test "one late arrival is enough to log a missed connection" {
  var draft = bus_draft("7:05")
  draft.entries[1].ended = "7:44"
  steps = filled_in(draft).steps
  expect steps[2].ride == Ride { run: train.runs[2], left: at("8:42"), missed: at("7:42") }
  expect steps[3].ended == at("9:22")
}

test "a train that left late is taken for the one that was due" {
  var draft = bus_draft("7:05")
  draft.entries[1].ended = "7:44"
  draft.entries[2].left = "7:47"
  expect filled_in(draft).steps == bus_day(1, bus_loses: 9, train_delay: 5).steps
}

test "a train that left on time isn't taken for the express just behind it" {
  line = Leg { ..train, runs: [run("7:42", "8:12"), run("7:44", "8:00")] }
  entry = Entry { leg: train.id, left: "7:42" }
  draft = Draft { date: march(1), left_home: "7:38", entries: [entry] }
  expect filled_in(draft, route: [line]).steps == [
    Step {
      leg: train.id,
      began: at("7:38"),
      ended: at("8:12"),
      ride: Ride { run: line.runs[0], left: at("7:42") },
    },
  ]
}

test "a missed bus is one missed connection, and not two" {
  var draft = bus_draft("7:08")
  draft.entries[0].ended = "7:16"
  expect filled_in(draft).steps.filter_map(step => step.ride?.missed) == [at("7:15")]
}

test "she can't log boarding a vehicle before she reached it" {
  var draft = bus_draft("7:05")
  draft.entries[2].left = "7:34"
  filled = filled_in(draft)
  expect filled.steps.size == 2
  expect filled.problem == Problem { field: :left(2), mistake: :before(at("7:35")) }
}

test "a blank, unreadable or too late time is reported at its field" {
  expect filled_in(bus_draft(" ")).problem == Problem { field: :left_home, mistake: :blank }
  expect filled_in(bus_draft("7")).problem == Problem { field: :left_home, mistake: :unreadable }
  expect filled_in(bus_draft("7:41")).problem == Problem { field: :left(1), mistake: :no_more_runs }
  expect filled_in(bus_draft("23:58")).problem
    == Problem { field: :ended(0), mistake: :past_midnight }
}

test "whatever times are typed, it's a problem or a whole trip" (
  times: [Minute?; 8],
  runs: [Run?; 4],
) {
  texts = times.map(minute => minute.map(it => clock.show(it)) else "")
  var draft = bus_draft("7:05")
  for n, edit entry in draft.entries {
    (entry.run, entry.left, entry.ended) = (runs[n], texts[2 * n], texts[2 * n + 1])
  }

  filled = filled_in(draft)
  expect (filled.problem is none) == (filled.steps.size == 4)
}
