// A timetable, and the text that someone types to enter one.
import json { Json }
import unicode
import ./clock { Minute }

// One scheduled service, such as the 7:42 that gets in at 8:14.
pub data Run { departs: Minute, arrives: Minute } where departs <= arrives
pub Run is Json

pub fn lists(runs: [Run], departs: Minute) -> Bool { runs.any(run => run.departs == departs) }

// The same departure, due in when these runs say. If they don't have it, it stays as it was.
pub fn Run.due_by(self, runs: [Run]) -> Run {
  runs.first_where(run => run.departs == @departs) else self
}

pub fn have_same_departures(runs: [Run], others: [Run]) -> Bool {
  runs.all(run => lists(others, run.departs)) and others.all(run => lists(runs, run.departs))
}

pub type Mistake = unreadable | backwards | past_midnight | two_arrivals
pub data BadLine { number: Int, mistake: Mistake }

// Reads a timetable, and returns its runs in order. Each line is a departure, as in "7:42", or a
// departure and its arrival, as in "7:42 8:14". Either can go on with "every 20 until 9:02". A run
// with no arrival takes `usual_minutes`.
pub fn parse(text: Str, usual_minutes: Minute) -> List<Run> {
  var runs = List<Run>()
  for index, line in text.lines() {
    found = parse_line(line, usual_minutes) catch mistake {
      fail BadLine { number: index + 1, mistake }
    }

    for run in found {
      if runs.has(run) { continue }
      if runs.any(other => other.departs == run.departs) {
        fail BadLine { number: index + 1, mistake: :two_arrivals }
      }

      runs.push(run)
    }
  }

  runs.sorted_by(run => run.departs)
}

// Writes the text that `parse` reads back as these runs.
pub fn write(runs: [Run], usual_minutes: Minute) -> Text {
  lines = runs.map(run => if run.arrives - run.departs == usual_minutes {
    clock.show(run.departs)
  } else {
    "{clock.show(run.departs)} {clock.show(run.arrives)}"
  })

  lines.join("\n")
}

fn parse_line(line: Str, usual_minutes: Minute) -> List<Run> {
  var plain = unicode.lower(clock.narrowed(line))
  for separator in ["-", "–", "→", ","] { plain = plain.replace(separator, " ") }

  match plain.words().list() {
    [] => []
    [departs] => [run_from(time(departs), usual_minutes)]
    [departs, arrives] => [run_between(departs, arrives)]
    [departs, "every", gap, "until", last] =>
      repeated(run_from(time(departs), usual_minutes), gap, last)
    [departs, arrives, "every", gap, "until", last] =>
      repeated(run_between(departs, arrives), gap, last)
    else => fail Mistake.unreadable
  }
}

fn time(word: Str) -> Minute { clock.parse(word) else fail Mistake.unreadable }

fn run_from(departs: Minute, minutes: Minute) -> Run {
  Run { departs, arrives: Minute.of(departs + minutes) else fail Mistake.past_midnight }
}

fn run_between(from: Str, to: Str) -> Run {
  (departs, arrives) = (time(from), time(to))
  if arrives < departs { fail Mistake.backwards }
  Run { departs, arrives }
}

fn repeated(first: Run, gap_word: Str, last_word: Str) -> List<Run> {
  (gap, last) = (gap_word.to_int() else 0, time(last_word))
  if gap < 1 or gap >= clock.minutes_in_day { fail Mistake.unreadable }
  if last < first.departs { fail Mistake.backwards }

  count = (last - first.departs) / gap + 1
  List.filled_by(count, n => run_from(first.departs + n * gap, first.arrives - first.departs))
}
