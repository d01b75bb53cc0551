import ./helpers { at, run, train }
import ./vehicles

const frequent = Leg { ..train, runs: timetable.parse("7:00 every 10 until 8:00", 30) }

fn asked(reached: Str, taken: Size, left: Str, missed: Minute? = none) -> List<Text> {
  ride = Ride { run: frequent.runs[taken], left: at(left), missed }
  under_ride(ride, at(reached), frequent.runs)
    .map(question => "{clock.show(question.departs)} {question.assumed?.name else "ran"}")
}

test "nothing is asked of a ride that went to plan" {
  expect asked(each("7:11", "7:20"), 2, "7:20").is_empty()
}

test "the missed departure is listed, and each that fell due while she waited" {
  expect asked("7:12", 4, "7:40", missed: at("7:00"))
    == ["7:00 missed", "7:20 canceled", "7:30 canceled"]
  expect asked("7:12", 3, "7:30", missed: at("7:20")) == ["7:20 canceled"]
  expect asked("7:20", 3, "7:30", missed: at("7:20")) == ["7:20 missed"]
}

test "a later departure is listed if it fell due while she waited for a late one" {
  expect asked("7:15", 2, "7:40") == ["7:30 ran"]
}

test "her own train isn't listed, if an older log's timetable has moved it" {
  ride = Ride { run: run("7:22", "7:52"), left: at("7:25") }
  expect under_ride(ride, at("7:15"), frequent.runs).is_empty()
}

type Wait = Int where 0 <= it <= 60
type Delay = Int where -5 <= it <= 30
type Position = Int where 0 <= it <= 6

test "answering what the form says is assumed changes nothing" (
  taken: Position,
  missed: Position?,
  wait: Wait,
  delay: Delay,
) {
  (runs, left) = (frequent.runs, frequent.runs[taken].departs + delay)
  ride = Ride { run: runs[taken], left, missed: missed.map(it => runs[it].departs) }
  answers = under_ride(ride, left - wait, runs)
    .filter_map(question => some(Answer { departs: question.departs, fate: try question.assumed }))

  expect vehicles.on_the_day(runs, runs, Ride { ..ride, answers }, left - wait, left + 30)
    == vehicles.on_the_day(runs, runs, ride, left - wait, left + 30)
}

test "an answer goes to the same departure in a new timetable, and to no other" {
  (moved_to, is_same) = each(("7:52", true), ("7:53", false))
  runs = timetable.parse("{moved_to}\n8:42", 30)
  leg = Leg { ..train, runs, past_editions: [train.runs] }
  ride = Ride { run: runs[1], left: at("8:42"), edition: 1 }
  expect ride_with(ride, at("7:41"), leg, [Answer { departs: at("7:42"), fate: :missed }]).answers
    == if is_same { [Answer { departs: at(moved_to), fate: :missed }] } else { [] }
}
