import ./helpers { bus, bus_day, busless_day, commute_with, gave_up_day, march, run, train }

test "a trip that she gave up comes back after an edit of a timetable, but not under a backup's" {
  day = each(gave_up_day(1, "7:44", fate: :canceled), busless_day(1))
  (before, slower) =
    (commute_with([day]), Leg { ..train, runs: train.runs.map(ten_minutes_slower) })
  var commute = commute_with([])
  if each(true, false) { commute.save_leg(slower) } else { commute.correct_leg(slower) }
  put_back(edit commute, :day(day), before)
  expect commute.log == [day]

  var backup = commute_with([], lines: [bus, Leg { ..train, runs: [run("7:50", "8:20")] }])
  expect put_back(edit backup, :day(day), before) fails Refusal.timetable_gone
}

test "a correction that doesn't reach an older log's ride leaves it alone, deleted or not" {
  // She took a 7:42 that was due in at 8:12. Only the 8:42 is alike in the two timetables.
  (saved, present) = (trains(run("7:42", "8:15"), "9:12"), trains(run("7:42", "8:18"), "9:12"))
  var before = commute_with([bus_day(1), bus_day(2)], lines: [bus, saved])
  before.save_leg(present)
  var commute = copy before
  commute.remove_day(march(2))
  commute.correct_leg(trains(run("7:42", "8:20"), "9:14"))
  put_back(edit commute, :day(bus_day(2)), before)
  expect commute.log == before.log
  expect commute.leg(train.id)?.past_editions == [trains(run("7:42", "8:15"), "9:14").runs]
}

test "an older log's ride keeps its own arrival, if the correction changes none in its timetable" {
  // She took a 7:42 that was due in at 8:12. The correction is of a train that was added later.
  saved = trains(run("7:42", "8:15"), "9:12")
  var before = commute_with([bus_day(1), bus_day(2)], lines: [bus, saved])
  before.save_leg(Leg { ..saved, runs: saved.runs + [run("9:42", "10:12")] })
  var commute = copy before
  commute.remove_day(march(2))
  commute.correct_leg(Leg { ..saved, runs: saved.runs + [run("9:42", "10:15")] })
  put_back(edit commute, :day(bus_day(2)), before)
  expect commute.log == before.log
}

fn trains(first: Run, second_in: Str) -> Leg {
  Leg { ..train, runs: [first, run("8:42", second_in)] }
}

fn ten_minutes_slower(was: Run) -> Run { Run { ..was, arrives: was.arrives + 10 } }
