import ./helpers { busless_day, commute_with, gave_up_day, run, train }

test "a trip that she gave up comes back after an edit of a timetable, but not under a backup's" {
  day = each(gave_up_day(1, "7:44", fate: :canceled), busless_day(1))
  (before, slower) =
    (commute_with([day]), Leg { ..train, runs: train.runs.map(ten_minutes_slower) })
  var commute = commute_with([])
  if each(true, false) { commute.save_leg(slower) } else { commute.correct_leg(slower) }
  put_back(edit commute, :day(day), before)
  expect commute.log == [day]

  var backup = commute_with([], lines: [helpers.bus, Leg { ..train, runs: [run("7:50", "8:20")] }])
  expect put_back(edit backup, :day(day), before) fails Refusal.timetable_gone
}

fn ten_minutes_slower(was: Run) -> Run { Run { ..was, arrives: was.arrives + 10 } }
