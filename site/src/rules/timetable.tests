fn read_back(text: Str) -> List<Text> {
  parse(text, 30).map(run => "{clock.show(run.departs)}-{clock.show(run.arrives)}")
}

test "runs are put in order, and take the usual time unless they give their own" {
  expect read_back("8:42\n\n7:42 → 8:05\n842") == ["7:42-8:05", "8:42-9:12"]
}

test "a timetable's line can repeat at an interval" {
  expect read_back("6:55 every 20 until 7:35") == ["6:55-7:25", "7:15-7:45", "7:35-8:05"]
  expect read_back("6:55-7:00 Every 60 until 8:54") == ["6:55-7:00", "7:55-8:00"]
}

test "a mistake is reported with its line" {
  expect read_back("7:42\nsoon") fails BadLine { number: 2, mistake: :unreadable }
  expect read_back("6:42 7:42 8:42") fails BadLine { number: 1, mistake: :unreadable }
  expect read_back("7:42 every 0 until 9:00") fails BadLine { number: 1, mistake: :unreadable }
  expect read_back("7:42 7:10") fails BadLine { number: 1, mistake: :backwards }
  expect read_back("7:42 every 5 until 7:00") fails BadLine { number: 1, mistake: :backwards }
  expect read_back("23:45") fails BadLine { number: 1, mistake: :past_midnight }
  expect read_back("7:42\n7:42 8:00") fails BadLine { number: 2, mistake: :two_arrivals }
}

test "a timetable reads back as it's written" (drawn: List<Run>, usual_minutes: Minute) {
  runs = Map.of(drawn, run => (run.departs, run)).values().sorted_by(run => run.departs)
  expect parse(write(runs, usual_minutes), usual_minutes) == runs
}
