import ./days { Fate }
import ./draft { Entry }
import ./helpers {
  at, bus_draft, busless_day, commute_with, correcting, draft_of, fuller_commute_with, gave_up_day,
  march, next_day, second_train_day, train,
}

test "an answer is dropped with its departure, but not while a time is half typed" {
  commute = fuller_commute_with([second_train_day(1, "7:35", fate: :let_go)])
  var draft = correcting(march(1), commute)
  for (left, answers) in [("8:4", 1), ("8:43", 1), ("7:42", 0), ("8:42", 0)] {
    draft.entries[2].left = left
    drop_unlisted(edit draft, commute)
    expect draft.entries[2].answers.size == answers
  }
}

test "a trip ends at the first stop where she gave up, whatever is typed after it" {
  commute = fuller_commute_with([])
  var draft = bus_draft("7:05")
  draft.entries[1].ended = "7:44"
  (draft.entries[2].gave_up, draft.entries[2].left, draft.entries[3].ended) = (true, "?", "6:00")
  expect day_to_save(draft, commute, next_day) == gave_up_day(1, "7:44")
  draft.entries[1].gave_up = true
  expect day_to_save(draft, commute, next_day) == busless_day(1)
}

test "she can give up at the first stop, or after the last departure" {
  entry = Entry { leg: train.id, gave_up: true }
  draft = Draft { date: march(1), left_home: "23:00", entries: [entry] }
  day = day_to_save(draft, fuller_commute_with([]), next_day) else panic("it's sound")
  expect day.steps.is_empty() and day.left_home() == at("23:00") and day.gave_up?.missed is none
  expect day_to_save(draft_of(day), commute_with([day]), next_day) == day
}

test "where she gave up she can't have let a train go, and no answer stays if nothing was running" {
  (fate, no_trains, kept) = each<(Fate, Bool, Fate?)>(
    (:missed, false, :missed),
    (:let_go, false, none),
    (:missed, true, none),
  )

  commute = fuller_commute_with([second_train_day(1, "7:41", fate: fate)])
  var draft = correcting(march(1), commute)
  (draft.entries[2].gave_up, draft.entries[2].was_nothing_running) = (true, no_trains)
  expect day_to_save(draft, commute, next_day)
    == gave_up_day(1, "7:41", fate: kept, no_trains: no_trains)
}
