import ./helpers { at, bus_day, gave_up_day, second_train_day }

test "a departure is told of alike, whether she then rode or gave up" {
  (answer, told) = each<(Fate?, Fate)>((none, :missed), (:missed, :missed), (:canceled, :canceled))
  day = each(second_train_day(1, "7:41", fate: answer), gave_up_day(1, "7:41", fate: answer))
  [for_bus, for_train] = waits_of(day) else panic("she waited twice")
  expect for_bus.losses().is_empty()
  expect for_train.losses() == [Answer { departs: at("7:42"), fate: told }]
  expect for_train.has_miss() == (told == :missed)
  expect for_train.missed_connection() == if told == :missed { some(at("7:42")) } else { none }
}

test "a train that she let go is no loss" {
  wait = waits_of(second_train_day(1, "7:41", fate: :let_go))[1]
  expect wait.losses().is_empty() and wait.missed_connection() is none
}

test "a walk has no wait" { expect wait_on(bus_day(1).steps[0]) is none }
