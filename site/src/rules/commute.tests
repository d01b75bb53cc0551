import ./helpers {
  at, bike, bike_day, bus, bus_day, busless_day, commute_with, gave_up_day, march, run, to_work,
  train,
}

test "a date can be logged only once" {
  var commute = commute_with([bus_day(1), bus_day(2)])
  expect commute.save_day(bike_day(1)) fails Refusal.already_logged
  expect commute.save_day(bike_day(1), replaces: march(2)) fails Refusal.already_logged
  commute.save_day(bike_day(1), replaces: march(1))
  commute.save_day(bus_day(3), replaces: march(2))
  expect commute.log == [bike_day(1), bus_day(3)]
}

test "a leg stays for as long as a route or a trip needs it" {
  var commute = commute_with([bike_day(1)])
  commute.remove_route(2)
  expect commute.route_of(bike_day(1)) is none
  expect commute.remove_leg(bike.id) fails Refusal.leg_in_use
  commute.remove_day(march(1))
  commute.remove_leg(bike.id)
  expect commute.save_day(bike_day(1)) fails Refusal.leg_gone
  expect commute.save_route(Route {
    id: 2,
    name: "By bike",
    legs: [bike.id],
  }) fails Refusal.leg_gone
}

test "a trip that she gave up keeps its route, and the legs that she didn't finish" {
  var commute = commute_with([busless_day(1)])
  expect commute.route_of(busless_day(1))?.name == "By bus"
  for route in [1, 2] { commute.remove_route(route) }
  expect commute.remove_leg(each(bus.id, train.id, to_work.id)) fails Refusal.leg_in_use
}

test "a backup can't give up at a walk, under no timetable, or at another time than she got there" {
  commute = commute_with([gave_up_day(1, "7:44", fate: :missed)])
  text = json.encode(commute)
  expect json.try_decode<Commute>(text) == commute
  (was, now) = each(
    (`{"leg":3,"edition":0},`, ""),
    (`{"leg":3,"edition":0}`, `{"leg":3,"edition":1}`),
    (`{"leg":4}`, `{"leg":6}`),
    (`"reached":464`, `"reached":465`),
    (`"answer":"missed"`, `"answer":"let_go"`),
    (`"was_nothing_running":false`, `"was_nothing_running":true`),
  )

  expect json.try_decode<Commute>(text.replace(was, now)) is none
}

test "a bus can't become a walk" {
  var commute = commute_with([])
  expect commute.save_leg(Leg { ..bus, mode: :walk }) fails Refusal.kind_changed
}

test "a leg keeps each timetable that it has had, and other edits add none" {
  var commute = commute_with([bus_day(1)])
  commute.save_leg(Leg { ..bus, from: "Shrine" })
  for count in [2, 2, 1] { commute.save_leg(Leg { ..bus, runs: bus.runs[..count] }) }
  expect commute.leg(bus.id)
    == Leg { ..bus, runs: bus.runs[..1], past_editions: [bus.runs, bus.runs[..2]] }
}

const slower_bus = Leg { ..bus, runs: timetable.parse("6:45 every 30 until 7:45", 29) }

test "a correction keeps a missed train, though the bus is now due in too late for it" {
  var commute = commute_with([bus_day(1, bus_loses: 9)])
  commute.correct_leg(slower_bus)
  steps = commute.log[0].steps
  expect steps[1].ride?.run == run("7:15", "7:44") and steps[1].ended == at("7:44")
  expect steps[2].ride?.missed == at("7:42")
}

test "a correction leaves alone an older log's bus that isn't in the timetable" {
  moved = Leg { ..bus, runs: [run("7:17", "7:40")] }
  var commute = commute_with([bus_day(1)], lines: [moved, helpers.train])
  commute.correct_leg(Leg { ..bus, runs: [run("7:17", "7:44")] })
  expect commute.log == [bus_day(1)]
}

test "a backup can't answer for the train that she took, or give one train two answers" {
  text = json.encode(commute_with([bus_day(1, bus_loses: 9)]))
  canceled = `{"departs":462,"fate":"canceled"}`
  (other, is_sound) = each(
    (`{"departs":402,"fate":"missed"}`, true),
    (`{"departs":462,"fate":"missed"}`, false),
    (`{"departs":522,"fate":"missed"}`, false),
  )

  edited = text.replace(
    `"missed":462,"edition":0,"answers":[`,
    `"missed":462,"edition":0,"answers":[` + "{canceled},{other}",
  )
  expect edited != text and (json.try_decode<Commute>(edited) is not none) == is_sound
}

test "a commute reads back, unless it has been made to break a rule" {
  commute = commute_with([bus_day(1), bike_day(2)])
  text = json.encode(commute)
  expect json.try_decode<Commute>(text) == commute
  expect json.try_decode<Commute>(text.replace("2025-03-02", "2025-03-01")) is none
  expect json.try_decode<Commute>(text.replace(`"leg":5`, `"leg":6`)) is none
  expect json.try_decode<Commute>(text.replace(`"left":435`, `"left":429`)) is none
  expect json.try_decode<Commute>(text.replace(`"edition":0`, `"edition":1`)) is none
}
