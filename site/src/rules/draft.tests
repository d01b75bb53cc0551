import ./clock
import ./helpers { bike_day, by_bus, draft_of, march }

test "changing route keeps the times of the legs that they share" {
  var draft = draft_of(bike_day(1, train_delay: 3))
  draft.follow(by_bus.map(leg => leg.id))
  expect draft.entries.map(entry => entry.ended) == ["", "", "8:15", "8:25"]
}

type LegId = Int where 1 <= it <= 5

test "through any changes of route, each leg keeps what was last typed for it" (
  visits: [(List<LegId>, Minute); 5],
) {
  var draft = Draft { date: march(1) }, last_typed = Map<Int, Text>()
  for (route, minute) in visits {
    ids = Set.of(route.map(id => Int(id))).keys()
    draft.follow(ids)
    expect draft.legs() == ids and draft.is_begun() == (last_typed.size > 0)
    for edit entry in draft.entries {
      expect entry.ended == (last_typed.get(entry.leg) else "")
      entry.ended = clock.show(minute)
      last_typed[entry.leg] = entry.ended
    }
  }
}
