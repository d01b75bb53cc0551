import test_tabs { css }
import ../pages { open_with }
import ../rules/helpers { bike_day, bus_day }

with test_tabs

test "each leg learns from every route that uses it, by weather" {
  log = [
    bus_day(1, train_delay: 1),
    bike_day(2, minutes: 20, train_delay: 9),
    bike_day(3, minutes: 31),
    bike_day(4, minutes: 22, train_delay: 2),
    bus_day(5, bus_loses: 10, weather: :snow),
  ]

  tab = open_with(log, address: "/?screen=routes")
  expect tab.texts(css(".leg:nth-child(2) .words > *")) == [
    "Got in on time",
    "1 dry trip",
    "Got in 10 min late",
    "1 snowy trip",
  ]
  expect tab.texts(css(".leg:nth-child(3) .words > *")) == [
    "Usually 2 min late, at worst 9 min late",
    "4 dry trips",
    "Got in on time",
    "1 snowy trip, missed on 1",
  ]
  expect tab.texts(css(".leg:nth-child(5) .words > *"))
    == ["Usually 22 min, at worst 31 min", "3 dry trips"]
}

test "the dot for a usual day lies between the best and the worst" {
  log = [bike_day(1, minutes: 20), bike_day(2, minutes: 23), bike_day(3, minutes: 30)]
  tab = open_with(log, address: "/?screen=routes")
  bar = tab.bounding_box(css(".leg:nth-child(5) .reach"))
  dot = tab.bounding_box(css(".leg:nth-child(5) .usual"))
  expect (10.0 * (dot.x + dot.width / 2.0 - bar.x) / bar.width).round() == 3.0
}

test "a leg with no trips says so" {
  expect open_with([], address: "/?screen=routes").count(css("small", text: "No trips on it yet."))
    == 5
}
