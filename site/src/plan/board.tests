import test_tabs { BrowserTab, css, open_tab }
import ../pages { fortnight, open_commute, open_with, set_deadline }
import ../rules/days { Day, Weather }
import ../rules/helpers { bike_day, bus_day, fuller_commute_with, gave_up_day }

with test_tabs

test "a first visit shows the example's answer" {
  tab = open_tab("/")
  expect tab.texts(css("h1")) == ["Leave home by 7:06"]
}

test "the leaving time follows the reliability, and comes with its counts" {
  tab = open_with(fortnight())
  tab.type("On at least", "4 days in 5")
  expect tab.texts(css("h1")) == ["Leave home by 7:10"]
  expect tab.texts(css(".evidence")) == ["Replayed over 12 logged days: 83% (10 on time, 2 late)"]

  tab.type("On at least", "9 days in 10")
  expect tab.texts(css("h1")) == ["Leave home by 6:40"]
  expect tab.texts(css(".evidence")) == ["Replayed over 12 logged days: 91% (11 on time, 1 late)"]
}

test "the biggest risk is the one that loses the most days from the recommended time" {
  tab = open_with(List.filled_by(15, n => match n + 1 {
    1 => bus_day(1, train_delay: 9)
    2 | 3 => bus_day(n + 1, bus_loses: 9)
    else => bus_day(n + 1)
  }))

  tab.type("On at least", "4 days in 5")
  expect tab.texts(css(".main-risk")) == ["Biggest risk: Changing from bus to train at Station"]

  // The earlier bus makes every change, which leaves only the slow train.
  tab.type("On at least", "9 days in 10")
  expect tab.texts(css(".main-risk")) == ["Biggest risk: Running late with no connection to blame"]

  set_deadline(tab, "8:31")
  expect tab.texts(css(".evidence b")) == ["100% (15 on time, 0 late)"]
  expect tab.count(css(".main-risk")) == 0
}

test "the deadline is saved, and one that isn't a time is turned down" {
  tab = open_with(fortnight())
  set_deadline(tab, "835")
  set_deadline(tab, "soon")
  expect tab.value("Arrive by") == "8:35"
  tab.reload()
  expect tab.texts(css("h1")) == ["Leave home by 7:10"]
}

test "all that's shown is about the recommended route and her own deadline" {
  by_bike = List.filled_by(10, n => bike_day(n + 12, minutes: if n == 0 { 40 } else { 25 }))
  tab = open_with(List.filled_by(11, n => bus_day(n + 1)) + by_bike)
  tab.click("Also replay days when I went another way")
  set_deadline(tab, "9:30")

  // The 8:42 train will do now, and only her one slow ride misses it.
  counts = "90% (9 on time, 1 late)"
  expect tab.texts(css("h1")) == ["Leave home by 8:17"]
  expect tab.has_text(css(".board .way"), "By bike") and tab.texts(css(".evidence b")) == [counts]
  expect tab.texts(css(".main-risk")) == ["Biggest risk: Catching the train at Station"]
  expect tab.texts(css(".verdict")) == ["Leave by 7:40", "Leave by 8:17"]
  expect tab.texts(css(".tried")) == ["By bike: {counts}"]
  expect tab.attribute("Leaving time", "aria-valuetext") == "8:17, {counts}"

  // Looking at another route doesn't make it the recommended one.
  tab.click(css("button b", text: "By bus"))
  expect tab.texts(css(".tried")) == ["By bus: 100% (11 on time, 0 late)"]
  expect tab.texts(css(".route .name > *")) == ["By bus", "By bike", "Latest start"]
}

test "a stricter reliability needs more trips" {
  tab = open_with(fortnight())
  tab.type("On at least", "49 days in 50")
  expect tab.is_visible("A route needs 50 logged trips before it can promise 49 days in 50.")
  expect tab.texts(css(".detail")) == ["12 of the 50 needed", "2 of the 50 needed"]
}

test "a route with too few trips gets no time" {
  tab = open_with(fortnight())
  expect tab.texts(css(".verdict")) == ["Leave by 6:40", "Too few trips"]
  expect tab.texts(css(".detail")) == ["91% (11 on time, 1 late)", "2 of the 10 needed"]

  tab.click("Snow")
  expect tab.has_text(css("h1"), "No recommendation")
  expect tab.is_visible("A route needs 10 logged snowy trips before it can promise 9 days in 10.")
  expect tab.texts(css(".detail")) == ["2 of the 10 needed", "0 of the 10 needed"]
}

test "a deadline that can't be met says how close it comes" {
  tab = open_with(fortnight())
  set_deadline(tab, "8:22")
  expect tab.has_text(css(".evidence"), "However early you leave")
  expect tab.texts(css(".detail"))[0] == "At best 83% (10 on time, 2 late)"
}

test "a route that's only part of her usual one has no trips of its own" {
  tab = open_with(fortnight(), address: "/?screen=routes")
  tab.click("Add a route")
  tab.type("Name", "From the station")
  for leg in ["Train from Station to City", "Walk from City to Work"] { tab.click("Add {leg}") }
  tab.click("Save route")
  tab.click("Plan")
  expect tab.texts(css("h1")) == ["Leave home by 6:40"]
  expect tab.texts(css(".detail"))[2] == "0 of the 10 needed"
}

fn answer(tab: BrowserTab) -> List<Text> {
  tab.texts(css(".board :is(h1, .evidence b, .omission)"))
}

test "the board says how many days it leaves out, and what the route was never tried in" {
  tab = open_commute(fuller_commute_with(List.filled_by(25, n => match n + 1 {
    1..=10 => bike_day(n + 1)
    11..=20 => bus_day(n + 1)
    else => Day { ..gave_up_day(n + 1, "7:35", no_trains: true), weather: :snow }
  })))

  (leave, untried) = ("Leave home by 7:17", "Never tried on a snowy day.")
  expect tab.has_text(css(".board .way"), "By bike")
  expect answer(tab) == [leave, "100% (20 on time, 0 late)", "Leaves out 5 logged days.", untried]
  tab.click("Dry")
  expect answer(tab) == [leave, "100% (20 on time, 0 late)"]
  tab.click("Also replay days when I went another way")
  expect answer(tab) == [leave, "100% (10 on time, 0 late)", "Leaves out 10 logged days."]
  tab.click("Any")
  expect answer(tab) == [leave, "100% (10 on time, 0 late)", "Leaves out 15 logged days.", untried]
}

test "the board names each kind of weather that the route was never tried in" {
  cycled = List.filled_by(10, n => bike_day(n + 1, left_home: "7:15"))
  log = cycled + [bus_day(11, weather: :rain), bus_day(12, weather: :snow)]
  expect answer(open_commute(fuller_commute_with(log))) == [
    "Leave home by 7:17",
    "100% (10 on time, 0 late)",
    "Leaves out 2 logged days.",
    "Never tried on a rainy or snowy day.",
  ]
}

test "one day that's left out is a day, and with no recommendation the board says nothing of it" {
  tab = open_with(fortnight()[..13])
  expect tab.texts(css(".board .omission")) == ["Leaves out 1 logged day."]
  tab.type("On at least", "19 days in 20")
  expect tab.count(css(".board .omission")) == 0
}

type Way = by_bus | by_bike | gave_up

// The number in this line of the board, or 0 if the line isn't there.
fn days_in(tab: BrowserTab, start: Str) -> Int {
  line = tab.texts(css(".board p")).first_where(it => it.starts_with(start)) else return 0
  line.words().list()[2].to_int() else panic("its third word is a number")
}

test "the days that the board counts and leaves out add up to her days in that weather" (
  others: [(Way, Weather)?; 4],
  usual: Weather,
  is_any_weather: Bool,
  may_borrow: Bool,
) {
  set_time_limit(3m)
  var log = List.filled_by(12, n => Day { ..bike_day(n + 1), weather: usual })
  for (way, weather) in others.filter_map(it => it) {
    day = match way {
      :by_bus => bus_day(log.size + 1)
      :by_bike => bike_day(log.size + 1)
      :gave_up => gave_up_day(log.size + 1, "7:35", no_trains: true)
    }

    log.push(Day { ..day, weather })
  }

  var commute = fuller_commute_with(log)
  (commute.goal.reliability, commute.goal.may_borrow) = (:relaxed, may_borrow)
  tab = open_commute(commute)
  if not is_any_weather { tab.click(usual.label) }
  expect days_in(tab, "Replayed over") + days_in(tab, "Leaves out")
    == log.count(day => is_any_weather or day.weather == usual)
  expect tab.texts(css(".board .omission")).filter(line => line.starts_with("Never"))
    == tab.texts(css(".route:last-child .caveat")).filter(line => line.starts_with("Never"))
}
