import test_tabs { css, open_tab, role, wait }
import ../pages { fortnight, open_with, saved_log }
import ../rules/helpers { bike_day, bus_day }

with test_tabs

test "two times log a missed connection" {
  tab = open_with([])
  tab.click("Log a trip")
  tab.type("Date", "2025-03-03")
  tab.click(css("dialog button", text: "Snow"))
  tab.type("Left Home", "705")
  expect tab.attribute("Reached Work", "placeholder") == "8:22"
  tab.type("Reached Station", "744")
  expect tab.is_visible("Didn't get the 7:42")
  expect tab.attribute("Reached Work", "placeholder") == "9:22"
  tab.double_click("Save trip")
  expect saved_log(tab) == [bus_day(3, bus_loses: 9, weather: :snow)]
  expect tab.is_visible("Log a trip")
}

test "she can say which train it was" {
  tab = open_with([])
  tab.click("Log a trip")
  tab.type("Left Home", "705")
  tab.type("Train left Station", "8:42")
  expect tab.texts(css(".delay")) == ["left on time", "left on time"]
  tab.type("Which Train from Station to City", "The 7:42")
  expect tab.texts(css(".delay")) == ["left on time", "left 60 min late"]
}

test "the tenth trip brings a recommendation" {
  tab = open_with(List.filled_by(9, n => bike_day(n + 1)))
  expect tab.has_text(css("h1"), "No recommendation")
  tab.click("Log a trip")
  tab.type("Left Home", "7:00")
  tab.click("Save trip")
  expect tab.texts(css("h1")) == ["Leave home by 7:17"]
}

test "a trip that can't have happened isn't saved" {
  tab = open_with(fortnight())
  tab.click("Log a trip")
  tab.type("Route", "By bus")
  tab.click("Save trip")
  expect tab.texts(role(:alert)) == ["Say when you left."]
  tab.type("Left Home", "705")
  tab.type("Bus left Stop", "709")
  tab.click("Save trip")
  expect tab.texts(role(:alert)) == ["This can't be before 7:10, the time above it."]
  wait(1s)
  expect tab.attribute("Bus left Stop", "aria-invalid") == "true"

  tab.type("Bus left Stop", "")
  for (date, message) in [
    ("2025-03-02", "in the log already"), ("2999-01-01", "hasn't come yet"), ("", "a date"),
  ] {
    tab.type("Date", date)
    tab.click("Save trip")
    expect tab.has_text(role(:alert), message)
  }

  expect saved_log(tab) == fortnight()
}

test "times noted on the way are local, and outlast a reload" {
  tab = open_with([bike_day(1)], zone: "Atlantic/South_Georgia")
  tab.click("Log a trip")
  tab.click("Left Home now")
  tab.click("Finish later")
  wait(31m)
  tab.reload()
  tab.click("Finish trip")
  tab.click("Reached Station now")
  expect (tab.value("Left Home"), tab.value("Reached Station")) == ("7:00", "7:31")

  tab.click("Discard")
  tab.reload()
  tab.click("Log a trip")
  expect tab.value("Left Home") == ""
}

test "a form that's left open overnight takes the new day's trip" {
  tab = open_with([])
  tab.click("Log a trip")
  wait(24h)
  tab.type("Date", "2027-03-02")
  tab.type("Left Home", "705")
  tab.click("Save trip")
  expect saved_log(tab).map(day => "{day.date}") == ["2027-03-02"]
}

test "however long the form has been open, it goes by her own date today" {
  // Tests begin at 9:00 UTC on March 1. This gives the hours that her clock is past that midnight.
  (zone, start) = each(("UTC", 9), ("Asia/Tokyo", 18), ("Pacific/Pago_Pago", -2))
  hours = each(1, 7, 16, 50)
  tab = open_with([], zone: zone)
  tab.click("Log a trip")
  wait(1h * hours)

  march_1 = Date.of(2027, 3, 1) else panic("that's a real date")
  today = march_1.plus_days((start + hours).floor_div(24)) else panic("so is that")
  for offset in -1..=1 {
    tab.type("Date", "{today.plus_days(offset) else today}")
    expect tab.is_visible("Left Home now") == (offset == 0)
    expect tab.is_visible("That day hasn't come yet.") == (offset > 0)
  }
}

test "picking the wrong route for a moment loses none of her times" {
  tab = open_with([bus_day(1)])
  tab.click("Log a trip")
  tab.type("Reached Station", "744")
  tab.type("Route", "By bike")
  tab.press("escape")
  tab.reload()
  tab.click(css("header .primary"))
  tab.type("Route", "By bus")
  expect tab.value("Reached Station") == "744"
}

test "two tabs can each log a day, but not the same one" {
  first = open_with([])
  (second, third) = (open_tab("/"), open_tab("/"))
  for (tab, date) in [(first, "2025-03-01"), (second, "2025-03-02"), (third, "2025-03-01")] {
    tab.click(css("header .primary"))
    tab.type("Date", date)
    tab.type("Left Home", "705")
  }

  for tab in [first, second, third] { tab.click("Save trip") }
  expect saved_log(first) == [bus_day(1), bus_day(2)]
  expect third.has_text(role(:alert), "in the log already")
}

test "canceling a blank form doesn't erase the trip that another tab has begun" {
  first = open_with([])
  first.click("Log a trip")
  second = open_tab("/")
  second.click("Log a trip")
  second.type("Left Home", "705")
  second.click("Finish later")
  first.click(css("dialog footer button:not(.ghost):not(.primary)"))
  second.click(css("header .primary"))
  expect second.value("Left Home") == "705"
}

test "a form that's left open on yesterday's trip doesn't erase today's" {
  first = open_with([])
  first.click("Log a trip")
  first.type("Date", "2025-03-01")
  first.type("Left Home", "705")
  second = open_tab("/")
  second.click("Finish trip")
  second.click("Save trip")
  second.click("Log a trip")
  second.type("Left Home", "659")
  second.click("Finish later")
  first.click(css("dialog button", text: "Rain"))
  second.click("Finish trip")
  expect second.value("Left Home") == "659"
}

test "discarding one day's trip doesn't erase another's" {
  first = open_with([])
  first.click("Log a trip")
  first.type("Left Home", "705")
  second = open_tab("/")
  second.click("Finish trip")
  second.type("Date", "2025-03-01")
  second.type("Left Home", "659")
  second.click("Finish later")
  first.click("Discard")
  second.click(css("header .primary"))
  expect second.value("Left Home") == "659"
}

type Press = note_a_time | change_the_weather | leave

const stops: List<Text> = [
  "Left Home", "Reached Stop", "Bus left Stop", "Reached Station", "Train left Station",
]

test "however two tabs take turns with one trip, it keeps each time that's noted" (
  presses: [(Bool, Press); 5],
) {
  set_time_limit(3m)
  tabs = [open_with([]), open_tab("/")]
  for tab in tabs { tab.click("Log a trip") }
  var noted = 0
  for (is_second, press) in presses {
    tab = tabs[if is_second { 1 } else { 0 }]
    if tab.count(css("dialog")) == 0 { tab.click(css("header .primary")) }
    match press {
      :note_a_time => {
        tab.type(stops[noted], "7:1{noted}")
        noted += 1
      }
      :change_the_weather => tab.click(css("dialog [aria-pressed=false]:nth-child(-n+2)"))
      :leave => tab.click(css("dialog footer button:not(.ghost):not(.primary)"))
    }
  }

  later = open_tab("/")
  later.click(css("header .primary"))
  expect stops.map(field => later.value(field))
    == List.filled_by(stops.size, n => if n < noted { "7:1{n}" } else { "" })
}
