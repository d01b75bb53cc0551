import test_tabs { css }
import ../pages { open_with }
import ../rules/helpers { bike_day, bus_day }

with test_tabs

test "days on another route are disclosed, and can be left out" {
  tab = open_with(List.filled_by(13, n => match n + 1 {
    11 => bus_day(11, train_delay: 20)
    12 => bus_day(12)
    13 => bus_day(13, weather: :snow)
    else => bike_day(n + 1)
  }))

  expect tab.texts(css(".evidence b")) == ["91% (11 on time, 1 late)"]
  expect tab.texts(css(".caveat"))
    == ["Includes 2 days on other routes.", "Never tried on a snowy day."]
  tab.click("Mar 11, 2025, dry, late")
  expect tab.has_text(css("main"), "You went another way that day.")

  tab.click("Also replay days when I went another way")
  expect tab.texts(css(".evidence b")) == ["100% (10 on time, 0 late)"]
  expect tab.texts(css(".caveat")) == ["Never tried on a snowy day."]
}
