import test_tabs { css, open_tab }
import ./pages { fortnight, open_with }

with test_tabs

test "Back returns to the screen before" {
  tab = open_tab("/")
  tab.click("Log")
  tab.click("Routes")
  tab.back()
  expect tab.texts(css("header nav [aria-current]")) == ["Log"] and tab.is_visible("Your trips")
}

test "every screen fits a small phone" {
  tab = open_tab("/?screen={each("plan", "log", "routes")}")
  tab.resize(340, 700)
  expect not tab.overflows_horizontally(css("html"))
  tab.click("Log a trip")
  expect not tab.overflows_horizontally(css("dialog"))
}

test "the form for a bad morning fits a small phone" {
  tab = open_tab("/")
  tab.resize(340, 700)
  tab.click("Log a trip")
  tab.type("Left Home", "6:30")
  tab.type("Bus left Shrine stop", "7:48")
  tab.click("I gave up here, at Sawai Station")
  expect tab.count(css(".fate")) == 3 and not tab.overflows_horizontally(css("dialog"))
}

test "nothing that's pressed or typed breaks the page" {
  set_time_limit(3m)
  simulate(only: [], () => open_with(fortnight()).run_random_steps(20))
}
