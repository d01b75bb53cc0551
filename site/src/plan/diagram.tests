import test_tabs { css }
import ../pages { fortnight, open_with }

with test_tabs

test "a day's line and its story follow the replay" {
  tab = open_with(fortnight())
  tab.type("On at least", "4 days in 5")
  expect tab.texts(css(".places span")) == ["Home", "Stop", "Station", "City", "Work"]
  expect tab.count(css(".day")) == 12 and tab.count(css(".day.late")) == 2
  expect tab.is_visible("A typical day") and tab.is_visible("Arrive with 8 min to spare")

  // She reaches the station at 7:44, which is minute 464, and waits there until 8:42.
  tab.click("Mar 3, 2025, snowy, late")
  expect tab.attribute(css(".picked"), "points") == "430,0 435,1 464,2 522,2 552,3 562,4"
  expect tab.texts(css(".story time")) == ["7:10", "7:15", "8:42", "9:12", "9:22"]
  expect tab.texts(css(".story small")) == [
    "5 min",
    "The 7:15, after a 0 min wait. In at 7:44, 6 min late.",
    "The 8:42, after a 58 min wait. In at 9:12, on time.",
    "The one that you needed had gone.",
    "10 min",
  ]
  expect tab.is_visible("Arrive 52 min late")
}

test "a picked day stays picked as the leaving time moves" {
  tab = open_with(fortnight())
  tab.click("Mar 3, 2025, snowy, on time")
  tab.click("A minute later")
  expect tab.attribute("Mar 3, 2025, snowy, late", "aria-pressed") == "true"
}

test "a stranded day ends at the stop" {
  tab = open_with(fortnight())
  tab.type("Arrive by", "9:40")
  tab.press("enter")
  tab.click("A minute later")
  expect tab.is_visible("Stranded at Stop, with nothing left to catch")
  expect tab.attribute(css(".picked"), "points") == "461,0 466,1 600,1"
}
