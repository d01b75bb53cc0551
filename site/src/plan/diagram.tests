import test_tabs { css, role, wait }
import ../pages { fortnight, open_with, set_deadline }

with test_tabs

test "a day's line and its story follow the replay" {
  tab = open_with(fortnight())
  tab.type("On at least", "4 days in 5")
  expect tab.texts(css(".places span")) == ["Home", "Stop", "Station", "City", "Work"]
  expect tab.count(css(".day")) == 12 and tab.count(css(".day.late")) == 2
  expect tab.is_visible("A typical day") and tab.is_visible("Arrive with 8 min to spare")

  // She reaches the station at 7:44, which is minute 464, and waits there until 8:42.
  tab.click("Mar 3, 2025, snowy, late")
  expect tab.attribute(css(".picked"), "points") == "430,0 435,1 464,2 522,2 552,3 562,4"
  expect tab.texts(css(".story time")) == ["7:10", "7:15", "8:42", "9:12", "9:22"]
  expect tab.texts(css(".story small")) == [
    "5 min",
    "The 7:15, after a 0 min wait. In at 7:44, 9 min late.",
    "The 8:42, after a 58 min wait. In at 9:12, on time.",
    "The one that you needed had gone.",
    "10 min",
  ]
  expect tab.is_visible("Arrive 52 min late")
}

test "a picked day stays picked as the leaving time moves" {
  tab = open_with(fortnight())
  tab.click("Mar 3, 2025, snowy, on time")
  tab.click("A minute later")
  expect tab.attribute("Mar 3, 2025, snowy, late", "aria-pressed") == "true"
}

test "resting on a day's tile names it" {
  tab = open_with(fortnight())
  tab.hover("Mar 4, 2025, snowy, late")
  wait(1s)
  expect tab.texts(role(:tooltip)) == ["Mar 4, 2025, snowy, late"]
}

test "a stranded day ends at the stop" {
  tab = open_with(fortnight())
  set_deadline(tab, "9:40")
  tab.click("A minute later")
  expect tab.is_visible("Stranded at Stop, with nothing left to catch")
  expect tab.attribute(css(".picked"), "points") == "461,0 466,1 600,1"
}

test "a wait lasts until the train really leaves, and the last minute is in time" {
  tab = open_with(fortnight())
  set_deadline(tab, "8:32")
  tab.click("Mar 4, 2025, snowy, on time")
  expect tab.is_visible("The 7:42, after a 17 min wait. In at 8:22, 10 min late.")
  expect tab.is_visible("Arrive with 0 min to spare")
}

test "the timetable and the deadline are drawn at their times" {
  tab = open_with(fortnight())
  tab.type("On at least", "4 days in 5")

  // The graph runs from 7:00 to 9:30, so the 7:15 bus goes from 10% to 23% of the way across.
  graph = tab.bounding_box(css(".graph"))
  lines = tab.bounding_boxes(css(".run, .deadline")).map(
    box => (
      (100.0 * (box.x - graph.x) / graph.width).round().to_int_clamped(-100, 100),
      (100.0 * (box.x + box.width - graph.x) / graph.width).round().to_int_clamped(-100, 100),
    )
  )

  expect lines == [(-10, 3), (10, 23), (30, 43), (-12, 8), (28, 48), (68, 88), (60, 60)]
}
