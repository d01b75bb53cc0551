// The example in README.md, step by step.
import test_tabs { css, open_tab }
import ./pages { begin_trip }

with test_tabs

test "README.md's example goes from Start my own to a leaving time" {
  tab = open_tab("/")
  for press in ["Start my own", "Add a route"] { tab.click(press) }
  tab.type("Name", "Bus and train")
  for (how, to, minutes, times) in [
    ("Walk", "Stop", "5", ""),
    ("Bus", "Station", "20", "6:15 every 30 until 8:15"),
    ("Train", "City", "30", "5:42 every 60 until 9:42"),
    ("Walk", "Work", "10", ""),
  ] {
    for press in ["New leg", how] { tab.click(press) }
    tab.type("To", to)
    tab.type("Usual minutes", minutes)
    if not times.is_empty() { tab.type("Timetable", times) }
    tab.click("Save leg")
  }

  for press in ["Save route", "Plan"] { tab.click(press) }
  expect tab.texts(css(".route :is(.verdict, .detail)")) == ["Too few trips", "0 of the 10 needed"]

  begin_trip(tab, "2025-03-03")
  expect tab.attribute("Reached Work", "placeholder") == "8:22"
  for press in ["Same all week", "Save trip"] { tab.click(press) }
  expect tab.is_visible("Saved 5 trips.")

  begin_trip(tab, "2025-03-10")
  tab.type("Reached Station", "7:44")
  expect tab.is_visible("Didn't get the 7:42")
  expect tab.attribute("Reached Work", "placeholder") == "9:22"
  tab.click("Save trip")

  begin_trip(tab, "2025-03-11")
  for press in ["Same all week", "Save trip"] { tab.click(press) }
  expect tab.is_visible("Saved 4 trips.")

  expect tab.value("Arrive by") == "8:30"
  expect tab.texts(css(".board option:checked")) == ["9 days in 10"]
  expect tab.texts(css(".board :is(h1, .evidence, .main-risk)")) == [
    "Leave home by 7:10",
    "Replayed over 10 logged days: 90% (9 on time, 1 late)",
    "Biggest risk: Changing from bus to train at Station",
  ]
}
