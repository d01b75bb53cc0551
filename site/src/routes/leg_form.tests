import test_tabs { BrowserTab, css, open_tab, role }
import ../pages { fortnight, open_with }

with test_tabs

fn begin_ferry(tab: BrowserTab) {
  tab.click("Add a leg")
  tab.click("Ferry")
  tab.type("Usual minutes", "25")
  tab.type("From", "Pier")
  tab.type("To", "Island")
}

test "a leg of her own is saved with its timetable" {
  tab = open_tab("/")
  tab.click("Start my own")
  begin_ferry(tab)
  tab.type("Timetable", "6:30 every 45 until 7:30\n8:00 8:40")
  expect tab.texts(css(".runs span")) == ["6:30 → 6:55", "7:15 → 7:40", "8:00 → 8:40"]
  tab.click("Save leg")
  tab.reload()
  expect tab.texts(css(".title b")) == ["Pier → Island"]
  expect tab.is_visible("Ferry, 3 departures from 6:30 to 8:00")
}

test "a leg that's half filled in says what it needs" {
  tab = open_with([], address: "/?screen=routes")
  tab.click("Add a leg")
  tab.click("Save leg")
  expect tab.texts(role(:alert)) == ["Say where this leg starts and ends."]
  tab.click("Cancel")

  begin_ferry(tab)
  tab.click("Save leg")
  expect tab.texts(role(:alert)) == ["Enter at least one departure."]
  tab.type("Timetable", "7:00\n8:00 7:30")
  tab.click("Save leg")
  expect tab.is_visible("Line 2 ends before it starts.")
  tab.type("Usual minutes", "-3")
  tab.click("Save leg")
  expect tab.texts(role(:alert)) == ["Say how many minutes this leg usually takes."]
}

test "a new timetable changes the advice" {
  tab = open_with(fortnight(), address: "/?screen=routes")
  tab.click("Edit Bus from Stop to Station")
  expect tab.value("Timetable") == "6:45\n7:15\n7:45"
  tab.type("Timetable", "6:55\n7:15\n7:45")
  tab.click("Save leg")
  tab.click("Plan")
  expect tab.texts(css("h1")) == ["Leave home by 6:50"]
}

test "a leg can be deleted and brought back, unless it's in use" {
  tab = open_with([], address: "/?screen=routes")
  tab.click("Delete Bus from Stop to Station")
  expect tab.is_visible("A route or a logged trip still uses this leg.")

  begin_ferry(tab)
  tab.type("Timetable", "7:00")
  tab.click("Save leg")
  tab.click("Delete Ferry from Pier to Island")
  expect tab.count(css(".leg")) == 5
  tab.click("Undo")
  expect tab.count(css(".leg")) == 6
}

test "a place that another leg names is suggested" {
  tab = open_with([], address: "/?screen=routes")
  tab.click("Add a leg")
  tab.type("To", "st")
  expect tab.texts(css("[role=listbox] [role=option]")) == ["Stop", "Station"]
  tab.click(role(:option, "Station"))
  expect tab.value("To") == "Station" and tab.count(css("[role=listbox] [role=option]")) == 0
}

test "a new place isn't met with a complaint, which would cover the buttons" {
  tab = open_with([], address: "/?screen=routes")
  begin_ferry(tab)
  expect not tab.is_visible("No matches")
}

// With a drop-down list, these keys left Ferry to be chosen by the press on the button. The
// timetable then appeared, and moved the button away before the release.
test "Save stays put when the way to travel was being picked by the keys" {
  tab = open_with([], address: "/?screen=routes")
  tab.click("Add a leg")
  for key in ["space", "end"] { tab.press(key) }
  tab.click("Save leg")
  expect tab.texts(role(:alert)) == ["Say where this leg starts and ends."]
}
