import test_tabs { css, open_tab, role }
import ./pages { fortnight, open_saved, open_with, set_deadline }

with test_tabs

test "a change to the example isn't saved" {
  tab = open_tab("/")
  set_deadline(tab, "9:30")
  expect tab.texts(css("h1")) != ["Leave home by 7:06"]
  tab.reload()
  expect tab.texts(css("h1")) == ["Leave home by 7:06"]
}

test "her own commute starts empty, and she can look at the example again" {
  tab = open_tab("/")
  tab.click("Start my own")
  tab.click("Plan")
  expect tab.is_visible("Find out how late you can leave")
  tab.click("See the example")
  expect tab.texts(css("h1")) == ["Leave home by 7:06"]
  tab.click("Back to my commute")
  expect tab.is_visible("Find out how late you can leave")
}

test "she's told when a save fails" {
  tab = open_with(fortnight())
  tab.set_storage_full(true)
  tab.type("On at least", "19 days in 20")
  expect tab.has_text(role(:alert), "couldn't save")
}

test "she's told when her log can't be read" {
  tab = open_saved("not a log")
  expect tab.has_text(role(:alert), "can't be read")
}
