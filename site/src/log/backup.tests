import json
import test_tabs
import ../pages { choose_file, copy_to_phone, fortnight, open_with, saved_log }
import ../rules/helpers { bus_day, commute_with }

with test_tabs

const address = "/?screen=log"

test "a backup carries the log to another browser" {
  tab = open_with(fortnight(), address: address)
  phone = copy_to_phone(tab)
  expect saved_log(phone) == fortnight() and phone.is_visible("Restored 14 logged days.")
}

test "a backup replaces her log only if she agrees" {
  tab = open_with(fortnight(), address: address)
  backup = json.encode(commute_with([bus_day(20)]))
  choose_file(tab, backup)
  tab.click("Cancel")
  expect saved_log(tab) == fortnight()
  choose_file(tab, backup)
  tab.click("Replace")
  expect saved_log(tab) == [bus_day(20)]
}

test "a file that isn't a sound backup changes nothing" {
  tab = open_with(fortnight(), address: address)
  backup = json.encode(commute_with([bus_day(20)]))
  (same_id, no_legs) =
    (backup.replace(`"id":2,"name"`, `"id":1,"name"`), backup.replace("[5,3,4]", "[]"))
  choose_file(tab, each("", "\{}", same_id, no_legs))
  expect tab.is_visible("That file isn't a backup from this page, so nothing was changed.")
  expect saved_log(tab) == fortnight()
}

test "erasing asks first, and takes an unfinished trip too" {
  tab = open_with(fortnight(), address: address)
  tab.click("Log a trip")
  tab.type("Left Home", "705")
  tab.click("Finish later")
  tab.click("Erase everything")
  tab.press("escape")
  expect saved_log(tab) == fortnight()
  tab.click("Erase everything")
  tab.click("Erase")
  expect saved_log(tab) == [] and tab.is_disabled("Log a trip")
}

test "undoing a deletion from the example doesn't touch her own log" {
  tab = open_with([], address: address)
  tab.click("See the example")
  tab.click("Delete Feb 27, 2026")
  tab.click("Back to my commute")
  tab.click("Undo")
  expect saved_log(tab) == []
  tab.click("See the example")
  expect tab.is_visible("Delete Feb 27, 2026")
}
