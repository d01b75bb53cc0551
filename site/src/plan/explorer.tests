import test_tabs { BrowserTab, css }
import ../pages { fortnight, open_with }
import ../rules/helpers { at }

with test_tabs

fn try_leaving(tab: BrowserTab, time: Str) { tab.type("Leaving time", "{at(time)}") }

test "each leaving time has its own counts" {
  tab = open_with(fortnight())
  expect tab.is_visible("What if you left at 6:40?")
  expect tab.texts(css(".tried")) == ["By bus: 91% (11 on time, 1 late)"]
  tab.click("A minute later")
  expect tab.texts(css(".tried")) == ["By bus: 83% (10 on time, 2 late)"]
  try_leaving(tab, "7:10")
  expect tab.is_disabled("A minute later")

  // The recommendation isn't changed by looking around.
  expect tab.texts(css("h1")) == ["Leave home by 6:40"]
}

test "the bars are as tall as their on-time days" {
  tab = open_with(fortnight())
  tab.type("On at least", "4 days in 5")
  heights = tab.bounding_boxes(css(".bar")).map(box => box.height)
  full = tab.bounding_box(css(".plot")).height
  days = heights.map(height => (12.0 * height / full).round().to_int_clamped(0, 12))

  // The chart starts at 6:25. Up to 6:40 she gets the 6:45 bus, and up to 7:10 the 7:15.
  expect days == List.filled(16, 11) + List.filled(30, 10) + List.filled(30, 0)
  expect tab.count(css(".enough")) == 46 and tab.is_visible("10 of 12 days needed")
  expect (tab.bounding_box(css(".target")).y - tab.bounding_boxes(css(".bar"))[16].y).abs() < 3.0
}

test "pressing a bar tries its minute" {
  tab = open_with(fortnight())
  width = tab.bounding_box(css(".plot")).width
  tab.point_at("Leaving time", width * 10.5 / 76.0, 40.0)
  tab.pointer_down()
  tab.pointer_up()
  expect tab.is_visible("What if you left at 6:05?")
}

test "the risk moves to the transfer that fails" {
  tab = open_with(fortnight())
  tab.type("On at least", "4 days in 5")
  expect tab.texts(css(".cause")) == [
    "Changing from bus to train at Station",
    "Running late with no connection to blame",
    "Catching the bus at Stop",
  ]
  expect tab.texts(css(".risks b")) == ["1 of 2 late days", "1 of 2 late days", "0 of 2 late days"]
  track = tab.bounding_boxes(css(".track"))[0].width
  expect tab.bounding_boxes(css(".track div")).map(bar => (100.0 * bar.width / track).round())[..2]
    == [50.0, 50.0]
  expect tab.texts(css(".main-risk")) == [
    "Biggest risks: Changing from bus to train at Station; Running late with no connection to blame",
  ]

  tab.click("A minute later")
  expect tab.texts(css(".cause"))[0] == "Catching the bus at Stop"
  expect tab.texts(css(".risks b"))[0] == "12 of 12 late days"
}

test "a route with too few trips can be explored, but says that it isn't advice" {
  tab = open_with(fortnight())
  tab.click(css("button b", text: "By bike"))
  expect tab.is_visible("What if you left at 7:00?")
  expect tab.texts(css(".tried")) == ["By bike: 100% (11 on time, 0 late)"]
  expect tab.has_text(css(".alert"), "isn't a recommendation")
  expect tab.texts(css(".explorer .own")) == ["Its own trips: 100% (2 on time, 0 late)"]

  tab.click("Rain")
  expect tab.is_visible("No logged day can be replayed on this route yet.")
}
