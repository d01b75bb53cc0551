import test_tabs { css, open_tab, role }
import ../pages { fortnight, open_with }

with test_tabs

test "a route is built leg by leg, each starting where the last one ended" {
  tab = open_tab("/")
  tab.click("Start my own")
  tab.click("Add a route")
  tab.type("Name", "On foot")
  for place in ["Bridge", "School"] {
    tab.click("New leg")
    tab.type("To", place)
    tab.type("Usual minutes", "10")
    tab.click("Save leg")
  }

  tab.click("Save route")
  expect tab.texts(css(".stop")) == ["Home", "Bridge", "School"]
  tab.click("Plan")
  expect tab.texts(css(".detail")) == ["0 of the 10 needed"]
}

test "a route needs a name, and legs that no other has" {
  tab = open_with([], address: "/?screen=routes")
  tab.click("Add a route")
  tab.click("Save route")
  expect tab.texts(role(:alert)) == ["Give the route a name."]
  tab.type("Name", "Again")
  tab.click("Save route")
  expect tab.texts(role(:alert)) == ["Add at least one leg."]
  for leg in ["Bike from Home to Station", "Train from Station to City", "Walk from City to Work"] {
    tab.click("Add {leg}")
  }

  tab.click("Save route")
  expect tab.texts(role(:alert)) == ["“By bike” already has just these legs."]
}

test "legs that don't join up are pointed out, and can be put in order" {
  tab = open_with([], address: "/?screen=routes")
  tab.click("Add a route")
  tab.click("Add Train from Station to City")
  tab.click("Add Bike from Home to Station")
  expect tab.texts(css(".warning")) == ["One leg ends at City, but the next starts at Home."]

  tab.press_in(css("dialog li:last-child button:first-child:not(.ghost)"), "space")
  tab.press("up")
  tab.press("space")
  expect tab.texts(css(".chosen span")) == ["Home → Station", "Station → City"]
  expect tab.count(css(".warning")) == 0
}

test "a canceled edit changes nothing" {
  tab = open_with([], address: "/?screen=routes")
  tab.click("Edit By bike")
  tab.click("Take out Walk from City to Work")
  tab.press("escape")
  tab.click("Edit By bike")
  expect tab.count(css(".chosen")) == 3
}

test "a deleted route comes back with its trips" {
  tab = open_with(fortnight(), address: "/?screen=routes")
  tab.click("Delete By bus")
  expect tab.texts(css("h3")) == ["By bike"]
  tab.click("Undo")
  tab.click("Plan")
  expect tab.texts(css("h1")) == ["Leave home by 6:40"]
}

test "Undo doesn't overwrite a route that another tab has saved since" {
  first = open_with([], address: "/?screen=routes")
  second = open_tab("/?screen=routes")
  second.click("Edit By bike")
  second.type("Name", "By e-bike")
  first.click("Delete By bike")
  second.click("Save route")
  first.click("Undo")
  expect first.texts(css("h3")) == ["By bus", "By e-bike"]
}
