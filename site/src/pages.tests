// What the page tests share.
import json
import test_tabs { BrowserTab, css, open_blank_tab }
import ./rules/commute { Commute }
import ./rules/days { Day }
import ./rules/helpers { bike_day, bus_day, commute_with }

// Opens the page on the small commute of rules/helpers.tests, with this log.
pub fn open_with(log: [Day], address: Str = "/", zone: Str = "UTC") -> BrowserTab {
  open_commute(commute_with(log), address: address, zone: zone)
}

pub fn open_commute(commute: Commute, address: Str = "/", zone: Str = "UTC") -> BrowserTab {
  tab = open_blank_tab()
  tab.store(:local, "commute", json.encode(commute))
  tab.set_time_zone(zone)
  tab.visit(address)
  tab
}

// Twelve trips by bus, and two by bike. In the snow, the bus misses the train on the 3rd, and the
// train is ten minutes late on the 4th. On the 5th the bus is as late as on the 3rd, but the train
// waits.
pub fn fortnight() -> List<Day> {
  List.filled_by(14, n => match n + 1 {
    3 => bus_day(3, bus_delay: 6, weather: :snow)
    4 => bus_day(4, train_delay: 10, weather: :snow)
    5 => bus_day(5, bus_delay: 6, train_delay: 2, weather: :rain)
    13 | 14 => bike_day(n + 1)
    else => bus_day(n + 1)
  })
}

pub fn saved_commute(tab: BrowserTab) -> Commute {
  json.decode<Commute>(tab.stored(:local, "commute") else panic("nothing is saved"))
}

pub fn saved_log(tab: BrowserTab) -> List<Day> { saved_commute(tab).log }

pub fn choose_file(tab: BrowserTab, text: Str) {
  tab.add_file("backup.json", "application/json", text.bytes)
  tab.click("Restore a backup")
  tab.type(css("input[type=file]"), "backup.json")
}
