// The legs of a commute, and the routes that string them together.
import json { Json }
import ./clock { Minute }
import ./timetable { Run }

pub table Mode | label: Str | has_timetable: Bool {
  walk         | "Walk"     | false
  bike         | "Bike"     | false
  car          | "Drive"    | false
  bus          | "Bus"      | true
  train        | "Train"    | true
  ferry        | "Ferry"    | true
}

// Routes share legs, so what's logged about a train on one route holds for the others too.
pub data Leg {
  key id: Int,
  mode: Mode,
  from: Text,
  to: Text,
  // How long it's meant to take. Replays go by the log instead.
  minutes: Minute,
  runs: List<Run> = [],
  // The timetables that it had before, oldest first. `Commute` keeps these.
  past_editions: List<List<Run>> = [],
  // What its timetables said before she corrected them. Undo needs these to tell a corrected
  // timetable from a backup's.
  misprints: List<Misprint> = [],
}

// The correction didn't reach the `spared` departures, which only an earlier timetable can have.
pub data Misprint { edition: Size, runs: List<Run>, spared: List<Minute> = [] }

pub data Route { key id: Int, name: Text, legs: List<Int> } where legs.size > 0

pub Leg is Json
pub Route is Json

pub fn Leg.title(self) -> Text { "{@mode.label} from {@from} to {@to}" }

// A leg's timetables are numbered from 0, and this is the number of today's.
pub fn Leg.edition(self) -> Size { @past_editions.size }

pub fn Leg.runs_in(self, edition: Size) -> [Run] {
  require edition <= @edition()

  if edition == @edition() { @runs } else { @past_editions[edition] }
}

// The newest of its timetables that has this departure.
pub fn Leg.newest_with(self, departs: Minute) -> Size? {
  claim if result is some(edition) {
    edition <= @edition() and timetable.lists(@runs_in(edition), departs)
  }

  claim every newer in (result else -1) + 1..=@edition() {
    not timetable.lists(@runs_in(newer), departs)
  }

  for edition in reverse 0..@edition() + 1 {
    if timetable.lists(@runs_in(edition), departs) { return edition }
  }

  none
}
