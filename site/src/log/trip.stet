// The trip that's being logged. A new one is kept as she types, so that she can note each time on
// the way, and lose nothing if her phone closes the page in between.
import json { Json }
import locale
import storage
import time { Date }
import ../rules/clock { Now }
import ../rules/correction
import ../rules/draft { Draft }
import ../store

data Kept { draft: Draft? = none }
Kept is Json

live kept = storage.slot("unfinished-trip", Kept {})
var kept_in_example: Draft? = none

// What the form started from, for as long as it's open.
pub var opened: Draft? = none

pub live unfinished = if store.is_example { @kept_in_example } else { @kept.value.draft }

pub fn begin() {
  var trip = @unfinished else Draft { date: now().date }
  if trip.entries.is_empty() or trip.legs().any(id => store.current.leg(id) is none) {
    trip.follow(usual_route() else return)
  }

  @opened = trip
}

pub fn correct(date: Date) { @opened = correction.begin(date, store.current) }

pub fn close() { @opened = none }

pub fn keep(trip: Draft?) {
  if trip == @unfinished { return }
  if store.is_example { @kept_in_example = trip } else { @kept.set(Kept { draft: trip }) }
}

fn usual_route() -> List<Int>? {
  commute = store.current
  commute.routes.max_by(
    route => commute.log.count(day => commute.route_of(day)?.id == route.id)
  )?.legs
}

pub fn now() -> Now {
  moment = Clock.now()
  local = moment + (locale.utc_offset(moment) else 0s)
  of_day = time.time_of_day(local)
  Now { date: time.date(local), minute: Int(of_day.hour) * 60 + Int(of_day.minute) }
}
