// Opens the form on a trip, and saves it.
import time { Date }
import widgets/toasts
import ../rules/clock { Now }
import ../rules/correction
import ../rules/draft { Draft }
import ../rules/form
import ../rules/week
import ../store
import ./local_time
import ./unfinished

// What the form started from, for as long as it's open.
pub var opened: Draft? = none

pub fn begin() {
  var trip = unfinished.kept else Draft { date: local_time.now().date }
  if trip.entries.is_empty() or trip.legs().any(id => store.current.leg(id) is none) {
    trip.follow(usual_route() else return)
  }

  @opened = trip
}

pub fn correct(date: Date) { @opened = correction.begin(date, store.current) }

pub fn close() { @opened = none }

// Saves the trip, with the `named` days of its week, and tells her how that went. Returns false if
// it's refused.
pub fn save(draft: Draft, named: [Date], now: Now) -> Bool {
  day = form.day_to_save(draft, store.current, now) else return false
  count = store.change(it => week.save(edit it, day, draft.replaces, named, now)) catch refusal {
    toasts.show(refusal.message, kind: :error)
    return false
  }

  message = if count == 1 { "Saved the trip." } else { "Saved {count} trips." }
  if not store.has_save_failed { toasts.show(message, kind: :success) }
  true
}

fn usual_route() -> List<Int>? {
  commute = store.current
  commute.routes.max_by(
    route => commute.log.count(day => commute.route_of(day)?.id == route.id)
  )?.legs
}
