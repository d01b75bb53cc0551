// What the trip's form makes of a draft: the trip that it shows, and the days that it saves.
import time { Date }
import ./blanks { Filled }
import ./clock { Now }
import ./commute { Commute }
import ./correction { has_times_of, is_unchanged_until, keeps_the_past }
import ./days { Day }
import ./draft { Draft }
import ./editions { TripLeg, is_filed }
import ./questions { is_reanswered }
import ./week

// The draft's legs, without any that has been deleted.
pub fn route_of(draft: Draft, commute: Commute) -> List<TripLeg> {
  editions.along(commute.legs_of(draft.legs()), commute.day_on(draft.replaces))
}

// The trip as the form shows it, or none if one of its legs has been deleted.
pub fn preview(draft: Draft, commute: Commute) -> Filled? {
  // It goes no further than a stop where she says that she gave up.
  claim if result is some(trip)
      and trip.problem is none
      and commute.legs_of(draft.legs()) returns legs {
    every stop, leg in legs {
      if draft.entries[stop].gave_up and leg.mode.has_timetable { trip.steps.size <= stop }
    }
  }

  route = route_of(draft, commute)
  if route.size != draft.entries.size { return none }
  var filled = blanks.fill_in(draft, route)
  was = commute.day_on(draft.replaces) else return filled

  // If she has changed no time, then her times are the logged ones, and all of them are past.
  if filled.problem is none and has_times_of(draft, was, commute) {
    filled = Filled { steps: was.steps, problem: none, gave_up: was.gave_up }
  }

  correction.with_past(draft, filled, was, route)
}

// Drops each answer whose departure is no longer listed. While a time is wrong, there's no telling.
pub fn drop_unlisted(edit draft: Draft, commute: Commute) {
  // Nothing changes past the stop where she says that she gave up.
  claim draft.entries.size == old draft.entries.size
  claim if commute.legs_of(old draft.legs()) returns route and route.size == draft.entries.size {
    every stop, leg in route {
      if (old draft.entries)[stop].gave_up and leg.mode.has_timetable {
        every at, was in old draft.entries { at <= stop or draft.entries[at] == was }
      }
    }
  }

  filled = preview(draft, commute) else return
  if filled.problem is not none { return }
  for at, edit entry in draft.entries {
    if at == filled.steps.size and filled.gave_up is some(stop) {
      entry.answers = stop.answers()
    } else if filled.steps.get(at) is some(step) {
      entry.answers = step.ride?.answers else []
      entry.was_nothing_running = false
    }
  }
}

// The day to save, or none if something is still wrong with it.
pub fn day_to_save(draft: Draft, commute: Commute, now: Now) -> Day? {
  claim if result is some(day) { day.date == draft.date and day.weather == draft.weather }

  // No trip is saved with a time that hasn't come yet.
  claim if result is some(day) and day.date >= now.date {
    day.date == now.date
      and (day.gave_up?.reached else 0) <= now.minute
      and every step in day.steps {
        max(step.began, step.ended) <= now.minute and (step.ride?.left else 0) <= now.minute
      }
  }

  // A new trip has the whole of her route, even if she gave up.
  claim if result is some(day)
      and draft.replaces is none
      and commute.legs_of(draft.legs()) returns route {
    day.is_on(route)
  }

  // A correction of the date, the weather or an answer changes nothing else. In any other trip,
  // each ride that isn't kept goes by the timetable that `is_its_edition` gives it.
  claim if result is some(day) {
    spec original = commute.log.first_where(it => it.date == draft.replaces)
    if original is some(was) and has_times_of(draft, was, commute) {
      day.steps.size == was.steps.size
        and every at, step in day.steps {
          is_reanswered(step, was.steps[at], draft.entries[at].answers)
        }
        and day.untaken() == was.untaken()
        and (day.gave_up?.reached, day.gave_up?.missed)
          == (was.gave_up?.reached, was.gave_up?.missed)
    } else {
      every at, step in day.steps {
        (original is some(was) and is_unchanged_until(at + 1, day.steps, was))
          or commute.legs.any(leg => is_filed(step, editions.in_trip(leg, original)))
      }
    }
  }

  // Correcting a time keeps the miss and the answers of every ride that had already left, and of
  // the stop where she had already given up.
  claim if result is some(day)
      and commute.log.first_where(it => it.date == draft.replaces) is some(was) {
    keeps_the_past(day.steps, day.gave_up, was, draft.entries)
  }

  (date, filled) = (try draft.date, try preview(draft, commute))
  if filled.problem is not none { return none }

  steps = filled.steps
  trip = Day { date, weather: draft.weather, steps, gave_up: filled.gave_up }
  if not now.has_reached(date, trip.arrived()) { return none }
  prove every at in 0..steps.size { steps[at].ended <= trip.arrived() } by { trip.ends_last(at) }
  trip
}

// The other days that saving would fill in.
pub fn days_to_fill(draft: Draft, commute: Commute, now: Now) -> List<Date> {
  claim if not draft.is_same_all_week or draft.replaces is not none { result.is_empty() }

  date = draft.date else return []
  if not (draft.is_same_all_week and draft.offers_week()) { return [] }
  week.free_days(date, preview(draft, commute)?.ends() else 0, commute.log, now)
}
