// All that a commuter has entered. The claims below are also checked when it's read back from
// storage or a backup.
import json { Json }
import time { Date }
import ./advice { Reliability }
import ./clock { Minute }
import ./days { Day, Filing, Step }
import ./legs { Leg, Route }
import ./misprints
import ./timetable { Run }

pub data Goal {
  deadline: Minute = 8 * 60 + 30,
  reliability: Reliability = :careful,
  may_borrow: Bool = true,
}

pub type Commute {
  pub goal: Goal,
  pub readonly legs: List<Leg>,
  pub readonly routes: List<Route>,
  pub readonly log: List<Day>,
}
  // No day is logged twice, so none is counted twice.
  // allow(slow-guard): A log grows by one day a day.
  claim every later in 0..@log.size {
    every earlier in 0..later { @log[earlier].date != @log[later].date }
  }
  // allow(slow-guard): A commute has a handful of legs.
  claim every later in 0..@legs.size {
    every earlier in 0..later { @legs[earlier].id != @legs[later].id }
  }
  // allow(slow-guard): A commute has a handful of routes.
  claim every later in 0..@routes.size {
    every earlier in 0..later { @routes[earlier].id != @routes[later].id }
  }
  // No route or logged trip is left with a leg or a timetable that has gone.
  // allow(slow-guard): A commute has a handful of routes and legs.
  claim every route in @routes {
    every id in route.legs { @legs.any(leg => leg.id == id) }
  }
  // allow(slow-guard): A trip has a handful of steps.
  claim every day in @log {
    every step in day.steps { @legs.any(leg => is_filed_under(step.filing(), leg)) }
  }
  // allow(slow-guard): A trip has a handful of legs.
  claim every day in @log {
    every untaken in day.untaken() { @legs.any(leg => is_filed_under(untaken, leg)) }
  }

pub Commute is Json

pub table Refusal  | message: Str {
  already_logged   | "That day is in the log already. Edit it there, or pick another date."
  leg_gone         | "One of these legs has been deleted."
  leg_in_use       | "A route or a logged trip still uses this leg."
  kind_changed     | "A leg can't gain or lose its timetable. Add a new leg instead."
  timetable_gone   | "The timetable that this trip was logged under has gone."
  already_back     | "A backup or another tab has put that back already."
  other_departures | "This leg's departures have changed meanwhile, so this can't be a correction."
}

fn is_filed_under(filing: Filing, leg: Leg) -> Bool {
  leg.id == filing.leg
    and leg.mode.has_timetable == (filing.edition is not none)
    and (filing.edition else 0) <= leg.edition()
}

fn has_its_legs(day: Day, legs: [Leg]) -> Bool {
  day.steps.all(step => legs.any(leg => is_filed_under(step.filing(), leg)))
    and day.untaken().all(untaken => legs.any(leg => is_filed_under(untaken, leg)))
}

pub fn Commute.new() -> Commute { Commute { goal: Goal {}, legs: [], routes: [], log: [] } }

pub fn Commute.leg(self, id: Int) -> Leg? { @legs.first_where(leg => leg.id == id) }

pub fn Commute.legs_of(self, ids: [Int]) -> List<Leg> {
  claim result.all(leg => @legs.has(leg))
  claim if ids.all(id => @legs.any(leg => leg.id == id)) { result.map(leg => leg.id) == ids }

  ids.filter_map(id => @leg(id))
}

pub fn Commute.day_on(self, date: Date?) -> Day? { @log.first_where(day => day.date == date) }

// The route that a logged day followed, unless that has been changed or deleted since.
pub fn Commute.route_of(self, day: Day) -> Route? {
  @routes.first_where(route => route.legs == day.legs())
}

pub fn Commute.uses_leg(self, id: Int) -> Bool {
  @routes.any(route => route.legs.has(id)) or @log.any(day => day.has_leg(id))
}

// Replaces the leg that has this id, or adds it if there's none. A timetable that's replaced is
// kept even if no trip in the log needs it, since Undo may bring back one that does.
pub fn Commute.save_leg(edit self, leg: Leg) {
  claim fails == old @legs.any(
    other => other.id == leg.id and other.mode.has_timetable != leg.mode.has_timetable
  )
  claim if succeeds {
    @legs.any(saved => saved.id == leg.id and saved.runs == leg.runs)
  }

  // No edit changes a logged trip, or the timetable that it was logged under.
  claim @log == old @log
  claim every at, before in old @legs {
    @legs[at].id == before.id and every edition in 0..=before.edition() {
      @legs[at].runs_in(edition) == before.runs_in(edition)
    }
  }

  at = @legs.find_where(other => other.id == leg.id) else return @legs.push(leg)
  if @legs[at].mode.has_timetable != leg.mode.has_timetable { fail Refusal.kind_changed }

  var past_editions = @legs[at].past_editions
  if leg.runs != @legs[at].runs { past_editions.push(@legs[at].runs) }
  @legs[at] = Leg { ..leg, past_editions, misprints: copy @legs[at].misprints }
}

// Whether this edit of a leg could be a correction as well as a new timetable, and either some
// trip is logged under the present one or correcting it would change a ride's delay.
pub fn Commute.may_be_correction(self, leg: Leg) -> Bool {
  present = @leg(leg.id) else return false
  filing = Filing { leg: present.id, edition: present.edition() }
  timetable.have_same_departures(leg.runs, present.runs)
    and leg.runs.any(run => not present.runs.has(run))
    and (@log.any(day => day.filings().has(filing))
      or misprints.corrected_log(@log, present, leg.runs) != @log)
}

// Replaces the leg that has this id, whose present runs had these arrivals all along.
pub fn Commute.correct_leg(edit self, leg: Leg) {
  claim succeeds == old @legs.any(
    present => present.id == leg.id
      and present.mode.has_timetable == leg.mode.has_timetable
      and timetable.have_same_departures(leg.runs, present.runs)
  )
  claim if fails { identical(self, old self) }

  // No time that she logged is changed.
  claim @log.size == old @log.size and every at, was in old @log { @log[at].went_as(was) }

  // The rides that it reaches count their delays from these arrivals, and the rest keep theirs.
  claim if succeeds and old @leg(leg.id) is some(present) {
    every at, day in old @log {
      every n, was in day.steps {
        step = @log[at].steps[n]
        if is_reached(was, present, leg.runs) { step.is_due_by(leg.runs, was) } else { step == was }
      }
    }
  }

  // No timetable is added, and no other leg changes.
  claim @legs.size == old @legs.size and every at, before in old @legs {
    if succeeds and before.id == leg.id {
      @legs[at].runs == leg.runs and has_corrected_past(@legs[at], before)
    } else {
      @legs[at] == before
    }
  }

  at = @legs.find_where(other => other.id == leg.id) else fail Refusal.leg_gone
  present = @legs[at]
  if present.mode.has_timetable != leg.mode.has_timetable { fail Refusal.kind_changed }
  if not timetable.have_same_departures(leg.runs, present.runs) { fail Refusal.other_departures }

  @log = misprints.corrected_log(@log, present, leg.runs)
  @legs[at] = misprints.corrected_leg(present, leg)
}

// The ride is under the `present` timetable, or under an earlier one that gave its departure the
// same arrival, and that these `runs` correct.
spec fn is_reached(step: Step, present: Leg, runs: [Run]) -> Bool {
  ride = step.ride else return false
  if step.leg != present.id or ride.edition > present.edition() { return false }
  earlier = present.runs_in(ride.edition)
  ride.edition == present.edition()
    or (earlier.any(run => run.departs == ride.run.departs and present.runs.has(run))
      and earlier.any(run => present.runs.has(run) and not runs.has(run)))
}

// An earlier timetable's run is corrected just if the present one had it, arrival and all.
spec fn has_corrected_past(leg: Leg, before: Leg) -> Bool {
  leg.past_editions.size == before.past_editions.size
    and every edition, was in before.past_editions {
      leg.past_editions[edition].size == was.size and every at, run in was {
        now = leg.past_editions[edition][at]
        if before.runs.has(run) {
          now.departs == run.departs and leg.runs.has(now)
        } else {
          now == run
        }
      }
    }
}

pub fn Commute.remove_leg(edit self, id: Int) {
  claim fails == old @uses_leg(id)
  claim @log == old @log and @routes == old @routes
  claim every leg in old @legs { @legs.has(leg) == (fails or leg.id != id) }

  if @uses_leg(id) { fail Refusal.leg_in_use }
  @legs.retain(leg => leg.id != id)
}

// Replaces the route that has this id, or adds it if there's none.
pub fn Commute.save_route(edit self, route: Route) {
  claim succeeds == route.legs.all(id => @legs.any(leg => leg.id == id))
  claim if fails { identical(self, old self) } else { @routes.has(route) }
  claim @log == old @log and @legs == old @legs
  claim every other in old @routes { other.id == route.id or @routes.has(other) }

  if not route.legs.all(id => @legs.any(leg => leg.id == id)) { fail Refusal.leg_gone }
  at = @routes.find_where(other => other.id == route.id) else return @routes.push(route)
  @routes[at] = route
}

// Its trips stay in the log, since they still tell of its legs.
pub fn Commute.remove_route(edit self, id: Int) {
  claim @log == old @log and @legs == old @legs
  claim every route in old @routes { @routes.has(route) == (route.id != id) }

  @routes.retain(route => route.id != id)
}

// Logs a day. If it's a correction, `replaces` is the date that it had before.
pub fn Commute.save_day(edit self, day: Day, replaces: Date? = none) {
  claim if fails { identical(self, old self) } else { @log.has(day) }
  claim succeeds == old @accepts(day, replaces)

  // Logging one day never loses another, and a corrected one isn't left behind to count twice.
  claim every other in old @log { other.date == replaces or @log.has(other) }
  claim if succeeds {
    every other in @log {
      other == day or (other.date != replaces and old @log.has(other))
    }
  }

  claim @legs == old @legs and @routes == old @routes

  if day.date != replaces and @log.any(other => other.date == day.date) {
    fail Refusal.already_logged
  }

  if not has_its_legs(day, @legs) { fail Refusal.leg_gone }
  @log.retain(other => other.date != replaces)
  @log.push(day)
}

// A trip is refused only if another has its date, or one of its legs or timetables has gone.
pub spec fn Commute.accepts(self, day: Day, replaces: Date?) -> Bool {
  @log.all(other => other.date != day.date or other.date == replaces) and has_its_legs(day, @legs)
}

pub fn Commute.remove_day(edit self, date: Date) {
  claim every day in old @log { @log.has(day) == (day.date != date) }
  claim @legs == old @legs and @routes == old @routes

  @log.retain(day => day.date != date)
}
