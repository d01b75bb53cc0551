// Correcting a timetable's arrivals. `reach` says which departures that reaches, and the leg's
// timetables, the log and Undo all go by it.
import ./clock { Minute }
import ./days { Day }
import ./legs { Leg, Misprint }
import ./timetable { Run, lists }

// For each of the leg's timetables, the runs that are reached if today's is corrected to `right`.
// Those are all of today's, and an earlier one's that have today's departure and arrival.
//
// An earlier timetable in which no arrival would change isn't reached at all. An older log's ride
// can have an arrival of its own, which would otherwise be overwritten, though nothing in its
// timetable was wrong. Nor would Undo then have a misprint to correct a deleted trip by.
fn reach(leg: Leg, right: [Run]) -> List<List<Run>> {
  earlier = leg.past_editions.map(runs => {
    shared = runs.filter(run => leg.runs.has(run))
    if shared.all(run => right.has(run)) { List<Run>() } else { shared }
  })

  earlier + [leg.runs]
}

// The leg that `edited` makes of the `present` one, if it had those arrivals all along.
pub fn corrected_leg(present: Leg, edited: Leg) -> Leg {
  reached = reach(present, edited.runs)
  past_editions = List.filled_by(
    present.edition(),
    edition => corrected_runs(present.past_editions[edition], reached[edition], edited.runs),
  )

  var misprints = present.misprints + [Misprint { edition: present.edition(), runs: present.runs }]
  for edition, runs in present.past_editions {
    if reached[edition].is_empty() { continue }
    spared = runs.filter(run => not reached[edition].has(run)).map(run => run.departs)
    misprints.push(Misprint { edition, runs, spared })
  }

  Leg { ..edited, past_editions, misprints }
}

fn corrected_runs(runs: [Run], reached: [Run], right: [Run]) -> List<Run> {
  runs.map(run => if reached.has(run) { run.due_by(right) } else { run })
}

// The log, with each ride that the correction reaches due in when the `right` runs say.
pub fn corrected_log(log: [Day], present: Leg, right: [Run]) -> List<Day> {
  reached = reach(present, right)
  log.map(day => Day {
    ..day,
    steps: day.steps.map(step => {
      ride = step.ride else return step
      is_reached = step.leg == present.id and lists(reached[ride.edition], ride.run.departs)
      if is_reached { step.due_by(right) } else { step }
    }),
  })
}

// Whether this one of the leg's timetables had these runs, until she corrected it.
pub fn was_corrected(leg: Leg, edition: Size, runs: [Run]) -> Bool {
  leg.misprints.any(misprint => misprint.edition == edition and misprint.runs == runs)
}

// Whether this timetable has been corrected, but `reach` left out this departure each time.
pub fn was_spared(leg: Leg, edition: Size, departs: Minute) -> Bool {
  recorded = leg.misprints.filter(misprint => misprint.edition == edition)
  not recorded.is_empty() and recorded.all(misprint => misprint.spared.has(departs))
}
