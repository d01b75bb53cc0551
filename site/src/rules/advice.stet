// Counts the days that a leaving time would have worked, and picks the latest one that's good
// enough.
import ./clock { Minute }
import ./replay
import ./trials { Trial }

// A promise such as "19 days in 20" needs at least 20 trips, or the one bad day may not have come.
pub table Reliability | label: Str      | percent: Int | trips_needed: Int {
  relaxed             | "3 days in 4"   | 75           | 10
  usual               | "4 days in 5"   | 80           | 10
  careful             | "9 days in 10"  | 90           | 10
  strict              | "19 days in 20" | 95           | 20
  critical            | "49 days in 50" | 98           | 50
}

claim every wanted: Reliability { wanted.trips_needed * (100 - wanted.percent) >= 100 }

// The page has no reliability figure but this, so each one comes with its exact counts.
pub data Tally { on_time: Size, late: Size }

pub fn Tally.days(self) -> Int { @on_time + @late }

// This is rounded down, so that 100% means that no day was late.
pub fn Tally.percent(self) -> Int {
  claim result * @days() <= 100 * @on_time
  claim if @days() > 0 { 100 * @on_time < (result + 1) * @days() }
  claim if result == 100 { @late == 0 }

  if @days() == 0 { 0 } else { 100 * @on_time / @days() }
}

pub fn Tally.text(self) -> Text { "{@percent()}% ({@on_time} on time, {@late} late)" }

pub fn tally(trials: [Trial], leave: Int, deadline: Int) -> Tally {
  claim result.on_time == successes(trials, leave, deadline)
  claim result.on_time + result.late == trials.size

  on_time = trials.count(trial => replay.is_on_time(trial.stages, leave, deadline))
  Tally { on_time, late: trials.size - on_time }
}

// How many of these days have to be on time.
pub fn Reliability.days_needed(self, days: Size) -> Int {
  claim 100 * (result - 1) < @percent * days <= 100 * result

  (@percent * days).ceil_div(100)
}

pub type Advice = too_few(trips: Size) | out_of_reach(best: Tally) | leave_by(Minute, Tally)

pub fn advise(trials: [Trial], deadline: Minute, wanted: Reliability) -> Advice {
  claim is_right(result, trials, deadline, wanted)

  // Whatever the table above says, no time rests on fewer than 10 trips.
  claim if result is :leave_by(_, _) { trials.count(trial => trial.is_own_trip) >= 10 }

  // Borrowed days never lift a route over the bar.
  claim if result is :leave_by(leave, _) {
    is_enough(trials.filter(trial => trial.is_own_trip), leave, deadline, wanted)
  }

  trips = trials.count(trial => trial.is_own_trip)
  if trips < wanted.trips_needed { return :too_few(trips) }

  prove every other in 0..=deadline {
    successes(trials, other, deadline) <= successes(trials, 0, deadline)
  } by {
    later_is_no_better(trials, 0, other, deadline)
  }

  match latest_leaving(trials, deadline, wanted) {
    some(leave) => :leave_by(leave, tally(trials, leave, deadline))
    none => :out_of_reach(tally(trials, 0, deadline))
  }
}

// A binary search will do, since leaving later never helps.
fn latest_leaving(trials: [Trial], deadline: Minute, wanted: Reliability) -> Minute? {
  claim every other in 0..=deadline {
    is_enough(trials, other, deadline, wanted) == (other <= (result else -1))
  }

  var good = -1, bad = deadline + 1
  while bad - good > 1 {
    invariant -1 <= good < bad <= deadline + 1
    invariant good == -1 or is_enough(trials, good, deadline, wanted)
    invariant bad == deadline + 1 or not is_enough(trials, bad, deadline, wanted)

    middle = (good + bad) / 2
    if tally(trials, middle, deadline).on_time >= wanted.days_needed(trials.size) {
      good = middle
    } else {
      bad = middle
    }
  }

  prove every other in 0..=deadline {
    is_enough(trials, other, deadline, wanted) == (other <= good)
  } by {
    if other <= good {
      later_is_no_better(trials, other, good, deadline)
    } else {
      later_is_no_better(trials, bad, other, deadline)
    }
  }

  Minute.of(good)
}

// Days that were borrowed from another route don't make up for trips on this one.
pub spec fn is_right(
  advice: Advice,
  trials: [Trial],
  deadline: Minute,
  wanted: Reliability,
) -> Bool {
  trips = trials.count(trial => trial.is_own_trip)
  if trips < wanted.trips_needed { return advice is :too_few(counted) and counted == trips }

  match advice {
    :too_few(_) => false

    // The time that it gives is good enough, and so is every earlier one, but no later one is.
    :leave_by(leave, counts) => leave <= deadline
      and is_exact(counts, trials, leave, deadline)
      and every other in 0..=deadline {
        is_enough(trials, other, deadline, wanted) == (other <= leave)
      }

    // No time is good enough, and the counts are for the best of them.
    :out_of_reach(best) => is_exact(best, trials, 0, deadline) and every other in 0..=deadline {
      not is_enough(trials, other, deadline, wanted)
        and successes(trials, other, deadline) <= best.on_time
    }
  }
}

spec fn is_exact(counts: Tally, trials: [Trial], leave: Int, deadline: Int) -> Bool {
  counts.on_time == successes(trials, leave, deadline)
    and counts.on_time + counts.late == trials.size
}

spec fn successes(trials: [Trial], leave: Int, deadline: Int) -> Int {
  trials.count(
    trial => replay.soonest(trial.stages, leave) is some(arrived) and arrived <= deadline
  )
}

spec fn is_enough(trials: [Trial], leave: Int, deadline: Int, wanted: Reliability) -> Bool {
  100 * successes(trials, leave, deadline) >= wanted.percent * trials.size
}

proof fn later_is_no_better(trials: [Trial], earlier: Int, later: Int, deadline: Int) {
  require earlier <= later
  claim successes(trials, later, deadline) <= successes(trials, earlier, deadline)

  if trials.last() is some(last) {
    replay.earlier_is_no_worse(last.stages, earlier, later)
    later_is_no_better(trials[..trials.size - 1], earlier, later, deadline)
  }
}
