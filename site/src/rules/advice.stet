// Counts the days that a leaving time would have worked, and picks the latest one that's good
// enough.
import ./clock { Minute }
import ./replay
import ./trials { Trial }

// A promise such as "19 days in 20" needs at least 20 trips, or the one bad day may not have come.
pub table Reliability | label: Str      | percent: Int | trips_needed: Int {
  relaxed             | "3 days in 4"   | 75           | 10
  usual               | "4 days in 5"   | 80           | 10
  careful             | "9 days in 10"  | 90           | 10
  strict              | "19 days in 20" | 95           | 20
  critical            | "49 days in 50" | 98           | 50
}

claim every wanted: Reliability { wanted.trips_needed * (100 - wanted.percent) >= 100 }

// The page has no reliability figure but this, so each one comes with its exact counts.
pub data Tally { on_time: Size, late: Size }

pub fn Tally.days(self) -> Int { @on_time + @late }

// This is rounded down, so that 100% means that no day was late.
pub fn Tally.percent(self) -> Int {
  claim result * @days() <= 100 * @on_time
  claim if @days() > 0 { 100 * @on_time < (result + 1) * @days() }
  claim if result == 100 { @late == 0 }

  if @days() == 0 { 0 } else { 100 * @on_time / @days() }
}

pub fn Tally.text(self) -> Text { "{@percent()}% ({@on_time} on time, {@late} late)" }

// How a leaving time fares on all of a route's replayed days, and on its own trips alone.
pub data Counts { all: Tally, own: Tally }

pub fn Counts.has_borrowed(self) -> Bool { @all.days() > @own.days() }

pub fn Counts.own_text(self) -> Text {
  "Its own trips: {if @own.days() == 0 { "none yet (0 on time, 0 late)" } else { @own.text() }}"
}

pub fn count(trials: [Trial], leave: Int, deadline: Int) -> Counts {
  claim are_exact(result, trials, leave, deadline)

  var all = Tally { on_time: 0, late: 0 }, own = Tally { on_time: 0, late: 0 }
  for done, trial in trials {
    invariant are_exact(Counts { all, own }, trials[..done], leave, deadline)

    is_on_time = replay.is_on_time(trial.stages, leave, deadline)
    all.add(is_on_time)
    if trial.is_own_trip { own.add(is_on_time) }
  }

  Counts { all, own }
}

fn Tally.add(edit self, is_on_time: Bool) {
  if is_on_time { @on_time += 1 } else { @late += 1 }
}

// How many of these days have to be on time.
pub fn Reliability.days_needed(self, days: Int) -> Int {
  claim 100 * (result - 1) < @percent * days <= 100 * result

  (@percent * days).ceil_div(100)
}

// Borrowed days can count against a route, but they can't make up for its own late trips.
pub fn Reliability.is_met_by(self, counts: Counts) -> Bool {
  counts.all.on_time >= @days_needed(counts.all.days())
    and counts.own.on_time >= @days_needed(counts.own.days())
}

pub type Advice = too_few(trips: Size) | out_of_reach(best: Counts) | leave_by(Minute, Counts)

pub fn advise(trials: [Trial], deadline: Minute, wanted: Reliability) -> Advice {
  claim is_right(result, trials, deadline, wanted)

  // Whatever the table above says, no time rests on fewer than 10 trips.
  claim if result is :leave_by(_, _) { trials.count(trial => trial.is_own_trip) >= 10 }

  // Borrowed days never lift a route over the bar.
  claim if result is :leave_by(leave, _) { is_enough(own_trips(trials), leave, deadline, wanted) }

  trips = trials.count(trial => trial.is_own_trip)
  if trips < wanted.trips_needed { return :too_few(trips) }

  prove every other in 0..=deadline {
    successes(trials, other, deadline) <= successes(trials, 0, deadline)
      and successes(own_trips(trials), other, deadline) <= successes(own_trips(trials), 0, deadline)
  } by {
    later_is_no_better(trials, 0, other, deadline)
    later_is_no_better(own_trips(trials), 0, other, deadline)
  }

  match latest_leaving(trials, deadline, wanted) {
    some(leave) => :leave_by(leave, count(trials, leave, deadline))
    none => :out_of_reach(count(trials, 0, deadline))
  }
}

// A binary search will do, since leaving later never helps.
fn latest_leaving(trials: [Trial], deadline: Minute, wanted: Reliability) -> Minute? {
  claim every other in 0..=deadline {
    will_do(trials, other, deadline, wanted) == (other <= (result else -1))
  }

  var good = -1, bad = deadline + 1
  while bad - good > 1 {
    invariant -1 <= good < bad <= deadline + 1
    invariant good == -1 or will_do(trials, good, deadline, wanted)
    invariant bad == deadline + 1 or not will_do(trials, bad, deadline, wanted)

    middle = (good + bad) / 2
    if wanted.is_met_by(count(trials, middle, deadline)) { good = middle } else { bad = middle }
  }

  prove every other in 0..=deadline {
    will_do(trials, other, deadline, wanted) == (other <= good)
  } by {
    if other <= good {
      later_is_no_better(trials, other, good, deadline)
      later_is_no_better(own_trips(trials), other, good, deadline)
    } else {
      later_is_no_better(trials, bad, other, deadline)
      later_is_no_better(own_trips(trials), bad, other, deadline)
    }
  }

  Minute.of(good)
}

// Days that were borrowed from another route don't make up for trips on this one.
pub spec fn is_right(
  advice: Advice,
  trials: [Trial],
  deadline: Minute,
  wanted: Reliability,
) -> Bool {
  trips = trials.count(trial => trial.is_own_trip)
  if trips < wanted.trips_needed { return advice is :too_few(counted) and counted == trips }

  match advice {
    :too_few(_) => false

    // The time that it gives is good enough, and so is every earlier one, but no later one is.
    :leave_by(leave, counts) => leave <= deadline
      and are_exact(counts, trials, leave, deadline)
      and every other in 0..=deadline {
        will_do(trials, other, deadline, wanted) == (other <= leave)
      }

    // No time is good enough, and the counts are for the best of them.
    :out_of_reach(best) => are_exact(best, trials, 0, deadline) and every other in 0..=deadline {
      not will_do(trials, other, deadline, wanted)
        and successes(trials, other, deadline) <= best.all.on_time
        and successes(own_trips(trials), other, deadline) <= best.own.on_time
    }
  }
}

spec fn own_trips(trials: [Trial]) -> [Trial] { trials.filter(trial => trial.is_own_trip) }

spec fn are_exact(counts: Counts, trials: [Trial], leave: Int, deadline: Int) -> Bool {
  is_exact(counts.all, trials, leave, deadline)
    and is_exact(counts.own, own_trips(trials), leave, deadline)
}

spec fn is_exact(counts: Tally, trials: [Trial], leave: Int, deadline: Int) -> Bool {
  counts.on_time == successes(trials, leave, deadline)
    and counts.on_time + counts.late == trials.size
}

spec fn successes(trials: [Trial], leave: Int, deadline: Int) -> Int {
  trials.count(
    trial => replay.soonest(trial.stages, leave) is some(arrived) and arrived <= deadline
  )
}

spec fn will_do(trials: [Trial], leave: Int, deadline: Int, wanted: Reliability) -> Bool {
  is_enough(trials, leave, deadline, wanted)
    and is_enough(own_trips(trials), leave, deadline, wanted)
}

spec fn is_enough(trials: [Trial], leave: Int, deadline: Int, wanted: Reliability) -> Bool {
  100 * successes(trials, leave, deadline) >= wanted.percent * trials.size
}

// Borrowed days never give a route a later time than its own trips would, or a time where they'd
// give none.
pub proof fn borrowing_never_helps(
  given: Advice,
  alone: Advice,
  trials: [Trial],
  deadline: Minute,
  wanted: Reliability,
) {
  require is_right(given, trials, deadline, wanted)
  require is_right(alone, own_trips(trials), deadline, wanted)
  claim if given is :leave_by(leave, _) { alone is :leave_by(latest, _) and leave <= latest }
}

proof fn later_is_no_better(trials: [Trial], earlier: Int, later: Int, deadline: Int) {
  require earlier <= later
  claim successes(trials, later, deadline) <= successes(trials, earlier, deadline)

  if trials.last() is some(last) {
    replay.earlier_is_no_worse(last.stages, earlier, later)
    later_is_no_better(trials[..trials.size - 1], earlier, later, deadline)
  }
}
