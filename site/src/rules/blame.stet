// Picks the transfer that lost a late day, by comparing the journey with how it was meant to go.
import ./legs { Leg }
import ./replay { Hop }
import ./risk { Outcome }
import ./spread
import ./trials { Trial }

// What she can count on: the route's timetables, and her usual minutes for each of its other legs.
pub type Plan { route: [Leg], usual: List<Int>, deadline: Int } where usual.size == route.size

pub fn plan_for(route: [Leg], trials: [Trial], deadline: Int) -> Plan {
  claim result.route == route and result.deadline == deadline
  claim every at, minutes in result.usual { is_usual(minutes, trials, at) }

  Plan { route, usual: List.filled_by(route.size, at => usual_minutes(trials, at)), deadline }
}

fn usual_minutes(trials: [Trial], at: Size) -> Int {
  claim is_usual(result, trials, at)

  var taken = List<Int>()
  for done, trial in trials {
    invariant taken.size == trials[..done].count(it => it.stages[at] is :paced(_))
    invariant every usual: Int {
      taken.count(each => each < usual)
          == trials[..done].count(it => it.stages[at] is :paced(minutes) and minutes < usual)
        and taken.count(each => each > usual)
          == trials[..done].count(it => it.stages[at] is :paced(minutes) and minutes > usual)
    }

    if trial.stages[at] is :paced(minutes) { taken.push(minutes) }
  }

  spread.of(taken)?.usual else 0
}

// She was quicker on at most half of the days, and slower on fewer than half.
spec fn is_usual(usual: Int, trials: [Trial], at: Int) -> Bool {
  days = trials.count(trial => trial.stages[at] is :paced(_))
  quicker = trials.count(trial => trial.stages[at] is :paced(minutes) and minutes < usual)
  slower = trials.count(trial => trial.stages[at] is :paced(minutes) and minutes > usual)
  days == 0 or (2 * quicker <= days and 2 * slower < days)
}

// For each line on the route, the latest that its vehicle can be due in, if the rest is to go to
// plan. Other legs have none, and nor does a line on which nothing is due in by then.
pub fn Plan.limits(self) -> List<Int?> {
  claim result.size == @route.size
  claim every at, limit in result { @is_limit(limit, at) }

  var limits = List<Int?>.filled(@route.size, none), due = @deadline
  for at, leg in reverse @route {
    // `due` is the last minute at which she can set out on the legs that are done.
    invariant limits.size == @route.size and @is_latest(due, at)

    prove every run in leg.runs { @is_in_time(at + 1, run.arrives) == (run.arrives <= due) } by {
      @is_cutoff(at + 1, due, run.arrives)
    }

    if leg.mode.has_timetable {
      last_chance = leg.runs.filter(run => run.arrives <= due).map(run => run.departs).max() else {
        prove every earlier in 0..=at { not @has_a_chance(earlier) } by {
          if earlier < at {
            prove every run in @route[earlier].runs {
              not @is_in_time(earlier + 1, run.arrives)
            } by {
              @is_hopeless(earlier + 1, run.arrives, at)
            }
          }
        }

        break
      }

      limits[at] = due
      due = last_chance
    } else {
      due -= @usual[at]
    }
  }

  limits
}

// One miss often leads to the next, so the blame goes to the first that she never made up for.
pub fn Plan.blame(self, hops: [Hop], limits: [Int?]) -> Outcome {
  proved require hops.size <= limits.size and limits.size == @route.size
  proved require every at, limit in limits { @is_limit(limit, at) }
  claim @blames(result, hops)

  var first_miss: Size? = none
  for at, hop in hops {
    invariant first_miss is none or first_miss is some(first) and first < at
    invariant every earlier in 0..at {
      if earlier <= (first_miss else at) {
        @is_lost_at(earlier, hops, at) == (earlier == first_miss)
      }
    }

    (some(run), some(limit)) = (hop.run, limits[at]) else continue
    proof @is_cutoff(at + 1, limit, run.arrives)
    first_miss = if run.arrives > limit { first_miss else at } else { none }
  }

  if first_miss is some(at) { return :missed(at) }
  if hops.size < limits.size { :missed(hops.size) } else { :ran_late }
}

// A late day was lost at the first miss that she never made up for. With none, it was lost where
// she was stranded, or else it just ran late.
pub spec fn Plan.blames(self, outcome: Outcome, hops: [Hop]) -> Bool {
  match outcome {
    :on_time => false
    :missed(at) => (@is_lost_at(at, hops, hops.size) or (at == hops.size and at < @route.size))
      and every earlier in 0..at { not @is_lost_at(earlier, hops, hops.size) }
    :ran_late => hops.size == @route.size
      and every at in 0..hops.size { not @is_lost_at(at, hops, hops.size) }
  }
}

// She missed her connection there, and caught none in the rest of the first `count` hops.
spec fn Plan.is_lost_at(self, at: Int, hops: [Hop], count: Int) -> Bool {
  0 <= at < count <= hops.size
    and @did_connect(at, hops[at]) == false
    and every later in at + 1..count { @did_connect(later, hops[later]) != true }
}

// Whether she boarded a vehicle that was due to get her there in time, or none if no vehicle was.
spec fn Plan.did_connect(self, at: Int, hop: Hop) -> Bool? {
  run = try hop.run
  if @has_a_chance(at) { @is_in_time(at + 1, run.arrives) } else { none }
}

spec fn Plan.has_a_chance(self, at: Int) -> Bool {
  0 <= at < @route.size
    and @route[at].mode.has_timetable
    and @route[at].runs.any(run => @is_in_time(at + 1, run.arrives))
}

// Whether she'd be in time from the start of this leg, if all went to plan from `now` on.
spec fn Plan.is_in_time(self, at: Int, now: Int) -> Bool {
  if not (0 <= at < @route.size) { return now <= @deadline }
  if not @route[at].mode.has_timetable { return @is_in_time(at + 1, now + @usual[at]) }
  any run in @route[at].runs { run.departs >= now and @is_in_time(at + 1, run.arrives) }
}

spec fn Plan.is_limit(self, limit: Int?, at: Int) -> Bool {
  (limit is not none) == @has_a_chance(at) and if limit is some(due) { @is_latest(due, at + 1) }
}

spec fn Plan.is_latest(self, due: Int, at: Int) -> Bool {
  @is_in_time(at, due) and not @is_in_time(at, due + 1)
}

proof fn Plan.is_cutoff(self, at: Int, due: Int, now: Int) {
  require @is_latest(due, at)
  claim @is_in_time(at, now) == (now <= due)

  if 0 <= at < @route.size and not @route[at].mode.has_timetable {
    @is_cutoff(at + 1, due + @usual[at], now + @usual[at])
  }
}

// If nothing on one line is due in time, no start before it is.
proof fn Plan.is_hopeless(self, at: Int, now: Int, line: Int) {
  require 0 <= at <= line < @route.size
    and @route[line].mode.has_timetable
    and not @has_a_chance(line)
  claim not @is_in_time(at, now)

  if at < line {
    @is_hopeless(at + 1, now + @usual[at], line)
    prove every run in @route[at].runs { not @is_in_time(at + 1, run.arrives) } by {
      @is_hopeless(at + 1, run.arrives, line)
    }
  }
}
