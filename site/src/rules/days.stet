// What a commuter logs about one day's trip.
import json { Json }
import time { Date }
import ./clock { Minute }
import ./legs { Leg }
import ./timetable { Run }

pub table Weather | label: Str | adjective: Str {
  dry             | "Dry"      | "dry"
  rain            | "Rain"     | "rainy"
  snow            | "Snow"     | "snowy"
}

// What became of a departure that she didn't take.
pub table Fate | label: Str {
  missed       | "Missed"
  canceled     | "Canceled"
  let_go       | "Let it go"
}

// What she said of one departure, which is named by when it was due that day.
pub data Answer { departs: Minute, fate: Fate }

// The vehicle that she took. `missed` is the earlier departure that she'd been on course for.
pub data Ride {
  run: Run,
  left: Minute,
  missed: Minute? = none,
  // Which of the leg's timetables it was logged under. A log that was saved without editions has no
  // past timetables either, so there 0 is the one that was saved with it.
  edition: Size = 0,
  answers: List<Answer> = [],
} where are_of_others(answers, run)

// No two answers disagree, and none is about the departure that she took.
fn are_of_others(answers: [Answer], taken: Run) -> Bool {
  answers.all(answer => answer.departs != taken.departs)
    and answers.all(one => answers.all(other => one.departs != other.departs or one == other))
}

pub fn fate_of(departs: Minute, answers: [Answer]) -> Fate? {
  claim (result is none) == answers.all(answer => answer.departs != departs)
  claim if result is some(fate) {
    answers.any(answer => answer.departs == departs and answer.fate == fate)
  }

  answers.first_where(answer => answer.departs == departs)?.fate
}

pub fn Ride.delay(self) -> Int { @left - @run.departs }

// The form only ever names an earlier departure as missed, but a backup could name any.
pub fn Ride.missed_before(self) -> Minute? {
  missed = try @missed
  if missed < @run.departs { missed } else { none }
}

// One leg, as it went that day. For a ride, `began` is when she reached the stop.
pub data Step { leg: Int, began: Minute, ended: Minute, ride: Ride? = none }
  where began <= (ride?.left else began) <= ended

// A leg of a trip, and which of its timetables it was logged under, if it has any.
pub data Filing { leg: Int, edition: Size? }

// How a trip ended, if she gave up at a stop.
pub data GaveUp {
  // The line that she gave up on, and then the rest of her route.
  legs: List<Filing>,
  reached: Minute,
  // The departure that she'd been on course for, and what she said became of it.
  missed: Minute? = none,
  answer: Fate? = none,
  was_nothing_running: Bool = false,
}
  where legs.size > 0
    and legs[0].edition is not none
    and (answer is none or (answer != :let_go and missed is not none and not was_nothing_running))

// Which of that line's timetables it was logged under.
pub fn GaveUp.edition(self) -> Size { @legs[0].edition else panic("its first leg has a timetable") }

pub fn GaveUp.answers(self) -> List<Answer> {
  (some(departs), some(fate)) = (@missed, @answer) else return []
  [Answer { departs, fate }]
}

// `steps` has just the legs that she finished.
pub data Day { key date: Date, weather: Weather, steps: List<Step>, gave_up: GaveUp? = none }
  where is_unbroken(steps) and has_an_end(steps, gave_up)

pub Day is Json

fn is_unbroken(steps: [Step]) -> Bool {
  for at in 1..steps.size {
    if steps[at - 1].ended != steps[at].began { return false }
  }

  true
}

// A trip that she finished has a leg. One that she gave up ends where its last step does.
fn has_an_end(steps: [Step], gave_up: GaveUp?) -> Bool {
  stop = gave_up else return steps.size > 0
  steps.size == 0 or steps[steps.size - 1].ended == stop.reached
}

pub fn Step.filing(self) -> Filing { Filing { leg: @leg, edition: @ride?.edition } }

// The same step, with its vehicle due in when these runs say. The timetable that was saved with an
// older log may not have that vehicle, which then stays as it was.
pub fn Step.due_by(self, runs: [Run]) -> Step {
  ride = @ride else return self
  Step { ..self, ride: Ride { ..ride, run: ride.run.due_by(runs) } }
}

// The two have the same times, vehicles, missed connections and answers, under the same timetables.
// Only when a vehicle was due in can differ.
pub spec fn Day.went_as(self, was: Day) -> Bool {
  @date == was.date
    and @weather == was.weather
    and @gave_up == was.gave_up
    and @steps.size == was.steps.size
    and every at, step in @steps {
      before = was.steps[at]
      (step.leg, step.began, step.ended) == (before.leg, before.began, before.ended)
        and step.ride?.run.departs == before.ride?.run.departs
        and step.ride?.left == before.ride?.left
        and step.ride?.missed == before.ride?.missed
        and step.ride?.edition == before.ride?.edition
        and step.ride?.answers == before.ride?.answers
    }
}

// If these runs have its vehicle's departure, then its delay is counted from their arrival.
// Otherwise it's as it was.
pub spec fn Step.is_due_by(self, runs: [Run], was: Step) -> Bool {
  if was.ride is some(ride) and timetable.lists(runs, ride.run.departs) {
    @ride is some(now) and runs.has(now.run)
  } else {
    self == was
  }
}

pub fn Day.left_home(self) -> Minute { @steps.first()?.began else @arrived() }

// When she got to the end of her route, or to the stop where she gave up.
pub fn Day.arrived(self) -> Minute { @gave_up?.reached else @steps[@steps.size - 1].ended }

// The legs of her route that she didn't finish.
pub fn Day.untaken(self) -> [Filing] {
  if @gave_up is some(stop) { stop.legs } else { [] }
}

// Each leg of her route, finished or not, with the timetable that it was logged under.
pub fn Day.filings(self) -> List<Filing> { @steps.map(step => step.filing()) + @untaken() }

// Her whole route, whether or not she finished it.
pub fn Day.legs(self) -> List<Int> {
  claim result == @way()

  @steps.map(step => step.leg) + @untaken().map(untaken => untaken.leg)
}

// The same list for claims, which can't count on code that builds one.
pub spec fn Day.way(self) -> [Int] {
  @steps.map(step => step.leg) + @untaken().map(untaken => untaken.leg)
}

pub fn Day.has_leg(self, leg: Int) -> Bool {
  @steps.any(step => step.leg == leg) or @left_untaken(leg)
}

pub fn Day.left_untaken(self, leg: Int) -> Bool { @untaken().any(untaken => untaken.leg == leg) }

pub proof fn Day.ends_last(self, at: Size) {
  require at < @steps.size
  claim @steps[at].ended <= @arrived()

  if at + 1 < @steps.size { @ends_last(at + 1) }
}

pub fn Day.step_on(self, leg: Int) -> Step? {
  claim (result is none) == @steps.all(step => step.leg != leg)
  claim if result is some(step) { @steps.has(step) and step.leg == leg }

  @steps.first_where(step => step.leg == leg)
}

// Which of this leg's timetables the trip was logged under, whether or not she got that far.
pub fn Day.edition_of(self, leg: Int) -> Size? {
  @step_on(leg)?.ride?.edition else @untaken().first_where(untaken => untaken.leg == leg)?.edition
}

// Whether she set out on just these legs, in this order. A longer trip that has them all isn't on
// the route.
pub fn Day.is_on(self, route: [Leg]) -> Bool {
  claim result == (@way() == route.map(leg => leg.id))

  (finished, untaken) = (@steps.size, @untaken())
  if finished + untaken.size != route.size { return false }
  for at, leg in route {
    id = if at < finished { @steps[at].leg } else { untaken[at - finished].leg }
    if id != leg.id { return false }
  }

  true
}
