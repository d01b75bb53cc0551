// A trip that's being typed in. She gives just the times that she noticed, and the blanks follow
// from those, by the timetable and her usual pace.
import json { Json }
import time { Date }
import ./blanks { Filled }
import ./clock { Minute, Now }
import ./commute { Commute }
import ./days { Answer, Day, Fate, GaveUp, Step, Weather, fate_of }
import ./editions { TripLeg, is_filed }
import ./guesses
import ./legs { Leg }
import ./questions { Question }
import ./timetable { Run }
import ./week

pub data Entry {
  key leg: Int,
  run: Run? = none,
  left: Text = "",
  ended: Text = "",
  answers: List<Answer> = [],
  // What's typed from here on is ignored, but stays in case she takes this back.
  gave_up: Bool = false,
  was_nothing_running: Bool = false,
  // While she says that she gave up here, the answers that taking it back would restore. The stop
  // asks about just one departure, so `answers` may lose the rest.
  answers_in_reserve: List<Answer> = [],
}

// Ticks or unticks "I gave up here".
pub fn Entry.set_gave_up(edit self, gave_up: Bool) {
  claim self
    == Entry { ..old self, gave_up, answers: @answers, answers_in_reserve: @answers_in_reserve }
  claim if gave_up and not old @gave_up { @answers_in_reserve == old @answers }

  // Taking it back restores each answer in reserve, and loses no other.
  claim if old @gave_up and not gave_up {
    every departs: Minute {
      fate_of(departs, @answers)
        == (fate_of(departs, old @answers_in_reserve) else fate_of(departs, old @answers))
    }
  }

  if gave_up == @gave_up { return }
  @gave_up = gave_up
  if gave_up {
    @answers_in_reserve = @answers
  } else {
    reserve = replace(edit @answers_in_reserve, [])
    @answers = reserve + @answers.filter(answer => fate_of(answer.departs, reserve) is none)
  }
}

// Answers for one of the departures that are `asked` about, or takes that answer back.
pub fn Entry.answer(edit self, asked: [Question], departs: Minute, fate: Fate?) {
  @answers = questions.answering(asked, departs, fate)
  if not @gave_up { return }
  @answers_in_reserve.retain(answer => answer.departs != departs)
  if fate is some(said) { @answers_in_reserve.push(Answer { departs, fate: said }) }
}

// The step, with those of her answers that its ride asks about.
pub fn Entry.applied_to_step(self, step: Step, leg: Leg) -> Step {
  claim is_reanswered(result, step, @answers)

  ride = step.ride else return step
  Step { ..step, ride: questions.ride_with(ride, step.began, leg, @answers) }
}

// The stop where she gave up, with what she has said of it.
pub fn Entry.applied_to_stop(self, stop: GaveUp, line: Leg) -> GaveUp {
  questions.stop_with(stop, line, @answers, @was_nothing_running)
}

pub data Draft {
  date: Date?,
  weather: Weather = :dry,
  left_home: Text = "",
  entries: List<Entry> = [],
  // The legs of routes that she picked before this one, in case she goes back.
  set_aside: List<Entry> = [],
  // If this corrects a logged day, the date that it was logged under.
  replaces: Date? = none,
  is_same_all_week: Bool = false,
}

pub Draft is Json

// Begins a correction of the trip that has this date.
pub fn correcting(date: Date, commute: Commute) -> Draft? {
  of_day(try commute.day_on(date), commute)
}

fn of_day(day: Day, commute: Commute) -> Draft {
  proved require commute.log.has(day)
  claim every at, entry in result.entries { not entry.gave_up or at == day.steps.size }

  var entries = day.steps.map(step => Entry {
    leg: step.leg,
    run: picked_run(step, commute),
    left: step.ride.map(ride => clock.show(ride.left)) else "",
    ended: clock.show(step.ended),
    answers: step.ride?.answers else [],
  })

  if day.gave_up is some(stop) {
    (leg, was_nothing_running) = (stop.legs[0].leg, stop.was_nothing_running)
    entries.push(Entry { leg, answers: stop.answers(), gave_up: true, was_nothing_running })
    entries.append(stop.legs[1..].map(untaken => Entry { leg: untaken.leg }))
  }

  left_home = clock.show(day.left_home())
  Draft { date: day.date, weather: day.weather, left_home, entries, replaces: day.date }
}

// Her vehicle, if the times alone wouldn't give it. One that they would is left to follow them.
fn picked_run(step: Step, commute: Commute) -> Run? {
  proved require commute.log.any(day => day.steps.has(step))

  (ride, leg) = (try step.ride, try commute.leg(step.leg))
  guess = guesses.likely_run(leg.runs_in(ride.edition), step.began, ride.left)
  if guess == ride.run { none } else { ride.run }
}

pub fn Draft.legs(self) -> List<Int> { @entries.map(entry => entry.leg) }

pub fn Draft.is_begun(self) -> Bool {
  not @left_home.is_blank()
    or (@entries + @set_aside).any(
      entry => entry.gave_up or not (entry.left + entry.ended).is_blank()
    )
}

// The position of the first bus, train or ferry at which she says that she gave up.
pub fn Draft.gives_up_at(self, route: [TripLeg]) -> Size? {
  require route.size == @entries.size
  claim every at in 0..(result else route.size) {
    not (@entries[at].gave_up and route[at].leg.mode.has_timetable)
  }

  claim if result is some(at) {
    at < route.size and @entries[at].gave_up and route[at].leg.mode.has_timetable
  }

  for at, line in route {
    if @entries[at].gave_up and line.leg.mode.has_timetable { return at }
  }

  none
}

fn Draft.has_times_of(self, day: Day, commute: Commute) -> Bool {
  proved require commute.log.has(day)

  logged = of_day(day, commute)
  @left_home == logged.left_home
    and @entries.map(without_answers) == logged.entries.map(without_answers)
}

fn without_answers(entry: Entry) -> Entry {
  Entry { ..entry, answers: [], was_nothing_running: false, answers_in_reserve: [] }
}

// Changes the route. Each leg keeps what's been typed for it.
pub fn Draft.follow(edit self, route: [Int]) {
  known = @entries + @set_aside
  @entries = route.map(leg => known.first_where(entry => entry.leg == leg) else Entry { leg })
  @set_aside = known.filter(entry => not route.has(entry.leg))
}

// Drops each answer whose departure is no longer listed. While a time is wrong, there's no telling.
pub fn Draft.drop_unlisted(edit self, commute: Commute) {
  // Nothing changes past the stop where she says that she gave up.
  claim @entries.size == old @entries.size
  claim if commute.legs_of(old @legs()) returns route and route.size == @entries.size {
    every stop, leg in route {
      if (old @entries)[stop].gave_up and leg.mode.has_timetable {
        every at, was in old @entries { at <= stop or @entries[at] == was }
      }
    }
  }

  filled = @filled(commute) else return
  if filled.problem is not none { return }
  for at, edit entry in @entries {
    if at == filled.steps.size and filled.gave_up is some(stop) {
      entry.answers = stop.answers()
    } else if filled.steps.get(at) is some(step) {
      entry.answers = step.ride?.answers else []
      entry.was_nothing_running = false
    }
  }
}

// The day to save, or none if something is still wrong with it.
pub fn Draft.day(self, commute: Commute, now: Now) -> Day? {
  claim if result is some(day) { day.date == @date and day.weather == @weather }

  // No trip is saved with a time that hasn't come yet.
  claim if result is some(day) and day.date >= now.date {
    day.date == now.date
      and (day.gave_up?.reached else 0) <= now.minute
      and every step in day.steps {
        max(step.began, step.ended) <= now.minute and (step.ride?.left else 0) <= now.minute
      }
  }

  // A new trip has the whole of her route, even if she gave up.
  claim if result is some(day) and @replaces is none and commute.legs_of(@legs()) returns route {
    day.is_on(route)
  }

  // A correction of the date, the weather or an answer changes nothing else. In any other trip,
  // each ride that isn't kept goes by the timetable that `is_its_edition` gives it.
  claim if result is some(day) {
    spec original = commute.log.first_where(it => it.date == @replaces)
    if original is some(was) and @has_times_of(was, commute) {
      day.steps.size == was.steps.size
        and every at, step in day.steps { is_reanswered(step, was.steps[at], @entries[at].answers) }
        and day.untaken() == was.untaken()
        and (day.gave_up?.reached, day.gave_up?.missed)
          == (was.gave_up?.reached, was.gave_up?.missed)
    } else {
      every at, step in day.steps {
        (original is some(was) and is_unchanged_until(at + 1, day.steps, was))
          or commute.legs.any(leg => is_filed(step, editions.in_trip(leg, original)))
      }
    }
  }

  // Correcting a time keeps the miss and the answers of every ride that had already left, and of
  // the stop where she had already given up.
  claim if result is some(day)
      and commute.log.first_where(it => it.date == @replaces) is some(was) {
    keeps_the_past(day.steps, day.gave_up, was, @entries)
  }

  (date, filled) = (try @date, try @filled(commute))
  if filled.problem is not none { return none }

  steps = filled.steps
  trip = Day { date, weather: @weather, steps, gave_up: filled.gave_up }
  if not now.has_reached(date, trip.arrived()) { return none }
  prove every at in 0..steps.size { steps[at].ended <= trip.arrived() } by { trip.ends_last(at) }
  trip
}

// Whether the form has "Same all week". A half-typed date doesn't take it away.
pub fn Draft.offers_week(self) -> Bool {
  @replaces is none and (@date.map(date => week.is_weekday(date)) else true)
}

// The other days that saving would fill in.
pub fn Draft.days_to_fill(self, commute: Commute, now: Now) -> List<Date> {
  claim if not @is_same_all_week or @replaces is not none { result.is_empty() }

  date = @date else return []
  if not (@is_same_all_week and @offers_week()) { return [] }
  week.free_days(date, @filled(commute)?.ends() else 0, commute.log, now)
}

// Its legs, without any that has been deleted.
pub fn Draft.route(self, commute: Commute) -> List<TripLeg> {
  editions.along(commute.legs_of(@legs()), commute.day_on(@replaces))
}

// The trip as the form shows it, or none if one of its legs has been deleted.
pub fn Draft.filled(self, commute: Commute) -> Filled? {
  route = @route(commute)
  if route.size != @entries.size { return none }
  filled = blanks.fill_in(self, route)
  day = commute.day_on(@replaces) else return filled

  // Today's usual minutes and arrivals may not give the connections that she missed. So what had
  // happened before her first change isn't worked out again.
  if filled.problem is not none or not @has_times_of(day, commute) {
    return @with_past(filled, day, route)
  }

  // She has changed no time, so that's the whole of the logged trip.
  steps =
    List.filled_by(day.steps.size, at => @entries[at].applied_to_step(day.steps[at], route[at].leg))
  gave_up =
    day.gave_up.map(stop => @entries[steps.size].applied_to_stop(stop, route[steps.size].leg))
  Filled { steps, problem: none, gave_up }
}

// Each ride that had left before her first change is put back as it `was` logged. So is her miss at
// the stop where she gave up, if she had got there.
fn Draft.with_past(self, filled: Filled, was: Day, route: [TripLeg]) -> Filled {
  proved require filled.steps.size <= route.size == @entries.size
  proved require filled.gave_up is none or filled.steps.size < route.size
  claim keeps_the_past(result.steps, result.gave_up, was, @entries)

  // No change of hers is undone.
  claim result.problem == filled.problem and result.steps.size == filled.steps.size
  claim every at, step in result.steps {
    step == filled.steps[at]
      or (step.ended == filled.steps[at].ended
        and is_unchanged_until(at + 1, filled.steps, was)
        and is_unchanged_until(at + 1, result.steps, was))
  }

  unchanged = count_unchanged(filled.steps, was)
  steps = List.filled_by(filled.steps.size, at => if at < unchanged {
    @entries[at].applied_to_step(
      Step { ..was.steps[at], ended: filled.steps[at].ended },
      route[at].leg,
    )
  } else {
    filled.steps[at]
  })

  var gave_up = filled.gave_up
  if filled.gave_up is some(stop)
      and was.gave_up is some(before)
      and unchanged == steps.size == was.steps.size
      and (stop.legs[0], stop.reached) == (before.legs[0], before.reached) {
    gave_up = @entries[unchanged].applied_to_stop(
      GaveUp { ..before, legs: stop.legs },
      route[unchanged].leg,
    )
  }

  Filled { steps, problem: filled.problem, gave_up }
}

// How many of the first steps began as they were logged, on the same leg and vehicle.
fn count_unchanged(steps: [Step], day: Day) -> Size {
  claim result <= steps.size and is_unchanged_until(result, steps, day)
  claim result == steps.size or not is_unchanged_until(result + 1, steps, day)

  for at, step in steps {
    was = day.steps.get(at) else return at
    if (step.leg, step.began, step.ride?.run.departs, step.ride?.left)
        != (was.leg, was.began, was.ride?.run.departs, was.ride?.left) {
      return at
    }
  }

  steps.size
}

// Only its answers can differ, and not even those if they're the ones `given`.
spec fn is_reanswered(step: Step, was: Step, given: [Answer]) -> Bool {
  step.ended == was.ended and is_kept(step, was, given)
}

// The same, but it may have ended at another time.
spec fn is_kept(step: Step, was: Step, given: [Answer]) -> Bool {
  if (step.leg, step.began) != (was.leg, was.began) { return false }
  (some(ride), some(before)) = (step.ride, was.ride) else return step.ride == was.ride
  (ride.run, ride.left, ride.missed, ride.edition)
      == (before.run, before.left, before.missed, before.edition)
    and if given == before.answers { ride.answers == given }
}

// Up to the first leg, time or vehicle that differs from the trip that `was` logged, only she can
// have changed what became of a departure.
spec fn keeps_the_past(steps: [Step], gave_up: GaveUp?, was: Day, entries: [Entry]) -> Bool {
  (every at, step in steps {
    if is_unchanged_until(at + 1, steps, was) { is_kept(step, was.steps[at], entries[at].answers) }
  })
    and if gave_up is some(stop) and was.gave_up is some(before) {
      if steps.size == was.steps.size
          and is_unchanged_until(steps.size, steps, was)
          and (stop.legs[0], stop.reached) == (before.legs[0], before.reached) {
        entry = entries[steps.size]
        stop.missed == before.missed
          and if entry.answers == before.answers() and not entry.was_nothing_running {
            stop.answer == before.answer
          }
      }
    }
}

// The first `count` legs are the logged ones, and each began and set off just as it did. Only when
// the last of them ended can differ.
spec fn is_unchanged_until(count: Int, steps: [Step], was: Day) -> Bool {
  count <= was.steps.size and every at in 0..count {
    (step, before) = (steps[at], was.steps[at])
    (step.leg, step.began) == (before.leg, before.began)
      and (step.ride?.run.departs, step.ride?.left) == (before.ride?.run.departs, before.ride?.left)
  }
}
