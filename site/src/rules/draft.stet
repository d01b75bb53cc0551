// A trip that's being typed in, just as she has typed it. form.stet makes a trip of it.
import json { Json }
import time { Date }
import ./clock { Minute }
import ./days { Answer, Fate, GaveUp, Step, Weather, fate_of }
import ./editions { TripLeg }
import ./legs { Leg }
import ./questions { Question, is_reanswered }
import ./timetable { Run }
import ./week

pub data Entry {
  key leg: Int,
  run: Run? = none,
  left: Text = "",
  ended: Text = "",
  answers: List<Answer> = [],
  // What's typed from here on is ignored, but stays in case she takes this back.
  gave_up: Bool = false,
  was_nothing_running: Bool = false,
  // While she says that she gave up here, the answers that taking it back would restore. The stop
  // asks about just one departure, so `answers` may lose the rest.
  answers_in_reserve: List<Answer> = [],
}

// Ticks or unticks "I gave up here".
pub fn Entry.set_gave_up(edit self, gave_up: Bool) {
  claim self
    == Entry { ..old self, gave_up, answers: @answers, answers_in_reserve: @answers_in_reserve }
  claim if gave_up and not old @gave_up { @answers_in_reserve == old @answers }

  // Taking it back restores each answer in reserve, and loses no other.
  claim if old @gave_up and not gave_up {
    every departs: Minute {
      fate_of(departs, @answers)
        == (fate_of(departs, old @answers_in_reserve) else fate_of(departs, old @answers))
    }
  }

  if gave_up == @gave_up { return }
  @gave_up = gave_up
  if gave_up {
    @answers_in_reserve = @answers
  } else {
    reserve = replace(edit @answers_in_reserve, [])
    @answers = reserve + @answers.filter(answer => fate_of(answer.departs, reserve) is none)
  }
}

// Answers for one of the departures that are `asked` about, or takes that answer back.
pub fn Entry.answer(edit self, asked: [Question], departs: Minute, fate: Fate?) {
  @answers = questions.answering(asked, departs, fate)
  if not @gave_up { return }
  @answers_in_reserve.retain(answer => answer.departs != departs)
  if fate is some(said) { @answers_in_reserve.push(Answer { departs, fate: said }) }
}

// The step, with those of her answers that its ride asks about.
pub fn Entry.applied_to_step(self, step: Step, leg: Leg) -> Step {
  claim is_reanswered(result, step, @answers)

  ride = step.ride else return step
  Step { ..step, ride: questions.ride_with(ride, step.began, leg, @answers) }
}

// The stop where she gave up, with what she has said of it.
pub fn Entry.applied_to_stop(self, stop: GaveUp, line: Leg) -> GaveUp {
  questions.stop_with(stop, line, @answers, @was_nothing_running)
}

pub data Draft {
  date: Date?,
  weather: Weather = :dry,
  left_home: Text = "",
  entries: List<Entry> = [],
  // The legs of routes that she picked before this one, in case she goes back.
  set_aside: List<Entry> = [],
  // If this corrects a logged day, the date that it was logged under.
  replaces: Date? = none,
  is_same_all_week: Bool = false,
}

pub Draft is Json

pub fn Draft.legs(self) -> List<Int> { @entries.map(entry => entry.leg) }

pub fn Draft.is_begun(self) -> Bool {
  not @left_home.is_blank()
    or (@entries + @set_aside).any(
      entry => entry.gave_up or not (entry.left + entry.ended).is_blank()
    )
}

// The position of the first bus, train or ferry at which she says that she gave up.
pub fn Draft.gives_up_at(self, route: [TripLeg]) -> Size? {
  require route.size == @entries.size
  claim every at in 0..(result else route.size) {
    not (@entries[at].gave_up and route[at].leg.mode.has_timetable)
  }

  claim if result is some(at) {
    at < route.size and @entries[at].gave_up and route[at].leg.mode.has_timetable
  }

  for at, line in route {
    if @entries[at].gave_up and line.leg.mode.has_timetable { return at }
  }

  none
}

// Changes the route. Each leg keeps what's been typed for it.
pub fn Draft.follow(edit self, route: [Int]) {
  known = @entries + @set_aside
  @entries = route.map(leg => known.first_where(entry => entry.leg == leg) else Entry { leg })
  @set_aside = known.filter(entry => not route.has(entry.leg))
}

// Whether the form has "Same all week". A half-typed date doesn't take it away.
pub fn Draft.offers_week(self) -> Bool {
  @replaces is none and (@date.map(date => week.is_weekday(date)) else true)
}
