// What became of the departures that she didn't take: what the screens tell of them, and what a
// replay makes of them.
import ./clock { Minute }
import ./days { Answer, Day, Fate, GaveUp, Step, fate_of }

// Her wait for one leg's vehicle, whether it ended in a ride or in her giving up. `missed` is the
// departure that she'd been on course for, if she didn't get it.
pub data Wait { leg: Int, missed: Minute?, answers: List<Answer>, was_nothing_running: Bool }

// A leg with no timetable has no wait.
pub fn wait_on(step: Step) -> Wait? {
  ride = try step.ride
  Wait { leg: step.leg, missed: ride.missed, answers: ride.answers, was_nothing_running: false }
}

fn wait_at(stop: GaveUp) -> Wait {
  Wait {
    leg: stop.legs[0].leg,
    missed: stop.missed,
    answers: stop.answers(),
    was_nothing_running: stop.was_nothing_running,
  }
}

pub fn waits_of(day: Day) -> List<Wait> {
  var waits = day.steps.filter_map(wait_on)
  if day.gave_up is some(stop) { waits.push(wait_at(stop)) }
  waits
}

// The departures that the screens tell of, in order. The one that she was on course for counts as
// missed until she answers for it.
pub fn Wait.losses(self) -> List<Answer> {
  claim every answer in @answers { result.has(answer) == (answer.fate != :let_go) }
  claim every loss in result {
    @answers.has(loss)
      or (loss.departs == @missed
        and loss.fate == :missed
        and fate_of(loss.departs, @answers) is none)
  }

  var losses = @answers.filter(answer => answer.fate != :let_go)
  if @missed is some(departs) and fate_of(departs, @answers) is none {
    losses.push(Answer { departs, fate: :missed })
  }

  losses.sorted_by(loss => loss.departs)
}

pub fn Wait.has_miss(self) -> Bool { @losses().any(loss => loss.fate == :missed) }

// The departure that she was on course for, while that counts as missed.
pub fn Wait.missed_connection(self) -> Minute? {
  @losses().first_where(loss => loss.departs == @missed and loss.fate == :missed)?.departs
}

// What a replay takes to have become of a departure that she didn't get, until she says.
pub fn assumed(departs: Minute, reached: Minute) -> Fate {
  if departs > reached { :canceled } else { :missed }
}

// How late a departure left, on a line that was otherwise running with this `delay`. It's none if
// it didn't run.
pub fn delay_given(fate: Fate, departs: Minute, reached: Minute, delay: Int) -> Int? {
  match fate {
    :missed => min(delay, reached - 1 - departs)
    :canceled => none
    :let_go => max(delay, reached - departs)
  }
}
