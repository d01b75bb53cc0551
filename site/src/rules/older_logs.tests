import ./clock
import ./days { Day, Step }
import ./form
import ./helpers {
  at, bus_day, by_bus, commute_with, correcting, draft_of, march, next_day, run, train,
}

type Delay = Int where 0 <= it <= 43
type ZeroOrOne = Int where 0 <= it <= 1
type Shift = Int where -10 <= it <= 10

// The line with each of its runs moved, and perhaps with the old ones beside them.
fn moved(line: Leg, minutes: Shift, has_both: Bool = false) -> Leg {
  runs = line.runs.map(it => Run { departs: it.departs + minutes, arrives: it.arrives + minutes })
  kept = line.runs.filter(it => has_both and not runs.has(it))
  Leg { ..line, runs: (runs + kept).sorted_by(it => it.departs) }
}

test "whichever time she corrects in an older log, her own vehicles are never missed or canceled" (
  bus_loses: Delay,
  shifts: [Shift; 2],
  has_both: Bool,
  earlier_by: [ZeroOrOne; 6],
) {
  (was, lines) = (bus_day(1, bus_loses: bus_loses), by_bus[1..3])
  saved = List.filled_by(2, n => moved(lines[n], shifts[n]))
  var commute = commute_with([was], lines: saved)
  for n, line in lines { commute.save_leg(moved(line, shifts[n], has_both: has_both)) }

  var draft = correcting(march(1), commute)
  draft.left_home = clock.show(was.left_home() - earlier_by[0])
  for n in 0..3 {
    draft.entries[n].ended = clock.show(was.steps[n].ended - earlier_by[n + 1])
  }

  for n in 1..3 {
    ride = was.steps[n].ride else panic("it's a ride")
    draft.entries[n].left = clock.show(max(ride.left - earlier_by[n + 3], was.steps[n].began))
  }

  day = form.day_to_save(draft, commute, next_day) else panic("it's sound")
  for n, line in saved {
    step = day.steps[n + 1]
    ride = step.ride else panic("it's a ride")
    (own, logged) = (ride.run.departs + shifts[n], commute.legs[n + 1].runs_in(ride.edition))
    expect fates.waits_of(day)[n].losses().all(loss => loss.departs != own)
    expect vehicles.on_the_day(line.runs, logged, ride, step.began, step.ended)
      .any(vehicle => vehicle.run.departs == own and vehicle.left == ride.left + shifts[n])
  }
}

test "a train that an older log names as missed isn't taken for her own, however near it was" {
  ride = days.Ride { run: run("7:50", "8:20"), left: at("7:55"), missed: at("7:42") }
  steps: List<Step> = [Step { leg: train.id, began: at("7:44"), ended: at("8:25"), ride }]
  was = Day { date: march(1), weather: :dry, steps: bus_day(1, bus_loses: 9).steps[..2] + steps }
  var draft = draft_of(was)
  draft.entries[1].ended = "7:45"
  expect form.day_to_save(draft, commute_with([was]), next_day)?.step_on(train.id)?.ride == ride
}
