// Works out how a whole line ran on a logged day, from the one vehicle that she took.
import ./clock { Minute }
import ./days { Ride }
import ./timetable { Run }

// A run, with the times that it kept on one day.
pub data Vehicle { run: Run, left: Int, arrived: Int } where left <= arrived

// A new timetable can move a run by this many minutes, and it still counts as the same one.
const retiming_allowance = 10

// Gives each run the delays of the one that she took, with one exception. She didn't get any
// earlier run, so however late hers was, those were gone by the time that she `reached` the stop.
// Any that fell due while she stood there is taken to have been canceled.
pub fn on_the_day(runs: [Run], ride: Ride, reached: Minute, arrived: Minute) -> List<Vehicle> {
  require ride.left <= arrived

  // Nothing is invented, and nothing makes better time than her own ride did.
  claim every vehicle in result {
    runs.has(vehicle.run)
      and vehicle.left - vehicle.run.departs <= ride.left - ride.run.departs
      and vehicle.arrived - vehicle.run.arrives >= arrived - ride.run.arrives
  }

  // The vehicle that she took keeps the times that she logged.
  claim if runs.has(ride.run) {
    any vehicle in result {
      vehicle.run == ride.run and vehicle.left == ride.left and vehicle.arrived == arrived
    }
  }

  // A connection that she really missed is never still there when she reaches the stop.
  claim if runs.has(ride.run) {
    every vehicle in result {
      vehicle.run.departs >= ride.run.departs or vehicle.left < reached
    }
  }

  taken = retimed(runs, ride.run.departs)
  runs.filter(run => run.departs >= taken or run.departs <= reached).map(run => {
    delayed = run.departs + ride.left - ride.run.departs
    left = if run.departs < taken { min(delayed, reached - 1) } else { delayed }
    Vehicle { run, left, arrived: max(left, run.arrives + arrived - ride.run.arrives) }
  })
}

// Finds a logged departure in today's timetable, which may have changed since.
fn retimed(runs: [Run], departs: Minute) -> Minute {
  claim if runs.any(run => run.departs == departs) { result == departs }

  nearest = runs.min_by(run => (run.departs - departs).abs()) else return departs
  if (nearest.departs - departs).abs() <= retiming_allowance { nearest.departs } else { departs }
}
