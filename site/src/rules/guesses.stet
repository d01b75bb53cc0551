// Guesses from her times which vehicle she took, and which she'd been on course for.
import ./clock { Minute }
import ./timetable { Run }

// Vehicles are seldom more than a minute or two early, so one that left at 7:47 was the 7:42.
pub fn likely_run(runs: [Run], reached: Minute, left: Minute?) -> Run? {
  claim if result is some(run) { runs.has(run) }

  // It's the nearest of those that could have left by then, so a punctual one is never mistaken.
  claim if left is some(seen) {
    every other in runs {
      if other.departs <= seen + 2 {
        result is some(run)
          and run.departs <= seen + 2
          and (run.departs - seen).abs() <= (other.departs - seen).abs()
      }
    }
  }

  seen = left else return runs.first_where(run => run.departs >= reached)
  possible = runs.filter(run => run.departs <= seen + 2)
  possible.min_by(run => (run.departs - seen).abs())
}

// The departure that she was on course for, if it would have got her in sooner than the one she
// took.
pub fn missed_connection(runs: [Run], taken: Run, expected: Int) -> Minute? {
  best = try on_course_for(runs, expected)
  if best.departs < taken.departs and best.arrives < taken.arrives { best.departs } else { none }
}

pub fn on_course_for(runs: [Run], expected: Int) -> Run? {
  runs.filter(run => run.departs >= expected).min_by(run => run.arrives)
}
