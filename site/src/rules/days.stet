// What a commuter logs about one day's trip.
import json { Json }
import time { Date }
import ./clock { Minute }
import ./legs { Leg }
import ./timetable { Run }

pub table Weather | label: Str | adjective: Str {
  dry             | "Dry"      | "dry"
  rain            | "Rain"     | "rainy"
  snow            | "Snow"     | "snowy"
}

// The vehicle that she took. `missed` is the earlier departure that she'd been on course for.
pub data Ride {
  run: Run,
  left: Minute,
  missed: Minute? = none,
  // Which of the leg's timetables it was logged under. A log that was saved without editions has no
  // past timetables either, so there 0 is the one that was saved with it.
  edition: Size = 0,
}

// One leg, as it went that day. For a ride, `began` is when she reached the stop.
pub data Step { leg: Int, began: Minute, ended: Minute, ride: Ride? = none }
  where began <= (ride?.left else began) <= ended

pub data Day { key date: Date, weather: Weather, steps: List<Step> }
  where steps.size > 0 and is_unbroken(steps)

pub Day is Json

fn is_unbroken(steps: [Step]) -> Bool {
  for at in 1..steps.size {
    if steps[at - 1].ended != steps[at].began { return false }
  }

  true
}

pub fn Day.left_home(self) -> Minute { @steps[0].began }

pub fn Day.arrived(self) -> Minute { @steps[@steps.size - 1].ended }

pub fn Day.step_on(self, leg: Int) -> Step? {
  claim (result is none) == @steps.all(step => step.leg != leg)
  claim if result is some(step) { @steps.has(step) and step.leg == leg }

  @steps.first_where(step => step.leg == leg)
}

// Whether she took just these legs, in this order. A longer trip that has them all isn't on the
// route.
pub fn Day.is_on(self, route: [Leg]) -> Bool {
  claim result == (@steps.map(step => step.leg) == route.map(leg => leg.id))

  if @steps.size != route.size { return false }
  for at, leg in route {
    if @steps[at].leg != leg.id { return false }
  }

  true
}
