// What the log has taught about one leg.
import ./days { Day, Step, Weather }
import ./fates
import ./spread { Spread }

// For a vehicle, `minutes` is how late it got in. For any other leg, it's how long it took.
pub data Lesson { key weather: Weather, trips: Size, missed: Size, minutes: Spread }

// There's a lesson for each kind of weather in which she has taken the leg.
pub fn for_leg(leg: Int, log: [Day]) -> List<Lesson> {
  Weather.all.filter_map(weather => {
    steps = log.filter(day => day.weather == weather).filter_map(day => day.step_on(leg))
    missed = steps.filter_map(fates.wait_on).count(wait => wait.has_miss())
    some(Lesson { weather, trips: steps.size, missed, minutes: try spread.of(steps.map(measure)) })
  })
}

fn measure(step: Step) -> Int { step.ended - (step.ride?.run.arrives else step.began) }
