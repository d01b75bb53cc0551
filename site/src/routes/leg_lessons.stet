// How a leg has gone in each kind of weather. A bar runs from its best day to its worst, and the
// dot is a usual one.
import ../axis { Span }
import ../rules/clock
import ../rules/legs { Leg }
import ../rules/lessons { Lesson }
import ../store
import ../symbols { WeatherIcon }

pub view LegLessons(leg: Leg) {
  live learned = lessons.for_leg(leg.id, store.current.log)

  if @learned.is_empty() { <small class="muted">"No trips on it yet."</small> }

  span = Span {
    first: @learned.map(lesson => lesson.minutes.best).min() else return,
    last: @learned.map(lesson => lesson.minutes.worst).max() else return,
  }

  for lesson in @learned {
    minutes = lesson.minutes
    <div class="lesson">
      <WeatherIcon weather={lesson.weather}/>
      <div class="words">
        <span>{usually(leg, lesson)}</span>
        <small class="muted">
          {lesson.trips.with_noun(
            "{lesson.weather.adjective} trip",
            "{lesson.weather.adjective} trips",
          )}
          if lesson.missed > 0 { ", " <b>"missed on {lesson.missed}"</b> }
        </small>
      </div>
      <div class="range" aria-hidden="true">
        <div
          class="reach"
          style.left="{span.place(minutes.best)}%"
          style.right="{100.0 - span.place(minutes.worst)}%"
        ></div>
        <div class="usual" style.left="{span.place(minutes.usual)}%"></div>
      </div>
    </div>
  }
}

fn usually(leg: Leg, lesson: Lesson) -> Text {
  minutes = lesson.minutes
  if minutes.best == minutes.worst {
    return "{if leg.mode.has_timetable { "Got in" } else { "Took" }} {amount(leg, minutes.usual)}"
  }

  "Usually {amount(leg, minutes.usual)}, at worst {amount(leg, minutes.worst)}"
}

fn amount(leg: Leg, minutes: Int) -> Text {
  if leg.mode.has_timetable { clock.show_delay(minutes) } else { "{minutes} min" }
}
