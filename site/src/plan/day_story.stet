// A tile for each replayed day, and one day's journey in words.
import locale
import time { Date }
import unicode
import ../rules/clock
import ../rules/legs { Leg }
import ../rules/replay { Hop }
import ../rules/risk { Journey }
import ../symbols { ModeIcon, WeatherIcon }

pub view DayTiles(journeys: List<Journey>, picked: Date?, on.pick: Date) {
  <div class="tiles" role="group" aria-label="Replayed days">
    for journey in journeys {
      is_late = journey.outcome != :on_time
      name = "{locale.date(journey.date)}, {journey.weather.adjective}, {if is_late { "late" } else { "on time" }}"
      <button
        class="plain tile"
        class.late={is_late}
        aria-label={name}
        data-tip={name}
        aria-pressed={journey.date == picked}
        on.click={on.pick(journey.date)}
      >
        <WeatherIcon weather={journey.weather}/>
      </button>
    }
  </div>
}

pub view DayStory(route: List<Leg>, journey: Journey, deadline: Int, is_typical: Bool) {
  assumed = route.filter(leg => journey.assumed.has(leg.id))

  <hgroup>
    <h2>
      if is_typical { "A typical day" } else { "That day, replayed" }
    </h2>
    <p class="when">"{locale.date(journey.date, :full)} · {journey.weather.label}"</p>
  </hgroup>
  <ol class="story">
    for at, hop in journey.hops key at {
      <Line
        leg={route[at]}
        hop={hop}
        is_assumed={journey.assumed.has(route[at].id)}
        is_to_blame={journey.outcome == :missed(at)}
      />
    }
    <li class="end" class.late={journey.outcome != :on_time}>
      if journey.arrived is some(arrived) {
        <time>{clock.show(arrived)}</time>
        <b>{margin(deadline - arrived)}</b>
      } else {
        <b>"Stranded at {route[journey.hops.size].from}, with nothing left to catch"</b>
      }
    </li>
  </ol>
  if not assumed.is_empty() {
    <small class="muted assumed">
      "You gave up that day, so the times for "
      {assumed.map(leg => "the {unicode.lower(leg.mode.label)} to {leg.to}").join(" and ")}
      " are assumed, from today's timetables and usual minutes."
    </small>
  }
  if not journey.is_own_trip {
    <small class="muted">
      "You went another way that day. "
      if assumed.is_empty() {
        "The vehicles ran as you logged them, and the other legs that you didn't take are from "
      } else {
        "Any leg that wasn't on that way is from "
      }
      "another {journey.weather.adjective} day."
    </small>
  }
}

view Line(leg: Leg, hop: Hop, is_assumed: Bool, is_to_blame: Bool) {
  <li>
    <time>{clock.show(hop.left)}</time>
    <ModeIcon mode={leg.mode}/>
    <div>
      "{leg.mode.label} to {leg.to}"
      if is_assumed { " " <span class="badge">"Assumed"</span> }
      if hop.run is some(run) {
        <small>
          "The {clock.show(run.departs)}, after a {hop.left - hop.began} min wait. "
          "In at {clock.show(hop.ended)}, {clock.show_delay(hop.ended - run.arrives)}."
        </small>
      } else {
        <small>"{hop.ended - hop.began} min"</small>
      }
      if is_to_blame {
        <small class="late">"The one that you needed had gone."</small>
      }
    </div>
  </li>
}

fn margin(minutes: Int) -> Text {
  if minutes < 0 { "Arrive {-minutes} min late" } else { "Arrive with {minutes} min to spare" }
}
