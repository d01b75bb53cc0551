// A railway's train graph. Time runs across and places run down, so a ride is a slope and a wait is
// a flat line. The drawing's units are minutes and legs.
import time { Date }
import ../rules/clock
import ../rules/legs { Leg }
import ../rules/replay
import ../rules/risk { Journey }
import ../axis { Span, TimeAxis }

// A day that's later than this runs off the edge, so that it doesn't squash the others.
const most_minutes_late = 90

pub view Diagram(
  route: List<Leg>,
  journeys: List<Journey>,
  leave: Int,
  deadline: Int,
  picked: Date?,
) {
  span = span_of(journeys, leave, deadline)
  places = route[..1].map(leg => leg.from) + route.map(leg => leg.to)

  <div class="diagram" style.--legs={route.size}>
    <div class="places">
      for at, place in places key at { <span>{place}</span> }
    </div>
    <div class="graph">
      <svg
        viewBox="{span.first} 0 {span.last - span.first} {route.size}"
        preserveAspectRatio="none"
        role="img"
        aria-label="Every replayed day's way from {places[0]} to {places[route.size]}"
      >
        <Timetable route={route} span={span}/>
        for journey in journeys {
          <polyline
            class="day"
            class.late={journey.outcome != :on_time}
            points={points(journey, leave, span)}
          />
        }
        if journeys.first_where(journey => journey.date == picked) is some(journey) {
          <polyline class="halo" points={points(journey, leave, span)}/>
          <polyline class="picked" points={points(journey, leave, span)}/>
        }
      </svg>
      <div class="deadline" style.left="{span.place(deadline)}%">
        <span>"Due {clock.show(deadline)}"</span>
      </div>
    </div>
    <div class="under"><TimeAxis span={span}/></div>
  </div>
}

view Timetable(route: List<Leg>, span: Span) {
  for row in 0..=route.size {
    <line class="place" x1={span.first} x2={span.last} y1={row} y2={row}/>
  }
  for row, leg in route key row {
    for at, run in leg.runs if run.arrives > span.first and run.departs < span.last key at {
      <line class="run" x1={run.departs} y1={row} x2={run.arrives} y2={row + 1}/>
    }
  }
}

fn span_of(journeys: [Journey], leave: Int, deadline: Int) -> Span {
  latest = journeys.filter_map(journey => journey.arrived).max() else deadline
  last = max(latest.clamp(deadline + 10, deadline + most_minutes_late), leave + 10)

  // Rounding keeps the drawing still while the leaving time is nudged.
  Span { first: (min(leave, deadline) - 1).floor_div(15) * 15, last: (last + 1).ceil_div(15) * 15 }
}

// A stranded traveler waits at her stop for the rest of the drawing.
fn points(journey: Journey, leave: Int, span: Span) -> Text {
  var path = "{leave},0"
  for row, hop in journey.hops {
    if hop.left > hop.began { path.add(" {hop.left},{row}") }
    path.add(" {hop.ended},{row + 1}")
  }

  if journey.arrived is none {
    path.add(" {max(span.last, replay.end_of(journey.hops, leave))},{journey.hops.size}")
  }

  path
}
