// A bar for each minute that she might leave, as tall as the number of days that it's on time. A
// slider lies over the bars, so they can be picked by a mouse, a finger or the arrow keys.
import ../rules/advice
import ../rules/clock
import ../rules/commute { Goal }
import ../rules/trials { Trial }
import ../axis { Span, TimeAxis }

pub view LeavingChart(trials: List<Trial>, goal: Goal, span: Span, edit leave: Int) {
  live bars = List.filled_by(
    span.last - span.first + 1,
    n => advice.count(trials, span.first + n, goal.deadline),
  )

  needed = goal.reliability.days_needed(trials.size)
  chosen = @bars.get(@leave - span.first) else return
  figures = chosen.all.text() + if chosen.has_borrowed() { ". {chosen.own_text()}" } else { "" }
  own_trips = chosen.own.days()

  <div class="chart" style.--bars={@bars.size}>
    <div class="plot">
      for n, counts in @bars key n {
        <div
          class="minute"
          class.enough={goal.reliability.is_met_by(counts)}
          class.chosen={span.first + n == @leave}
        >
          <div class="bar" style.height="{share(counts.all.on_time, trials.size)}%"></div>
        </div>
      }
      <div class="target" style.bottom="{share(needed, trials.size)}%"></div>
      <input
        type="range"
        aria-label="Leaving time"
        aria-valuetext="{clock.show(@leave)}, {figures}"
        min={span.first}
        max={span.last}
        value={edit @leave}
      />
    </div>
    <div class="under"><TimeAxis span={span}/></div>
  </div>
  <small class="muted">
    "Each bar is a leaving time, as tall as the days that it gets you there by "
    "{clock.show(goal.deadline)}. The dashed line is the "
    <span>"{needed} of {trials.size} days needed"</span>
    if chosen.has_borrowed() and own_trips > 0 {
      ". A bar is pale unless the route is also on time on "
      <span>
        "{goal.reliability.days_needed(own_trips)} of its own {own_trips.with_noun("trip", "trips")}"
      </span>
    }
    ". Drag across to try them."
  </small>
}

fn share(part: Int, whole: Int) -> F64 { 100.0 * F64(part) / F64(max(whole, 1)) }
