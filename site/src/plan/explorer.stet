// Replays one route from whichever leaving time she picks.
import icons { Icon }
import ../rules/advice
import ../rules/clock
import ../rules/commute { Goal }
import ../rules/outlook { Outlook }
import ../rules/risk
import ./axis { Span }
import ./leaving_chart { LeavingChart }
import ./risk_list { RiskList }

const minutes_before = 45
const minutes_after = 30

pub view Explorer(route: Outlook, goal: Goal, start: Int) {
  var leave = start

  live span = Span {
    first: max(start - minutes_before, 0),
    last: min(start + minutes_after, clock.minutes_in_day - 1),
  }

  live journeys = risk.journeys(route.legs, route.trials, @leave, goal.deadline)

  <section class="panel">
    <header>
      <hgroup>
        <h2>"What if you left at {clock.show(@leave)}?"</h2>
        <p class="tried">
          "{route.name}: " <b>{advice.tally(route.trials, @leave, goal.deadline).text()}</b>
        </p>
      </hgroup>
      <div class="row">
        <button
          class="icon"
          aria-label="A minute earlier"
          disabled={@leave <= @span.first}
          on.click={@leave -= 1}
        >
          <Icon name={icons.chevron_left}/>
        </button>
        <button
          class="icon"
          aria-label="A minute later"
          disabled={@leave >= @span.last}
          on.click={@leave += 1}
        >
          <Icon name={icons.chevron_right}/>
        </button>
      </div>
    </header>
    if route.advice is :too_few(_) {
      <p class="alert warning">
        "This route has too few trips to go by, so this isn't a recommendation."
      </p>
    }
    <LeavingChart trials={route.trials} goal={goal} span={@span} leave={edit @leave}/>
    <small class="muted">
      "Each bar is a leaving time, as tall as the days that it gets you there by {clock.show(goal.deadline)}. Drag across to try them."
    </small>
  </section>
  <section class="panel"><RiskList route={route.legs} journeys={@journeys}/></section>
}
