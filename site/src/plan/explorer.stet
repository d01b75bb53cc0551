// Replays one route from whichever leaving time she picks.
import icons { Icon }
import time { Date }
import ../rules/advice
import ../rules/clock
import ../rules/commute { Goal }
import ../rules/outlook { Outlook }
import ../rules/risk
import ../axis { Span }
import ./day_story { DayStory, DayTiles }
import ./diagram { Diagram }
import ./leaving_chart { LeavingChart }
import ./risk_list { RiskList }

const minutes_before = 45
const minutes_after = 30

pub view Explorer(route: Outlook, goal: Goal, start: Int) {
  var leave = start
  var picked: Date? = none

  live journeys = route.journeys(@leave, goal.deadline)
  live typical = risk.typical(@journeys)
  live shown =
    @journeys.first_where(journey => journey.date == @picked) else @typical else @journeys.first()

  <div class="explorer">
    <WhatIf route={route} goal={goal} start={start} leave={edit @leave}/>
    <section class="panel"><RiskList route={route.legs} journeys={@journeys}/></section>
    <section class="panel">
      <hgroup>
        <h2>"Every day, replayed from {clock.show(@leave)}"</h2>
        <p>"Each line is a day, a flat stretch is a wait, and the dots are the timetable."</p>
      </hgroup>
      <Diagram
        route={route.legs}
        journeys={@journeys}
        leave={@leave}
        deadline={goal.deadline}
        picked={@shown?.date}
      />
      <small class="muted">"Pick a day to follow it."</small>
      <DayTiles journeys={@journeys} picked={@shown?.date} on.pick={@picked = value}/>
    </section>
    if @shown is some(journey) {
      <section class="panel">
        <DayStory
          route={route.legs}
          journey={journey}
          deadline={goal.deadline}
          is_typical={journey.date == @typical?.date}
        />
      </section>
    }
  </div>
}

view WhatIf(route: Outlook, goal: Goal, start: Int, edit leave: Int) {
  span = Span {
    first: max(start - minutes_before, 0),
    last: min(start + minutes_after, clock.minutes_in_day - 1),
  }

  counts = advice.count(route.trials, @leave, goal.deadline)

  <section class="panel">
    <header>
      <hgroup>
        <h2>"What if you left at {clock.show(@leave)}?"</h2>
        <p class="tried">
          "{route.name}: " <b>{counts.all.text()}</b>
        </p>
        if counts.has_borrowed() { <p class="own">{counts.own_text()}</p> }
      </hgroup>
      <div class="row">
        <button
          class="icon"
          aria-label="A minute earlier"
          disabled={@leave <= span.first}
          on.click={@leave -= 1}
        >
          <Icon name={icons.chevron_left}/>
        </button>
        <button
          class="icon"
          aria-label="A minute later"
          disabled={@leave >= span.last}
          on.click={@leave += 1}
        >
          <Icon name={icons.chevron_right}/>
        </button>
      </div>
    </header>
    if route.advice is :too_few(_) {
      <p class="alert warning">
        "This route has too few trips to go by, so this isn't a recommendation."
      </p>
    }
    <LeavingChart trials={route.trials} goal={goal} span={span} leave={edit @leave}/>
  </section>
}
