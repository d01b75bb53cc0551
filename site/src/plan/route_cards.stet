// Each route's own answer. Pressing a card shows that route's replay.
import ../rules/clock
import ../rules/days { Day }
import ../rules/outlook { Outlook }
import ../store
import ../symbols { LegChain }

pub view RouteCards(outlooks: List<Outlook>, shown: Int, is_any_weather: Bool, on.choose: Int) {
  best = outlook.best(outlooks)?.id

  <div class="routes" role="group" aria-label="Routes">
    for route in outlooks {
      <button class="plain route" aria-pressed={route.id == shown} on.click={on.choose(route.id)}>
        <span class="name">
          <b>{route.name}</b>
          if route.id == best { <span class="badge success">"Latest start"</span> }
        </span>
        <LegChain legs={route.legs}/>
        <Verdict route={route}/>
        <Caveats route={route} is_any_weather={is_any_weather}/>
      </button>
    }
  </div>
}

view Verdict(route: Outlook) {
  needed = store.current.goal.reliability.trips_needed

  match route.advice {
    :leave_by(leave, counts) => {
      <span class="verdict">"Leave by {clock.show(leave)}"</span>
      <span class="detail">{counts.all.text()}</span>
      if counts.has_borrowed() { <span class="own">{counts.own_text()}</span> }
    }
    :out_of_reach(best) => {
      <span class="verdict muted">"Not reliable enough"</span>
      <span class="detail">"At best {best.all.text()}"</span>
      if best.has_borrowed() { <span class="own">{best.own_text()}</span> }
    }
    :too_few(trips) => {
      <span class="verdict muted">"Too few trips"</span>
      <span class="detail">"{trips} of the {needed} needed"</span>
      <progress max={needed} value={trips} aria-hidden="true"></progress>
    }
  }
}

view Caveats(route: Outlook, is_any_weather: Bool) {
  if route.advice is :too_few(_) { return }

  borrowed = route.trials.count(trial => not trial.is_own_trip)

  if borrowed > 0 {
    <small class="caveat">"Includes {borrowed.with_noun("day", "days")} on other routes."</small>
  }
  if never_tried(route, store.current.log, is_any_weather) is some(warning) {
    <small class="caveat">{warning}</small>
  }
}

pub fn never_tried(route: Outlook, log: [Day], is_any_weather: Bool) -> Text? {
  untried = route.untried_weather(log).map(weather => weather.adjective)
  if not is_any_weather or untried.is_empty() { return none }
  "Never tried on a {untried.join(" or ")} day."
}
