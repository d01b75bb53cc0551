// The answer, on a departure board, and the question that it answers.
import widgets/toasts
import ../rules/advice { Reliability }
import ../rules/clock
import ../rules/days { Weather }
import ../rules/outlook { Outlook }
import ../rules/risk
import ../store
import ../symbols { LegChain, WeatherIcon }
import ./risk_list
import ./route_cards

pub view Board(outlooks: List<Outlook>, edit weather: Weather?) {
  <section class="board dark" aria-label="Recommendation">
    <div class="answer" aria-live="polite">
      if outlook.best(outlooks) is some(best) and best.advice is :leave_by(leave, counts) {
        <h1><span>"Leave home by "</span><strong>{clock.show(leave)}</strong></h1>
        <p class="way"><LegChain legs={best.legs}/>{best.name}</p>
        <p class="evidence">
          "Replayed over {counts.all.days()} logged days: " <b>{counts.all.text()}</b>
        </p>
        if best.left_out > 0 {
          <p class="omission">
            "Leaves out {best.left_out.with_noun("logged day", "logged days")}."
          </p>
        }
        if route_cards.never_tried(best, store.current.log, @weather is none) is some(warning) {
          <p class="omission">{warning}</p>
        }
        <MainRisk route={best} leave={leave}/>
      } else {
        <NoAnswer outlooks={outlooks} weather={@weather}/>
      }
    </div>
    <Question weather={edit @weather}/>
  </section>
}

view MainRisk(route: Outlook, leave: Int) {
  live journeys = route.journeys(leave, store.current.goal.deadline)

  worst = risk.biggest(route.legs, @journeys)

  if worst.is_empty() { return }

  <p class="main-risk">
    if worst.size == 1 { "Biggest risk: " } else { "Biggest risks: " }
    <b>{worst.map(cause => risk_list.describe(route.legs, cause)).join("; ")}</b>
  </p>
}

view NoAnswer(outlooks: List<Outlook>, weather: Weather?) {
  goal = store.current.goal
  trips = weather.map(chosen => "{chosen.adjective} trips") else "trips"

  <h1><span>"No recommendation "</span><strong class="unlit" aria-hidden="true">"-:--"</strong></h1>
  <p class="evidence">
    if outlooks.any(it => it.advice is :out_of_reach(_)) {
      "However early you leave, no route with enough trips gets you there by "
      "{clock.show(goal.deadline)} on {goal.reliability.label}."
    } else {
      "A route needs {goal.reliability.trips_needed} logged {trips} before it can promise "
      "{goal.reliability.label}."
    }
  </p>
}

view Question(edit weather: Weather?) {
  <div class="question">
    <DeadlineField/>
    <label>
      "On at least"
      <select
        value={store.current.goal.reliability}
        on.change={store.change_goal(goal => goal.reliability = value)}
      >
        for choice in Reliability.all { <option value={choice.name}>{choice.label}</option> }
      </select>
    </label>
    <div class="weather">
      <span id="weather-label">"Weather"</span>
      <div class="segmented" role="group" aria-labelledby="weather-label">
        <button aria-pressed={@weather is none} on.click={@weather = none}>"Any"</button>
        for choice in Weather.all {
          <button aria-pressed={@weather == choice} on.click={@weather = choice}>
            <WeatherIcon weather={choice}/>{choice.label}
          </button>
        }
      </div>
    </div>
  </div>
}

view DeadlineField() {
  fn set_deadline(typed: Str) {
    deadline = clock.parse(typed) else {
      toasts.show("“{typed}” isn't a time. Write one such as 8:30.", kind: :warning)
      return
    }

    store.change_goal(goal => goal.deadline = deadline)
  }

  <label>
    "Arrive by"
    <input
      inputmode="numeric"
      autocomplete="off"
      value={clock.show(store.current.goal.deadline)}
      on.change={set_deadline(value)}
    />
  </label>
}
