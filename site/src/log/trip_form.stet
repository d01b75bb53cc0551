// Logs a trip, or corrects one.
import locale
import time { Date }
import widgets/dialog
import ../rules/days { Weather }
import ../rules/draft { Draft }
import ../rules/form
import ../store
import ../symbols { WeatherIcon }
import ./local_time
import ./problems
import ./times { Times }
import ./trip
import ./unfinished

pub view TripForm(start: Draft) {
  var draft = start
  var has_tried = false

  live clock = local_time.ticking()
  live sharing = unfinished.shared(@draft, on.follow: @draft = value)

  live now = @clock.time_now
  live is_new = @draft.replaces is none
  live route = form.route_of(@draft, store.current)
  live filled = form.preview(@draft, store.current)
  live days_to_fill = form.days_to_fill(@draft, store.current, @now)
  live date_problem = problems.with_date(@draft, store.current, @now.date)
  live problem = @date_problem else problems.with_times(@filled, @draft.date, @now)

  fn save() {
    // These are read before the clock moves on, so that no day is filled in that she wasn't shown.
    named = @days_to_fill
    @has_tried = true
    @clock.catch_up()
    if @problem is none and trip.save(@draft, named, @now) { finish() }
  }

  fn finish() {
    @sharing.withdraw()
    trip.close()
  }

  <dialog.AlertDialog aria-label="Trip" on.close={trip.close()}>
    <form on.submit={save()}>
      <h2>
        if @is_new { "Log a trip" } else { "Correct a trip" }
      </h2>
      <Heading draft={edit @draft}/>
      <small class="muted">
        "Type when you left, and any time that differed from the gray one."
      </small>
      if @filled is some(found) {
        <Times
          draft={edit @draft}
          route={@route}
          filled={found}
          is_today={@draft.date == @now.date}
          on.change={form.drop_unlisted(edit @draft, store.current)}
        />
      }
      if @draft.offers_week() {
        <div class="week">
          <label>
            <input type="checkbox" checked={edit @draft.is_same_all_week}/>
            "Same all week"
          </label>
          <small class="muted" aria-live="polite">
            if @draft.is_same_all_week and @date_problem is none { {name_days(@days_to_fill)} }
          </small>
        </div>
      }
      if (if @has_tried { @problem } else { @date_problem }) is some(message) {
        <p class="alert danger" role="alert">{message}</p>
      }
      <footer>
        if @is_new and @draft.is_begun() {
          <button type="button" class="ghost" on.click={finish()}>"Discard"</button>
          <button type="button" on.click={trip.close()}>"Finish later"</button>
        } else {
          <button type="button" on.click={finish()}>"Cancel"</button>
        }
        <button class="primary">"Save trip"</button>
      </footer>
    </form>
  </dialog.AlertDialog>
}

view Heading(edit draft: Draft) {
  routes = store.current.routes
  following: Int? = routes.find_where(route => route.legs == @draft.legs())

  <div class="heading">
    <label>"Date" <input type="date" value={edit @draft.date}/></label>
    <label>
      "Route"
      <select
        value={following}
        on.change={if routes.get(value else -1) is some(route) { @draft.follow(route.legs) }}
      >
        if following is none { <option value="">"An earlier route"</option> }
        for at, route in routes { <option value={at}>{route.name}</option> }
      </select>
    </label>
    <div class="segmented" role="group" aria-label="That day's weather">
      for weather in Weather.all {
        <button
          type="button"
          aria-pressed={@draft.weather == weather}
          on.click={@draft.weather = weather}
        >
          <WeatherIcon weather={weather}/>{weather.label}
        </button>
      }
    </div>
  </div>
}

fn name_days(dates: [Date]) -> Text {
  if dates.is_empty() {
    return "The week's other days are logged already, or still to come."
  }

  named = "Also fills in {locale.list(dates.map(date => locale.date(date, :weekday)))}."
  if dates.size == 4 { named } else { "{named} The rest are logged already, or still to come." }
}
