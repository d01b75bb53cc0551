// Logs a trip, or corrects one.
import locale
import time { Date }
import widgets/dialog
import widgets/toasts
import ../rules/blanks { Filled }
import ../rules/clock { Now }
import ../rules/commute { Refusal }
import ../rules/days { Weather }
import ../rules/draft { Draft }
import ../rules/form
import ../rules/week
import ../store
import ../symbols { WeatherIcon }
import ./times { Times }
import ./trip

pub view TripForm(start: Draft) {
  var draft = start
  var now = trip.now()
  var has_tried = false

  // The unfinished trip as this form last knew it. Any other is another tab's work.
  var seen = trip.unfinished

  live is_new = @draft.replaces is none
  live route = form.route_of(@draft, store.current)

  // Another tab can delete a leg while the form is open.
  live filled = form.preview(@draft, store.current)

  live problem = date_problem(@draft, @now.date) else match @filled {
    some(found) => time_problem(found, @draft.date, @now)
    none => Refusal.leg_gone.message
  }

  live days_to_fill = form.days_to_fill(@draft, store.current, @now)

  // The form may be left open overnight.
  task follow_the_clock {
    loop {
      await sleep(1m)
      @now = trip.now()
    }
  }

  task keep_as_she_types {
    run while @is_new
    restart on @draft

    keep(if @draft.is_begun() { some(@draft) } else { none })
  }

  task follow_other_tabs {
    run while @is_new
    restart on trip.unfinished

    theirs = trip.unfinished else return
    if theirs != @seen and not is_another_trip(@draft, theirs) {
      (@draft, @seen) = (theirs, theirs)
    }
  }

  fn keep(typed: Draft?) {
    if typed == @seen { return }
    if typed is not none or trip.unfinished == @seen { trip.keep(typed) }
    @seen = typed
  }

  fn save() {
    // These are read before the clock moves on, so that no day is filled in that she wasn't shown.
    named = @days_to_fill
    (@has_tried, @now) = (true, trip.now())
    if @problem is not none { return }
    day = form.day_to_save(@draft, store.current, @now) else return
    (replaces, saved_at) = (@draft.replaces, @now)
    count = store.change(it => week.save(edit it, day, replaces, named, saved_at)) catch refusal {
      return toasts.show(refusal.message, kind: :error)
    }

    message = if count == 1 { "Saved the trip." } else { "Saved {count} trips." }
    if not store.has_save_failed { toasts.show(message, kind: :success) }
    finish()
  }

  fn finish() {
    if @is_new { keep(none) }
    trip.close()
  }

  <dialog.AlertDialog aria-label="Trip" on.close={trip.close()}>
    <form on.submit={save()}>
      <h2>
        if @is_new { "Log a trip" } else { "Correct a trip" }
      </h2>
      <Heading draft={edit @draft}/>
      <small class="muted">
        "Type when you left, and any time that differed from the gray one."
      </small>
      if @filled is some(found) {
        <Times
          draft={edit @draft}
          route={@route}
          filled={found}
          is_today={@draft.date == @now.date}
          on.change={form.drop_unlisted(edit @draft, store.current)}
        />
      }
      if @draft.offers_week() {
        <div class="week">
          <label>
            <input type="checkbox" checked={edit @draft.is_same_all_week}/>
            "Same all week"
          </label>
          <small class="muted" aria-live="polite">
            if @draft.is_same_all_week and date_problem(@draft, @now.date) is none {
              {name_days(@days_to_fill)}
            }
          </small>
        </div>
      }
      if (if @has_tried { @problem } else { date_problem(@draft, @now.date) }) is some(message) {
        <p class="alert danger" role="alert">{message}</p>
      }
      <footer>
        if @is_new and @draft.is_begun() {
          <button type="button" class="ghost" on.click={finish()}>"Discard"</button>
          <button type="button" on.click={trip.close()}>"Finish later"</button>
        } else {
          <button type="button" on.click={finish()}>"Cancel"</button>
        }
        <button class="primary">"Save trip"</button>
      </footer>
    </form>
  </dialog.AlertDialog>
}

view Heading(edit draft: Draft) {
  routes = store.current.routes
  following: Int? = routes.find_where(route => route.legs == @draft.legs())

  <div class="heading">
    <label>"Date" <input type="date" value={edit @draft.date}/></label>
    <label>
      "Route"
      <select
        value={following}
        on.change={if routes.get(value else -1) is some(route) { @draft.follow(route.legs) }}
      >
        if following is none { <option value="">"An earlier route"</option> }
        for at, route in routes { <option value={at}>{route.name}</option> }
      </select>
    </label>
    <div class="segmented" role="group" aria-label="That day's weather">
      for weather in Weather.all {
        <button
          type="button"
          aria-pressed={@draft.weather == weather}
          on.click={@draft.weather = weather}
        >
          <WeatherIcon weather={weather}/>{weather.label}
        </button>
      }
    </div>
  </div>
}

fn name_days(dates: [Date]) -> Text {
  if dates.is_empty() {
    return "The week's other days are logged already, or still to come."
  }

  named = "Also fills in {locale.list(dates.map(date => locale.date(date, :weekday)))}."
  if dates.size == 4 { named } else { "{named} The rest are logged already, or still to come." }
}

fn date_problem(draft: Draft, today: Date) -> Text? {
  date = draft.date else return "Give the trip a date."
  if date > today { return "That day hasn't come yet." }
  is_taken = date != draft.replaces and store.current.log.any(day => day.date == date)
  if is_taken { Refusal.already_logged.message } else { none }
}

fn time_problem(filled: Filled, date: Date?, now: Now) -> Text? {
  if filled.problem is some(problem) { return times.explain(problem.mistake) }
  ends = try filled.ends()
  if now.has_reached(try date, ends) { return none }
  "This trip wouldn't end until {clock.show(ends)}, so it can't be saved yet."
}

// Whether she's partway through a different day from the one that another tab has kept.
fn is_another_trip(draft: Draft, theirs: Draft) -> Bool {
  draft.is_begun() and draft.date != theirs.date and store.current.day_on(draft.date) is none
}
