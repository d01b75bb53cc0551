// The screen that lists every logged trip.
import fields
import icons { Icon }
import locale
import time { Date }
import unicode
import extra/data_table
import ../rules/clock
import ../rules/commute { Commute }
import ../rules/days { Day, Weather }
import ../rules/fates { Wait }
import ../rules/legs { Leg }
import ../store
import ../symbols { WeatherIcon }
import ./backup { Backup }
import ./trip

data Row {
  date: Date,
  weather: Weather,
  route: Text,
  left: Int,
  // For a trip that she gave up, this sorts after every arrival.
  arrived: Int,
  gave_up_at: Text?,
  missed: Text,
}

Row is fields.Fields

pub view LogScreen() {
  <section class="panel">
    <hgroup>
      <h1>"Your trips"</h1>
      <p class="total">
        "{store.current.log.size.with_noun("day", "days")} logged, as they really went."
      </p>
    </hgroup>
    if store.current.log.is_empty() {
      <p class="muted">
        if store.current.routes.is_empty() {
          "Enter a route first, and then you can log trips on it."
        } else {
          "Press “Log a trip” after each journey, or as you set off."
        }
      </p>
    } else {
      <Trips/>
    }
  </section>
  <Backup/>
}

view Trips() {
  live columns = [
    data_table.column("date", "Date"),
    data_table.column("weather", "Weather"),
    data_table.column("route", "Route"),
    data_table.column("left", "Left home", numeric: true),
    data_table.column("arrived", "Arrived", numeric: true),
    data_table.column("missed", "Missed"),
    data_table.actions_column("Edit or delete", width: 104),
  ]
  live rows = store.current.log.map(day => row_for(day, store.current))
  live table = data_table.table(@rows, row => "{row.date}", @columns, default_sort: "-date")

  <data_table.Table table={@table} label="Trips">
    view cell(row, field) {
      match field {
        "date" => "{locale.date(row.date, :short_weekday)}, {locale.date(row.date)}"
        "weather" => <span class="weather">
          <WeatherIcon weather={row.weather}/>{row.weather.label}
        </span>
        "route" => "{row.route}"
        "left" => "{clock.show(row.left)}"
        "arrived" if row.gave_up_at is some(stop) => <span class="arrived gave-up">
          "Gave up at {stop}"
        </span>
        "arrived" => <Arrival arrived={row.arrived}/>
        "missed" if row.missed.is_empty() => <span class="muted">"None"</span>
        "missed" => <span class="missed">{row.missed}</span>
        else => <Buttons date={row.date}/>
      }
    }
  </data_table.Table>
  <data_table.Footer table={@table}/>
}

view Arrival(arrived: Int) {
  <span class="arrived">
    if arrived > store.current.goal.deadline { <span class="badge danger">"Late"</span> " " }
    {clock.show(arrived)}
  </span>
}

view Buttons(date: Date) {
  day = store.current.log.first_where(it => it.date == date) else return

  <span class="buttons">
    <button class="ghost icon" aria-label="Edit {locale.date(date)}" on.click={trip.correct(date)}>
      <Icon name={icons.pencil}/>
    </button>
    <button class="ghost icon" aria-label="Delete {locale.date(date)}" on.click={remove(day)}>
      <Icon name={icons.trash_2}/>
    </button>
  </span>
}

action remove(day: Day) {
  overlap if running

  await store.remove("Deleted {locale.date(day.date)}.", :day(day))
}

fn row_for(day: Day, commute: Commute) -> Row {
  missed = fates.waits_of(day).flat_map(wait => describe_losses(wait, commute))
  Row {
    date: day.date,
    weather: day.weather,
    route: commute.route_of(day)?.name else "An earlier route",
    left: day.left_home(),
    arrived: if day.gave_up is none { day.arrived() } else { clock.minutes_in_day },
    gave_up_at: day.gave_up.map(stop => line_of(stop.legs[0].leg, commute).from),
    missed: missed.join(", "),
  }
}

fn describe_losses(wait: Wait, commute: Commute) -> List<Text> {
  vehicle = unicode.lower(line_of(wait.leg, commute).mode.label)
  if wait.was_nothing_running { return ["No {vehicle} was running"] }
  wait.losses().map(loss => {
    departure = "{clock.show(loss.departs)} {vehicle}"
    if loss.fate == :canceled { "{departure} (canceled)" } else { departure }
  })
}

fn line_of(id: Int, commute: Commute) -> Leg {
  commute.leg(id) else panic("a logged trip's legs are never deleted")
}
