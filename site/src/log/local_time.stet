// The date and the minute where she is.
import locale
import time
import ../rules/clock { Now }

pub fn now() -> Now {
  moment = Clock.now()
  local = moment + (locale.utc_offset(moment) else 0s)
  of_day = time.time_of_day(local)
  Now { date: time.date(local), minute: Int(of_day.hour) * 60 + Int(of_day.minute) }
}

// Follows the clock, since a form may be left open overnight.
pub helper ticking() {
  pub var time_now = now()

  task tick {
    loop {
      await sleep(1m)
      catch_up()
    }
  }

  pub fn catch_up() { @time_now = now() }
}
