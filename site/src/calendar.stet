// The player's own calendar.
import locale
import time { Date }

pub fn today() -> Date {
  locale.local_date(Clock.now()) else panic("the browser knows its own time zone")
}
