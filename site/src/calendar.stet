// The date where the clerk is.
import locale
import time

pub fn today() -> time.Date {
  locale.local_date(Clock.now()) else panic("the clock is out of range")
}
