// The pharmacy's date, by the device's clock.
import locale
import time { Date }

pub var today = read_clock()

pub fn read_clock() -> Date { locale.local_date(Clock.now()) else time.date(Clock.now()) }

// `today` can be a minute behind, so whatever depends on the date calls this first.
pub fn refresh() -> Date {
  @today = read_clock()
  @today
}

// A page that's left open overnight has to see its windows close.
task follow_the_date {
  loop {
    await sleep(1m)
    _ = refresh()
  }
}
