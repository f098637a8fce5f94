// Looks ahead for the day on which a crate starts to be worth less.
import time { Date }
import ./goods { Cents, Line }
import ./matching { Books }
import ./portions { total_credit }

const days_ahead = 7

pub data Deadline { last_day: Date, loss: Cents }

pub fn next(books: Books, lines: [Line]) -> Deadline? {
  credit = total_credit(books.assess(lines))
  var later = copy books
  for _ in 0..days_ahead {
    last_day = later.today
    later.today = try last_day.plus_days(1)
    loss = credit - total_credit(later.assess(lines))
    if loss > 0 { return Deadline { last_day, loss } }
  }

  none
}
