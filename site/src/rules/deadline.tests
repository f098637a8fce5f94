import ./goods { Delivery, Goods }
import ./samples { days_ago, delivered, lines_of, sound, today }

fn deadline_at(age: Int) -> Deadline? {
  next(Books { deliveries: [delivered(age, 10)], recalls: [], earlier: [], today }, lines_of([
    sound(2),
  ]))
}

test "the deadline is the window's last day, if that's in the coming week" {
  expect deadline_at(14) == Deadline { last_day: today, loss: 120 }
  expect deadline_at(8) == Deadline { last_day: days_ago(-6), loss: 120 }
  expect deadline_at(59) == Deadline { last_day: days_ago(-1), loss: 680 }
  expect deadline_at(each(7, 61)) is none
}

test "even a cent is warned of, and so is the end of the credit for expired packs" {
  expired = Goods { ..sound(), expiry: time.YearMonth { year: 2026, month: 12 } }
  delivery = Delivery { ..delivered(300, 1, paid: 2), expiry: expired.expiry }
  books = Books { deliveries: [delivery], recalls: [], earlier: [], today: days_ago(2) }
  expect next(books, lines_of([expired])) == Deadline { last_day: today, loss: 1 }
}
