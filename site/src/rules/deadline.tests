import ./samples { days_ago, delivered, lines_of, sound, today }

fn deadline_at(age: Int) -> Deadline? {
  next(Books { deliveries: [delivered(age, 10)], recalls: [], earlier: [], today }, lines_of([
    sound(2),
  ]))
}

test "the deadline is the window's last day, if that's in the coming week" {
  expect deadline_at(14) == Deadline { last_day: today, loss: 120 }
  expect deadline_at(8) == Deadline { last_day: days_ago(-6), loss: 120 }
  expect deadline_at(59) == Deadline { last_day: days_ago(-1), loss: 680 }
  expect deadline_at(each(7, 61)) is none
}
