import ./ledger { Ledger }
import ./goods { Goods }
import ./samples { days_ago, delivered, lines_of, note_of, sound, today }

// Rows 0 and 1 each have ten packs, at $4 and at $3, and row 2 has two that earn nothing.
fn with_answers(answers: [Answer]) -> Request {
  var ledger = Ledger([delivered(1, 10), delivered(2, 12, paid: 300)], [])
  _ = ledger.file(lines_of([sound(20), Goods { ..sound(2), seal: :opened }]), "Ada", today, false)
  Request { ..ledger.requests[0], notes: answers.map(it => note_of("", [it])) }
}

test "each pack and each cent is in its own column, and one row's Over leaves another's Short" {
  request = with_answers([
    Answer { row: 0, credited: 4, refused: 2, back: 1, amount: 1500 },
    Answer { row: 0, amount: 30 },
    Answer { row: 1, credited: 5, refused: 1, amount: 1600 },
    Answer { row: 2, credited: 1, back: 1, amount: 7 },
  ])

  expect packs_of(request, 0) == Packs { credited: 4, refused: 2, back: 1, unanswered: 3 }
  expect of(request) == Tally {
    expected: 7000,
    credited: 3137,
    awaited: 3 * 400 + 4 * 300,
    refused: 2 * 400 + 300,
    back: 400,
    short: 70,
    over: 107,
  }
}

test "a return is awaiting, and after 30 days overdue, until its last earning pack is answered" {
  request =
    with_answers([Answer { row: 0, credited: 10 }, Answer { row: 1, back: 9, amount: 9000 }])
  expect [-5, 0, 30, 31, 9000].map(days => status(request, days_ago(-days)))
    == [:awaiting, :awaiting, :awaiting, :overdue, :overdue]
}

test "an answered return is short if any row is, and doesn't wait for packs that earn nothing" {
  (amount, expected) = each((3999, Status.short), (4000, Status.settled), (4001, Status.settled))
  request = with_answers([
    Answer { row: 0, credited: 10, amount },
    Answer { row: 1, refused: 10, amount: 500 },
  ])

  expect status(request, days_ago(-31)) == expected
}
