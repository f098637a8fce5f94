import ./rules/goods { Goods }
import ./rules/ledger { Ledger }
import ./rules/samples { delivered, lines_of, note_of, sound, today }

// Row 0 has ten packs at $4, row 1 has two that stayed, and row 2 has two that earn nothing.
fn a_return() -> Request {
  var ledger = Ledger([delivered(1, 10), delivered(99, 2)], [])
  _ = ledger.file(lines_of([sound(12), Goods { ..sound(2), seal: :opened }]), "Ada", today, false)
  ledger.requests[0]
}

fn after_typing(typed: [(Field, Str)]) -> NoteEntry {
  var entry = NoteEntry(a_return())
  for (field, text) in typed { entry.rows[0].enter(field, text, a_return().portions[0]) }

  entry
}

test "an amount is read as it's printed" {
  (typed, cents) = each(
    ("0.00", 0),
    ("4", 400),
    (" 4.2 ", 420),
    (".05", 5),
    ("$1,234.50", 123_450),
    ("99999.99", 9_999_999),
  )
  expect parse_amount(typed) == cents
}

test "what isn't plainly an amount within the limits is refused" {
  typed = each(
    "-1.00",
    "4.205",
    "100000",
    "abc",
    "4,20",
    ",420",
    "1,000,0",
    "1e3",
    ".",
    "$",
    "1.2.3",
    "1.-5",
    "9".repeat(30),
  )
  expect parse_amount(typed) is none
}

test "any amount that's written out reads back" (amount: Amount) {
  expect parse_amount(words.money(amount)) == amount
    and parse_amount(words.amount(amount)) == amount
}

test "the suggestion follows the credited packs, until an amount is typed" {
  expect after_typing([(:credited, "3")]).rows[0].amount.text == "12.00"
  expect after_typing([(:credited, "3"), (:credited, "10")]).rows[0].amount.text == "40.00"
  expect after_typing([(:credited, "3"), (:credited, each("", "0", "x", "11"))]).rows[0].amount.text
    == ""
  expect after_typing([(:amount, "0.00"), (:credited, "3")]).rows[0].amount.text == "0.00"
  expect after_typing([(:credited, "3"), (:amount, "12.00"), (:credited, "4")]).rows[0].amount.text
    == "12.00"
  expect after_typing([(:amount, "1"), (:amount, ""), (:credited, "4")]).rows[0].amount.text
    == "16.00"
}

test "one press credits the packs that should earn, and that nothing has answered for" {
  request = Request { ..a_return(), notes: [note_of("1", [Answer { row: 0, refused: 3 }])] }
  var entry = after_typing([(:refused, "1"), (:back, "2")])
  entry.credit_the_rest(request)
  expect entry.rows.map(it => it.row) == [0, 2]
  expect entry.read(request, today).answers
    == [Answer { row: 0, credited: 4, refused: 1, back: 2, amount: 1600 }]
}

test "the press keeps a typed amount, and leaves a row that has nothing left or can't be read" {
  var entry = after_typing([(:amount, "39")])
  entry.credit_the_rest(a_return())
  expect entry.read(a_return(), today).answers == [Answer { row: 0, credited: 10, amount: 3900 }]

  most = "{Int.max_value()}"
  before = after_typing([(:refused, each("10", "x", most)), (:back, each("", most))])
  entry = copy before
  entry.credit_the_rest(a_return())
  expect entry == before
}

test "a row with nothing left loses its credited packs, and its amount unless that was typed" {
  (typed, amount): (List<(Field, Str)>, Str) = each(([], ""), ([(:amount, "39")], "39"))
  var entry = after_typing(typed + [(:credited, "10"), (:refused, "4"), (:back, each("6", "7"))])
  entry.credit_the_rest(a_return())
  expect entry.rows[0].credited == "" and entry.rows[0].amount.text == amount
}

test "a mistake names its row" {
  field = each(Field.credited, Field.refused, Field.back)
  expect after_typing([(field, each("-1", "1.5", "x"))])
    .read(a_return(), today) fails Mistake.unreadable(0, _)
  expect after_typing([(field, each("11", "{Int.max_value()}"))])
    .read(a_return(), today) fails Refusal.too_many(0)
  expect after_typing([(:credited, "1"), (:amount, " ")])
    .read(a_return(), today) fails Mistake.no_amount(0)
}
