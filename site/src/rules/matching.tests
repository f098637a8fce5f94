import time { YearMonth }
import ./batches { Batch }
import ./goods { History, Seal }
import ./portions { Kind, total_credit }
import ./products { Quantity }
import ./samples { delivered, lines_of, recall_of, sound, today }

fn books_of(deliveries: [Delivery]) -> Books {
  Books { deliveries, recalls: [], earlier: [], today }
}

// Each portion's packs, invoice, kind and credit.
fn outcome(books: Books, crate: [Goods]) -> List<(Int, Int?, Kind, Int)> {
  books.assess(lines_of(crate))
    .map(it => (Int(it.packs), it.source?.delivery.invoice, it.kind(), it.credit()))
}

test "resalable packs come from the newest delivery first, each at its own price" {
  books = books_of([delivered(30, 10, paid: 310), delivered(61, 50), delivered(3, 12, paid: 420)])
  goods = Goods { ..sound(), quantity: Quantity { cases: 2, loose: 1 } }

  // 85% of $3.10 is $2.635, which rounds up.
  expect outcome(books, [goods])
    == [(12, 3, :restock, 5040), (10, 30, :restock, 2640), (3, none, :stays, 0)]
}

test "of two deliveries on one day, the lower invoice is used first" {
  books = books_of([Delivery { ..delivered(3, 5), invoice: 9 }, delivered(3, 5)])
  expect outcome(books, [sound(6)]) == [(5, 3, :restock, 2000), (1, 9, :restock, 400)]
}

test "earlier returns and other lines both count against a delivery" {
  var books = books_of([delivered(3, 10)])
  books.earlier = books.assess(lines_of([sound(4)]))
  expect outcome(books, [sound(5), sound(5)])
    == [(5, 3, :restock, 2000), (1, 3, :restock, 400), (4, none, :stays, 0)]
}

test "opened packs don't take a delivery from sealed ones that were entered after them" {
  opened = Goods { ..sound(5), seal: :opened }
  expect outcome(books_of([delivered(3, 10)]), [opened, sound(8)])
    == [(8, 3, :restock, 3200), (2, 3, :disposal, 0), (3, none, :disposal, 0)]
}

test "opened packs don't take a delivery from sealed ones that have lately expired" {
  expiry = YearMonth { year: 2027, month: 2 }
  sealed = Goods { ..sound(8), expiry }
  opened = Goods { ..sound(5), expiry, seal: :opened }
  expect outcome(books_of([Delivery { ..delivered(300, 10), expiry }]), [opened, sealed])
    == [(8, 300, :disposal, 1600), (2, 300, :disposal, 0), (3, none, :disposal, 0)]
}

test "recalled packs all go back, but only those that were delivered are credited" {
  books = Books {
    ..books_of([delivered(3, 2), delivered(300, 4, paid: 100)]),
    recalls: [recall_of(sound().batch)],
  }

  expect outcome(books, [sound(7)])
    == [(4, 300, :recall, 400), (2, 3, :recall, 800), (1, none, :recall, 0)]
}

test "a delivery doesn't match another batch or expiry, or before it has come" {
  delivery = each(
    Delivery { ..delivered(3, 10), batch: Batch { product: :amoxicillin, serial: 2418 } },
    Delivery { ..delivered(3, 10), batch: Batch { product: :losartan, serial: 2417 } },
    Delivery { ..delivered(3, 10), expiry: YearMonth { year: 2028, month: 7 } },
    delivered(-1, 10),
  )
  expect outcome(books_of([delivery]), [sound(2)]) == [(2, none, :stays, 0)]
}

test "an empty crate has no portions" {
  expect outcome(books_of([delivered(3, 10)]), []).is_empty()
}

type Age = Int where 0 <= it <= 70
type Few = Int where 0 <= it <= 9

test "the credit is what counting one pack at a time gives, in any order" (
  past: List<(Age, Few, u8)>,
  entries: List<(Few, Seal, History)>,
) {
  var deliveries = List<Delivery>()
  for invoice, (age, packs, paid) in past {
    deliveries.push(Delivery { ..delivered(age, packs, paid: paid), invoice })
  }

  // This is what each delivered pack would earn, with the newest first.
  var worth = List<Int>()
  for (age, packs, paid) in past.sorted_by(it => it.0) {
    percent = if age <= 14 { 100 } else if age <= 60 { 85 } else { 0 }
    worth.grow_by(packs, (Int(paid) * percent + 50) / 100)
  }

  good_packs = entries.sum(it => if it.1 == :intact and it.2 == :room { Int(it.0) } else { 0 })
  expected = worth[..min(good_packs, worth.size)].sum()
  lines = lines_of(entries.map(((packs, seal, history)) => Goods { ..sound(packs), seal, history }))
  expect total_credit(books_of(deliveries).assess(lines)) == expected
  expect total_credit(books_of(deliveries.reversed()).assess(lines.reversed())) == expected
}
