// The words that the claims about matching are written in. They only run when a saved ledger is
// read, to check it.
import time { Date }
import ./batches { Recall }
import ./goods { Delivery, Goods, Line }
import ./portions { Portion }
import ./published

// How many packs these portions take from the delivery.
pub spec fn drawn(portions: [Portion], delivery: Delivery) -> Int {
  claim result >= 0

  portions.sum(it => if it.source is some(source) and source.delivery == delivery {
    it.packs
  } else {
    0
  })
}

pub spec fn packs_of_line(portions: [Portion], id: Int) -> Int {
  portions.sum(portion => if portion.line.id == id { portion.packs } else { 0 })
}

pub spec fn packs_entered(lines: [Line], id: Int) -> Int {
  lines.sum(line => if line.id == id { line.goods.packs() } else { 0 })
}

pub spec fn is_same_stock(goods: Goods, delivery: Delivery, today: Date) -> Bool {
  delivery.batch == goods.batch and delivery.expiry == goods.expiry and delivery.date <= today
}

// The portion has the grade that its packs deserve. If it has a source, that's a real delivery of
// the same stock, at the rate that the terms give.
pub spec fn is_justified(
  portion: Portion,
  deliveries: [Delivery],
  recalls: [Recall],
  today: Date,
) -> Bool {
  goods = portion.line.goods
  if portion.grade != published.grade(goods, recalls, today) { return false }
  source = portion.source else return true
  deliveries.has(source.delivery)
    and is_same_stock(goods, source.delivery, today)
    and published.percent(goods, portion.grade, source.delivery.date, today) == source.percent
}
