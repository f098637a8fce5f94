// The words that the claims about matching and notes are written in. They only run when a saved
// ledger is read, to check it.
import time { Date }
import ./batches { Recall }
import ./goods { Delivery, Goods, Line }
import ./notes { Note }
import ./portions { Portion }
import ./published

// How many packs these portions take from the delivery.
pub spec fn drawn(portions: [Portion], delivery: Delivery) -> Int {
  claim result >= 0

  portions.sum(it => if it.source is some(source) and source.delivery == delivery {
    it.packs
  } else {
    0
  })
}

pub spec fn packs_of_line(portions: [Portion], id: Int) -> Int {
  portions.sum(portion => if portion.line.id == id { portion.packs } else { 0 })
}

pub spec fn packs_entered(lines: [Line], id: Int) -> Int {
  lines.sum(line => if line.id == id { line.goods.packs() } else { 0 })
}

pub spec fn is_same_stock(goods: Goods, delivery: Delivery, today: Date) -> Bool {
  delivery.batch == goods.batch and delivery.expiry == goods.expiry and delivery.date <= today
}

// The portion has the grade that its packs deserve. If it has a source, that's a real delivery of
// the same stock, at the rate that the terms give.
pub spec fn is_justified(
  portion: Portion,
  deliveries: [Delivery],
  recalls: [Recall],
  today: Date,
) -> Bool {
  goods = portion.line.goods
  if portion.grade != published.grade(goods, recalls, today) { return false }
  source = portion.source else return true
  deliveries.has(source.delivery)
    and is_same_stock(goods, source.delivery, today)
    and published.percent(goods, portion.grade, source.delivery.date, today) == source.percent
}

pub spec fn is_sent(portions: [Portion], row: Int) -> Bool {
  portions.get(row) is some(portion) and published.kind(portion) != :stays
}

// How many of a row's packs the notes say were credited, refused or back.
pub spec fn answered(notes: [Note], row: Int) -> Int {
  notes.sum(note => note.answers.sum(it => if it.row == row {
    it.credited + it.refused + it.back
  } else {
    0
  }))
}

// No pack is answered for twice, and none that stayed at the pharmacy is answered for at all.
pub spec fn answers_fit(notes: [Note], portions: [Portion]) -> Bool {
  every note in notes {
    every it in note.answers {
      is_sent(portions, it.row) and answered(notes, it.row) <= portions[it.row].packs
    }
  }
}

// How many of the packs that the portions took from the delivery are back with the pharmacy.
pub spec fn came_back(notes: [Note], portions: [Portion], delivery: Delivery) -> Int {
  notes.sum(note => note.answers.sum(it => if is_from(portions, it.row, delivery) {
    it.back
  } else {
    0
  }))
}

pub spec fn is_from(portions: [Portion], row: Int, delivery: Delivery) -> Bool {
  portions.get(row) is some(portion)
    and portion.source is some(source)
    and source.delivery == delivery
}
