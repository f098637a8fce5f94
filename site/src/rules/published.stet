// The terms as README.md gives them, for the claims to hold the code to. Their numbers are written
// out again on purpose, and nothing here calls the code, so that one slip can't change both.
import time { Date }
import ./batches { Recall }
import ./goods { Delivery, Goods }
import ./notes { Answer }
import ./policy { Grade }
import ./portions { Kind, Portion }
import ./products { Product, Quantity }
import ./promises { answered }
import ./requests { Request }
import ./settlement { Status }

pub spec fn packs_in(quantity: Quantity, product: Product) -> Int {
  quantity.cases * product.packs_per_case + quantity.loose
}

pub spec fn is_recalled(goods: Goods, recalls: [Recall]) -> Bool {
  any recall in recalls {
    recall.product == goods.batch.product and recall.first <= goods.batch.serial <= recall.last
  }
}

spec fn is_expired(goods: Goods, today: Date) -> Bool {
  expiry = goods.expiry
  expiry.year < today.year or (expiry.year == today.year and expiry.month < today.month)
}

spec fn needs_fridge(goods: Goods) -> Bool { goods.batch.product.climate == :fridge }

spec fn was_stored_well(goods: Goods) -> Bool {
  if needs_fridge(goods) { goods.history == :fridge } else { goods.history == :room }
}

pub spec fn is_safe_to_sell(goods: Goods, recalls: [Recall], today: Date) -> Bool {
  not is_recalled(goods, recalls)
    and not is_expired(goods, today)
    and goods.seal == :intact
    and was_stored_well(goods)
}

pub spec fn grade(goods: Goods, recalls: [Recall], today: Date) -> Grade {
  if is_recalled(goods, recalls) { return :recalled }
  if goods.seal is :opened | :damaged { return :unsealed }
  if is_expired(goods, today) { return :expired }
  if not was_stored_well(goods) { return :badly_stored }
  expires_soon = goods.expiry.year * 12 + goods.expiry.month <= today.year * 12 + today.month + 5
  if expires_soon { :short_dated } else { :resalable }
}

// The share of the price paid, or none if a delivery of that date can't be matched.
pub spec fn percent(goods: Goods, graded: Grade, delivered: Date, today: Date) -> Int? {
  days_held = today.day_number() - delivered.day_number()
  days_expired = today.day_number() - goods.expiry.last_day().day_number()
  match graded {
    :recalled => 100
    :expired if days_expired <= 90 => 50
    :unsealed | :expired | :badly_stored => 0
    :resalable if needs_fridge(goods) => if days_held <= 5 { 100 } else { none }
    :resalable if days_held <= 14 => 100
    :resalable if days_held <= 60 => 85
    :resalable | :short_dated => none
  }
}

// Whether the packs earn anything, given a delivery that can be matched.
pub spec fn can_earn(goods: Goods, graded: Grade, today: Date) -> Bool {
  percent(goods, graded, today, today) is some(share) and share > 0
}

// It's rounded to the nearest cent for each pack, and half a cent rounds up.
pub spec fn credit(portion: Portion) -> Int {
  source = portion.source else return 0
  hundredths = source.delivery.paid * source.percent
  portion.packs * (hundredths / 100 + if hundredths % 100 >= 50 { 1 } else { 0 })
}

pub spec fn kind(portion: Portion) -> Kind {
  match portion.grade {
    :recalled => :recall
    :unsealed | :expired | :badly_stored => :disposal
    :resalable if portion.source is not none => if needs_fridge(portion.line.goods) {
      :cold
    } else {
      :restock
    }
    :resalable | :short_dated => :stays
  }
}

pub spec fn box_size(kind: Kind) -> Int {
  if kind == :cold { 16 } else { 48 }
}

// Cold boxes are never joined, and resalable stock never goes in with any other kind.
pub spec fn may_be_joined(one: Kind, other: Kind) -> Bool {
  one != :cold and other != :cold and (one == :restock) == (other == :restock)
}

// Resalable packs take the newest delivery first, and the rest the oldest. Of two deliveries on one
// day, the lower invoice comes first.
pub spec fn comes_before(one: Delivery, other: Delivery, graded: Grade) -> Bool {
  if one.date == other.date { return one.invoice < other.invoice }
  if graded == :resalable { one.date > other.date } else { one.date < other.date }
}

// Adds up one part of what a return's notes say of a row of its statement.
spec fn noted(request: Request, row: Int, part: fn(Answer) -> Int) -> Int {
  request.notes.sum(note => note.answers.sum(it => if it.row == row { part(it) } else { 0 }))
}

spec fn expected_of_one(request: Request, row: Int) -> Int {
  if request.portions.get(row) is some(it) { credit(Portion { ..it, packs: 1 }) } else { 0 }
}

spec fn unanswered(request: Request, row: Int) -> Int {
  if request.portions.get(row) is some(it) { it.packs - answered(request.notes, row) } else { 0 }
}

pub spec fn credited(request: Request, row: Int) -> Int { noted(request, row, it => it.amount) }

pub spec fn awaited(request: Request, row: Int) -> Int {
  unanswered(request, row) * expected_of_one(request, row)
}

pub spec fn refused(request: Request, row: Int) -> Int {
  noted(request, row, it => it.refused) * expected_of_one(request, row)
}

pub spec fn back(request: Request, row: Int) -> Int {
  noted(request, row, it => it.back) * expected_of_one(request, row)
}

// It's negative if the row's amounts are over the expected credit of its credited packs.
pub spec fn shortfall(request: Request, row: Int) -> Int {
  noted(request, row, it => it.credited) * expected_of_one(request, row) - credited(request, row)
}

pub spec fn status(request: Request, today: Date) -> Status {
  is_awaited = any row in 0..request.portions.size {
    unanswered(request, row) > 0 and expected_of_one(request, row) > 0
  }

  is_short = any row in 0..request.portions.size { shortfall(request, row) > 0 }
  if is_awaited and today.day_number() - request.date.day_number() > 30 { return :overdue }
  if is_awaited { :awaiting } else if is_short { :short } else { :settled }
}
