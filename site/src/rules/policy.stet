// The wholesaler's terms: what state packs are in, whether they may come back, and what they earn.
import time { Date }
import ./batches { Recall }
import ./goods { Goods, History }
import ./products { Climate }

pub type Percent = Int where 0 <= it <= 100

pub const full_credit_days = 14
pub const late_credit_days = 60
pub const fridge_days = 5
pub const late_percent = 85
pub const expired_days = 90
pub const expired_percent = 50
pub const months_needed = 6

pub type Grade = recalled | unsealed | expired | badly_stored | short_dated | resalable

// Where several things are wrong with a pack, the first one here decides.
pub fn grade(goods: Goods, recalls: [Recall], today: Date) -> Grade {
  claim (result == :recalled) == is_recalled(goods, recalls)
  claim if result == :resalable { is_safe_to_sell(goods, recalls, today) }

  if recalls.any(recall => recall.covers(goods.batch)) { return :recalled }
  if goods.seal != :intact { return :unsealed }
  if months_left(goods, today) < 0 { return :expired }
  if not was_stored_well(goods.batch.product.climate, goods.history) { return :badly_stored }
  if months_left(goods, today) < months_needed { :short_dated } else { :resalable }
}

fn months_left(goods: Goods, today: Date) -> Int {
  (goods.expiry.year - today.year) * 12 + goods.expiry.month - today.month
}

table was_stored_well(needed: Climate, history: History) -> Bool {
  :room   | :room   => true
  :fridge | :fridge => true
  _       | _       => false
}

// The spec functions call none of the code, so that one slip can't change both.
pub spec fn is_recalled(goods: Goods, recalls: [Recall]) -> Bool {
  any recall in recalls {
    recall.product == goods.batch.product and recall.first <= goods.batch.serial <= recall.last
  }
}

pub spec fn is_safe_to_sell(goods: Goods, recalls: [Recall], today: Date) -> Bool {
  expiry = goods.expiry
  is_in_date =
    expiry.year > today.year or (expiry.year == today.year and expiry.month >= today.month)
  needed: History = if goods.batch.product.climate == :fridge { :fridge } else { :room }
  not is_recalled(goods, recalls)
    and is_in_date
    and goods.seal == :intact
    and goods.history == needed
}

// The share of the price paid that's credited for packs that were delivered on that date. It's none
// if the wholesaler won't take them back, and 0 if it takes them only to destroy them.
pub fn rate(goods: Goods, grade: Grade, delivered: Date, today: Date) -> Percent? {
  match grade {
    :recalled => 100
    :expired => if time.days_between(goods.expiry.last_day(), today) <= expired_days {
      expired_percent
    } else {
      0
    }
    :unsealed | :badly_stored => 0
    :short_dated => none
    :resalable => window_rate(goods.batch.product.climate, time.days_between(delivered, today))
  }
}

// What resalable packs earn, that many days after their delivery.
pub fn window_rate(climate: Climate, days: Int) -> Percent? {
  match climate {
    :fridge if days <= fridge_days => 100
    :room if days <= full_credit_days => 100
    :room if days <= late_credit_days => late_percent
    else => none
  }
}

pub fn window_days(climate: Climate) -> Int {
  claim window_rate(climate, result) is not none and window_rate(climate, result + 1) is none

  if climate == :fridge { fridge_days } else { late_credit_days }
}
