// The wholesaler's terms: what state packs are in, whether they may come back, and what they earn.
import time { Date }
import ./batches { Recall }
import ./goods { Goods, History }
import ./products { Climate }
import ./published

pub type Percent = Int where 0 <= it <= 100

pub const full_credit_days = 14
pub const late_credit_days = 60
pub const fridge_days = 5
pub const late_percent = 85
pub const expired_days = 90
pub const expired_percent = 50
pub const months_needed = 6

pub type Grade = recalled | unsealed | expired | badly_stored | short_dated | resalable

// Where several things are wrong with a pack, the first one here decides.
pub fn grade(goods: Goods, recalls: [Recall], today: Date) -> Grade {
  claim result == published.grade(goods, recalls, today)
  claim (result == :recalled) == published.is_recalled(goods, recalls)
  claim if result == :resalable { published.is_safe_to_sell(goods, recalls, today) }

  if recalls.any(recall => recall.covers(goods.batch)) { return :recalled }
  if goods.seal != :intact { return :unsealed }
  if months_left(goods, today) < 0 { return :expired }
  if not was_stored_well(goods.batch.product.climate, goods.history) { return :badly_stored }
  if months_left(goods, today) < months_needed { :short_dated } else { :resalable }
}

fn months_left(goods: Goods, today: Date) -> Int {
  (goods.expiry.year - today.year) * 12 + goods.expiry.month - today.month
}

table was_stored_well(needed: Climate, history: History) -> Bool {
  :room   | :room   => true
  :fridge | :fridge => true
  _       | _       => false
}

// The share of the price paid that's credited for packs that were delivered on that date. It's none
// if the wholesaler won't take them back, and 0 if it takes them only to destroy them.
pub fn rate(goods: Goods, grade: Grade, delivered: Date, today: Date) -> Percent? {
  claim result == published.percent(goods, grade, delivered, today)

  match grade {
    :recalled => 100
    :expired => if time.days_between(goods.expiry.last_day(), today) <= expired_days {
      expired_percent
    } else {
      0
    }
    :unsealed | :badly_stored => 0
    :short_dated => none
    :resalable => window_rate(goods.batch.product.climate, time.days_between(delivered, today))
  }
}

// What resalable packs earn, that many days after their delivery.
pub fn window_rate(climate: Climate, days: Int) -> Percent? {
  match climate {
    :fridge if days <= fridge_days => 100
    :room if days <= full_credit_days => 100
    :room if days <= late_credit_days => late_percent
    else => none
  }
}

pub fn window_days(climate: Climate) -> Int {
  claim window_rate(climate, result) is not none and window_rate(climate, result + 1) is none

  if climate == :fridge { fridge_days } else { late_credit_days }
}
