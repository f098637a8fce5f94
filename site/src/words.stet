// How the page writes amounts and dates.
import time { Date }
import ./rules/goods { Cents, Delivery }
import ./rules/portions { Portion }
import ./rules/products { Climate, Product, Quantity }

pub fn money(cents: Cents) -> Text { "${amount(cents)}" }

pub fn amount(cents: Cents) -> Text { "{(cents / 100).with_commas()}.{(cents % 100).zero_pad(2)}" }

pub fn packs(count: Int) -> Text { count.with_noun("pack", "packs") }

pub fn boxes(count: Int) -> Text { count.with_noun("box", "boxes") }

// Such as "2 cases of 12 + 6 = 30 packs".
pub fn quantity(amount: Quantity, product: Product) -> Text {
  total = packs(amount.in_packs(product))
  if amount.cases == 0 { return total }
  cases = "{amount.cases.with_noun("case", "cases")} of {product.packs_per_case}"
  if amount.loose == 0 { "{cases} = {total}" } else { "{cases} + {amount.loose} = {total}" }
}

pub fn invoice(delivery: Delivery) -> Text { "INV-{delivery.invoice}" }

// Tells apart the rows of a statement that have the same batch.
pub fn origin(portion: Portion) -> Text {
  source = portion.source else return "{packs(portion.packs)} with no delivery"
  "{packs(portion.packs)} from {invoice(source.delivery)}"
}

pub table climate(needed: Climate) -> Str {
  :room   => "15–25 °C"
  :fridge => "2–8 °C"
}

pub fn age(date: Date, today: Date) -> Text {
  match time.days_between(date, today) {
    0 => "today"
    1 => "yesterday"
    days if days < 0 => "still to come"
    days => "{days} days ago"
  }
}

expect [0, 5, 123_450].map(money) == ["$0.00", "$0.05", "$1,234.50"]
