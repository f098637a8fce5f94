import ./batches { Batch }
import ./samples { days_ago, expiring, recall_of, sound, today }

test "a pack is good through the last day of its expiry month" {
  expect grade(expiring(2027, 3), [], today) == :short_dated
  expect grade(expiring(2027, 3), [], days_ago(-1)) == :expired
  expect grade(expiring(2026, 12), [], today) == :expired
}

test "resale needs an expiry at least six months after this one" {
  expect grade(expiring(2027, 8), [], today) == :short_dated
  expect grade(expiring(2027, 9), [], today) == :resalable
  expect grade(expiring(9999, 12), [], today) == :resalable
}

test "a recall comes before anything else that's wrong, and then a broken seal" {
  goods = Goods { ..expiring(2020, 1), seal: each(:opened, :damaged), history: :unknown }
  expect grade(goods, [recall_of(goods.batch)], today) == :recalled
  expect grade(goods, [], today) == :unsealed
}

test "each product has to have been kept in its own climate" {
  insulin = Goods { ..sound(), batch: Batch { product: :insulin, serial: 1 } }
  history = each(History.all)
  expect (grade(Goods { ..sound(), history }, [], today) == :badly_stored) == (history != :room)
  expect (grade(Goods { ..insulin, history }, [], today) == :badly_stored) == (history != :fridge)
}

test "a return window includes its last day" {
  expect [0, 14, 15, 60, 61].map(days => rate(sound(), :resalable, days_ago(days), today))
    == [100, 100, 85, 85, none]
  expect [0, 5, 6, 15].map(days => window_rate(:fridge, days)) == [100, 100, none, none]
}

test "packs that can't be sold come back however old their delivery is" {
  expect rate(sound(), :recalled, days_ago(900), today) == 100
  expect rate(sound(), each(:unsealed, :badly_stored), days_ago(900), today) == 0
}

test "short-dated packs aren't taken back, even on the day they came" {
  expect rate(sound(), :short_dated, today, today) is none
}

test "expired packs earn half for 90 days" {
  // March 31 is the 90th day after December 31.
  expect rate(expiring(2026, 12), :expired, days_ago(400), today) == 50
  expect rate(expiring(2026, 12), :expired, days_ago(400), days_ago(-1)) == 0
}
