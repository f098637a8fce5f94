import ./rules/goods { Delivery, Goods }
import ./rules/samples { delivered, expiring, lines_of, recall_of, sound, today }

fn reasons(goods: Goods, deliveries: [Delivery], is_recalled: Bool = false) -> List<Text> {
  var books = Books { deliveries, recalls: [], earlier: [], today }
  if is_recalled { books.recalls.push(recall_of(goods.batch)) }
  books.assess(lines_of([goods])).map(portion => reason(portion, books))
}

test "each way of missing a delivery has its own reason" {
  expect reasons(sound(), []) == ["We have no delivery of this batch."]
  expect reasons(sound(), [delivered(-1, 1)]) == ["We have no delivery of this batch."]
  expect reasons(sound(), [delivered(61, 1)]) == ["The 60-day return window has closed."]
  expect reasons(expiring(2029, 1), [delivered(1, 1)])
    == ["We delivered this batch with expiry 06/2028, so check the pack."]
  expect reasons(sound(2), [delivered(1, 1)]) == [
    "Inside the 14-day window.",
    "Every pack we delivered is already in this return or an earlier one.",
  ]
  expect reasons(sound(2), [delivered(15, 1), delivered(61, 1)]) == [
    "Over 14 days since delivery, so there's a 15% restocking fee.",
    "The deliveries that are still in their window have no packs left.",
  ]
}

test "each thing that can be wrong with a pack has its own reason" {
  (goods, expected) = each(
    (Goods { ..sound(), seal: :opened }, "Opened packs can't be resold. No credit."),
    (Goods { ..sound(), seal: :damaged }, "Packs with damaged seals can't be resold. No credit."),
    (Goods { ..sound(), history: :fridge }, "Not kept at 15–25 °C. No credit."),
    (Goods { ..sound(), history: :unknown }, "There's no record of safe storage. No credit."),
    (expiring(2027, 2), "Expired at the end of 02/2027. Earns 50% for 90 days."),
    (
      expiring(2026, 2),
      "Expired at the end of 02/2026. That's over 90 days ago, so there's no credit.",
    ),
    (expiring(2027, 8), "Expires in under 6 months, too soon to resell."),
  )
  expect reasons(goods, [Delivery { ..delivered(1, 1), expiry: goods.expiry }]) == [expected]
}

test "recalled packs aren't promised credit without a delivery" {
  expect reasons(sound(), [], is_recalled: true)
    == ["Recalled under N-1. We have no delivery of this batch."]
}

expect sum(6, Source { delivery: delivered(1, 6, paid: 384), percent: 85 })
  == "6 × $3.26 (85% of $3.84 paid)"
