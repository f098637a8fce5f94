// Says in plain words why a portion went where it did, and how its credit was worked out.
import time { Date }
import ./rules/expiry
import ./rules/matching { Books }
import ./rules/policy
import ./rules/portions { Portion, Source, total_packs }
import ./words

// It only reads the deliveries, the recalls and the date, so later returns don't change its answer.
pub fn reason(portion: Portion, books: Books) -> Text {
  ending = if portion.source is some(source) { terms(portion, source) } else { gap(portion, books) }
  "{condition(portion, books)} {ending}".trim()
}

fn condition(portion: Portion, books: Books) -> Text {
  goods = portion.line.goods
  match portion.grade {
    :recalled => {
      notices = books.recalls.filter(it => it.covers(goods.batch)).map(it => it.notice)
      "Recalled under {notices.join(" and ")}."
    }
    :unsealed if goods.seal == :opened => "Opened packs can't be resold."
    :unsealed => "Packs with damaged seals can't be resold."
    :expired => "Expired at the end of {expiry.label(goods.expiry)}."
    :badly_stored if goods.history == :unknown => "There's no record of safe storage."
    :badly_stored => "Not kept at {words.climate(goods.batch.product.climate)}."
    :short_dated => "Expires in under {policy.months_needed} months, too soon to resell."
    :resalable => ""
  }
}

fn terms(portion: Portion, source: Source) -> Text {
  match portion.grade {
    :recalled => "Credited in full."
    :expired if source.percent > 0 => "Earns {source.percent}% for {policy.expired_days} days."
    :expired => "That's over {policy.expired_days} days ago, so there's no credit."
    :resalable if source.percent < 100 => "Over {policy.full_credit_days} days since delivery, so there's a {100 - source.percent}% restocking fee."
    :resalable if portion.kind() == :cold =>
      "Kept cold, and inside the {policy.fridge_days}-day window."
    :resalable => "Inside the {policy.full_credit_days}-day window."
    else => "No credit."
  }
}

// Why no delivery was matched.
fn gap(portion: Portion, books: Books) -> Text {
  goods = portion.line.goods
  of_batch = books.deliveries_of(goods.batch)
  newest = of_batch.first() else return "We have no delivery of this batch."
  matching = of_batch.filter(it => it.expiry == goods.expiry)
  if matching.is_empty() {
    return "We delivered this batch with expiry {expiry.label(newest.expiry)}, so check the pack."
  }

  if portion.grade == :short_dated { return "" }
  still_open =
    matching.count(it => policy.rate(goods, portion.grade, it.date, books.today) is not none)
  if still_open == matching.size {
    return "Every pack we delivered is already in this return or an earlier one."
  }

  if still_open > 0 {
    return "The deliveries that are still in their window have no packs left."
  }

  "The {policy.window_days(goods.batch.product.climate)}-day return window has closed."
}

pub fn overview(portions: [Portion], boxes: Int) -> Text {
  staying = total_packs(portions.filter(portion => portion.kind() == :stays))
  going = total_packs(portions) - staying
  if going == 0 { return "There's nothing to send back." }
  sent = "{words.packs(going)} to send in {words.boxes(boxes)}"
  if staying == 0 { "{sent}." } else { "{sent}, and {words.packs(staying)} to keep." }
}

// Names the portion's delivery, with its age on the day of the return, and gives the sum.
pub fn working(portion: Portion, returned_on: Date) -> Text? {
  source = try portion.source
  days = time.days_between(source.delivery.date, returned_on)
  origin = "{words.invoice(source.delivery)}, held {days.with_noun("day", "days")}"
  if source.percent == 0 { origin } else { "{origin} · {sum(portion.packs, source)}" }
}

// Such as "6 × $3.26 (85% of $3.84 paid)".
fn sum(packs: Int, source: Source) -> Text {
  paid = "{words.money(source.delivery.paid)} paid"
  if source.percent == 100 { return "{packs} × {paid}" }
  "{packs} × {words.money(source.credit_per_pack())} ({source.percent}% of {paid})"
}
