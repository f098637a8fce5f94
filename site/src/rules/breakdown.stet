// The way from what was paid for the matched packs down to their credit.
import ./goods { Cents }
import ./portions { Portion }
import ./published

pub data Breakdown {
  paid: Cents = 0,
  restocking_fees: Cents = 0,
  expired: Cents = 0,
  unfit: Cents = 0,
}

spec fn paid_for(portion: Portion) -> Int {
  if portion.source is some(source) { portion.packs * source.delivery.paid } else { 0 }
}

spec fn deducted(portion: Portion) -> Int { paid_for(portion) - published.credit(portion) }

pub fn of(portions: [Portion]) -> Breakdown {
  claim result.paid - result.restocking_fees - result.expired - result.unfit
    == portions.sum(it => it.credit())
  claim result.paid == portions.sum(it => paid_for(it))
  claim result.restocking_fees
    == portions.sum(it => if it.grade == :resalable { deducted(it) } else { 0 })
  claim result.expired == portions.sum(it => if it.grade == :expired { deducted(it) } else { 0 })

  var sums = Breakdown {}
  for portion in portions {
    source = portion.source else continue
    paid = portion.packs * Int(source.delivery.paid)
    withheld = paid - portion.credit()
    sums.paid += paid
    match portion.grade {
      :resalable => sums.restocking_fees += withheld
      :expired => sums.expired += withheld
      else => sums.unfit += withheld
    }
  }

  sums
}
