// The way from what was paid for the matched packs down to their credit.
import ./goods { Cents }
import ./portions { Portion }

pub data Breakdown {
  paid: Cents = 0,
  restocking_fees: Cents = 0,
  expired: Cents = 0,
  unfit: Cents = 0,
}

pub fn of(portions: [Portion]) -> Breakdown {
  claim result.paid - result.restocking_fees - result.expired - result.unfit
    == portions.sum(it => it.credit())

  var sums = Breakdown {}
  for portion in portions {
    source = portion.source else continue
    paid = portion.packs * Int(source.delivery.paid)
    withheld = paid - portion.credit()
    sums.paid += paid
    match portion.grade {
      :resalable => sums.restocking_fees += withheld
      :expired => sums.expired += withheld
      else => sums.unfit += withheld
    }
  }

  sums
}
