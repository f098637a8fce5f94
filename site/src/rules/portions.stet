// What has been decided about some packs: where they came from, where they go and what they earn.
import ./goods { Cents, Delivery, Line }
import ./policy { Grade, Percent }
import ./products { Climate }
import ./promises
import ./published

pub data Source { delivery: Delivery, percent: Percent }

// Those of a line's packs that were matched to one delivery, or to none.
pub data Portion { line: Line, grade: Grade, packs: Size, source: Source? }

// Where packs go. `stays` is for usable packs that the wholesaler won't take back.
pub type Kind = restock | cold | recall | disposal | stays

pub fn Kind.is_for_resale(self) -> Bool { self is :restock | :cold }

// Packs that mustn't be dispensed leave the pharmacy even if no delivery accounts for them.
table kind_for(grade: Grade, is_matched: Bool, climate: Climate) -> Kind {
  :recalled                              | _    | _       => :recall
  :unsealed or :expired or :badly_stored | _    | _       => :disposal
  :resalable                             | true | :room   => :restock
  :resalable                             | true | :fridge => :cold
  :resalable or :short_dated             | _    | _       => :stays
}

pub fn Portion.kind(self) -> Kind {
  claim result == published.kind(self)

  kind_for(@grade, @source is not none, @line.goods.batch.product.climate)
}

// It's rounded for each pack, so that the total doesn't depend on how packs are split into lines.
pub fn Source.credit_per_pack(self) -> Cents {
  claim -50 < result * 100 - @delivery.paid * @percent <= 50
  claim 0 <= result <= @delivery.paid

  (Int(@delivery.paid) * @percent + 50) / 100
}

pub fn Portion.credit(self) -> Cents {
  claim result == published.credit(self)
  claim if @source is some(source) {
    result == @packs * source.credit_per_pack()
  } else {
    result == 0
  }

  // Nobody gets back more than they paid, or is charged for a return.
  claim if @source is some(source) { 0 <= result <= @packs * source.delivery.paid }

  source = @source else return 0
  @packs * source.credit_per_pack()
}

pub fn Portion.credit_per_pack(self) -> Cents {
  claim result >= 0 and @packs * result == published.credit(self)

  if @source is some(source) { source.credit_per_pack() } else { 0 }
}

fn Portion.packs_from(self, delivery: Delivery) -> Size {
  if @source is some(source) and source.delivery == delivery { @packs } else { 0 }
}

pub fn packs_from(portions: [Portion], delivery: Delivery) -> Int {
  claim result == promises.drawn(portions, delivery)

  portions.sum(portion => portion.packs_from(delivery))
}

pub fn total_packs(portions: [Portion]) -> Int { portions.sum(portion => portion.packs) }

pub fn total_credit(portions: [Portion]) -> Cents {
  claim result == portions.sum(it => published.credit(it))

  portions.sum(portion => portion.credit())
}
