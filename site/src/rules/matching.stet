// Matches a crate's packs to the deliveries that they could have come from.
import time { Date }
import ./batches { Batch, Recall }
import ./goods { Delivery, Goods, Line }
import ./policy { Grade }
import ./portions { Portion, Source, packs_from }
import ./promises { drawn, is_justified, is_same_stock, packs_entered, packs_of_line }
import ./published

// All that a crate is judged against. `earlier` has what has been sent, and isn't back.
pub data Books {
  deliveries: List<Delivery>,
  recalls: List<Recall>,
  earlier: List<Portion>,
  today: Date,
}

// The newest comes first.
pub fn Books.deliveries_of(self, batch: Batch) -> List<Delivery> {
  arrived = @deliveries.filter(it => it.batch == batch and it.date <= @today)
  arrived.sorted_by(it => -it.date.day_number())
}

// What a delivery has left, after the earlier returns and the portions in `taken`.
pub fn Books.packs_left(self, delivery: Delivery, taken: [Portion]) -> Int {
  claim result == @spare(delivery, taken)

  max(0, delivery.packs() - packs_from(@earlier, delivery) - packs_from(taken, delivery))
}

pub spec fn Books.spare(self, delivery: Delivery, taken: [Portion]) -> Int {
  max(0, delivery.packs() - drawn(@earlier, delivery) - drawn(taken, delivery))
}

spec fn Books.accepts(self, delivery: Delivery, goods: Goods, grade: Grade) -> Bool {
  is_same_stock(goods, delivery, @today)
    and published.percent(goods, grade, delivery.date, @today) is not none
}

// The delivery would accept the portion's packs, but they went unmatched, or to one that comes
// after it in the terms' order.
spec fn Books.is_passed_over(self, delivery: Delivery, portion: Portion) -> Bool {
  @accepts(delivery, portion.line.goods, portion.grade)
    and if portion.source is some(source) {
      published.comes_before(delivery, source.delivery, portion.grade)
    } else {
      true
    }
}

// A delivery is passed over only if it has no packs to spare.
pub spec fn Books.misses_no_match(self, portion: Portion, taken: [Portion]) -> Bool {
  every it in @deliveries {
    if @is_passed_over(it, portion) { @spare(it, taken) == 0 }
  }
}

// If these packs missed a delivery that would have paid for them, none of that delivery went to
// packs that earn nothing.
pub spec fn Books.is_not_crowded_out(self, portion: Portion, taken: [Portion]) -> Bool {
  every other in taken {
    if other.source is some(source)
        and source.percent == 0
        and @is_passed_over(source.delivery, portion) {
      published.percent(portion.line.goods, portion.grade, source.delivery.date, @today) == 0
    }
  }
}

pub fn Books.assess(self, lines: [Line]) -> List<Portion> {
  claim every it: Delivery { drawn(result, it) <= @spare(it, []) }
  claim every it in result { is_justified(it, @deliveries, @recalls, @today) }
  claim every it in result { @misses_no_match(it, result) }
  claim every it in result { @is_not_crowded_out(it, result) }
  claim every it in result { lines.has(it.line) and it.packs > 0 }
  claim every id: Int { packs_of_line(result, id) == packs_entered(lines, id) }

  // Packs that earn nothing go last, so that they don't use up a delivery that others could claim.
  ordered = lines.sorted_by(line => not @can_earn(line.goods))
  var portions = List<Portion>()
  for at, line in ordered {
    invariant every it: Delivery { drawn(portions, it) <= @spare(it, []) }
    invariant every it in portions { is_justified(it, @deliveries, @recalls, @today) }
    invariant every it in portions { @misses_no_match(it, portions) }
    invariant every it in portions { @is_not_crowded_out(it, portions) }
    invariant every it in portions { ordered[..at].has(it.line) }
    invariant every id: Int {
      packs_of_line(portions, id) == packs_entered(ordered[..at], id)
    }

    portions.append(@match_line(line, portions))
  }

  portions
}

fn Books.can_earn(self, goods: Goods) -> Bool {
  claim result == published.can_earn(goods, published.grade(goods, @recalls, @today), @today)

  grade = policy.grade(goods, @recalls, @today)
  (policy.rate(goods, grade, @today, @today) else 0) > 0
}

// `taken` has the portions of the lines that were matched before this one.
fn Books.match_line(self, line: Line, taken: [Portion]) -> List<Portion> {
  spec entered = line.goods.packs()
  claim every it: Delivery { drawn(result, it) <= @spare(it, taken) }
  claim every it in result { is_justified(it, @deliveries, @recalls, @today) }
  claim every it in result { @misses_no_match(it, taken + result) }
  claim every it in result { it.line == line and it.packs > 0 }
  claim every id: Int {
    packs_of_line(result, id) == if line.id == id { entered } else { 0 }
  }

  grade = policy.grade(line.goods, @recalls, @today)
  var portions = List<Portion>()
  var unmatched = line.goods.packs()
  candidates = @candidates(line.goods, grade)
  for at, delivery in candidates {
    // Each step takes at most what its delivery still has, which is why none is overdrawn.
    invariant every it: Delivery { drawn(portions, it) <= @spare(it, taken) }
    invariant every it in portions { @misses_no_match(it, taken + portions) }
    invariant every id: Int {
      packs_of_line(portions, id) == if line.id == id { entered - unmatched } else { 0 }
    }

    invariant unmatched == 0 or every it in candidates[..at] {
      if @accepts(it, line.goods, grade) { drawn(portions, it) == @spare(it, taken) }
    }

    percent = policy.rate(line.goods, grade, delivery.date, @today) else continue
    packs = min(unmatched, @packs_left(delivery, taken) - packs_from(portions, delivery))
    if packs == 0 { continue }
    portions.push(Portion { line, grade, packs, source: Source { delivery, percent } })
    unmatched -= packs
  }

  if unmatched > 0 {
    portions.push(Portion { line, grade, packs: unmatched, source: none })
  }

  portions
}

// Resalable packs try the newest delivery first, since its window closes last. The rest have no
// window, so they try the oldest, which leaves the recent deliveries for packs that need them.
fn Books.candidates(self, goods: Goods, grade: Grade) -> List<Delivery> {
  claim every it in result { @deliveries.has(it) and is_same_stock(goods, it, @today) }
  claim every it in @deliveries {
    if is_same_stock(goods, it, @today) { result.has(it) }
  }

  claim every later in 0..result.size {
    every earlier in 0..later {
      not published.comes_before(result[later], result[earlier], grade)
    }
  }

  direction = if grade == :resalable { -1 } else { 1 }
  @deliveries
    .filter(delivery => goods.could_be_from(delivery, @today))
    .sorted_by(delivery => (direction * delivery.date.day_number(), delivery.invoice))
}
