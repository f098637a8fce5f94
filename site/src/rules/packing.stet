// Divides a return's packs into boxes. A box is called a carton here, since Stet has its own Box.
import time { Date }
import ./batches { Recall }
import ./goods { Delivery }
import ./portions { Kind, Portion }
import ./promises { is_justified }
import ./published

// A cold box has to leave room for its ice packs.
pub fn capacity(kind: Kind) -> Size {
  claim result == published.box_size(kind)

  if kind == :cold { 16 } else { 48 }
}

// As many of a portion's packs as are in one carton.
pub data Item { portion: Portion, packs: Size }

// Its `kinds` are the kinds of goods that are in it.
pub type Carton {
  pub readonly kinds: List<Kind>,
  pub readonly items: List<Item>,
  pub readonly packs: Size,
}
  claim not @kinds.is_empty() and not @kinds.has(:stays)
  claim every one in @kinds {
    every other in @kinds { one == other or published.may_be_joined(one, other) }
  }
  claim every item in @items { @kinds.has(item.portion.kind()) }
  claim @packs == @items.sum(item => item.packs)
  claim every kind in @kinds { @packs <= published.box_size(kind) }

spec fn packs_boxed(cartons: [Carton], portion: Portion) -> Int {
  cartons.sum(carton => carton.items.sum(it => if it.portion == portion { it.packs } else { 0 }))
}

spec fn packs_to_send(portions: [Portion], portion: Portion) -> Int {
  portions.sum(it => if it == portion and it.kind() != :stays { it.packs } else { 0 })
}

spec fn has_what_it_names(carton: Carton) -> Bool {
  every kind in carton.kinds {
    any it in carton.items { it.portion.kind() == kind and it.packs > 0 }
  }
}

// Each carton has one kind, the kinds are in order, and one carton is filled before the next of its
// kind is begun.
spec fn is_by_kind(cartons: [Carton]) -> Bool {
  have_one_kind = every carton in cartons { carton.kinds.size == 1 }
  have_one_kind and every later in 0..cartons.size {
    every earlier in 0..later {
      (one, other) = (cartons[earlier].kinds[0], cartons[later].kinds[0])
      Int(one) <= Int(other) and (one != other or cartons[earlier].packs == published.box_size(one))
    }
  }
}

spec fn can_be_joined(one: Carton, other: Carton) -> Bool {
  one.packs + other.packs <= 48 and every kind in one.kinds {
    every it in other.kinds { published.may_be_joined(kind, it) }
  }
}

spec fn none_can_be_joined(cartons: [Carton]) -> Bool {
  every later in 0..cartons.size {
    every earlier in 0..later { not can_be_joined(cartons[earlier], cartons[later]) }
  }
}

// Whichever two could be joined have been, whole and in the earlier one's place, and the rest are
// as they were. So it makes no difference which pair is taken first.
spec fn is_joined_from(cartons: [Carton], separate: [Carton]) -> Bool {
  if none_can_be_joined(separate) { return cartons == separate }
  none_can_be_joined(cartons) and every later in 0..separate.size {
    every earlier in 0..later {
      if can_be_joined(separate[earlier], separate[later]) {
        cartons.size == separate.size - 1
          and cartons[earlier].items == separate[earlier].items + separate[later].items
          and cartons[earlier].kinds == separate[earlier].kinds + separate[later].kinds
          and every at in 0..cartons.size {
            at == earlier or cartons[at] == separate[if at < later { at } else { at + 1 }]
          }
      }
    }
  }
}

pub fn pack(portions: [Portion], uses_fewer_boxes: Bool) -> List<Carton> {
  claim every it: Portion { packs_boxed(result, it) == packs_to_send(portions, it) }
  claim every carton in result {
    every item in carton.items { portions.has(item.portion) }
  }

  // No carton is empty, or names a kind of which it has no packs.
  claim every carton in result { carton.packs > 0 and has_what_it_names(carton) }

  claim if pack_by_kind(portions) returns separate {
    if uses_fewer_boxes { is_joined_from(result, separate) } else { result == separate }
  }

  cartons = pack_by_kind(portions)
  if uses_fewer_boxes { join_part_full(cartons) } else { cartons }
}

fn pack_by_kind(portions: [Portion]) -> List<Carton> {
  claim every it: Portion { packs_boxed(result, it) == packs_to_send(portions, it) }
  claim every carton in result {
    every item in carton.items { portions.has(item.portion) }
  }

  claim every carton in result { carton.packs > 0 and has_what_it_names(carton) }
  claim is_by_kind(result)

  ordered = portions.sorted_by(portion => Int(portion.kind()))
  var cartons = List<Carton>()
  for at, portion in ordered {
    // The portions are sorted, so a kind of carton that has been left is never come back to.
    invariant is_by_kind(cartons)
    invariant if ordered.get(at) is some(next) {
      every carton in cartons { Int(carton.kinds[0]) <= Int(next.kind()) }
    }

    if portion.kind() == :stays { continue }
    var left = portion.packs
    while left > 0 {
      invariant is_by_kind(cartons)
      invariant every carton in cartons { Int(carton.kinds[0]) <= Int(portion.kind()) }
      invariant every it: Portion {
        packs_boxed(cartons, it)
          == packs_to_send(ordered[..at], it) + if it == portion { portion.packs - left } else { 0 }
      }

      left -= put(edit cartons, portion, left)
    }
  }

  cartons
}

// Puts as many of the packs as fit in the last carton, or in a new one, and returns how many.
fn put(edit cartons: List<Carton>, portion: Portion, wanted: Size) -> Size {
  proved require portion.kind() != :stays

  kind = portion.kind()
  has_room = cartons.last() is some(last) and last.kinds == [kind] and last.packs < capacity(kind)
  if not has_room { cartons.push(Carton { kinds: [kind], items: [], packs: 0 }) }
  edit carton = cartons[cartons.size - 1]
  packs = min(wanted, capacity(kind) - carton.packs)
  carton = Carton {
    ..carton,
    items: carton.items + [Item { portion, packs }],
    packs: carton.packs + packs,
  }

  packs
}

// Only the last carton of a kind can be part full, cold ones travel with ice, and resalable stock
// is never put with unfit packs. That leaves just one pair that might be joined.
fn join_part_full(take cartons: List<Carton>) -> List<Carton> {
  recall = cartons.find_last_where(it => it.kinds == [:recall]) else return cartons
  disposal = cartons.find_last_where(it => it.kinds == [:disposal]) else return cartons
  packs = cartons[recall].packs + cartons[disposal].packs
  if packs > capacity(:recall) { return cartons }

  items = cartons[recall].items + cartons[disposal].items
  cartons[recall] = Carton { kinds: [:recall, :disposal], items, packs }
  _ = cartons.remove(disposal)
  cartons
}

// If a carton has anything that will be sold again, nothing in it is recalled, expired, unsealed or
// badly stored. And recalled packs are in recall cartons, which hold nothing else unless fewer
// boxes were asked for.
pub proof fn unfit_packs_are_kept_apart(
  portions: [Portion],
  uses_fewer_boxes: Bool,
  deliveries: [Delivery],
  recalls: [Recall],
  today: Date,
) {
  require every it in portions { is_justified(it, deliveries, recalls, today) }
  claim if pack(portions, uses_fewer_boxes) returns cartons {
    every carton in cartons {
      is_resold = carton.kinds.any(kind => kind.is_for_resale())
        or any it in carton.items { it.portion.grade == :resalable }
      every item in carton.items {
        goods = item.portion.line.goods
        is_recalled = published.is_recalled(goods, recalls)
        (not is_resold or published.is_safe_to_sell(goods, recalls, today))
          and (item.portion.kind() == :recall) == is_recalled
          and (uses_fewer_boxes or carton.kinds.has(:recall) == is_recalled)
          and (not is_recalled or carton.kinds.has(:recall))
      }
    }
  }
}
