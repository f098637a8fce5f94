// A slow, plain packer to compare the real one with. It follows README.md's steps for joining to
// the letter, and doesn't know that only one pair can be joined. A box is the kind of each pack in
// it.
import ./packing { Carton }
import ./portions { Kind }

pub fn boxes(packs: [Kind], uses_fewer_boxes: Bool) -> List<List<Kind>> {
  var filled = List<List<Kind>>()
  for kind in [Kind.restock, Kind.cold, Kind.recall, Kind.disposal] {
    of_kind = packs.filter(it => it == kind)
    for box in of_kind.chunks(if kind == :cold { 16 } else { 48 }) { filled.push(box) }
  }

  if uses_fewer_boxes { joined(filled) } else { filled }
}

fn joined(take filled: List<List<Kind>>) -> List<List<Kind>> {
  loop {
    var choices = List<(Int, Int, Int, Int)>()
    for from, small in filled {
      for to, large in filled {
        if from == to or small.size + large.size > 48 { continue }
        both = small + large
        is_safe = not both.has(:restock) or both.all(it => it == :restock)
        if is_safe and not both.has(:cold) { choices.push((small.size, from, -large.size, to)) }
      }
    }

    // That's the fewest packs into the fullest box, and the earlier box in a tie.
    (_, from, _, to) = choices.min() else return filled
    later = filled.remove(max(from, to))
    filled[min(from, to)].append(later)
  }
}

// Real cartons, written as the model's boxes are.
pub fn kinds_in(cartons: [Carton]) -> List<List<Kind>> {
  cartons.map(carton => carton.items.flat_map(it => List.filled(it.packs, it.portion.kind())))
}
