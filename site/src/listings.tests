import ./rules/batches { Batch }
import ./rules/goods { Goods }
import ./rules/matching { Books }
import ./rules/samples { lines_of, recall_of, sound, today }

// For each kind in the box, how many lines are on the label and then on each further card.
fn divided(recalled: Int, opened: Int) -> List<List<Int>> {
  other = Goods { ..sound(), batch: Batch { ..sound().batch, serial: 1 }, seal: :opened }
  books = Books { deliveries: [], recalls: [recall_of(sound().batch)], earlier: [], today }
  portions = books.assess(lines_of(List.filled(recalled, sound()) + List.filled(opened, other)))
  of(packing.pack(portions, true)[0])
    .map(it => [Int(it.on_label)] + it.further_cards().map(card => Int(card.size)))
}

expect divided(0, 6) == [[6]]
expect divided(0, 14) == [[6, 8]]
expect divided(48, 0) == [[6, 8, 8, 8, 8, 8, 2]]
expect divided(1, 3) == [[1], [3]]
expect divided(1, 4) == [[1], [2, 2]]
expect divided(11, 3) == [[2, 8, 1], [2, 1]]
