import ./batches { Batch }
import ./goods { Goods, Line }
import ./policy { Grade }
import ./portions { Source }
import ./products { Product }
import ./samples { delivered, sound }

fn matched(grade: Grade, packs: Int, product: Product = :amoxicillin) -> Portion {
  goods = Goods { ..sound(packs), batch: Batch { product, serial: 1 } }
  Portion {
    line: Line { id: 0, goods },
    grade,
    packs,
    source: Source { delivery: delivered(1, 999), percent: 100 },
  }
}

fn layout(portions: [Portion]) -> List<Text> {
  pack(portions).map(carton => "{carton.bin.name} {carton.items.map(it => "{it.packs}").join("+")}")
}

test "each kind of goods has cartons of its own" {
  portions = [
    matched(:unsealed, 1),
    matched(:resalable, 2),
    matched(:recalled, 3),
    matched(:resalable, 4, product: :insulin),
    matched(:expired, 5),
    matched(:short_dated, 6),
    matched(:resalable, 7),
    matched(:badly_stored, 8),
  ]
  expect layout(portions) == ["restock 2+7", "cold 4", "recall 3", "disposal 1+5+8"]
}

test "a carton is filled before the next is begun" {
  expect layout([matched(:resalable, 48)]) == ["restock 48"]
  expect layout([matched(:resalable, 40), matched(:resalable, 57)])
    == ["restock 40+8", "restock 48", "restock 1"]
  expect layout([matched(:resalable, 17, product: :insulin)]) == ["cold 16", "cold 1"]
}

test "there are no empty cartons" {
  expect layout([]).is_empty()
  expect layout([matched(:short_dated, 3), matched(:resalable, 0)]).is_empty()
}
