import ./batches { Batch }
import ./box_model
import ./goods { Goods, Line }
import ./policy { Grade }
import ./portions { Source }
import ./products { Product }
import ./samples { delivered, sound }

fn matched(grade: Grade, packs: Int, product: Product = :amoxicillin) -> Portion {
  goods = Goods { ..sound(packs), batch: Batch { product, serial: 1 } }
  Portion {
    line: Line { id: 0, goods },
    grade,
    packs,
    source: Source { delivery: delivered(1, 999), percent: 100 },
  }
}

fn layout(portions: [Portion], uses_fewer_boxes: Bool = false) -> List<Text> {
  pack(portions, uses_fewer_boxes).map(carton => {
    kinds = carton.kinds.map(it => it.name).join("+")
    "{kinds} {carton.items.map(it => "{it.packs}").join("+")}"
  })
}

fn fewer(portions: [Portion]) -> List<Text> { layout(portions, uses_fewer_boxes: true) }

test "each kind of goods has cartons of its own" {
  portions = [
    matched(:unsealed, 1),
    matched(:resalable, 2),
    matched(:recalled, 3),
    matched(:resalable, 4, product: :insulin),
    matched(:expired, 5),
    matched(:short_dated, 6),
    matched(:resalable, 7),
    matched(:badly_stored, 8),
  ]
  expect layout(portions) == ["restock 2+7", "cold 4", "recall 3", "disposal 1+5+8"]
}

test "a carton is filled before the next is begun" {
  expect layout([matched(:resalable, 48)]) == ["restock 48"]
  expect layout([matched(:resalable, 40), matched(:resalable, 57)])
    == ["restock 40+8", "restock 48", "restock 1"]
  expect layout([matched(:resalable, 17, product: :insulin)]) == ["cold 16", "cold 1"]
}

test "there are no empty cartons" {
  expect layout([]).is_empty()
  expect layout([matched(:short_dated, 3), matched(:resalable, 0)]).is_empty()
}

test "part-full recall and disposal cartons are joined if they fit, and never split" {
  expect fewer([matched(:expired, 20), matched(:recalled, 28)]) == ["recall+disposal 28+20"]
  expect fewer([matched(:expired, 21), matched(:recalled, 28)]) == ["recall 28", "disposal 21"]
  expect fewer([matched(:recalled, 49)]) == ["recall 48", "recall 1"]
  expect fewer([]).is_empty()
}

test "a joined carton takes the place of the earlier of the two" {
  expect fewer([matched(:recalled, 50), matched(:expired, 60)])
    == ["recall 48", "recall+disposal 2+12", "disposal 48"]
}

test "resalable stock is never joined to anything, however much room there is" {
  unfit = matched(each(Grade.recalled, Grade.unsealed, Grade.expired, Grade.badly_stored), 1)
  portions = [matched(:resalable, 1), matched(:resalable, 1, product: :insulin), unfit]
  expect fewer(portions) == ["restock 1", "cold 1", "{unfit.kind().name} 1"]
}

fn agree_with_the_model(portions: [Portion]) {
  packs = portions.flat_map(it => List.filled(it.packs, it.kind()))
  for uses_fewer_boxes in [false, true] {
    expect box_model.kinds_in(pack(portions, uses_fewer_boxes))
      == box_model.boxes(packs, uses_fewer_boxes)
  }
}

type Some = Int where 0 <= it <= 60

test "the cartons agree with a model that tries every pair" (crate: List<(Grade, Some, Bool)>) {
  portions = crate.map(
    ((grade, packs, is_cold)) => matched(
      grade,
      packs,
      product: if is_cold { :insulin } else { :apixaban },
    )
  )
  agree_with_the_model(portions)
}

test "they also agree on every mix of empty, tied, nearly full and full cartons" {
  sizes = [0, 1, 24, 25, 47, 48, 49]
  for restock in sizes {
    for recall in sizes {
      for disposal in sizes {
        portions = [
          matched(:resalable, restock),
          matched(:resalable, 1, product: :insulin),
          matched(:recalled, recall),
          matched(:expired, disposal),
        ]
        agree_with_the_model(portions)
      }
    }
  }
}
