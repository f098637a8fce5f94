test "a batch number is read however it's spaced or capitalized" {
  typed = each("AMX-2417", "amx2417", " Amx 24 17 ", "AMX - 2417")
  expect parse(typed) == Batch { product: :amoxicillin, serial: 2417 }
}

test "anything but a known code and four digits is refused" {
  expect parse(each("", "AMX", "2417", "AMX-241", "AMX-24170", "XYZ-2417", "AMX-24I7", "AMX+417"))
    is none
}

test "every batch's label reads back as that batch" (batch: Batch) {
  expect parse(batch.label()) == batch
}

test "a recall covers both ends of its range, for its own product only" {
  recall = Recall { notice: "N-1", product: :losartan, first: 998, last: 1002, reason: "" }
  covered =
    [997, 998, 1000, 1002, 1003].map(n => recall.covers(Batch { product: :losartan, serial: n }))
  expect covered == [false, true, true, true, false]
  expect not recall.covers(Batch { product: :metformin, serial: 1000 })
}
