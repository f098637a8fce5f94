import test_tabs { css, open_tab, wait }

with test_tabs

test "a delivery shows its packs, its price and what has already gone back" {
  tab = open_tab("/deliveries")
  expect tab.count(css("tbody .batch")) == 19
  tab.type(css("input[type=search]"), "apixaban")
  wait(1s)
  expect tab.texts(css("tbody td"))[3..8] == ["$47.88 list $53.20", "12", "9", "0", "3"]
}

test "only batches inside a recalled range are marked" {
  tab = open_tab("/deliveries")
  expect tab.texts(css("tr:has(.danger) .batch")) == ["LOS-4415", "LOS-4415", "SAL-8023"]
  expect tab.texts(css("tr:has(.warning) .batch")) == ["MET-6348", "SER-4870"]
}
