import test_tabs { css, open_tab, wait }
import ./steps { add_packs }

with test_tabs

test "a delivery shows its packs, its price and what has already gone back" {
  tab = open_tab("/deliveries")
  expect tab.count(css("tbody .batch")) == 19
  tab.type(css("input[type=search]"), "apixaban")
  wait(1s)
  expect tab.texts(css("tbody td"))[3..8] == ["$47.88 list $53.20", "12", "9", "0", "3"]
  add_packs(open_tab("/"), "APX-1188", 2)
  expect tab.texts(css("tbody td"))[4..8] == ["12", "9", "2", "1"]
}

test "only batches inside a recalled range are marked" {
  tab = open_tab("/deliveries")
  expect tab.texts(css("tr:has(.danger) .batch")) == ["LOS-4415", "LOS-4415", "SAL-8023"]
  expect tab.texts(css("tr:has(.warning) .batch")) == ["MET-6348", "SER-4870"]
}

test "a search finds the recalled and the expired deliveries, and one by its expiry or price" {
  tab = open_tab("/deliveries")
  (search, batches) = each(
    ("recalled", "LOS-4415 LOS-4415 SAL-8023"),
    ("expired", "MET-6348 SER-4870"),
    ("05/2029", "SER-5120"),
    ("38.90", "INS-3306"),
  )
  tab.type("Search", search)
  wait(1s)
  expect tab.texts(css("tbody .batch")).join(" ") == batches
}

test "a delivery is found by all of the words that its row shows" {
  set_time_limit(120s)
  tab = open_tab("/deliveries")
  rows = tab.texts(css("tbody tr"))
  expect rows.size == 19
  for row in rows {
    tab.type("Search", row)
    wait(1s)
    expect tab.texts(css("tbody tr")).has(row)
  }
}
