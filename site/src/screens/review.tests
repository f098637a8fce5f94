import test_tabs { css, open_tab }
import ./steps { add_packs, open_sample }

with test_tabs

test "the sample crate goes in four boxes" {
  tab = open_sample()
  tab.click("Review 4 boxes")
  expect tab.is_visible("62 packs to send in 4 boxes, and 8 packs to keep.")
  expect tab.texts(css(".place")) == [
    "Box 1 of 4 · 33 packs",
    "Box 2 of 4 · 5 packs",
    "Box 3 of 4 · 10 packs",
    "Box 4 of 4 · 14 packs",
  ]
  expect tab.texts(css(".box.kind-restock .batch")) == ["AMX-2417", "APX-1188"]
  expect tab.texts(css(".box.kind-cold .batch")) == ["INS-3306"]
  expect tab.texts(css(".box.kind-recall .batch")) == ["LOS-4415"]
  expect tab.texts(css(".box.kind-disposal .batch")) == ["MET-6348", "SER-5120", "LAT-0712"]
  expect tab.texts(css(".count")) == ["30 ×", "3 ×", "5 ×", "10 ×", "7 ×", "3 ×", "4 ×"]
}

test "the statement accounts for every pack and every cent" {
  tab = open_sample()
  tab.click("Review 4 boxes")
  expect tab.texts(css(".statement .packs")).join(" ") == "24 6 3 5 4 6 7 3 4 2 6"
  expect tab.texts(css(".statement .credit")).join(" ")
    == "$100.80 $19.56 $143.64 $194.50 $22.40 $30.24 $12.95 $0.00 $0.00 $0.00 $0.00"
  expect tab.texts(css(".totals dd")) == ["$599.92", "−$3.48", "−$12.88", "−$59.47", "$524.09"]
  expect tab.texts(css(".totals dt")) == [
    "You paid for the matched packs",
    "Restocking fees",
    "Not credited on expired packs",
    "Unsealed or badly stored",
    "Expected credit",
  ]
}

test "a line has the same destination and reason in the crate, the review and the finished return" {
  tab = open_tab("/")
  add_packs(tab, "LOS-4415", 2)
  reason = "Recalled under RC-114. Credited in full. INV-76970, held 110 days · 2 × $5.60 paid"
  expect tab.texts(css(".why")) == ["2 packs. {reason}"]
  steps.sign(tab)
  expect tab.texts(css("tbody td"))[1..5] == ["Recall", "2", reason, "$11.20"]
  tab.click("Finish and make labels")
  expect tab.address() == "/returns/1043"
  expect tab.texts(css("tbody td"))[1..5] == ["Recall", "2", reason, "$11.20"]
}

test "a crate whose packs all stay has nothing to send" {
  tab = open_tab("/")
  add_packs(tab, "SAL-8140", 2)
  tab.visit("/review")
  expect tab.is_visible("There's nothing to send back.")
  expect tab.count(css(".box")) == 0 and tab.count(css(".closing")) == 0
}
