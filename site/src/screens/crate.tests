import test_tabs { css, open_tab }
import ./steps { add_packs, open_sample, pick_batch }

with test_tabs

test "cases are turned into packs, and split over two deliveries at their own prices" {
  tab = open_tab("/")
  pick_batch(tab, "amox")
  tab.type("Full cases", "2")
  tab.type("Loose packs", "11")
  expect tab.texts(css(".conversion")) == ["2 cases of 12 + 11 = 35 packs"]
  tab.click("Intact")
  tab.click("Room, 15–25 °C")
  tab.click("Add to crate")

  // Of the older delivery's 36 packs, 28 have already gone back.
  expect tab.texts(css(".why b")) == ["24 packs.", "8 packs.", "3 packs."]
  expect tab.texts(css(".portion .kind-tag")) == ["Restock", "Restock", "Stays with you"]
  expect tab.texts(css(".why small")) == [
    "INV-78361, held 3 days · 24 × $4.20 paid",
    "INV-77997, held 31 days · 8 × $3.26 (85% of $3.84 paid)",
  ]
  expect tab.texts(css(".portion .credit")) == ["$100.80", "$26.08", "$0.00"]
}

test "a fridge product is restocked inside its window, and stays once that has closed" {
  tab = open_tab("/")
  for batch in ["INS-3306", "INS-3291"] { add_packs(tab, batch, 2, history: "Fridge, 2–8 °C") }

  // The newest line comes first.
  expect tab.texts(css(".portion :is(.kind-tag, .why > span, .credit)")) == [
    "Stays with you",
    "2 packs. The 5-day return window has closed.",
    "$0.00",
    "Cold restock",
    "2 packs. Kept cold, and inside the 5-day window.",
    "$77.80",
  ]
}

test "the crate is kept through a reload, and shared with another tab" {
  tab = open_sample()
  add_packs(open_tab("/"), "OME-7731", 1)
  expect tab.count(css(".line")) == 9
  tab.reload()
  expect tab.count(css(".line")) == 9
}
