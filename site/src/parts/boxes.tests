import json
import test_tabs { BrowserTab, css, open_tab }
import time
import ../demo

with test_tabs

// The sample crate's 10 recalled packs and its 14 for disposal share the third box.
fn open_joined_sample() -> BrowserTab {
  today = time.Date { year: 2027, month: 3, day: 1 }
  var desk = demo.open_desk(today)
  for goods in demo.sample_crate(copy desk.ledger) { desk.add(goods) }

  number = desk.finish(desk.portions(today), "Ada", today, shown_in_fewer_boxes: true)
  tab = open_tab("/")
  tab.store(:local, "desk", json.encode(desk))
  tab.visit("/returns/{number}")
  tab
}

test "a joined box's label has each kind, with its handling line and its packs below" {
  tab = open_joined_sample()
  tab.set_printing(each(false, true))
  expect tab.texts(css(".box h3")) == ["Restock", "Cold restock", "Recall + Disposal"]
  expect tab.texts(css(".place"))[2] == "Box 3 of 3 · 24 packs"
  expect tab.texts(css(".box:nth-child(3) :is(h4, .handling, .count, .batch, figcaption)")) == [
    "Recall", "Quarantine. Not for sale or use.", "10 ×", "LOS-4415",
    "Disposal", "To be destroyed. Not for sale or use.", "7 ×", "MET-6348", "3 ×", "SER-5120",
    "4 ×", "LAT-0712",
    "R-1043-3",
  ]
  expect tab.count(css("h4")) == 2
}

test "a return's page and the Returns list count a joined box once" {
  tab = open_joined_sample()
  expect tab.has_text(css("hgroup p"), "62 packs to send in 3 boxes, and 8 packs to keep.")
  expect ["recall", "disposal"].map(it => tab.count(css(".box:nth-child(3) g.bin-{it}")))
    == [10, 14]
  tab.click("Returns")
  expect tab.texts(css("tbody td"))[2..6] == ["Ada", "3", "62", "$524.09"]
}

test "nothing on a joined label is cut off, on a phone or on paper" {
  tab = open_joined_sample()
  (width, is_printing) = each((320, false), (700, true))
  tab.resize(width, 740)
  tab.set_printing(is_printing)
  expect not tab.overflows_horizontally(css("html"))
  expect not tab.overflows_horizontally(css(".box:nth-child(3) .label"))
}
