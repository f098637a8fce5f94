// Desks for a page test to begin from, where entering them in the form would be slow.
import json
import test_tabs { BrowserTab }
import time { Date }
import ../demo
import ../rules/desk { Desk }
import ../rules/goods { Goods }
import ../rules/products { Quantity }

// The day on which every page test begins.
const first_day = Date { year: 2027, month: 3, day: 1 }

pub fn sample_crate() -> List<Goods> { demo.sample_crate(demo.open_desk(first_day).ledger) }

pub fn sample_of(batch: Str) -> Goods {
  sample_crate().first_where(it => it.batch.label() == batch)
    else panic("the sample has that batch")
}

pub fn one_pack_of(batch: Str) -> Goods {
  Goods { ..sample_of(batch), quantity: Quantity { loose: 1 } }
}

// A first visit's desk, with a line in its crate for each of these.
pub fn with_crate(crate: [Goods]) -> Desk {
  var desk = demo.open_desk(first_day)
  for goods in crate { desk.add(goods) }

  desk
}

pub fn store(tab: BrowserTab, desk: Desk) { tab.store(:local, "desk", json.encode(desk)) }

pub fn stored(tab: BrowserTab) -> Desk {
  json.decode<Desk>(tab.stored(:local, "desk") else panic("it was saved"))
}

// Shows the crate as a return that was finished with Use fewer boxes.
pub fn show_in_fewer_boxes(tab: BrowserTab, crate: [Goods]) {
  var desk = with_crate(crate)
  number = desk.finish(desk.portions(first_day), "Ada", first_day, shown_in_fewer_boxes: true)
  store(tab, desk)
  tab.visit("/returns/{number}")
}
