// Values that the rules' tests share.
import time { Date, YearMonth }
import ./batches { Batch, Recall }
import ./goods { Delivery, Goods, Line }
import ./notes { Answer, Note }
import ./products { Quantity }

pub const today = Date { year: 2027, month: 3, day: 31 }

pub fn days_ago(days: Int) -> Date { today.plus_days(-days) else panic("that's a date") }

// Amoxicillin with nothing wrong with it.
pub fn sound(packs: Int = 1) -> Goods {
  Goods {
    batch: Batch { product: :amoxicillin, serial: 2417 },
    expiry: YearMonth { year: 2028, month: 6 },
    quantity: Quantity { loose: packs },
    seal: :intact,
    history: :room,
  }
}

pub fn expiring(year: Int, month: Int) -> Goods {
  Goods { ..sound(), expiry: YearMonth { year, month } }
}

pub fn recall_of(batch: Batch) -> Recall {
  Recall {
    notice: "N-1",
    product: batch.product,
    first: batch.serial,
    last: batch.serial,
    reason: "",
  }
}

// A delivery of the batch that `sound` has. Its invoice is numbered by its age.
pub fn delivered(age: Int, packs: Int, paid: u32 = 400) -> Delivery {
  Delivery {
    invoice: age,
    date: days_ago(age),
    batch: sound().batch,
    expiry: sound().expiry,
    quantity: Quantity { loose: packs },
    list_price: 999,
    paid,
  }
}

pub fn lines_of(crate: [Goods]) -> List<Line> {
  List.filled_by(crate.size, id => Line { id, goods: crate[id] })
}

pub fn note_of(number: Str, answers: [Answer]) -> Note { Note { number, date: today, answers } }
