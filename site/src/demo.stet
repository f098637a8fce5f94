// The made-up pharmacy. Its dates count back from the first visit, so every window starts open.
import time { Date }
import ./rules/batches { Batch, Recall }
import ./rules/desk { Desk }
import ./rules/goods { Delivery, Goods, History, Seal }
import ./rules/ledger { Ledger }
import ./rules/products { Quantity }

pub const wholesaler = "Alder & Finch"
pub const pharmacy = "Mill Lane Pharmacy"

// Each has its age in days, batch, months to expiry, cases, list price and price paid.
const invoices: List<(Int, Text, Int, Int, u32, u32)> = [
  (420, "SER-4870", -6, 1, 365, 365),
  (290, "MET-6348", -2, 2, 410, 369),
  (135, "SAL-8023", 9, 1, 780, 780),
  (110, "LOS-4415", 17, 1, 560, 560),
  (88, "OME-7702", 13, 1, 295, 266),
  (74, "ATV-9054", 24, 2, 340, 340),
  (52, "LOS-4415", 17, 2, 560, 504),
  (45, "SAL-8140", 4, 2, 780, 585),
  (38, "MET-6602", 16, 2, 410, 410),
  (31, "AMX-2417", 20, 3, 480, 384),
  (24, "LOS-4419", 19, 1, 560, 560),
  (21, "ATV-9054", 24, 3, 340, 289),
  (16, "INS-3291", 12, 2, 4150, 4150),
  (12, "APX-1188", 22, 2, 5320, 4788),
  (9, "OME-7731", 18, 2, 295, 295),
  (6, "SER-5120", 26, 2, 365, 329),
  (4, "LAT-0712", 11, 1, 1240, 1240),
  (3, "AMX-2417", 20, 2, 480, 420),
  (2, "INS-3306", 14, 3, 4150, 3890),
]

const recalls: List<Recall> = [
  Recall {
    notice: "RC-114",
    product: :losartan,
    first: 4410,
    last: 4418,
    reason: "An impurity was found above its limit.",
  },
  Recall {
    notice: "RC-109",
    product: :salbutamol,
    first: 8020,
    last: 8025,
    reason: "The valve may stick and give a short dose.",
  },
]

pub fn open_desk(today: Date) -> Desk {
  var desk = Desk(Ledger(deliveries(today), recalls))
  send_earlier_returns(edit desk, today)
  desk
}

pub fn renew(edit desk: Desk, today: Date) {
  desk.start_over(deliveries(today), recalls)
  send_earlier_returns(edit desk, today)
}

fn send_earlier_returns(edit desk: Desk, today: Date) {
  ledger = copy desk.ledger
  desk.add(stock(ledger, "AMX-2417", cases: 2, loose: 4))
  desk.add(stock(ledger, "OME-7702", loose: 2, seal: :damaged))
  send(edit desk, "Priya Nair", days_before(today, 27))
  desk.add(stock(ledger, "APX-1188", cases: 1, loose: 3))
  desk.add(stock(ledger, "LOS-4415", loose: 8))
  send(edit desk, "Tom Okafor", days_before(today, 7))
}

// It has something for every kind of box, and some packs that have to stay.
pub fn sample_crate(ledger: Ledger) -> List<Goods> {
  [
    stock(ledger, "AMX-2417", cases: 2, loose: 6),
    stock(ledger, "INS-3306", cases: 1, loose: 1, history: :fridge),
    stock(ledger, "LOS-4415", loose: 10),
    stock(ledger, "APX-1188", loose: 5),
    stock(ledger, "MET-6348", loose: 7),
    stock(ledger, "SER-5120", loose: 3, seal: :opened),
    stock(ledger, "LAT-0712", loose: 4, history: :excursion),
    stock(ledger, "OME-7702", loose: 6),
  ]
}

fn deliveries(today: Date) -> List<Delivery> {
  invoices.map(((age, label, months, cases, list_price, paid)) => Delivery {
    invoice: 78_400 - age * 13,
    date: days_before(today, age),
    batch: batch_of(label),
    expiry: today.year_month().plus_months(months) else panic("the clock is far out"),
    quantity: Quantity { cases },
    list_price,
    paid,
  })
}

fn stock(
  ledger: Ledger,
  label: Str,
  cases: Int = 0,
  loose: Int = 0,
  seal: Seal = :intact,
  history: History = :room,
) -> Goods {
  batch = batch_of(label)
  delivery = ledger.deliveries.first_where(it => it.batch == batch) else panic("it was delivered")
  Goods { batch, expiry: delivery.expiry, quantity: Quantity { cases, loose }, seal, history }
}

fn send(edit desk: Desk, signed_by: Str, date: Date) {
  _ = desk.finish(desk.portions(date), signed_by, date) catch _ { panic("it's a valid return") }
}

fn batch_of(label: Str) -> Batch { batches.parse(label) else panic("it's a batch number") }

fn days_before(date: Date, days: Int) -> Date {
  date.plus_days(-days) else panic("the clock is far out")
}
