// What the wholesaler delivered, and what the pharmacy wants to send back.
import time { Date, YearMonth }
import ./batches { Batch }
import ./products { Quantity }
import ./published

pub type Cents = Int

// One batch on one invoice. Both prices are for a pack, and `paid` is after any discount.
pub data Delivery {
  key invoice: Int,
  date: Date,
  batch: Batch,
  expiry: YearMonth,
  quantity: Quantity,
  list_price: u32,
  paid: u32,
}

pub fn Delivery.packs(self) -> Size {
  claim result == published.packs_in(@quantity, @batch.product)

  @quantity.in_packs(@batch.product)
}

pub table Seal | label: Str {
  intact       | "Intact"
  damaged      | "Damaged"
  opened       | "Opened"
}

// Where the packs have been kept since they were delivered.
pub table History | label: Str {
  room            | "Room, 15–25 °C"
  fridge          | "Fridge, 2–8 °C"
  excursion       | "Got too warm or cold"
  unknown         | "No record"
}

// Packs of one batch that are all in the same condition.
pub data Goods { batch: Batch, expiry: YearMonth, quantity: Quantity, seal: Seal, history: History }

pub fn Goods.packs(self) -> Size {
  claim result == published.packs_in(@quantity, @batch.product)

  @quantity.in_packs(@batch.product)
}

pub fn Goods.could_be_from(self, delivery: Delivery, today: Date) -> Bool {
  delivery.batch == @batch and delivery.expiry == @expiry and delivery.date <= today
}

// One entry in a crate.
pub data Line { key id: Int, goods: Goods }
