// Batch numbers, and the recalls that name ranges of them.
import ./products { Product }

pub type Serial = Int where 0 <= it <= 9999

// It's printed on a pack as the product's code and four digits, such as AMX-2417.
pub data Batch { product: Product, serial: Serial }

pub fn Batch.label(self) -> Text { "{@product.code}-{@serial.zero_pad(4)}" }

// Leaves out what doesn't tell one batch number from another: case, spaces and dashes.
pub fn compact(typed: Str) -> Text { typed.trim().upper_ascii().replace(" ", "").replace("-", "") }

pub fn parse(typed: Str) -> Batch? {
  text = compact(typed)
  product = try Product.all.first_where(product => text.starts_with(product.code))
  digits = try text.strip_prefix(product.code)
  if digits.size != 4 { return none }
  Batch { product, serial: try Serial.of(try digits.parse_digits(10)) }
}

// Both ends of the range are recalled.
pub data Recall { notice: Text, product: Product, first: Serial, last: Serial, reason: Text }

pub fn Recall.covers(self, batch: Batch) -> Bool {
  batch.product == @product and @first <= batch.serial <= @last
}
