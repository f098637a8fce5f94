// A pack's expiry is a month, and it's good through the last day of that month.
import time { YearMonth }

pub fn label(expiry: YearMonth) -> Text { "{expiry.month.zero_pad(2)}/{expiry.year}" }

// Reads the forms that are printed on packs: 03/2028, 3/28, 03.2028, 03 2028 and 2028-03.
pub fn parse(typed: Str) -> YearMonth? {
  spaced = typed.replace("/", " ").replace("-", " ").replace(".", " ")
  [first, second] = spaced.words().list() else return none
  (month, year) = if first.size == 4 { (second, first) } else { (first, second) }
  YearMonth { year: try parse_year(year), month: try time.Month.of(try month.parse_digits(10)) }
}

// A year outside this century is taken for a typing mistake.
fn parse_year(digits: Str) -> time.Year? {
  number = try digits.parse_digits(10)
  if digits.size == 2 { return time.Year.of(2000 + number) }
  if 2000 <= number <= 2099 { time.Year.of(number) } else { none }
}
