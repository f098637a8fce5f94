test "an expiry is read in each form that packs have" {
  typed = each("03/2028", "3/28", "03.2028", " 03 2028 ", "2028-03", "03 / 28")
  expect parse(typed) == YearMonth { year: 2028, month: 3 }
}

test "a half-typed or impossible expiry is refused" {
  expect parse(
    each("", "03", "03/", "03/2", "03/202", "13/2028", "0/28", "03/1028", "1/3/28", "a/b")
  ) is none
}

test "an expiry's label reads back" {
  month = YearMonth { year: each(2000, 2027, 2099), month: each(1..=12) }
  expect parse(label(month)) == month
}
