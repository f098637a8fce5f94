import ./rules/portions { total_credit }

test "the sample crate is worth the same whichever day the page is first opened" {
  today = Date.parse(each("2027-01-01", "2027-01-31", "2027-08-31", "2028-02-29", "2028-12-31"))
    else panic("that's a date")
  var desk = open_desk(today)
  for goods in sample_crate(desk.ledger) { desk.add(goods) }

  amoxicillin = 24 * 420 + 6 * 326
  losartan = 4 * 560 + 6 * 504
  expect total_credit(desk.portions(today))
    == amoxicillin + 5 * 3890 + losartan + 3 * 4788 + 7 * 185
}
