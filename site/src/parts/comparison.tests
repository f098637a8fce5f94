import test_tabs { BrowserTab, css, open_tab, wait }
import ../screens/steps { begin_note, field, totals }

with test_tabs

fn figures(tab: BrowserTab) -> List<Text> {
  tab.texts(css(".comparison .figure span")).chunks(7).map(row => row.join(" "))
}

test "a note is compared with what was expected, by row and in total" {
  set_time_limit(120s)
  tab = steps.open_part_credited()
  headings: List<Text> = [
    "Expected", "Credited", "Awaited", "Refused", "Back with you", "Short", "Over",
  ]
  expect tab.texts(css(".compared dt")) == headings
    and tab.texts(css(".comparison thead th"))[1..] == headings
  expect totals(tab) == "$524.09 $414.44 $65.59 $38.90 $0.00 $8.64 $3.48"
  expect figures(tab) == [
    "$100.80 $92.16 $0.00 $0.00 $0.00 $8.64 $0.00",
    "$19.56 $23.04 $0.00 $0.00 $0.00 $0.00 $3.48",
    "$143.64 $143.64 $0.00 $0.00 $0.00 $0.00 $0.00",
    "$194.50 $155.60 $0.00 $38.90 $0.00 $0.00 $0.00",
    "$22.40 $0.00 $22.40 $0.00 $0.00 $0.00 $0.00",
    "$30.24 $0.00 $30.24 $0.00 $0.00 $0.00 $0.00",
    "$12.95 $0.00 $12.95 $0.00 $0.00 $0.00 $0.00",
    "$0.00 $0.00 $0.00 $0.00 $0.00 $0.00 $0.00",
    "$0.00 $0.00 $0.00 $0.00 $0.00 $0.00 $0.00",
  ]
  expect tab.texts(css(".return-status")) == ["Awaiting"] and not tab.is_visible("Reopen")

  // The two rows that stayed at the pharmacy aren't in the form.
  begin_note(tab, "CN-3")
  expect tab.count(css(".statement .credit")) == 11
  expect tab.texts(css(".answer .unanswered")).map(it => it.cut(' ').0).join(" ")
    == "0 0 0 0 4 6 7 3 4"

  tab.click("Deliveries")
  tab.type("Search", "INV-78374")
  wait(1s)
  expect tab.texts(css("tbody td"))[4..8] == ["12", "5", "0", "7"]
}

test "each figure says how many packs it's for" {
  tab = open_tab("/returns/1042")
  begin_note(tab, "CN-1")
  for (name, packs) in [("credited", "1"), ("refused", "3"), ("back", "5")] {
    tab.type(field(1, name), packs)
  }

  tab.type(field(2, "back"), "2")
  tab.click("Record note")
  expect tab.texts(css(".comparison .figure:has(small) > *")).chunks(2).map(it => it.join(" for "))
    == [
      "$47.88 for 1 pack",
      "$143.64 for 3 packs",
      "$239.40 for 5 packs",
      "$33.60 for 6 packs",
      "$11.20 for 2 packs",
    ]
}
