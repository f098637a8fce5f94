import test_tabs { css, open_tab }
import ./steps { begin_note, field, totals }

with test_tabs

test "a query prints the notes and the comparison, and the labels print without them" {
  set_time_limit(120s)
  tab = steps.open_part_credited()
  tab.set_printing(true)
  expect tab.texts(css("figcaption")).size == 4 and not tab.is_visible("Credit notes")
  tab.set_printing(false)
  tab.click("Print a query")
  expect tab.is_visible("Print query")

  tab.resize(680, 900)
  tab.set_printing(true)
  expect tab.is_visible("Query on return R-1043") and tab.is_visible("Credit notes")
  expect totals(tab) == "$524.09 $414.44 $65.59 $38.90 $0.00 $8.64 $3.48"
  expect tab.count(css(".comparison .batch")) == 9 and tab.texts(css(".note h3")) == ["CN-2"]
  expect tab.count(css("figcaption, .note button")) == 0 and not tab.is_visible("Print query")
  expect not tab.overflows_horizontally(css(".comparison"))
}

test "a return with no notes can be queried, but not one that doesn't exist" {
  tab = open_tab("/returns/1041/query")
  expect tab.is_visible("None has been recorded.")
  expect totals(tab) == "$107.52 $0.00 $107.52 $0.00 $0.00 $0.00 $0.00"
  tab.visit("/returns/1043/query")
  expect tab.is_visible("There's no return R-1043")
}

test "a query is held back while its note isn't saved" {
  tab = open_tab("/returns/1041")
  tab.set_storage_full(true)
  begin_note(tab, "CN-1")
  tab.type(field(1, "refused"), "1")
  tab.click("Record note")
  tab.click("Print a query")
  expect not tab.is_visible("Print query")
  tab.set_storage_full(false)
  tab.click("Try saving again")
  expect tab.is_visible("Print query")
}
