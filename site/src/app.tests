import test_tabs { css, open_tab, wait }
import ./screens/steps { begin_note, field, open_sample, pick_batch }

with test_tabs

test "the example in README.md runs as shown, whichever day the page is first opened" {
  set_time_limit(120s)

  // Those are March 1, August 31, December 31 and a leap day.
  wait(24h * each(0, 183, 305, 365))
  tab = open_sample()
  expect tab.count(css(".line")) == 8 and tab.texts(css(".total")) == ["$524.09"]
  expect tab.texts(css(".line:last-child .why small")) == [
    "INV-78361, held 3 days · 24 × $4.20 paid",
    "INV-77997, held 31 days · 6 × $3.26 (85% of $3.84 paid)",
  ]
  tab.click("Review 4 boxes")
  expect tab.is_visible("62 packs to send in 4 boxes, and 8 packs to keep.")
  expect tab.texts(css(".box h3")) == ["Restock", "Cold restock", "Recall", "Disposal"]
  steps.finish_from_review(tab)
  expect tab.is_visible("Return R-1043") and tab.is_visible("Print labels and credit")
  expect tab.texts(css(".return-status")) == ["Awaiting"]

  begin_note(tab, "CN-1")
  tab.click("Credit the rest in full")
  expect tab.value(field(1, "amount")) == "100.80"
  tab.type(field(1, "amount"), "90.80")
  tab.click("Record note")
  expect tab.texts(css(".return-status")) == ["Short"]
  expect steps.totals(tab) == "$524.09 $514.09 $0.00 $0.00 $0.00 $10.00 $0.00"

  begin_note(tab, "CN-2")
  tab.type(field(1, "amount"), "10.00")
  tab.click("Record note")
  expect tab.texts(css(".return-status")) == ["Settled"]
  expect steps.totals(tab) == "$524.09 $524.09 $0.00 $0.00 $0.00 $0.00 $0.00"
}

test "every screen fits a phone" {
  tab = open_sample()
  tab.resize(360, 740)
  for address in ["/", "/review", "/deliveries", "/returns", "/returns/1042", "/terms"] {
    tab.visit(address)
    expect not tab.overflows_horizontally(css("html"))
  }
}

test "a credit note is filled in and read on a phone, with the largest amounts and long words" {
  set_time_limit(120s)
  tab = open_tab("/returns/1042")
  tab.resize(360, 740)
  begin_note(tab, "N".repeat(80))
  tab.type("Remark (optional)", "r".repeat(200))
  for nth in [1, 2] { tab.type(field(nth, "amount"), "99,999.99") }

  expect not tab.overflows_horizontally(css("html"))
  expect tab.bounding_boxes(css(".answer input")).all(it => it.width >= 100.0)
  tab.click("Record note")
  expect steps.totals(tab) == "$475.72 $199,999.98 $475.72 $0.00 $0.00 $0.00 $199,999.98"
  for address in ["/returns/1042", "/returns/1042/query", "/returns"] {
    tab.visit(address)
    expect not tab.overflows_horizontally(css("html"))
  }
}

test "an unknown address leads back to the crate" {
  tab = open_tab("/nowhere")
  tab.click("Back to the crate")
  expect tab.is_visible("The crate is empty")
}

test "the largest line is boxed in full, but credited only for what was delivered" {
  tab = open_tab("/")
  pick_batch(tab, "SAL-8023")
  tab.type("Full cases", "99")
  tab.type("Loose packs", "999")
  tab.click("Intact")
  tab.click("No record")
  tab.click("Add to crate")
  expect tab.texts(css(".pile.kind-recall small")) == ["1,989 packs in 42 boxes"]
  expect tab.texts(css(".total")) == ["$78.00"]
}

test "clicking and typing at random breaks nothing" {
  set_time_limit(120s)
  open_sample().run_random_steps(120)
}

test "nor does it in a return that has a note" {
  set_time_limit(120s)
  tab = steps.open_part_credited()
  begin_note(tab, "CN-3")
  tab.run_random_steps(60)
}
