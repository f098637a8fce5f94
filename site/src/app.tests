import test_tabs { css, open_tab }
import ./screens/steps { begin_note, field, open_sample, pick_batch }

with test_tabs

test "every screen fits a phone" {
  tab = open_sample()
  tab.resize(360, 740)
  for address in ["/", "/review", "/deliveries", "/returns", "/returns/1042", "/terms"] {
    tab.visit(address)
    expect not tab.overflows_horizontally(css("html"))
  }
}

test "a credit note is filled in and read on a phone, with the largest amounts and long words" {
  set_time_limit(120s)
  tab = open_tab("/returns/1042")
  tab.resize(360, 740)
  begin_note(tab, "N".repeat(80))
  tab.type("Remark (optional)", "r".repeat(200))
  for nth in [1, 2] { tab.type(field(nth, "amount"), "99,999.99") }

  expect not tab.overflows_horizontally(css("html"))
  expect tab.bounding_boxes(css(".answer input")).all(it => it.width >= 100.0)
  tab.click("Record note")
  expect steps.totals(tab) == "$475.72 $199,999.98 $475.72 $0.00 $0.00 $0.00 $199,999.98"
  for address in ["/returns/1042", "/returns/1042/query", "/returns"] {
    tab.visit(address)
    expect not tab.overflows_horizontally(css("html"))
  }
}

test "an unknown address leads back to the crate" {
  tab = open_tab("/nowhere")
  tab.click("Back to the crate")
  expect tab.is_visible("The crate is empty")
}

test "the largest line is boxed in full, but credited only for what was delivered" {
  tab = open_tab("/")
  pick_batch(tab, "SAL-8023")
  tab.type("Full cases", "99")
  tab.type("Loose packs", "999")
  tab.click("Intact")
  tab.click("No record")
  tab.click("Add to crate")
  expect tab.texts(css(".pile.kind-recall small")) == ["1,989 packs in 42 boxes"]
  expect tab.texts(css(".total")) == ["$78.00"]
}

test "clicking and typing at random breaks nothing" {
  set_time_limit(120s)
  open_sample().run_random_steps(120)
}

test "nor does it in a return that has a note" {
  set_time_limit(120s)
  tab = steps.open_part_credited()
  begin_note(tab, "CN-3")
  tab.run_random_steps(60)
}
