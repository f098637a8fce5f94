import test_tabs { css, open_tab }
import ./screens/steps { open_sample, pick_batch }

with test_tabs

test "every screen fits a phone" {
  tab = open_sample()
  tab.resize(360, 740)
  for address in ["/", "/review", "/deliveries", "/returns", "/returns/1042", "/terms"] {
    tab.visit(address)
    expect not tab.overflows_horizontally(css("html"))
  }
}

test "an unknown address leads back to the crate" {
  tab = open_tab("/nowhere")
  tab.click("Back to the crate")
  expect tab.is_visible("The crate is empty")
}

test "the largest line is boxed in full, but credited only for what was delivered" {
  tab = open_tab("/")
  pick_batch(tab, "SAL-8023")
  tab.type("Full cases", "99")
  tab.type("Loose packs", "999")
  tab.click("Intact")
  tab.click("No record")
  tab.click("Add to crate")
  expect tab.texts(css(".pile.bin-recall small")) == ["1,989 packs in 42 boxes"]
  expect tab.texts(css(".total")) == ["$78.00"]
}

test "clicking and typing at random breaks nothing" {
  set_time_limit(120s)
  open_sample().run_random_steps(120)
}
