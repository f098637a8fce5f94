import test_tabs { css, open_tab }
import ./steps { open_sample }

with test_tabs

test "a recall counts the packs that are still out" {
  tab = open_sample()
  tab.click("Terms")
  expect tab.texts(css(".range"))[0].starts_with("Batches LOS-4410 to LOS-4418.")

  // 36 came, 8 went back last week, and 10 are in the crate.
  expect tab.texts(css(".outstanding")) == [
    "LOS-4415: 18 packs not yet returned or in the crate",
    "SAL-8023: 10 packs not yet returned or in the crate",
  ]
}

test "a recalled batch can be returned from its notice, without losing a half-filled form" {
  tab = open_tab("/")
  tab.type("Full cases", "9")
  tab.click("Terms")
  tab.click("Return SAL-8023")
  tab.type("Loose packs", "3")
  tab.click("Opened")
  tab.click("No record")
  tab.click("Add to crate")
  expect tab.texts(css(".portion .bin-tag")) == ["Recall"]
    and tab.texts(css(".total")) == ["$23.40"]
  expect tab.value("Full cases") == "9"
}
