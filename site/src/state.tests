import test_tabs { css, wait }
import ./screens/steps { open_sample }

with test_tabs

test "the credit drops by as much as the page warned, on the day that it said" {
  tab = open_sample()

  // The apixaban is 12 days old, and its fee is $7.18 on each of three packs.
  expect tab.texts(css(".deadline")) == ["Finish by Mar 3, 2027, or the credit drops by $21.54."]
  wait(48h)
  expect tab.texts(css(".total")) == ["$524.09"]
  expect tab.texts(css(".deadline")) == ["Finish today, or the credit drops by $21.54."]
  wait(24h)
  expect tab.texts(css(".total")) == ["$502.55"]
}

test "a finished return keeps its credit as the days pass" {
  tab = open_sample()
  steps.finish(tab)
  expect tab.is_visible("Reopen")
  wait(96h)
  expect tab.texts(css(".due dd")) == ["$524.09"] and not tab.is_visible("Reopen")
}
