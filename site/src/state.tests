// The passing days, and starting over. What can go wrong with saving is in saving.tests.
import test_tabs { css, open_tab, wait }
import ./screens/steps { open_sample }

with test_tabs

test "the deliveries keep their dates after a visit that changed nothing" {
  first = open_tab(each("/deliveries", "/terms"))
  first.close()
  wait(240h)
  later = open_tab("/deliveries")
  expect later.texts(css("tbody td"))[2] == "Feb 27, 2027 INV-78374 · 12 days ago"
}

test "the credit drops by as much as the page warned, on the day that it said" {
  set_time_limit(120s)
  tab = open_sample()

  // The apixaban is 12 days old, and its fee is $7.18 on each of three packs.
  expect tab.texts(css(".deadline")) == ["Finish by Mar 3, 2027, or the credit drops by $21.54."]
  wait(48h)
  expect tab.texts(css(".total")) == ["$524.09"]
  expect tab.texts(css(".deadline")) == ["Finish today, or the credit drops by $21.54."]
  wait(24h)
  expect tab.texts(css(".total")) == ["$502.55"]
}

test "a finished return keeps its credit as the days pass" {
  set_time_limit(120s)
  tab = open_sample()
  steps.finish(tab)
  expect tab.is_visible("Reopen")
  wait(96h)
  expect tab.texts(css(".due dd")) == ["$524.09"] and not tab.is_visible("Reopen")
}

test "starting over asks first, and takes back any Undo" {
  tab = open_sample()
  tab.click("Remove INS-3306")
  tab.click("Start over with fresh deliveries")
  tab.click("Cancel")
  expect tab.count(css(".line")) == 7 and tab.is_visible("Undo")
  tab.click("Start over with fresh deliveries")
  tab.click("Erase them")
  expect tab.is_visible("The crate is empty") and not tab.is_visible("Undo")
}

test "starting over erases the returns, and dates the deliveries from that day" {
  set_time_limit(120s)
  tab = open_sample()
  steps.finish(tab)
  wait(24h)
  tab.click("Start over with fresh deliveries")
  tab.click("Erase them")
  tab.visit("/deliveries")
  expect tab.texts(css("tbody td"))[2] == "Feb 28, 2027 INV-78374 · 2 days ago"
  tab.click("Returns")
  expect tab.texts(css("tbody a")) == ["R-1045", "R-1044"]
}

test "a label that was printed before starting over never names a later return" {
  tab = open_sample()
  steps.finish(tab)
  printed = tab.address()
  steps.start_over(tab)
  tab.click("Try a sample crate")
  steps.finish(tab)
  expect tab.address() != printed
  tab.visit(printed)
  expect tab.is_visible("There's no return R-1043")
}

test "a Reopen that was asked before another tab started over withdraws nothing" {
  tab = open_sample()
  steps.finish(tab)
  tab.click("Reopen")
  other = open_tab("/")
  steps.start_over(other)
  steps.add_packs(other, "SER-5120", 1)
  steps.finish(other)
  tab.click("Reopen it")
  expect tab.is_visible("This return can no longer be reopened.")
  expect other.count(css(".box")) == 1
}

test "the sample isn't added to a crate that another tab has just filled" {
  filled = open_sample().stored(:local, "desk")
  tab = open_tab("/", browser: "another")
  tab.store(:local, "desk", filled, is_heard: false)
  tab.click("Try a sample crate")
  expect tab.count(css(".line")) == 8
}
