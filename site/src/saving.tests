// What each change to the desk does to saved data that this tab didn't write.
import test_tabs { css, open_tab }
import ./screens/steps { add_packs }

with test_tabs

test "damaged data stops all work until Start over, which warns about old labels" {
  tab = open_tab("/")
  add_packs(tab, "APX-1188", 3)
  steps.finish(tab)
  tab.store(:local, "desk", "damaged")
  tab.visit("/")
  add_packs(tab, "APX-1188", 3)
  expect tab.count(css(".line")) == 0 and tab.value("Loose packs") == "3"
  tab.click("Try a sample crate")
  expect tab.count(css(".line")) == 0
  tab.reload()
  expect tab.has_text(css(".unreadable"), "Start over is the way on")
  expect tab.stored(:local, "desk") == "damaged"

  tab.click("Start over with fresh deliveries")
  expect tab.has_text(
    css("dialog"),
    "Earlier returns will stop counting, and their numbers may come again, "
      + "so throw away any old labels.",
  )
  tab.click("Cancel")
  expect tab.count(css(".unreadable")) == 1 and tab.stored(:local, "desk") == "damaged"

  steps.start_over(tab)
  expect tab.count(css(".unreadable")) == 0
  tab.click("Try a sample crate")
  expect tab.texts(css(".total")) == ["$524.09"]
  tab.click("Start over with fresh deliveries")
  expect not tab.has_text(css("dialog"), "old labels")
}
