import test_tabs { BrowserTab, css, open_tab }
import ../screens/steps { add_packs, begin_note, field, totals }

with test_tabs

const overdraws = "CN-5 can't be removed, since finished returns would then count more packs "
  + "against INV-78244 than were delivered."

fn remove(tab: BrowserTab, number: Str) {
  tab.click("Remove note {number}")
  tab.click("Remove it")
}

test "a return goes from awaiting to short to settled, and is reopened once its notes are gone" {
  set_time_limit(120s)
  tab = steps.open_part_credited()
  begin_note(tab, "CN-3")
  for (nth, packs) in [(5, "4"), (6, "6"), (7, "7")] { tab.type(field(nth, "credited"), packs) }

  tab.click("Record note")
  expect tab.texts(css(".return-status")) == ["Short"]
  begin_note(tab, "CN-4")
  tab.type(field(1, "amount"), "8.64")
  tab.click("Record note")
  expect tab.texts(css(".return-status")) == ["Settled"]
  expect totals(tab) == "$524.09 $488.67 $0.00 $38.90 $0.00 $0.00 $3.48"
  expect tab.texts(css(".note-total")) == ["$414.44", "$65.59", "$8.64"]
  expect tab.texts(css(".said")).last() == "AMX-2417, 24 packs from INV-78361: $8.64 top-up"

  begin_note(tab, "CN-5")
  tab.type(field(4, "credited"), "1")
  tab.click("Record note")
  expect tab.is_visible("Earlier notes have answered for all of this row's packs.")
  tab.click("Discard")

  tab.click("Remove note CN-3")
  tab.click("Cancel")
  expect tab.count(css(".note")) == 3
  remove(tab, "CN-3")
  expect tab.texts(css(".note h3")) == ["CN-2", "CN-4"]
  remove(tab, "CN-2")
  expect not tab.is_visible("Reopen")
  remove(tab, "CN-4")
  tab.click("Reopen")
  tab.click("Reopen it")
  expect tab.texts(css(".total")) == ["$524.09"]
}

test "a note isn't removed while the packs that it gave back are in another return" {
  set_time_limit(120s)
  tab = open_tab("/")
  add_packs(tab, "APX-1188", 5)
  expect tab.texts(css(".total")) == ["$143.64"]
  steps.record_two_back(tab)
  expect totals(tab) == "$475.72 $335.16 $44.80 $0.00 $95.76 $0.00 $0.00"
  expect tab.has_text(css(".said"), "7 credited for $335.16, 2 back with you")
  tab.click("Crate")
  expect tab.texts(css(".total")) == ["$239.40"]
  steps.finish(tab)

  tab.visit("/returns/1042")
  remove(tab, "CN-5")
  expect tab.is_visible(overdraws) and tab.count(css(".note")) == 1
  tab.visit("/returns/1043")
  tab.click("Reopen")
  tab.click("Reopen it")
  tab.visit("/returns/1042")
  remove(tab, "CN-5")
  expect tab.count(css(".note")) == 0
  tab.click("Crate")
  expect tab.texts(css(".total")) == ["$143.64"]
}

test "nor is it if another tab returns them while the page is asking, unheard" {
  set_time_limit(120s)
  tab = open_tab("/")
  steps.record_two_back(tab)
  tab.click("Remove note CN-5")
  other = steps.open_copy(tab)
  add_packs(other, "APX-1188", 4)
  steps.finish(other)
  steps.pass_on_save(other, tab, is_heard: false)
  tab.click("Remove it")
  expect tab.is_visible(overdraws) and tab.stored(:local, "desk") == other.stored(:local, "desk")
}

test "a note that another tab has put in place of the one that was asked about stays" {
  set_time_limit(120s)
  tab = open_tab("/")
  steps.record_two_back(tab)
  tab.click("Remove note CN-5")
  other = open_tab("/returns/1042")
  remove(other, "CN-5")
  begin_note(other, "CN-5")
  other.click("Credit the rest in full")
  other.click("Record note")
  tab.click("Remove it")
  expect tab.is_visible("CN-5 has already been removed.")
  expect tab.texts(css(".note-total")) == ["$475.72"]
}

test "starting over erases the notes" {
  tab = open_tab("/")
  steps.record_two_back(tab)
  steps.start_over(tab)
  tab.click("Returns")
  expect tab.texts(css(".stats dd")) == ["$583.24", "$0.00"]
}
