// Steps that the page tests share.
import test_tabs { BrowserTab, css, open_blank_tab, open_tab, wait }

// Picking a batch from the list also fills in its expiry.
pub fn pick_batch(tab: BrowserTab, batch: Str) {
  tab.type("Batch number", batch)
  tab.click(css("[role=option]"))
}

pub fn enter_packs(
  tab: BrowserTab,
  batch: Str,
  loose: Int,
  seal: Str = "Intact",
  history: Str = "Room, 15–25 °C",
) {
  pick_batch(tab, batch)
  tab.type("Loose packs", "{loose}")
  tab.click(seal)
  tab.click(history)
}

pub fn add_packs(
  tab: BrowserTab,
  batch: Str,
  loose: Int,
  seal: Str = "Intact",
  history: Str = "Room, 15–25 °C",
) {
  enter_packs(tab, batch, loose, seal: seal, history: history)
  tab.click("Add to crate")
}

pub fn open_sample() -> BrowserTab {
  tab = open_tab("/")
  tab.click("Try a sample crate")
  tab
}

// The tests begin just after 09:00 UTC, which is 23:00 on February 28 in Honolulu. The page looks
// at the clock once a minute from when it opens, so it sees each new day 30 seconds late.
pub fn open_an_hour_before_midnight(address: Str) -> BrowserTab {
  tab = open_blank_tab()
  tab.set_time_zone("Pacific/Honolulu")
  wait(30s)
  tab.visit(address)
  tab
}

// This stands for a second tab. It's in another browser, so the first tab knows nothing of what it
// saves until `pass_on_save`.
pub fn open_copy(tab: BrowserTab) -> BrowserTab {
  other = open_blank_tab(browser: "another")
  other.store(:local, "desk", tab.stored(:local, "desk"))
  other.visit("/")
  other
}

// Unless the save is heard, the tab finds it only when it next looks at the storage.
pub fn pass_on_save(other: BrowserTab, tab: BrowserTab, is_heard: Bool) {
  tab.store(:local, "desk", other.stored(:local, "desk"), is_heard: is_heard)
}

pub fn review(tab: BrowserTab) { tab.click(css(".bench a")) }

fn declare(tab: BrowserTab) {
  tab.type("Your name", "Ada")
  tab.click("The packs are as described above.")
}

// Goes from the crate to where Finish and make labels is all that's left to press.
pub fn sign(tab: BrowserTab) {
  review(tab)
  declare(tab)
}

pub fn finish_from_review(tab: BrowserTab) {
  declare(tab)
  tab.click("Finish and make labels")
}

pub fn finish(tab: BrowserTab) {
  review(tab)
  finish_from_review(tab)
}

pub fn start_over(tab: BrowserTab) {
  tab.click("Start over with fresh deliveries")
  tab.click("Erase them")
}

pub fn begin_note(tab: BrowserTab, number: Str) {
  tab.click("Record a credit note")
  tab.type("Note number", number)
}

// One of the note's fields, in the form's nth row, counting from 1.
pub fn field(nth: Int, name: Str) -> Text { css(".answer:nth-of-type({nth}) [id$=-{name}]") }

// Of the nine APX-1188 on R-1042, this note credits seven and says that two are back.
pub fn record_two_back(tab: BrowserTab) {
  tab.visit("/returns/1042")
  begin_note(tab, "CN-5")
  tab.type(field(1, "credited"), "7")
  tab.type(field(1, "back"), "2")
  tab.click("Record note")
}

// The sample crate's return, with a note on its first four rows. One of AMX-2417 is short and the
// other over, APX-1188 is credited in full, and a pack of INS-3306 is refused.
pub fn open_part_credited() -> BrowserTab {
  tab = open_sample()
  finish(tab)
  begin_note(tab, "CN-2")
  for at, (packs, amount) in [(24, "92.16"), (6, "23.04"), (3, "143.64"), (4, "155.60")] {
    tab.type(field(at + 1, "credited"), "{packs}")
    tab.type(field(at + 1, "amount"), amount)
  }

  tab.type(field(4, "refused"), "1")
  tab.click("Record note")
  tab
}

// Expected, Credited, Awaited, Refused, Back with you, Short and Over.
pub fn totals(tab: BrowserTab) -> Text { tab.texts(css(".compared dd")).join(" ") }
