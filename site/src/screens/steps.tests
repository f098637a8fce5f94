// Steps that the page tests share.
import test_tabs { BrowserTab, css, open_tab }

// Picking a batch from the list also fills in its expiry.
pub fn pick_batch(tab: BrowserTab, batch: Str) {
  tab.type("Batch number", batch)
  tab.click(css("[role=option]"))
}

pub fn enter_packs(
  tab: BrowserTab,
  batch: Str,
  loose: Int,
  seal: Str = "Intact",
  history: Str = "Room, 15–25 °C",
) {
  pick_batch(tab, batch)
  tab.type("Loose packs", "{loose}")
  tab.click(seal)
  tab.click(history)
}

pub fn add_packs(
  tab: BrowserTab,
  batch: Str,
  loose: Int,
  seal: Str = "Intact",
  history: Str = "Room, 15–25 °C",
) {
  enter_packs(tab, batch, loose, seal: seal, history: history)
  tab.click("Add to crate")
}

pub fn open_sample() -> BrowserTab {
  tab = open_tab("/")
  tab.click("Try a sample crate")
  tab
}

pub fn sign(tab: BrowserTab) {
  tab.click(css(".bench a"))
  tab.type("Your name", "Ada")
  tab.click("The packs are as described above.")
}

pub fn finish(tab: BrowserTab) {
  sign(tab)
  tab.click("Finish and make labels")
}

pub fn start_over(tab: BrowserTab) {
  tab.click("Start over with fresh deliveries")
  tab.click("Erase them")
}

pub fn begin_note(tab: BrowserTab, number: Str) {
  tab.click("Record a credit note")
  tab.type("Note number", number)
}

// One of the note's fields, in the form's nth row, counting from 1.
pub fn field(nth: Int, name: Str) -> Text { css(".answer:nth-of-type({nth}) [id$=-{name}]") }

// Case 5's note, on R-1042.
pub fn record_two_back(tab: BrowserTab) {
  tab.visit("/returns/1042")
  begin_note(tab, "CN-5")
  tab.type(field(1, "credited"), "7")
  tab.type(field(1, "back"), "2")
  tab.click("Record note")
}

// Case 3's note, on the sample crate, whose first rows are AMX-2417 twice, APX-1188 and INS-3306.
pub fn open_part_credited() -> BrowserTab {
  tab = open_sample()
  finish(tab)
  begin_note(tab, "CN-2")
  for at, (packs, amount) in [(24, "92.16"), (6, "23.04"), (3, "143.64"), (4, "155.60")] {
    tab.type(field(at + 1, "credited"), "{packs}")
    tab.type(field(at + 1, "amount"), amount)
  }

  tab.type(field(4, "refused"), "1")
  tab.click("Record note")
  tab
}

// Expected, Credited, Awaited, Refused, Back with you, Short and Over.
pub fn totals(tab: BrowserTab) -> Text { tab.texts(css(".compared dd")).join(" ") }
