// Use fewer boxes, from the tick to the finished return.
import test_tabs { BrowserTab, css, open_tab }
import ./steps { add_packs, field, finish, finish_from_review, sign }

with test_tabs

const tick = "Use fewer boxes"

// Enters intact packs that were rightly stored, and goes on to Check and sign.
fn review(tab: BrowserTab, lines: [(Str, Int)]) {
  tab.click("Crate")
  for (batch, packs) in lines {
    history = if batch == "INS-3306" { "Fridge, 2–8 °C" } else { "Room, 15–25 °C" }
    add_packs(tab, batch, packs, history: history)
  }

  steps.review(tab)
}

fn review_17(tab: BrowserTab) { review(tab, [("LOS-4415", 10), ("MET-6348", 7)]) }

fn open_ticked(lines: [(Str, Int)] = [("LOS-4415", 10), ("MET-6348", 7)]) -> BrowserTab {
  tab = open_tab("/")
  review(tab, lines)
  tab.click(tick)
  tab
}

// Such as "Recall 10, Disposal 7".
fn boxes(tab: BrowserTab) -> Text {
  titles = tab.texts(css(".box h3"))
  places = tab.texts(css(".place"))
  List
    .filled_by(titles.size, at => {
      packs =
        places[at].strip_prefix("Box {at + 1} of {titles.size} · ") else panic("it's numbered")
      "{titles[at]} {packs.cut(' ').0}"
    })
    .join(", ")
}

fn credit(tab: BrowserTab) -> Text { tab.texts(css(".due dd")).join(" ") }

fn saving(tab: BrowserTab) -> Text { tab.texts(css(".saving")).join(" ") }

test "the tick joins two boxes at once, and changes no credit" {
  tab = open_tab("/")
  review_17(tab)
  statement = tab.texts(css(".statement td"))
  expect boxes(tab) == "Recall 10, Disposal 7" and credit(tab) == "$65.59" and saving(tab) == ""
  tab.click(tick)
  expect boxes(tab) == "Recall + Disposal 17" and credit(tab) == "$65.59"
  expect saving(tab) == "This saves 1 box." and tab.is_visible("17 packs to send in 1 box.")
  expect tab.texts(css(".statement td")) == statement
  tab.click(tick)
  expect boxes(tab) == "Recall 10, Disposal 7" and saving(tab) == ""
}

test "the return keeps its one label, and is unticked once it's reopened" {
  tab = open_ticked()
  finish_from_review(tab)
  for _ in 0..2 {
    expect tab.texts(css(".box :is(.place, h4, .handling, .count, .batch, figcaption)")) == [
      "Box 1 of 1 · 17 packs",
      "Recall", "Quarantine. Not for sale or use.", "10 ×", "LOS-4415",
      "Disposal", "To be destroyed. Not for sale or use.", "7 ×", "MET-6348",
      "R-1043-1",
    ]
    tab.reload()
  }

  tab.click("Returns")
  expect tab.texts(css("tbody td"))[2..6] == ["Ada", "1", "17", "$65.59"]
  tab.click("R-1043")
  tab.click("Reopen")
  tab.click("Reopen it")
  tab.click("Review 2 boxes")
  expect not tab.is_checked(tick) and boxes(tab) == "Recall 10, Disposal 7"
}

test "48 packs are joined, and 49 aren't" {
  full = open_ticked(lines: [("LOS-4415", 28), ("MET-6348", 20)])
  expect boxes(full) == "Recall + Disposal 48" and credit(full) == "$180.36"
  over = open_tab("/", browser: "another")
  review(over, [("LOS-4415", 28), ("MET-6348", 21)])
  over.click(tick)
  expect boxes(over) == "Recall 28, Disposal 21" and credit(over) == "$182.21"
  expect saving(over) == "This saves none."
}

test "a full box and a cold one are left as they are" {
  tab = open_ticked(lines: [("ATV-9054", 48), ("INS-3306", 5), ("LOS-4415", 10), ("MET-6348", 7)])
  expect boxes(tab) == "Restock 48, Cold restock 5, Recall + Disposal 17"
  expect credit(tab) == "$378.17"
}

test "a cold box isn't joined even to restock" {
  tab = open_ticked(lines: [("INS-3306", 5), ("ATV-9054", 3)])
  expect boxes(tab) == "Restock 3, Cold restock 5" and credit(tab) == "$201.88"
}

test "the joined box takes the earlier one's place" {
  tab = open_ticked(lines: [("LOS-4415", 50), ("MET-6348", 60)])
  expect boxes(tab) == "Recall 48, Recall + Disposal 14, Disposal 48" and credit(tab) == "$217.36"
  expect tab.texts(css(".box:nth-child(2) :is(.count, .batch)"))
    == ["2 ×", "LOS-4415", "12 ×", "MET-6348"]
}

test "each return keeps its own boxes, and the next crate begins unticked" {
  set_time_limit(120s)
  tab = open_tab("/")
  review_17(tab)
  finish_from_review(tab)
  review_17(tab)
  tab.click(tick)
  finish_from_review(tab)
  tab.reload()
  expect tab.is_visible("Return R-1044") and boxes(tab) == "Recall + Disposal 17"
  tab.visit("/returns/1043")
  expect boxes(tab) == "Recall 10, Disposal 7"
  review_17(tab)
  expect not tab.is_checked(tick) and boxes(tab) == "Recall 10, Disposal 7"
}

test "a credit note answers for the statement's rows, whatever their box" {
  tab = open_ticked()
  finish_from_review(tab)
  steps.begin_note(tab, "CN-1")
  for at, (packs, amount) in [(4, "20.40"), (6, "31.24"), (7, "12.95")] {
    tab.type(field(at + 1, "credited"), "{packs}")
    tab.type(field(at + 1, "amount"), amount)
  }

  tab.click("Record note")
  expect steps.totals(tab) == "$65.59 $64.59 $0.00 $0.00 $0.00 $2.00 $1.00"
  expect boxes(tab) == "Recall + Disposal 17"
  tab.click("Returns")
  expect tab.texts(css("tbody td"))[3..8] == ["1", "17", "$65.59", "$64.59", "Short"]
  expect tab.texts(css(".stats dd"))[1] == "$2.00"
}

test "resalable packs keep their own box, though there's room beside the unfit ones" {
  tab = open_ticked(lines: [("ATV-9054", 3), ("LOS-4415", 10)])
  expect boxes(tab) == "Restock 3, Recall 10" and saving(tab) == "This saves none."
  review(tab, [("MET-6348", 7)])
  expect boxes(tab) == "Restock 3, Recall + Disposal 17" and saving(tab) == "This saves 1 box."
}

test "the tick stays with its crate through a reload, and the bench counts the same boxes" {
  tab = open_ticked(lines: [("LOS-4415", 50), ("MET-6348", 60)])
  tab.reload()
  expect tab.is_checked(tick)
  tab.click("Crate")
  expect tab.texts(css(".pile small"))[2..4] == ["50 packs in 2 boxes", "60 packs in 2 boxes"]
  expect tab.is_visible("Review 3 boxes")
  finish(tab)
  expect boxes(tab) == "Recall 48, Recall + Disposal 14, Disposal 48"
}

test "a return gets the boxes that its tab showed, whatever another tab has chosen" {
  set_time_limit(120s)
  tab = open_tab("/")
  review_17(tab)
  if each(false, true) { tab.click(tick) }
  before = boxes(tab)
  other = steps.open_copy(tab)
  sign(other)
  other.click(tick)
  is_heard = each(false, true)
  steps.pass_on_save(other, tab, is_heard: is_heard)
  shown = boxes(tab)
  expect boxes(other) != before
  expect shown == if is_heard { boxes(other) } else { before }
  finish_from_review(tab)
  expect tab.is_visible("Return R-1043") and boxes(tab) == shown
}

test "a tick for a crate that another tab has just finished changes neither it nor the next" {
  tab = open_tab("/")
  review_17(tab)
  other = steps.open_copy(tab)
  finish(other)
  steps.pass_on_save(other, tab, is_heard: false)
  tab.click(tick)
  review_17(tab)
  expect not tab.is_checked(tick)
  tab.visit("/returns/1043")
  expect boxes(tab) == "Recall 10, Disposal 7"
}

test "a tick that's refused because the data is damaged doesn't show" {
  tab = open_tab("/")
  review_17(tab)
  tab.store(:local, "desk", "damaged", is_heard: false)
  tab.click(tick)
  expect not tab.is_checked(tick) and boxes(tab) == "Recall 10, Disposal 7"
}
