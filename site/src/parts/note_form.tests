import test_tabs { BrowserTab, css, open_tab, wait }
import ../screens/steps { add_packs, begin_note, field }

with test_tabs

fn advice(tab: BrowserTab) -> List<Text> { tab.texts(css("#note-problem")) }

test "one press credits what should earn, and a number can be used once on each return" {
  tab = open_tab("/returns/1041")
  begin_note(tab, "CN-1")
  tab.click("Credit the rest in full")
  expect tab.texts(css(".answer .batch")) == ["AMX-2417", "OME-7702"]
  expect [1, 2].map(n => "{tab.value(field(n, "credited"))}/{tab.value(field(n, "amount"))}")
    == ["28/107.52", "/"]
  tab.type("Remark (optional)", "By post")
  tab.click("Record note")
  expect tab.texts(css(".return-status")) == ["Settled"] and tab.count(css("form")) == 0
  tab.reload()
  expect tab.texts(css(".return-status")) == ["Settled"]
  expect tab.texts(css(".note :is(h3, .recorded, .note-total, p)")) == [
    "CN-1",
    "Mar 1, 2027",
    "$107.52",
    "By post",
    "AMX-2417, 28 packs from INV-77997: 28 credited for $107.52",
  ]

  begin_note(tab, " cn-1 ")
  tab.type(field(1, "amount"), "1.00")
  tab.click("Record note")
  expect advice(tab) == ["This return already has a note with that number."]
  expect tab.count(css(".note")) == 1 and tab.is_focused("Note number")
  tab.click("Returns")
  expect tab.texts(css(".stats dd")) == ["$475.72", "$0.00"]
  expect tab.texts(css("tbody tr:has([href$='1041']) td"))[5..8]
    == ["$107.52", "$107.52", "Settled"]

  tab.click("R-1042")
  begin_note(tab, "CN-1")
  tab.type(field(2, "credited"), "8")
  tab.click("Record note")
  expect tab.texts(css(".said")) == ["LOS-4415, 8 packs from INV-76970: 8 credited for $44.80"]
}

test "a note that's refused says why, saves nothing and stays in the form" {
  set_time_limit(120s)
  too_many = "This row answers for more than the 9 packs still unanswered."
  not_whole = "Enter a whole number of packs, 0 or more."
  not_money = "Enter an amount from $0.00 to $99,999.99, in whole cents."
  cases: List<(Text, List<(Text, Text)>, Text)> = [
    ("CN-8", [("credited", "10")], too_many),
    ("CN-8", [("credited", "5"), ("refused", "5")], too_many),
    ("CN-8", [("credited", "-1")], not_whole),
    ("CN-8", [("back", "1.5")], not_whole),
    ("CN-8", [("amount", "-1.00")], not_money),
    ("CN-8", [("amount", "4.205")], not_money),
    ("CN-8", [("amount", "100000")], not_money),
    ("CN-8", [("credited", "9"), ("amount", "abc")], not_money),
    (
      "CN-8",
      [("credited", "9"), ("amount", "")],
      "Enter the amount for the credited packs, even if it's 0.00.",
    ),
    (" ", [("credited", "9")], "Enter the note's number."),
    ("CN-8", [], "Enter some packs or an amount in at least one row."),
  ]

  tab = open_tab("/returns/1042")
  saved = tab.stored(:local, "desk")
  for (number, typed, why) in cases {
    begin_note(tab, number)
    for (name, text) in typed { tab.type(field(1, name), text) }

    tab.click("Record note")
    expect advice(tab) == [why] and tab.stored(:local, "desk") == saved
    expect tab.value("Note number") == number
    for (name, text) in typed { expect tab.value(field(1, name)) == text }

    tab.click("Discard")
  }
}

test "a count may have leading zeros, but no plus sign or decimal point" {
  tab = open_tab("/returns/1042")
  begin_note(tab, "CN-1")
  expect tab.texts(css(".answer .batch"))[0] == "APX-1188"
  for count in ["+3", "3.0"] {
    tab.type(field(1, "refused"), count)
    tab.click("Record note")
    expect advice(tab) == ["Enter a whole number of packs, 0 or more."]
  }

  tab.type(field(1, "refused"), "003")
  tab.click("Record note")
  expect steps.totals(tab) == "$475.72 $0.00 $332.08 $143.64 $0.00 $0.00 $0.00"
}

test "packs with no delivery can be credited, and their money shows as Over" {
  tab = open_tab("/")
  add_packs(tab, "LOS-4415", 50)
  steps.finish(tab)
  expect tab.texts(css(".due dd")) == ["$143.36"]
  begin_note(tab, "CN-1")
  tab.click("Credit the rest in full")
  expect tab.texts(css(".answer .about small"))[2].starts_with("22 packs with no delivery")
  expect tab.value(field(3, "credited")) == ""
  tab.type(field(3, "credited"), "22")
  expect tab.value(field(3, "amount")) == "0.00"
  tab.type(field(3, "amount"), "110.88")
  tab.click("Record note")
  expect steps.totals(tab) == "$143.36 $254.24 $0.00 $0.00 $0.00 $0.00 $110.88"
  expect tab.texts(css(".return-status")) == ["Settled"]
}

test "a typed amount stays, whatever is then credited" {
  tab = open_tab("/returns/1042")
  begin_note(tab, "CN-8")
  tab.type(field(1, "amount"), "0.00")
  tab.type(field(1, "credited"), "9")
  expect tab.value(field(1, "amount")) == "0.00"
  tab.click("Record note")
  tab.click("Returns")
  expect tab.texts(css(".stats dd")) == ["$152.32", "$430.92"]
}

test "of two tabs that answer for the same packs, the second is refused" {
  tab = open_tab("/returns/1042")
  other = open_tab("/returns/1042", browser: "another")
  for (it, number) in [(other, "CN-6"), (tab, "CN-7")] {
    begin_note(it, number)
    it.type(field(2, "credited"), "8")
  }

  other.click("Record note")
  steps.pass_on_save(other, tab, is_heard: each(true, false))
  tab.click("Record note")
  expect advice(tab) == ["Earlier notes have answered for all of this row's packs."]
  expect tab.value("Note number") == "CN-7" and tab.value(field(2, "credited")) == "8"
  expect tab.texts(css(".note :is(h3, .note-total)")) == ["CN-6", "$44.80"]
  expect tab.stored(:local, "desk") == other.stored(:local, "desk")
}

test "a note isn't recorded on a return that another tab has reopened, and the page says so" {
  tab = steps.open_sample()
  before = tab.stored(:local, "desk")
  steps.finish(tab)
  begin_note(tab, "CN-1")
  tab.click("Credit the rest in full")
  tab.store(:local, "desk", before, is_heard: false)
  tab.click("Record note")
  expect tab.is_visible("R-1043 was reopened or erased, so the note wasn't recorded.")
  expect tab.stored(:local, "desk") == before
}

test "a half-filled note waits on its own return, through a look at other screens" {
  tab = open_tab("/returns/1042")
  begin_note(tab, "CN-1")
  tab.type(field(1, "credited"), "2")
  tab.click("Returns")
  tab.click("R-1041")
  expect tab.count(css("form")) == 0
  tab.click("Returns")
  tab.click("R-1042")
  expect tab.value("Note number") == "CN-1" and tab.value(field(1, "amount")) == "95.76"
}

test "a note is dated the day that it's recorded, even if the page hasn't yet seen that day" {
  tab = steps.open_an_hour_before_midnight("/returns/1041")
  begin_note(tab, "CN-1")
  tab.click("Credit the rest in full")
  wait(58m + 100s)
  tab.click("Record note")
  expect tab.texts(css(".recorded")) == ["Mar 1, 2027"]
}

test "packs that are back change no finished return, and go again on that day's terms" {
  set_time_limit(120s)
  tab = open_tab("/")
  add_packs(tab, "APX-1188", 5)
  steps.finish(tab)
  tab.reload()
  shown = tab.screen()
  expect tab.texts(css(".statement .packs")) == ["3", "2"]
    and tab.texts(css(".due dd")) == ["$143.64"]
  steps.record_two_back(tab)
  tab.visit("/returns/1043")
  expect tab.screen() == shown

  tab.click("Deliveries")
  tab.type("Search", "INV-78244")
  wait(1s)
  expect tab.texts(css("tbody td"))[4..8] == ["12", "10", "0", "2"]
  tab.click("Crate")
  wait(72h)
  steps.enter_packs(tab, "APX-1188", 2)
  expect tab.texts(css(".match b")) == ["2 of 12 left"]
  tab.click("Add to crate")
  expect tab.texts(css(".total")) == ["$81.40"]
}

test "a return isn't reopened if it has a note, even one that came while the page was asking" {
  tab = steps.open_sample()
  steps.finish(tab)
  tab.click("Reopen")
  other = open_tab("/returns/1043")
  begin_note(other, "CN-1")
  other.type(field(1, "refused"), "1")
  other.click("Record note")
  tab.click("Reopen it")
  why = "This return can't be reopened, since it has a credit note."
  expect tab.has_text(css("[data-kind=warning]"), why)
  expect tab.texts(css(".reopen-first")) == [why] and not tab.is_visible("Reopen")
}

test "a second press credits only the packs that haven't been typed as refused or back" {
  (name, packs, totals) = each(
    ("refused", "9", "$475.72 $44.80 $0.00 $430.92 $0.00 $0.00 $0.00"),
    ("back", "9", "$475.72 $44.80 $0.00 $0.00 $430.92 $0.00 $0.00"),
    ("refused", "8", "$475.72 $92.68 $0.00 $383.04 $0.00 $0.00 $0.00"),
  )
  tab = open_tab("/returns/1042")
  begin_note(tab, "A")
  tab.click("Credit the rest in full")
  tab.type(field(1, name), packs)
  tab.click("Credit the rest in full")
  tab.click("Record note")
  expect advice(tab) == [] and steps.totals(tab) == totals
  expect tab.texts(css(".return-status")) == ["Settled"]
}
