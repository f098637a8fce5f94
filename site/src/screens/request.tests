import test_tabs { css, open_tab, wait }
import ./desks
import ./steps { add_packs, finish, open_sample }

with test_tabs

const reopen_first =
  "This return can't be reopened until R-1044 is, since they have a batch in common."

test "a finished return is kept, listed, and counted against the next" {
  tab = open_sample()
  finish(tab)
  tab.reload()
  expect tab.texts(css("h1")) == ["Return R-1043"] and tab.texts(css(".due dd")) == ["$524.09"]
  expect tab.is_visible("Expect a credit of $524.09.")
  tab.click("Returns")
  expect tab.texts(css("tbody a")) == ["R-1043", "R-1042", "R-1041"]
  expect tab.texts(css("tbody td"))[2..6] == ["Ada", "4", "62", "$524.09"]
  tab.click("Crate")
  add_packs(tab, "AMX-2417", 5)
  expect tab.texts(css(".why b")) == ["2 packs.", "3 packs."]
  expect tab.texts(css(".total")) == ["$6.52"]
}

test "reopening asks first, and then puts everything back in the crate" {
  tab = open_sample()
  finish(tab)
  tab.click("Reopen")
  tab.click("Cancel")
  expect tab.is_visible("Return R-1043")
  tab.click("Reopen")
  tab.click("Reopen it")
  expect tab.count(css(".line")) == 8 and tab.texts(css(".total")) == ["$524.09"]
  tab.back()
  expect tab.is_visible("There's no return R-1043")
}

test "reopening the first of the day's returns keeps the second, and what's in the crate" {
  tab = open_tab("/")
  add_packs(tab, "SER-5120", 2)
  finish(tab)
  other = open_tab("/")
  add_packs(other, "AMX-2417", 3)
  finish(other)
  other.click("Crate")

  // The other tab adds its line while this one is asking.
  tab.click("Reopen")
  add_packs(other, "OME-7731", 1)
  tab.click("Reopen it")
  expect tab.texts(css(".line .batch")) == ["SER-5120", "OME-7731"]
  expect tab.texts(css(".portion .credit")) == ["$6.58", "$2.95"]
  tab.visit("/returns")
  expect tab.texts(css("tbody a")) == ["R-1044", "R-1042", "R-1041"]
  expect tab.texts(css("tbody td"))[2..6] == ["Ada", "1", "3", "$12.60"]
}

test "two returns of one batch can only be reopened from the latest back" {
  tab = open_tab("/")
  for packs in [24, 10] {
    tab.click("Crate")
    add_packs(tab, "AMX-2417", packs)
    finish(tab)
  }

  tab.visit("/returns/1043")
  expect not tab.is_visible("Reopen") and tab.texts(css(".due dd")) == ["$100.80"]
  expect tab.texts(css(".reopen-first")) == [reopen_first]
  tab.click("Crate")
  expect tab.is_visible("The crate is empty")
  tab.visit("/returns/1044")
  expect tab.texts(css(".due dd")) == ["$26.08"]

  for number in [1044, 1043] {
    tab.visit("/returns/{number}")
    tab.click("Reopen")
    tab.click("Reopen it")
  }

  expect tab.texts(css(".facts")).map(it => it.cut_text(" · ").0) == ["24 packs", "10 packs"]
  expect tab.texts(css(".total")) == ["$126.88"]
  tab.click(css(".line:first-child [aria-label='Remove AMX-2417']"))
  expect tab.texts(css(".total")) == ["$42.00"]
}

test "a later return of another batch doesn't stand in the way of reopening" {
  tab = open_tab("/")
  add_packs(tab, "AMX-2417", 24)
  finish(tab)
  tab.click("Crate")
  add_packs(tab, "OME-7731", 5)
  finish(tab)
  tab.visit("/returns/1043")
  tab.click("Reopen")
  tab.click("Reopen it")
  expect tab.texts(css(".total")) == ["$100.80"]
  tab.visit("/returns/1044")
  expect tab.texts(css(".due dd")) == ["$14.75"]
}

test "reopening is refused if another tab returns the same batch while the page is asking" {
  tab = open_tab("/")
  add_packs(tab, "SER-5120", 2)
  finish(tab)
  tab.click("Reopen")
  other = steps.open_copy(tab)
  add_packs(other, "SER-5120", 3)
  finish(other)
  steps.pass_on_save(other, tab, is_heard: each(true, false))
  tab.click("Reopen it")
  expect tab.has_text(css("[data-kind=warning]"), reopen_first)
  expect tab.stored(:local, "desk") == other.stored(:local, "desk")
  tab.click("Returns")
  expect tab.texts(css("tbody a")) == ["R-1044", "R-1043", "R-1042", "R-1041"]
}

test "a return can't be reopened after the pharmacy's midnight, even if the page asked before" {
  tab = steps.open_an_hour_before_midnight("/")
  add_packs(tab, "SER-5120", 2)
  finish(tab)
  wait(58m)
  tab.click("Reopen")

  // The page looks at the clock once a minute, and hasn't yet seen the new day.
  wait(100s)
  tab.click("Reopen it")
  expect tab.is_visible("This return can no longer be reopened.")
  expect tab.is_visible("Return R-1043") and not tab.is_visible("Reopen")
}

test "an earlier return keeps the terms of its own day, and can't be reopened" {
  tab = open_tab("/returns/1041")
  expect tab.texts(css(".working"))[0] == "INV-77997, held 4 days · 28 × $3.84 paid"
  expect tab.texts(css(".due dd")) == ["$107.52"]
  expect not tab.is_visible("Reopen")
}

test "an old return gives no reason for not reopening, unless it has a note" {
  tab = open_tab("/")
  add_packs(tab, "APX-1188", 1)
  finish(tab)

  // R-1042 has that batch too, but reopening the later return wouldn't help.
  tab.visit("/returns/1042")
  expect tab.count(css(".reopen-first")) == 0 and not tab.is_visible("Reopen")
  steps.record_two_back(tab)
  expect tab.texts(css(".reopen-first"))
    == ["This return can't be reopened, since it has a credit note."]
}

test "a long return prints every line of its credit" {
  set_time_limit(120s)
  tab = open_tab("/")
  desks.store(tab, desks.with_crate(List.filled(80, desks.one_pack_of("AMX-2417"))))
  finish(tab)

  // That's 24 packs at $4.20, and 8 at $3.26.
  expect tab.texts(css(".due dd")) == ["$126.88"]
  tab.resize(740, 800)
  tab.set_printing(true)
  expect tab.count(css(".statement .credit")) == 80
}

test "every row of a return is on the page already, so it doesn't matter how that's printed" {
  set_time_limit(120s)
  rows = each(1, 84, 300)
  tab = open_tab("/terms")
  desks.store(tab, desks.with_crate(List.filled(rows, desks.one_pack_of("LOS-4415"))))
  tab.visit("/review")
  expect tab.count(css(".statement .credit")) == rows
  steps.finish_from_review(tab)
  expect tab.count(css(".statement .credit")) == rows
  tab.click("Print a query")
  expect tab.count(css(".comparison .batch")) == rows
}
