import random
import test_tabs { BrowserTab, css, open_blank_tab, open_tab, wait }
import ./rules/portions { total_credit }
import ./screens/desks
import ./screens/steps { open_sample }
import ./words

with test_tabs

test "the deliveries keep their dates after a visit that changed nothing" {
  first = open_tab(each("/deliveries", "/terms"))
  first.close()
  wait(240h)
  later = open_tab("/deliveries")
  expect later.texts(css("tbody td"))[2] == "Feb 27, 2027 INV-78374 · 12 days ago"
}

test "a look at the page leaves what it can't read as it was, and goes on saying so" {
  tab = open_tab("/")
  tab.store(:local, "desk", "damaged")
  tab.reload()
  tab.reload()
  expect tab.count(css(".unreadable")) == 1 and tab.stored(:local, "desk") == "damaged"
}

test "starting over replaces what can't be read" {
  tab = open_tab("/")
  tab.store(:local, "desk", "damaged")
  tab.reload()
  expect tab.count(css(".unreadable")) == 1
  steps.start_over(tab)
  tab.reload()
  expect tab.count(css(".unreadable")) == 0 and tab.stored(:local, "desk.unread") == "damaged"
}

test "a first visit says so if its deliveries can't be saved" {
  tab = open_blank_tab()
  tab.set_storage_full(true)
  tab.visit("/")
  expect tab.count(css(".unsaved")) == 1
  tab.set_storage_full(false)
  tab.click("Try a sample crate")
  expect tab.count(css(".unsaved")) == 0
}

test "the credit drops by as much as the page warned, on the day that it said" {
  set_time_limit(120s)
  tab = open_sample()

  // The apixaban is 12 days old, and its fee is $7.18 on each of three packs.
  expect tab.texts(css(".deadline")) == ["Finish by Mar 3, 2027, or the credit drops by $21.54."]
  wait(48h)
  expect tab.texts(css(".total")) == ["$524.09"]
  expect tab.texts(css(".deadline")) == ["Finish today, or the credit drops by $21.54."]
  wait(24h)
  expect tab.texts(css(".total")) == ["$502.55"]
}

test "a finished return keeps its credit as the days pass" {
  set_time_limit(120s)
  tab = open_sample()
  steps.finish(tab)
  expect tab.is_visible("Reopen")
  wait(96h)
  expect tab.texts(css(".due dd")) == ["$524.09"] and not tab.is_visible("Reopen")
}

test "starting over asks first, and takes back any Undo" {
  tab = open_sample()
  tab.click("Remove INS-3306")
  tab.click("Start over with fresh deliveries")
  tab.click("Cancel")
  expect tab.count(css(".line")) == 7 and tab.is_visible("Undo")
  tab.click("Start over with fresh deliveries")
  tab.click("Erase them")
  expect tab.is_visible("The crate is empty") and not tab.is_visible("Undo")
}

test "starting over erases the returns, and dates the deliveries from that day" {
  set_time_limit(120s)
  tab = open_sample()
  steps.finish(tab)
  wait(24h)
  tab.click("Start over with fresh deliveries")
  tab.click("Erase them")
  tab.visit("/deliveries")
  expect tab.texts(css("tbody td"))[2] == "Feb 28, 2027 INV-78374 · 2 days ago"
  tab.click("Returns")
  expect tab.texts(css("tbody a")) == ["R-1045", "R-1044"]
}

test "a label that was printed before starting over never names a later return" {
  tab = open_sample()
  steps.finish(tab)
  printed = tab.address()
  steps.start_over(tab)
  tab.click("Try a sample crate")
  steps.finish(tab)
  expect tab.address() != printed
  tab.visit(printed)
  expect tab.is_visible("There's no return R-1043")
}

test "a Reopen that was asked before another tab started over withdraws nothing" {
  tab = open_sample()
  steps.finish(tab)
  tab.click("Reopen")
  other = open_tab("/")
  steps.start_over(other)
  steps.add_packs(other, "SER-5120", 1)
  steps.finish(other)
  tab.click("Reopen it")
  expect tab.is_visible("This return can no longer be reopened.")
  expect other.count(css(".box")) == 1
}

test "the sample isn't added to a crate that another tab has just filled" {
  filled = open_sample().stored(:local, "desk")
  tab = open_tab("/", browser: "another")
  tab.store(:local, "desk", filled, is_heard: false)
  tab.click("Try a sample crate")
  expect tab.count(css(".line")) == 8
}

test "saved returns that overdraw a delivery aren't believed" {
  tab = open_sample()
  text = tab.stored(:local, "desk") else panic("it was saved")
  expect tab.count(css(".unreadable")) == 0
  tab.store(:local, "desk", text.replace(`"packs":28`, `"packs":37`))
  tab.reload()
  expect tab.count(css(".unreadable")) == 1 and tab.is_visible("The crate is empty")
}

test "a return that can't be saved says so" {
  tab = open_sample()
  expect tab.count(css(".unsaved")) == 0
  tab.set_storage_full(true)
  steps.finish(tab)
  expect tab.is_visible("Return R-1043") and tab.count(css(".unsaved")) == 1
}

test "a return gets its labels only once it's saved, so its packs can't be sent twice" {
  tab = open_sample()
  tab.set_storage_full(true)
  steps.finish(tab)
  expect tab.count(css("figcaption")) == 0 and not tab.is_visible("Print labels and credit")
  tab.click("Try saving again")
  expect tab.count(css("figcaption")) == 0
  tab.set_storage_full(false)
  tab.click("Try saving again")
  expect tab.count(css("figcaption")) == 4 and tab.is_visible("Print labels and credit")
  tab.visit("/")
  expect tab.is_visible("The crate is empty")
}

type Step = finish | finish_in_another_tab | fill_storage | free_storage | reload | start_over

fn send_packs(tab: BrowserTab, packs: Int) {
  tab.click("Crate")
  steps.add_packs(tab, "OME-7731", packs)
  steps.finish(tab)
}

test "a label is always for a return that's saved, and its number for no other" {
  set_time_limit(120s)

  // A session takes seconds in Chromium, so there are just a few, each with every kind of step.
  var rng = random.new(each(1..=8)), plan = List<Step>()
  plan.extend(Step.all)
  rng.shuffle(edit plan)
  tab = open_tab("/")
  var labeled = Map<Text, Text>()
  for at, step in plan + [:finish] {
    match step {
      :finish => send_packs(tab, at + 1)
      :finish_in_another_tab => send_packs(open_tab("/"), at + 1)
      :fill_storage => tab.set_storage_full(true)
      :free_storage => tab.set_storage_full(false)
      :reload => tab.reload()
      :start_over => steps.start_over(tab)
    }

    barcode = tab.texts(css("figcaption")).first() else continue
    stored = desks.stored(tab)
    request = stored.ledger.requests.first_where(it => barcode == "{it.label()}-1")
    expect tab.texts(css(".due dd")).first()
      == request.map(it => words.money(total_credit(it.portions)))
    contents = tab.texts(css(".count")).join(" ")
    expect labeled.get_or_insert(barcode, contents) == contents
  }
}
