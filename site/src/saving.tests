// Saving beside another tab, into storage that's full, and over data that's damaged.
import random
import test_tabs { BrowserTab, css, open_blank_tab, open_tab }
import ./rules/portions { total_credit }
import ./screens/desks
import ./screens/steps { add_packs, open_sample }
import ./words

with test_tabs

const wont_save =
  "This browser won't save, so anything new here will be lost when you leave. Try saving again"

const overtaken = "Another tab has saved, so this one can't. A reload is the way on, and it loses what's unsaved here."

// Every way to change the desk, and the button that makes the change.
table Change  | button: Str {
  add         | "Add to crate"
  correct     | "Save changes"
  remove      | "Remove OME-7731"
  undo        | "Undo"
  load_sample | "Try a sample crate"
  fewer_boxes | "Use fewer boxes"
  finish      | "Finish and make labels"
  reopen      | "Reopen it"
  record_note | "Record note"
  remove_note | "Remove it"
  start_over  | "Erase them"
}

// How a tab stands when something else writes the desk.
type Tab = hearing | not_hearing | unsaved

// Opens a tab in which the change's button is all that's left to press.
fn open_before(change: Change, kind: Tab) -> BrowserTab {
  tab = open_blank_tab()
  tab.set_storage_full(kind == :unsaved)
  tab.visit("/")
  if change is :correct | :remove | :undo | :fewer_boxes | :finish | :reopen {
    add_packs(tab, "OME-7731", 1)
  }

  match change {
    :add => steps.enter_packs(tab, "OME-7731", 1)
    :correct => {
      tab.click("Correct OME-7731")
      tab.click("Opened")
    }
    :remove | :load_sample => {}
    :undo => tab.click("Remove OME-7731")
    :fewer_boxes | :finish => steps.sign(tab)
    :reopen => {
      steps.finish(tab)
      tab.click("Reopen")
    }
    :record_note | :remove_note => {
      tab.click("Returns")
      tab.click("R-1041")
      steps.begin_note(tab, "CN-1")
      tab.click("Credit the rest in full")
      if change == :remove_note {
        tab.click("Record note")
        tab.click("Remove note CN-1")
      }
    }
    :start_over => tab.click("Start over with fresh deliveries")
  }

  expect tab.count(css(".unsaved")) == if kind == :unsaved { 1 } else { 0 }
  tab.set_storage_full(false)
  tab
}

// Another tab finishes the crate with these packs added, and this one doesn't hear of it.
fn finish_unheard(tab: BrowserTab, batch: Str, packs: Int) {
  other = steps.open_copy(tab)
  add_packs(other, batch, packs)
  steps.finish(other)
  steps.pass_on_save(other, tab, is_heard: false)
}

// Another tab's work

test "packs that another tab has returned don't earn again in one that didn't hear of it" {
  tab = open_tab("/")
  other = open_tab("/", browser: "another")
  other.click("Try a sample crate")
  steps.finish(other)
  steps.pass_on_save(other, tab, is_heard: false)
  add_packs(tab, "APX-1188", 3)
  expect tab.texts(css(".portion .credit")) == ["$0.00"]
  tab.visit("/returns")
  expect tab.texts(css("tbody a")) == ["R-1043", "R-1042", "R-1041"]
}

test "no change erases what another tab has saved" {
  set_time_limit(120s)
  change = each(Change.all)
  kind = each(Tab.not_hearing, Tab.unsaved)
  tab = open_before(change, kind)
  finish_unheard(tab, "APX-1188", 3)
  before = desks.stored(tab)
  theirs = before.ledger.requests.last() else panic("it was finished")
  tab.click(change.button)

  after = desks.stored(tab)
  if kind == :unsaved {
    expect after == before and tab.texts(css(".unsaved")) == [overtaken]
  } else if change == :start_over {
    // That's meant to erase their return, but not to give its number to another.
    expect after.ledger.requests.map(it => it.number) == [theirs.number + 1, theirs.number + 2]
  } else {
    expect after.ledger.requests.has(theirs)
  }
}

test "saving again doesn't erase a return that another tab has finished meanwhile" {
  tab = open_tab("/")
  tab.set_storage_full(true)
  add_packs(tab, "OME-7731", 1)
  tab.set_storage_full(false)
  if each(true, false) {
    other = open_tab("/")
    add_packs(other, "APX-1188", 3)
    steps.finish(other)
  } else {
    finish_unheard(tab, "APX-1188", 3)
  }

  tab.click("Try saving again")
  tab.reload()
  tab.click("Returns")
  expect tab.texts(css("tbody a")) == ["R-1043", "R-1042", "R-1041"]
  expect tab.texts(css("tbody td"))[2..6] == ["Ada", "1", "3", "$143.64"]
}

// Full storage

test "a first visit says so if its deliveries can't be saved" {
  tab = open_blank_tab()
  tab.set_storage_full(true)
  tab.visit("/")
  expect tab.count(css(".unsaved")) == 1
  tab.set_storage_full(false)
  tab.click("Try a sample crate")
  expect tab.count(css(".unsaved")) == 0
}

test "a return that can't be saved says so" {
  tab = open_sample()
  expect tab.count(css(".unsaved")) == 0
  tab.set_storage_full(true)
  steps.finish(tab)
  expect tab.is_visible("Return R-1043") and tab.count(css(".unsaved")) == 1
}

test "a return gets its labels only once it's saved, so its packs can't be sent twice" {
  tab = open_sample()
  tab.set_storage_full(true)
  steps.finish(tab)
  expect tab.count(css("figcaption")) == 0 and not tab.is_visible("Print labels and credit")
  tab.click("Try saving again")
  expect tab.count(css("figcaption")) == 0
  tab.set_storage_full(false)
  tab.click("Try saving again")
  expect tab.count(css("figcaption")) == 4 and tab.is_visible("Print labels and credit")
  tab.visit("/")
  expect tab.is_visible("The crate is empty")
}

test "a note that can't be saved says so, and is kept once the page can save" {
  change = each(Change.record_note, Change.remove_note)
  tab = open_before(change, :hearing)
  before = desks.stored(tab)
  tab.set_storage_full(true)
  tab.click(change.button)
  expect tab.count(css(".unsaved")) == 1 and desks.stored(tab) == before
  tab.set_storage_full(false)
  tab.click("Try saving again")
  tab.reload()
  expect tab.count(css(".note")) == if change == :record_note { 1 } else { 0 }
}

test "saving again says to reload once another tab has saved, and otherwise saves" {
  tab = open_tab("/")
  tab.set_storage_full(true)
  add_packs(tab, "ATV-9054", 3)
  tab.click("Try saving again")
  expect tab.texts(css(".unsaved")) == [wont_save]
  tab.set_storage_full(false)
  if each(false, true) {
    other = open_tab("/")
    add_packs(other, "APX-1188", 3)
    steps.finish(other)
    tab.click("Try saving again")
    expect tab.texts(css(".unsaved")) == [overtaken]
    tab.reload()
    expect tab.count(css(".unsaved")) == 0 and tab.is_visible("The crate is empty")
    tab.visit("/returns/1043")
    expect tab.texts(css(".due dd")) == ["$143.64"]
  } else {
    tab.click("Try saving again")
    expect tab.count(css(".unsaved")) == 0
    tab.reload()
    expect tab.texts(css(".line .batch")) == ["ATV-9054"]
  }
}

// What a tab couldn't save, and what then became of the storage.
type Unsaved = first_visit | line | start_over | start_over_after_damage
type Meanwhile = nothing | saved_and_heard | saved_unheard | erased

test "with room to save, trying again either saves or says to reload, and erases nothing" {
  set_time_limit(120s)
  (unsaved, meanwhile) = (each(Unsaved.all), each(Meanwhile.all))
  tab = open_blank_tab()
  tab.set_storage_full(unsaved == :first_visit)
  tab.visit("/")
  if unsaved == :line { add_packs(tab, "SER-5120", 1) }
  if unsaved == :start_over_after_damage { tab.store(:local, "desk", "damaged") }
  tab.set_storage_full(true)
  if unsaved is :start_over | :start_over_after_damage { steps.start_over(tab) }
  if unsaved == :line { add_packs(tab, "OME-7731", 1) }
  if each(false, true) { tab.click("Try saving again") }
  expect tab.texts(css(".unsaved")) == [wont_save]

  tab.set_storage_full(false)
  other = open_tab("/", browser: "another")
  other.click("Try a sample crate")
  theirs = other.stored(:local, "desk")
  match meanwhile {
    :nothing => {}
    :saved_and_heard => tab.store(:local, "desk", theirs)
    :saved_unheard => tab.store(:local, "desk", theirs, is_heard: false)
    :erased => tab.store(:local, "desk", none)
  }

  tab.click("Try saving again")
  if meanwhile is :saved_and_heard | :saved_unheard {
    expect tab.texts(css(".unsaved")) == [overtaken] and tab.stored(:local, "desk") == theirs
  } else {
    lines = tab.texts(css(".line"))
    expect tab.count(css(".unsaved")) == 0 and desks.stored(tab).crate.size == lines.size
  }
}

type Step = finish | finish_in_another_tab | fill_storage | free_storage | reload | start_over

fn send_packs(tab: BrowserTab, packs: Int) {
  tab.click("Crate")
  steps.add_packs(tab, "OME-7731", packs)
  steps.finish(tab)
}

test "a label is always for a return that's saved, and its number for no other" {
  set_time_limit(120s)

  // A session takes seconds in Chromium, so there are just a few, each with every kind of step.
  var rng = random.new(each(1..=8)), plan = List<Step>()
  plan.extend(Step.all)
  rng.shuffle(edit plan)
  tab = open_tab("/")
  var labeled = Map<Text, Text>()
  for at, step in plan + [:finish] {
    match step {
      :finish => send_packs(tab, at + 1)
      :finish_in_another_tab => send_packs(open_tab("/"), at + 1)
      :fill_storage => tab.set_storage_full(true)
      :free_storage => tab.set_storage_full(false)
      :reload => tab.reload()
      :start_over => steps.start_over(tab)
    }

    barcode = tab.texts(css("figcaption")).first() else continue
    stored = desks.stored(tab)
    request = stored.ledger.requests.first_where(it => barcode == "{it.label()}-1")
    expect tab.texts(css(".due dd")).first()
      == request.map(it => words.money(total_credit(it.portions)))
    contents = tab.texts(css(".count")).join(" ")
    expect labeled.get_or_insert(barcode, contents) == contents
  }
}

// Damaged data

test "a look at the page leaves what it can't read as it was, and goes on saying so" {
  tab = open_tab("/")
  tab.store(:local, "desk", "damaged")
  tab.reload()
  tab.reload()
  expect tab.count(css(".unreadable")) == 1 and tab.stored(:local, "desk") == "damaged"
}

test "saved returns that overdraw a delivery aren't believed" {
  tab = open_sample()
  text = tab.stored(:local, "desk") else panic("it was saved")
  expect tab.count(css(".unreadable")) == 0
  tab.store(:local, "desk", text.replace(`"packs":28`, `"packs":37`))
  tab.reload()
  expect tab.count(css(".unreadable")) == 1 and tab.is_visible("The crate is empty")
}

test "starting over replaces what can't be read" {
  tab = open_tab("/")
  tab.store(:local, "desk", "damaged")
  tab.reload()
  expect tab.count(css(".unreadable")) == 1
  steps.start_over(tab)
  tab.reload()
  expect tab.count(css(".unreadable")) == 0 and tab.stored(:local, "desk.unread") == "damaged"
}

test "damaged data stops all work until Start over, which warns about old labels" {
  tab = open_tab("/")
  add_packs(tab, "APX-1188", 3)
  steps.finish(tab)
  tab.store(:local, "desk", "damaged")
  tab.visit("/")
  add_packs(tab, "APX-1188", 3)
  expect tab.count(css(".line")) == 0 and tab.value("Loose packs") == "3"
  tab.click("Try a sample crate")
  expect tab.count(css(".line")) == 0
  tab.reload()
  expect tab.has_text(css(".unreadable"), "Start over is the way on")
  expect tab.stored(:local, "desk") == "damaged"

  tab.click("Start over with fresh deliveries")
  expect tab.has_text(
    css("dialog"),
    "Earlier returns will stop counting, and their numbers may come again, "
      + "so throw away any old labels.",
  )
  tab.click("Cancel")
  expect tab.count(css(".unreadable")) == 1 and tab.stored(:local, "desk") == "damaged"

  steps.start_over(tab)
  expect tab.count(css(".unreadable")) == 0
  tab.click("Try a sample crate")
  expect tab.texts(css(".total")) == ["$524.09"]
  tab.click("Start over with fresh deliveries")
  expect not tab.has_text(css("dialog"), "old labels")
}

test "nothing replaces damaged data but a Start over that has warned about old labels" {
  set_time_limit(120s)
  change = each(Change.all)
  kind = each(Tab.all)
  tab = open_before(change, kind)
  shown = css(".line .facts, .note h3, .answer .batch")
  (address, lines) = (tab.address(), tab.texts(shown))
  tab.store(:local, "desk", "damaged", is_heard: kind != :not_hearing)
  tab.click(change.button)
  expect tab.stored(:local, "desk") == "damaged" and tab.count(css(".unreadable")) == 1
  expect tab.address() == address and tab.texts(shown) == lines

  // A question that was asked before the damage has to be asked again.
  if change != :start_over {
    expect tab.is_visible("Nothing can be changed until you start over.")
    tab.click("Start over with fresh deliveries")
  }

  expect tab.has_text(css("dialog"), "throw away any old labels")
  tab.click("Erase them")
  expect tab.count(css(".unreadable, .unsaved")) == 0
  tab.visit("/")
  expect tab.count(css(".unreadable")) == 0 and tab.is_visible("The crate is empty")
}

test "saving again replaces damaged data only to complete a Start over" {
  tab = open_tab("/")
  tab.set_storage_full(true)
  add_packs(tab, "OME-7731", 1)
  tab.set_storage_full(false)
  tab.store(:local, "desk", "damaged", is_heard: each(true, false))
  tab.click("Try saving again")
  expect tab.stored(:local, "desk") == "damaged" and tab.count(css(".unreadable")) == 1

  tab.set_storage_full(true)
  steps.start_over(tab)
  tab.set_storage_full(false)
  tab.click("Try a sample crate")
  expect tab.stored(:local, "desk") == "damaged" and tab.count(css(".unreadable")) == 1
  tab.click("Try saving again")
  expect tab.count(css(".unreadable, .unsaved")) == 0
  tab.reload()
  expect tab.count(css(".unreadable")) == 0 and tab.is_visible("The crate is empty")
}

test "the warning has its own Start over, since on a phone a notice can cover the other" {
  tab = open_tab("/")
  tab.resize(360, 740)
  tab.store(:local, "desk", "damaged")
  tab.click("Try a sample crate")
  tab.click("Start over")
  expect not tab.overflows_horizontally(css("html"))
  tab.click("Erase them")
  expect tab.count(css(".unreadable")) == 0
}

test "an overtaken tab holds back its printouts, and damage then changes its warnings" {
  set_time_limit(120s)
  tab = open_tab("/")
  tab.set_storage_full(true)
  add_packs(tab, "ATV-9054", 3)
  steps.finish(tab)
  tab.set_storage_full(false)
  other = open_tab("/")
  add_packs(other, "APX-1188", 3)
  steps.finish(other)

  // Only a try or a change finds that out, and being asked about Start over is neither.
  tab.click("Start over with fresh deliveries")
  tab.click("Cancel")
  expect tab.texts(css(".unsaved")) == [wont_save]
  tab.click("Try saving again")
  expect tab.texts(css(".unsaved")) == [overtaken]
  expect tab.is_visible("Return R-1043") and tab.count(css(".label")) == 0
  expect not tab.is_visible("Print labels and credit")
  tab.click("Print a query")
  expect tab.is_visible("Don't send this until the page can save.")
  expect not tab.is_visible("Print query")

  tab.store(:local, "desk", "damaged")
  expect tab.has_text(css(".unreadable"), "What was saved here couldn't be read")
  expect tab.texts(css(".unsaved")) == [wont_save]
  steps.start_over(tab)
  expect tab.count(css(".alert")) == 0
}
