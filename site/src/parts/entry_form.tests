import json
import test_tabs { BrowserTab, css, open_blank_tab, open_tab, wait }
import ../entry { Entry }
import ../screens/desks
import ../screens/steps { add_packs, open_sample, pick_batch }

with test_tabs

// Adding packs

test "the next line doesn't inherit the last one's condition" {
  tab = open_tab("/")
  add_packs(tab, "SER-5120", 3)
  expect tab.value("Batch number") == "" and tab.is_focused("Batch number")
  expect not tab.is_checked("Intact") and not tab.is_checked("Room, 15–25 °C")
}

test "an unfinished form adds nothing, and says what's missing" {
  tab = open_tab("/")
  expect tab.count(css(".field-error")) == 0
  tab.click("Add to crate")
  expect tab.count(css(".field-error")) == 5 and tab.is_focused("Batch number")
  pick_batch(tab, "ser5120")
  tab.type("Loose packs", "2")
  tab.click("No record")
  tab.click("Add to crate")
  expect tab.texts(css(".field-error")) == ["Choose the state of the seals."]
  expect tab.is_visible("The crate is empty")
  tab.click("Clear")
  expect tab.count(css(".field-error")) == 0 and tab.value("Loose packs") == ""
}

test "a count may have a plus sign or leading zeros, but no decimal point" {
  tab = open_tab("/")
  steps.enter_packs(tab, "ATV-9054", 1)
  count = each("+3", "003", "3.0")
  tab.type("Loose packs", count)
  tab.click("Add to crate")
  if count == "3.0" {
    expect tab.texts(css(".field-error"))
      == ["Enter at least one pack, in whole numbers: up to 99 cases and 999 loose packs."]
    expect tab.is_visible("The crate is empty")
  } else {
    expect tab.texts(css(".why b")) == ["3 packs."] and tab.texts(css(".total")) == ["$7.38"]
  }
}

// The expiry that the page fills in

test "a typed expiry that's left over from another batch is questioned" {
  tab = open_tab("/")
  tab.type("Expiry", "01/2027")
  pick_batch(tab, "MET-6348")
  expect tab.count(css(".mismatch")) == 0
  tab.type("Batch number", "MET-6602")
  expect tab.texts(css(".mismatch"))
    == ["We delivered this batch with expiry 07/2028. Check the pack."]
}

test "picking a batch keeps an expiry that was read from the pack" {
  tab = open_tab("/")
  tab.type("Expiry", "01/2027")
  add_packs(tab, "AMX-2417", 5)
  expect tab.texts(css(".portion .kind-tag")) == ["Disposal"]
  tab.click("Correct AMX-2417")
  pick_batch(tab, "amox")
  expect tab.value("Expiry") == "01/2027" and tab.count(css(".mismatch")) == 1
}

test "picking another batch replaces an expiry that the page filled in" {
  tab = open_tab("/")
  pick_batch(tab, "MET-6348")
  expect tab.value("Expiry") == "01/2027"
  pick_batch(tab, "MET-6602")
  expect tab.value("Expiry") == "07/2028"
}

test "a filled-in expiry outlasts a half-typed batch, and comes back only with a pick" {
  tab = open_tab("/")
  pick_batch(tab, "MET-6602")
  expect tab.value("Expiry") == "07/2028"
  for (text, left) in [("MET-66", "07/2028"), ("MET-6348", ""), ("MET-6602", "")] {
    tab.type("Batch number", text)
    expect tab.value("Expiry") == left
  }

  pick_batch(tab, "MET-6602")
  expect tab.value("Expiry") == "07/2028"
  tab.type("Expiry", "")
  pick_batch(tab, "MET-6348")
  expect tab.value("Expiry") == "01/2027"
}

test "a correction to another batch replaces the expiry that the line was delivered with" {
  tab = open_tab("/")
  add_packs(tab, "MET-6348", 5)
  if each(false, true) { tab.reload() }
  tab.click("Correct MET-6348")
  pick_batch(tab, "MET-6602")
  tab.click("Save changes")
  expect tab.texts(css(".facts")) == ["5 packs · Exp. 07/2028 · Intact · Room, 15–25 °C"]
  expect tab.texts(css(".portion :is(.kind-tag, .credit)")) == ["Restock", "$17.45"]
}

test "a correction to another batch keeps any other expiry" {
  tab = open_tab("/")
  tab.type("Expiry", "02/2027")
  add_packs(tab, "MET-6348", 5)
  tab.click("Correct MET-6348")
  pick_batch(tab, "MET-6602")
  expect tab.value("Expiry") == "02/2027"
}

test "typing another batch empties an expiry that the page filled in, and the form asks for one" {
  tab = open_tab("/")
  steps.enter_packs(tab, "MET-6602", 7)
  expect tab.value("Expiry") == "07/2028"
  if each(false, true) { tab.reload() }
  tab.type("Batch number", "MET-6348")
  tab.press("escape")
  expect tab.value("Expiry") == ""
  tab.click("Add to crate")
  expect tab.texts(css(".field-error")) == ["Enter the expiry's month and year, such as 03/2028."]
  tab.type("Expiry", "01/2027")
  tab.click("Add to crate")
  expect tab.texts(css(".portion :is(.kind-tag, .credit)")) == ["Disposal", "$12.95"]
}

test "a typed expiry stays, even if it's the one that the page had filled in" {
  tab = open_tab("/")
  if each(false, true) { pick_batch(tab, "MET-6602") }
  tab.type("Expiry", "07/2028")
  tab.type("Batch number", "MET-6348")
  expect tab.value("Expiry") == "07/2028"
  pick_batch(tab, "AMX-2417")
  expect tab.value("Expiry") == "07/2028"
}

test "retyping a batch keeps its expiry, and typing another in a correction empties it" {
  tab = open_tab("/")
  add_packs(tab, "MET-6602", 5)
  tab.click("Correct MET-6602")
  tab.type("Batch number", "met 6602")
  expect tab.value("Expiry") == "07/2028"
  tab.type("Batch number", each("MET-6348", "MET-6601"))
  expect tab.value("Expiry") == ""
}

test "a draft that kept a copy of its filled-in expiry still opens, and knows who gave that" {
  filled_in = `"suggested_expiry":"07/2028","suggested_for":{"product":"metformin","serial":6602}`

  // Its expiry as it opens, after each of two batches is typed, and after the second is picked.
  (fields, expiries) = each(
    (`"batch":"MET-6602","expiry":"07/2028",` + filled_in, ["07/2028", "07/2028", "", "01/2027"]),
    (`"batch":"MET-6348","expiry":"",` + filled_in, ["", "", "", "01/2027"]),
    (`"batch":"MET-6602","expiry":"07/2028","suggested_expiry":""`, ["07/2028"; 4]),
  )
  draft = `{"typed":{"cases":"1","loose":"7","seal":"opened","history":"unknown",` + fields + `}}`
  tab = open_tab("/")
  tab.store(:session, "drafts", `{"open":{"typed":{}},"waiting":[` + draft + `]}`)
  tab.reload()
  tab.click("Clear")
  expect tab.value("Full cases") == "1" and tab.value("Loose packs") == "7"
  expect tab.is_checked("Opened") and tab.is_checked("No record")
  expect tab.value("Expiry") == expiries[0]
  tab.type("Batch number", "met 6602")
  expect tab.value("Expiry") == expiries[1]
  tab.type("Batch number", "MET-6348")
  expect tab.value("Expiry") == expiries[2]
  pick_batch(tab, "MET-6348")
  expect tab.value("Expiry") == expiries[3]
}

test "a draft from before the page recorded an expiry's batch still opens, and loses it likewise" {
  tab = open_tab("/")
  fields = `"batch":"MET-6602","expiry":"07/2028","loose":"7","suggested_expiry":"07/2028"`
  tab.store(:session, "drafts", `{"open":{"typed":{` + fields + `}},"waiting":[]}`)
  tab.reload()
  expect tab.value("Expiry") == "07/2028" and tab.value("Loose packs") == "7"
  tab.type("Batch number", "MET-6348")
  expect tab.value("Expiry") == ""
}

// Corrections

test "correcting a line to opened moves it to disposal and takes away its credit" {
  tab = open_sample()
  tab.click("Correct AMX-2417")
  expect tab.value("Full cases") == "2" and tab.value("Loose packs") == "6"
  tab.click("Opened")
  tab.click("Save changes")
  expect tab.count(css(".line")) == 8
  expect tab.texts(css(".pile small")) == ["3 packs", "5 packs", "10 packs", "44 packs", "8 packs"]
  expect tab.texts(css(".total")) == ["$403.73"]
}

test "correcting a count doesn't put opened or badly stored packs back on sale" {
  tab = open_sample()
  for batch in ["SER-5120", "LAT-0712"] {
    tab.click("Correct {batch}")
    tab.type("Loose packs", "1")
    tab.click("Save changes")
  }

  expect tab.texts(css(".facts"))[1..3] == [
    "1 pack · Exp. 02/2028 · Intact · Got too warm or cold",
    "1 pack · Exp. 05/2029 · Opened · Room, 15–25 °C",
  ]
  expect tab.texts(css(".pile small")) == ["33 packs", "5 packs", "10 packs", "9 packs", "8 packs"]
}

test "a correction ends if another tab removes its line" {
  tab = open_sample()
  tab.click("Correct AMX-2417")
  open_tab("/").click("Remove AMX-2417")
  expect tab.is_visible("Add packs") and tab.value("Batch number") == ""
}

test "a correction doesn't undo one that another tab has made since it began" {
  tab = open_sample()
  tab.click("Correct AMX-2417")
  tab.type("Loose packs", "5")
  other = open_tab("/", browser: "another")
  other.click("Try a sample crate")
  other.click("Correct AMX-2417")
  other.click("Opened")
  other.click("Save changes")
  steps.pass_on_save(other, tab, is_heard: each(true, false))
  if tab.is_visible("Save changes") { tab.click("Save changes") }

  expect tab.texts(css(".facts")).last()
    == "2 cases of 12 + 6 = 30 packs · Exp. 11/2028 · Opened · Room, 15–25 °C"
  expect tab.is_visible(
    "AMX-2417 has changed or left the crate, so this correction wasn't saved: "
      + "AMX-2417 · 11/2028 · cases: 2 · loose: 5 · Intact · Room, 15–25 °C"
  )
}

test "a correction isn't dropped in silence when another tab finishes the return" {
  tab = open_sample()
  tab.click("Correct AMX-2417")
  tab.click("Opened")
  steps.finish(open_tab("/"))
  wait(1m)
  expect tab.is_visible(
    "AMX-2417 has changed or left the crate, so this correction wasn't saved: "
      + "AMX-2417 · 11/2028 · cases: 2 · loose: 6 · Opened · Room, 15–25 °C"
  )
}

test "every correction that was waiting is quoted when its line goes" {
  tab = open_sample()
  for batch in ["AMX-2417", "APX-1188"] {
    tab.click("Correct {batch}")
    tab.click("Opened")
  }

  steps.finish(open_tab("/"))
  expect tab.count(css("[data-kind=warning]")) == 2 and tab.is_visible("Add packs")
}

// Entries that are interrupted

test "a half-filled form survives a look at the deliveries" {
  tab = open_tab("/")
  tab.type("Loose packs", "7")
  tab.click("Opened")
  tab.click("Deliveries")
  tab.click("Crate")
  expect tab.value("Loose packs") == "7" and tab.is_checked("Opened")
}

test "a correction and the entry behind it survive a reload, in their own tab alone" {
  tab = open_sample()
  tab.type("Loose packs", "77")
  tab.click("Correct AMX-2417")
  tab.click("Opened")
  tab.reload()
  expect tab.value("Batch number") == "AMX-2417" and tab.is_checked("Opened")
  expect open_tab("/").value("Batch number") == ""
  tab.click("Save changes")
  expect tab.count(css(".line")) == 8 and tab.texts(css(".total")) == ["$403.73"]
  tab.reload()
  expect tab.is_visible("Add packs") and tab.value("Loose packs") == "77"
}

test "a canceled correction changes nothing, and brings back what was being typed" {
  tab = open_sample()
  tab.type("Loose packs", "77")
  tab.click("Correct AMX-2417")
  tab.click("Correct APX-1188")
  tab.type("Loose packs", "1")
  tab.click("Cancel")
  expect tab.value("Loose packs") == "77" and tab.texts(css(".total")) == ["$524.09"]
}

test "a correction that's interrupted comes back, and is pointed out until it's saved" {
  tab = open_sample()
  tab.click("Correct AMX-2417")
  tab.click("Opened")
  match each("another line", "and back again", "a recall") {
    "another line" => {
      tab.click("Correct APX-1188")
      tab.click("Save changes")
    }
    "and back again" => {
      tab.click("Correct APX-1188")
      tab.click("Correct AMX-2417")
    }
    else => {
      tab.click("Terms")
      tab.click("Return SAL-8023")
      tab.click("Clear")
    }
  }

  tab.click("Review 4 boxes")
  expect tab.count(css("form .alert")) == 1
  tab.click("Back to the crate")
  expect tab.value("Batch number") == "AMX-2417" and tab.is_checked("Opened")
  tab.click("Save changes")
  expect tab.texts(css(".total")) == ["$403.73"] and tab.value("Batch number") == ""
}

test "an interrupted correction comes back, whichever one field it changed" {
  tab = open_sample()
  tab.click("Correct INS-3306")

  // A choice has nothing to type.
  (field, text) = each(
    ("Batch number", "INS-3291"),
    ("Expiry", "01/2027"),
    ("Full cases", "2"),
    ("Loose packs", "3"),
    ("Damaged", ""),
    ("Got too warm or cold", ""),
  )
  if text == "" { tab.click(field) } else { tab.type(field, text) }
  tab.click("Correct AMX-2417")
  tab.click("Cancel")
  expect tab.texts(css(".correcting .batch")) == ["INS-3306"]
  expect if text == "" { tab.is_checked(field) } else { tab.value(field) == text }
}

// Double clicks and taps

fn open_at_width(width: Int) -> BrowserTab {
  tab = open_tab("/")
  tab.resize(width, 800)
  tab
}

test "a double click on Cancel keeps the correction that was waiting" {
  tab = open_at_width(each(1280, 390))
  add_packs(tab, "INS-3306", 5, history: "Fridge, 2–8 °C")
  add_packs(tab, "APX-1188", 3)
  wait(5s)
  tab.click("Correct INS-3306")
  tab.click("Got too warm or cold")
  tab.click("Correct APX-1188")
  tab.double_click("Cancel")
  expect tab.value("Batch number") == "INS-3306" and tab.is_checked("Got too warm or cold")

  wait(1s)
  tab.click("Save changes")
  tab.click("Review 2 boxes")
  expect tab.texts(css(".box :is(h3, .count)")) == ["Restock", "3 ×", "Disposal", "5 ×"]
  expect tab.texts(css(".due dd")) == ["$143.64"]
}

test "a double click on Save changes doesn't save the correction that was waiting" {
  tab = open_at_width(each(1280, 390))
  add_packs(tab, "ATV-9054", 30)
  add_packs(tab, "AMX-2417", 3)
  wait(5s)
  tab.click("Correct ATV-9054")
  tab.type("Loose packs", "3")
  tab.click("Correct AMX-2417")
  tab.type("Loose packs", "4")
  tab.double_click("Save changes")
  expect tab.texts(css(".pile small"))[0] == "34 packs" and tab.texts(css(".total")) == ["$90.60"]
  expect tab.value("Batch number") == "ATV-9054" and tab.value("Loose packs") == "3"

  wait(1s)
  tab.click("Review 1 box")
  expect tab.has_text(css("form .alert"), "An entry is still open")
  tab.click("Back to the crate")
  tab.type("Loose packs", "36")
  tab.click("Save changes")
  expect tab.texts(css(".pile small"))[0] == "40 packs" and tab.texts(css(".total")) == ["$105.36"]
}

type Kind = new_entry | correction

// Every draft is for the same batch, so that the form's buttons stay where they are.
fn open_with(open: Kind, loose: Str, waiting: Kind?, browser: Str) -> BrowserTab {
  goods = desks.sample_of("AMX-2417")
  desk = desks.with_crate([goods, goods])
  var unfinished = Drafts {}
  for at, (kind, count) in [(waiting, "77"), (some(open), loose)] {
    line = if (kind else continue) == :correction { desk.crate.get(at) } else { none }
    var entry = Entry.from_goods(goods)
    entry.loose = count
    unfinished.begin(Draft { typed: entry, correcting: line })
  }

  tab = open_blank_tab(browser: browser)
  tab.add_touch_screen()
  desks.store(tab, desk)
  tab.store(:session, "drafts", json.encode(unfinished))
  tab.visit("/")
  tab
}

// The second tap lands where the first did, whatever is there by then.
fn double_tap(tab: BrowserTab, target: Str) {
  tab.hover(target)
  place = tab.bounding_box(target)
  for _ in 0..2 {
    body = tab.bounding_box(css("body"))
    tab.finger_down(css("body"), place.x - body.x + 20.0, place.y - body.y + 10.0)
    tab.finger_up()
  }
}

fn outcome(tab: BrowserTab) -> (Text, Text?, Text?) {
  (tab.screen(), tab.stored(:local, "desk"), tab.stored(:session, "drafts"))
}

test "a double click or tap on any of the form's buttons does just what one click does" {
  set_time_limit(120s)
  open = each(Kind.all)
  waiting: Kind? = each(none, some(Kind.new_entry), some(Kind.correction))
  (nth, loose) = each((1, "1"), (1, "unreadable"), (2, "1"))
  button = css(".entry footer button:nth-child({nth})")
  once = open_with(open, loose, waiting, "once")
  once.click(button)
  expected = outcome(once)

  clicked = open_with(open, loose, waiting, "clicked")
  clicked.double_click(button)
  expect outcome(clicked) == expected

  tapped = open_with(open, loose, waiting, "tapped")
  double_tap(tapped, button)
  expect outcome(tapped) == expected

  // A later click is a separate press.
  wait(5s)
  for tab in [once, clicked] { tab.click(button) }
  expect outcome(clicked) == outcome(once)
}

test "a double click leaves the focus where one click does, and is refused only once" {
  tab = open_with(:correction, "1", :correction, "tab")
  tab.double_click("Save changes")
  expect tab.is_focused("Batch number")

  damaged = open_with(:new_entry, "1", none, "another")
  damaged.store(:local, "desk", "damaged")
  damaged.double_click("Add to crate")
  expect damaged.count(css("[data-kind=warning]")) == 1
}

test "the keyboard stays on Clear or Cancel for the entry that was waiting" {
  (kind, button) = each((Kind.new_entry, "Clear"), (Kind.correction, "Cancel"))
  tab = open_with(kind, "1", kind, "tab")
  tab.press_in(button, "enter")
  expect tab.value("Loose packs") == "77" and tab.is_focused(button)
}
