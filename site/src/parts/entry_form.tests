import json
import test_tabs { BrowserTab, css, open_blank_tab, open_tab, wait }
import ../entry { Entry }
import ../screens/desks
import ../screens/steps { add_packs }

with test_tabs

fn open_at_width(width: Int) -> BrowserTab {
  tab = open_tab("/")
  tab.resize(width, 800)
  tab
}

test "a double click on Cancel keeps the correction that was waiting" {
  tab = open_at_width(each(1280, 390))
  add_packs(tab, "INS-3306", 5, history: "Fridge, 2–8 °C")
  add_packs(tab, "APX-1188", 3)
  wait(5s)
  tab.click("Correct INS-3306")
  tab.click("Got too warm or cold")
  tab.click("Correct APX-1188")
  tab.double_click("Cancel")
  expect tab.value("Batch number") == "INS-3306" and tab.is_checked("Got too warm or cold")

  wait(1s)
  tab.click("Save changes")
  tab.click("Review 2 boxes")
  expect tab.texts(css(".box :is(h3, .count)")) == ["Restock", "3 ×", "Disposal", "5 ×"]
  expect tab.texts(css(".due dd")) == ["$143.64"]
}

test "a double click on Save changes doesn't save the correction that was waiting" {
  tab = open_at_width(each(1280, 390))
  add_packs(tab, "ATV-9054", 30)
  add_packs(tab, "AMX-2417", 3)
  wait(5s)
  tab.click("Correct ATV-9054")
  tab.type("Loose packs", "3")
  tab.click("Correct AMX-2417")
  tab.type("Loose packs", "4")
  tab.double_click("Save changes")
  expect tab.texts(css(".pile small"))[0] == "34 packs" and tab.texts(css(".total")) == ["$90.60"]
  expect tab.value("Batch number") == "ATV-9054" and tab.value("Loose packs") == "3"

  wait(1s)
  tab.click("Review 1 box")
  expect tab.has_text(css("form .alert"), "An entry is still open")
  tab.click("Back to the crate")
  tab.type("Loose packs", "36")
  tab.click("Save changes")
  expect tab.texts(css(".pile small"))[0] == "40 packs" and tab.texts(css(".total")) == ["$105.36"]
}

type Kind = new_entry | correction

// Every draft is for the same batch, so that the form's buttons stay where they are.
fn open_with(open: Kind, loose: Str, waiting: Kind?, browser: Str) -> BrowserTab {
  goods = desks.sample_of("AMX-2417")
  desk = desks.with_crate([goods, goods])
  var unfinished = Drafts {}
  for at, (kind, count) in [(waiting, "77"), (some(open), loose)] {
    line = if (kind else continue) == :correction { desk.crate.get(at) } else { none }
    var entry = Entry.from_goods(goods)
    entry.loose = count
    unfinished.begin(Draft { typed: entry, correcting: line })
  }

  tab = open_blank_tab(browser: browser)
  tab.add_touch_screen()
  desks.store(tab, desk)
  tab.store(:session, "drafts", json.encode(unfinished))
  tab.visit("/")
  tab
}

// The second tap lands where the first did, whatever is there by then.
fn double_tap(tab: BrowserTab, target: Str) {
  tab.hover(target)
  place = tab.bounding_box(target)
  for _ in 0..2 {
    body = tab.bounding_box(css("body"))
    tab.finger_down(css("body"), place.x - body.x + 20.0, place.y - body.y + 10.0)
    tab.finger_up()
  }
}

fn outcome(tab: BrowserTab) -> (Text, Text?, Text?) {
  (tab.screen(), tab.stored(:local, "desk"), tab.stored(:session, "drafts"))
}

test "a double click or tap on any of the form's buttons does just what one click does" {
  set_time_limit(120s)
  open = each(Kind.all)
  waiting: Kind? = each(none, some(Kind.new_entry), some(Kind.correction))
  (nth, loose) = each((1, "1"), (1, "unreadable"), (2, "1"))
  button = css(".entry footer button:nth-child({nth})")
  once = open_with(open, loose, waiting, "once")
  once.click(button)
  expected = outcome(once)

  clicked = open_with(open, loose, waiting, "clicked")
  clicked.double_click(button)
  expect outcome(clicked) == expected

  tapped = open_with(open, loose, waiting, "tapped")
  double_tap(tapped, button)
  expect outcome(tapped) == expected

  // A later click is a separate press.
  wait(5s)
  for tab in [once, clicked] { tab.click(button) }
  expect outcome(clicked) == outcome(once)
}

test "a double click leaves the focus where one click does, and is refused only once" {
  tab = open_with(:correction, "1", :correction, "tab")
  tab.double_click("Save changes")
  expect tab.is_focused("Batch number")

  damaged = open_with(:new_entry, "1", none, "another")
  damaged.store(:local, "desk", "damaged")
  damaged.double_click("Add to crate")
  expect damaged.count(css("[data-kind=warning]")) == 1
}

test "the keyboard stays on Clear or Cancel for the entry that was waiting" {
  (kind, button) = each((Kind.new_entry, "Clear"), (Kind.correction, "Cancel"))
  tab = open_with(kind, "1", kind, "tab")
  tab.press_in(button, "enter")
  expect tab.value("Loose packs") == "77" and tab.is_focused(button)
}
