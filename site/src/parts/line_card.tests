import test_tabs { css, open_tab, wait }
import ../screens/steps { open_sample }

with test_tabs

test "correcting a line to opened moves it to disposal and takes away its credit" {
  tab = open_sample()
  tab.click("Correct AMX-2417")
  expect tab.value("Full cases") == "2" and tab.value("Loose packs") == "6"
  tab.click("Opened")
  tab.click("Save changes")
  expect tab.count(css(".line")) == 8
  expect tab.texts(css(".pile small")) == ["3 packs", "5 packs", "10 packs", "44 packs", "8 packs"]
  expect tab.texts(css(".total")) == ["$403.73"]
}

test "correcting a count doesn't put opened or badly stored packs back on sale" {
  tab = open_sample()
  for batch in ["SER-5120", "LAT-0712"] {
    tab.click("Correct {batch}")
    tab.type("Loose packs", "1")
    tab.click("Save changes")
  }

  expect tab.texts(css(".facts"))[1..3] == [
    "1 pack · Exp. 02/2028 · Intact · Got too warm or cold",
    "1 pack · Exp. 05/2029 · Opened · Room, 15–25 °C",
  ]
  expect tab.texts(css(".pile small")) == ["33 packs", "5 packs", "10 packs", "9 packs", "8 packs"]
}

test "a canceled correction changes nothing, and brings back what was being typed" {
  tab = open_sample()
  tab.type("Loose packs", "77")
  tab.click("Correct AMX-2417")
  tab.click("Correct APX-1188")
  tab.type("Loose packs", "1")
  tab.click("Cancel")
  expect tab.value("Loose packs") == "77" and tab.texts(css(".total")) == ["$524.09"]
}

test "a correction that's interrupted comes back, and is pointed out until it's saved" {
  tab = open_sample()
  tab.click("Correct AMX-2417")
  tab.click("Opened")
  match each("another line", "and back again", "a recall") {
    "another line" => {
      tab.click("Correct APX-1188")
      tab.click("Save changes")
    }
    "and back again" => {
      tab.click("Correct APX-1188")
      tab.click("Correct AMX-2417")
    }
    else => {
      tab.click("Terms")
      tab.click("Return SAL-8023")
      tab.click("Clear")
    }
  }

  tab.click("Review 4 boxes")
  expect tab.count(css("form .alert")) == 1
  tab.click("Back to the crate")
  expect tab.value("Batch number") == "AMX-2417" and tab.is_checked("Opened")
  tab.click("Save changes")
  expect tab.texts(css(".total")) == ["$403.73"] and tab.value("Batch number") == ""
}

test "an interrupted correction comes back, whichever one field it changed" {
  tab = open_sample()
  tab.click("Correct INS-3306")

  // A choice has nothing to type.
  (field, typed) = each(
    ("Batch number", "INS-3291"),
    ("Expiry", "01/2027"),
    ("Full cases", "2"),
    ("Loose packs", "3"),
    ("Damaged", ""),
    ("Got too warm or cold", ""),
  )
  if typed == "" { tab.click(field) } else { tab.type(field, typed) }
  tab.click("Correct AMX-2417")
  tab.click("Cancel")
  expect tab.texts(css(".correcting .batch")) == ["INS-3306"]
  expect if typed == "" { tab.is_checked(field) } else { tab.value(field) == typed }
}

test "a correction ends if another tab removes its line" {
  tab = open_sample()
  tab.click("Correct AMX-2417")
  open_tab("/").click("Remove AMX-2417")
  expect tab.is_visible("Add packs") and tab.value("Batch number") == ""
}

test "a correction doesn't undo one that another tab has made since it began" {
  tab = open_sample()
  tab.click("Correct AMX-2417")
  tab.type("Loose packs", "5")
  other = open_tab("/", browser: "another")
  other.click("Try a sample crate")
  other.click("Correct AMX-2417")
  other.click("Opened")
  other.click("Save changes")
  steps.pass_on_save(other, tab, is_heard: each(true, false))
  if tab.is_visible("Save changes") { tab.click("Save changes") }

  expect tab.texts(css(".facts")).last()
    == "2 cases of 12 + 6 = 30 packs · Exp. 11/2028 · Opened · Room, 15–25 °C"
  expect tab.is_visible(
    "AMX-2417 has changed or left the crate, so this correction wasn't saved: "
      + "AMX-2417 · 11/2028 · cases: 2 · loose: 5 · Intact · Room, 15–25 °C"
  )
}

test "a correction isn't dropped in silence when another tab finishes the return" {
  tab = open_sample()
  tab.click("Correct AMX-2417")
  tab.click("Opened")
  steps.finish(open_tab("/"))
  wait(1m)
  expect tab.is_visible(
    "AMX-2417 has changed or left the crate, so this correction wasn't saved: "
      + "AMX-2417 · 11/2028 · cases: 2 · loose: 6 · Opened · Room, 15–25 °C"
  )
}

test "every correction that was waiting is quoted when its line goes" {
  tab = open_sample()
  for batch in ["AMX-2417", "APX-1188"] {
    tab.click("Correct {batch}")
    tab.click("Opened")
  }

  steps.finish(open_tab("/"))
  expect tab.count(css("[data-kind=warning]")) == 2 and tab.is_visible("Add packs")
}

test "a removed line can be put back" {
  tab = open_sample()
  tab.click("Remove INS-3306")
  expect tab.texts(css(".total")) == ["$329.59"]
  tab.click("Undo")
  expect tab.texts(css(".total")) == ["$524.09"]
}

test "a double click on Remove doesn't also take the line that moves into its place" {
  tab = open_sample()
  place = tab.bounding_box("Remove OME-7702")
  tab.double_click("Remove OME-7702")
  expect tab.bounding_box("Remove LAT-0712").overlaps(place)
  expect tab.count(css(".line")) == 7
}
