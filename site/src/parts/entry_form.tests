import test_tabs { BrowserTab, css, open_tab, wait }
import ../screens/steps { add_packs }

with test_tabs

fn open_at_width(width: Int, browser: Str = "tab") -> BrowserTab {
  tab = open_tab("/", browser: browser)
  tab.resize(width, 800)
  tab
}

test "a double click on Cancel keeps the correction that was waiting" {
  tab = open_at_width(each(1280, 390))
  add_packs(tab, "INS-3306", 5, history: "Fridge, 2–8 °C")
  add_packs(tab, "APX-1188", 3)
  wait(5s)
  tab.click("Correct INS-3306")
  tab.click("Got too warm or cold")
  tab.click("Correct APX-1188")
  tab.double_click("Cancel")
  expect tab.value("Batch number") == "INS-3306" and tab.is_checked("Got too warm or cold")

  wait(1s)
  tab.click("Save changes")
  tab.click("Review 2 boxes")
  expect tab.texts(css(".box :is(h3, .count)")) == ["Restock", "3 ×", "Disposal", "5 ×"]
  expect tab.texts(css(".due dd")) == ["$143.64"]
}

test "a double click on Save changes doesn't save the correction that was waiting" {
  tab = open_at_width(each(1280, 390))
  add_packs(tab, "ATV-9054", 30)
  add_packs(tab, "AMX-2417", 3)
  wait(5s)
  tab.click("Correct ATV-9054")
  tab.type("Loose packs", "3")
  tab.click("Correct AMX-2417")
  tab.type("Loose packs", "4")
  tab.double_click("Save changes")
  expect tab.texts(css(".pile small"))[0] == "34 packs" and tab.texts(css(".total")) == ["$90.60"]
  expect tab.value("Batch number") == "ATV-9054" and tab.value("Loose packs") == "3"

  wait(1s)
  tab.click("Review 1 box")
  expect tab.has_text(css("form .alert"), "An entry is still open")
  tab.click("Back to the crate")
  tab.type("Loose packs", "36")
  tab.click("Save changes")
  expect tab.texts(css(".pile small"))[0] == "40 packs" and tab.texts(css(".total")) == ["$105.36"]
}
