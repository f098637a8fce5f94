import test_tabs { css, open_tab }
import ./steps { add_packs, open_sample, pick_batch }

with test_tabs

test "cases are turned into packs, and split over two deliveries at their own prices" {
  tab = open_tab("/")
  pick_batch(tab, "amox")
  tab.type("Full cases", "2")
  tab.type("Loose packs", "11")
  expect tab.texts(css(".conversion")) == ["2 cases of 12 + 11 = 35 packs"]
  tab.click("Intact")
  tab.click("Room, 15–25 °C")
  tab.click("Add to crate")

  // Of the older delivery's 36 packs, 28 have already gone back.
  expect tab.texts(css(".why b")) == ["24 packs.", "8 packs.", "3 packs."]
  expect tab.texts(css(".portion .bin-tag")) == ["Restock", "Restock", "Stays with you"]
  expect tab.texts(css(".why small")) == [
    "INV-78361, held 3 days · 24 × $4.20 paid",
    "INV-77997, held 31 days · 8 × $3.26 (85% of $3.84 paid)",
  ]
  expect tab.texts(css(".portion .credit")) == ["$100.80", "$26.08", "$0.00"]
}

test "the next line doesn't inherit the last one's condition" {
  tab = open_tab("/")
  add_packs(tab, "SER-5120", 3)
  expect tab.value("Batch number") == "" and tab.is_focused("Batch number")
  expect not tab.is_checked("Intact") and not tab.is_checked("Room, 15–25 °C")
}

test "an unfinished form adds nothing, and says what's missing" {
  tab = open_tab("/")
  expect tab.count(css(".field-error")) == 0
  tab.click("Add to crate")
  expect tab.count(css(".field-error")) == 5 and tab.is_focused("Batch number")
  pick_batch(tab, "ser5120")
  tab.type("Loose packs", "2")
  tab.click("No record")
  tab.click("Add to crate")
  expect tab.texts(css(".field-error")) == ["Choose the state of the seals."]
  expect tab.is_visible("The crate is empty")
  tab.click("Clear")
  expect tab.count(css(".field-error")) == 0 and tab.value("Loose packs") == ""
}

test "a half-filled form survives a look at the deliveries" {
  tab = open_tab("/")
  tab.type("Loose packs", "7")
  tab.click("Opened")
  tab.click("Deliveries")
  tab.click("Crate")
  expect tab.value("Loose packs") == "7" and tab.is_checked("Opened")
}

test "a correction and the entry behind it survive a reload, in their own tab alone" {
  tab = open_sample()
  tab.type("Loose packs", "77")
  tab.click("Correct AMX-2417")
  tab.click("Opened")
  tab.reload()
  expect tab.value("Batch number") == "AMX-2417" and tab.is_checked("Opened")
  expect open_tab("/").value("Batch number") == ""
  tab.click("Save changes")
  expect tab.count(css(".line")) == 8 and tab.texts(css(".total")) == ["$403.73"]
  tab.reload()
  expect tab.is_visible("Add packs") and tab.value("Loose packs") == "77"
}

test "the crate is kept through a reload, and shared with another tab" {
  tab = open_sample()
  add_packs(open_tab("/"), "OME-7731", 1)
  expect tab.count(css(".line")) == 9
  tab.reload()
  expect tab.count(css(".line")) == 9
}

test "a typed expiry that's left over from another batch is questioned" {
  tab = open_tab("/")
  tab.type("Expiry", "01/2027")
  pick_batch(tab, "MET-6348")
  expect tab.count(css(".mismatch")) == 0
  tab.type("Batch number", "MET-6602")
  expect tab.texts(css(".mismatch"))
    == ["We delivered this batch with expiry 07/2028. Check the pack."]
}

test "picking a batch keeps an expiry that was read from the pack" {
  tab = open_tab("/")
  tab.type("Expiry", "01/2027")
  add_packs(tab, "AMX-2417", 5)
  expect tab.texts(css(".portion .bin-tag")) == ["Disposal"]
  tab.click("Correct AMX-2417")
  pick_batch(tab, "amox")
  expect tab.value("Expiry") == "01/2027" and tab.count(css(".mismatch")) == 1
}

test "picking another batch replaces an expiry that the page filled in" {
  tab = open_tab("/")
  pick_batch(tab, "MET-6348")
  expect tab.value("Expiry") == "01/2027"
  pick_batch(tab, "MET-6602")
  expect tab.value("Expiry") == "07/2028"
}

test "a correction to another batch replaces the expiry that the line was delivered with" {
  tab = open_tab("/")
  add_packs(tab, "MET-6348", 5)
  if each(false, true) { tab.reload() }
  tab.click("Correct MET-6348")
  pick_batch(tab, "MET-6602")
  tab.click("Save changes")
  expect tab.texts(css(".facts")) == ["5 packs · Exp. 07/2028 · Intact · Room, 15–25 °C"]
  expect tab.texts(css(".portion :is(.bin-tag, .credit)")) == ["Restock", "$17.45"]
}

test "a correction to another batch keeps any other expiry" {
  tab = open_tab("/")
  tab.type("Expiry", "02/2027")
  add_packs(tab, "MET-6348", 5)
  tab.click("Correct MET-6348")
  pick_batch(tab, "MET-6602")
  expect tab.value("Expiry") == "02/2027"
}

test "typing another batch empties an expiry that the page filled in, and the form asks for one" {
  tab = open_tab("/")
  steps.enter_packs(tab, "MET-6602", 7)
  expect tab.value("Expiry") == "07/2028"
  if each(false, true) { tab.reload() }
  tab.type("Batch number", "MET-6348")
  tab.press("escape")
  expect tab.value("Expiry") == ""
  tab.click("Add to crate")
  expect tab.texts(css(".field-error")) == ["Enter the expiry's month and year, such as 03/2028."]
  tab.type("Expiry", "01/2027")
  tab.click("Add to crate")
  expect tab.texts(css(".portion :is(.bin-tag, .credit)")) == ["Disposal", "$12.95"]
}

test "a typed expiry stays, even if it's the one that the page had filled in" {
  tab = open_tab("/")
  if each(false, true) { pick_batch(tab, "MET-6602") }
  tab.type("Expiry", "07/2028")
  tab.type("Batch number", "MET-6348")
  expect tab.value("Expiry") == "07/2028"
  pick_batch(tab, "AMX-2417")
  expect tab.value("Expiry") == "07/2028"
}

test "retyping a batch keeps its expiry, and typing another in a correction empties it" {
  tab = open_tab("/")
  add_packs(tab, "MET-6602", 5)
  tab.click("Correct MET-6602")
  tab.type("Batch number", "met 6602")
  expect tab.value("Expiry") == "07/2028"
  tab.type("Batch number", each("MET-6348", "MET-6601"))
  expect tab.value("Expiry") == ""
}

test "a draft from before the page recorded an expiry's batch still opens, and loses it likewise" {
  tab = open_tab("/")
  typed = `"batch":"MET-6602","expiry":"07/2028","loose":"7","suggested_expiry":"07/2028"`
  tab.store(:session, "drafts", `{"open":{"typed":{` + typed + `}},"waiting":[]}`)
  tab.reload()
  expect tab.value("Expiry") == "07/2028" and tab.value("Loose packs") == "7"
  tab.type("Batch number", "MET-6348")
  expect tab.value("Expiry") == ""
}
