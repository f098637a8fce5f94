import test_tabs { BrowserTab, css, open_tab }
import ./steps { open_sample }

with test_tabs

test "a recall counts the packs that are still out" {
  tab = open_sample()
  tab.click("Terms")
  expect tab.texts(css(".range"))[0].starts_with("Batches LOS-4410 to LOS-4418.")

  // 36 came, 8 went back last week, and 10 are in the crate.
  expect tab.texts(css(".outstanding")) == [
    "LOS-4415: 18 packs not yet returned or in the crate",
    "SAL-8023: 10 packs not yet returned or in the crate",
  ]
}

test "a recalled batch can be returned from its notice, without losing a half-filled form" {
  tab = open_tab("/")
  tab.type("Full cases", "9")
  tab.click("Terms")
  tab.click("Return SAL-8023")
  tab.type("Loose packs", "3")
  tab.click("Opened")
  tab.click("No record")
  tab.click("Add to crate")
  expect tab.texts(css(".portion .kind-tag")) == ["Recall"]
    and tab.texts(css(".total")) == ["$23.40"]
  expect tab.value("Full cases") == "9"
}

fn press_on_terms(tab: BrowserTab, button: Str) {
  tab.click("Terms")
  tab.click(button)
}

fn in_the_form(tab: BrowserTab) -> List<Text> {
  ["Batch number", "Expiry", "Loose packs"].map(label => tab.value(label))
}

test "a notice takes up the entry that's open for its batch, and sets aside one for another" {
  tab = open_tab("/")
  press_on_terms(tab, "Return SAL-8023")
  tab.type("Loose packs", "3")
  press_on_terms(tab, "Return SAL-8023")
  expect in_the_form(tab) == ["SAL-8023", "12/2027", "3"]
  press_on_terms(tab, "Return LOS-4415")
  expect in_the_form(tab) == ["LOS-4415", "08/2028", ""]
  tab.click("Clear")
  expect in_the_form(tab) == ["SAL-8023", "12/2027", "3"]
  tab.type("Batch number", "SAL-8140")
  expect in_the_form(tab) == ["SAL-8140", "", "3"]
}

test "the terms that are shown are the published ones" {
  tab = open_tab("/terms")
  expect tab.texts(css(".destinations p")) == [
    "Sealed, kept at 15–25 °C, with 6 months or more to expiry. Full credit for 14 days after delivery, then 85% up to day 60.",
    "Sealed, kept at 2–8 °C, with 6 months or more to expiry. Fridge products earn full credit, but only for 5 days after delivery.",
    "Any pack in a recalled range, whatever its age or condition. Full credit for each one that matches a delivery.",
    "Unsealed, expired or badly stored. Expired packs that are still sealed earn 50% for 90 days, and the rest earn nothing.",
    "Usable packs that we can't take: short-dated, past their window, or more than our deliveries account for.",
  ]
}
