import test_tabs { css, open_tab }
import ../screens/steps { add_packs, open_sample }

with test_tabs

test "the bench counts and draws every pack of the sample crate" {
  tab = open_sample()
  expect tab.texts(css(".pile b"))
    == ["Restock", "Cold restock", "Recall", "Disposal", "Stays with you"]
  expect tab.texts(css(".pile small")) == ["33 packs", "5 packs", "10 packs", "14 packs", "8 packs"]
  expect Kind.all.map(kind => tab.count(css(".pile.kind-{kind.name} .pack"))) == [33, 5, 10, 14, 8]
  expect tab.texts(css(".total")) == ["$524.09"]
}

test "the bench starts empty, and says when packs need a second box" {
  tab = open_tab("/")
  expect tab.count(css(".pack")) == 0 and tab.texts(css(".total")) == ["$0.00"]
  add_packs(tab, "ATV-9054", 49)
  expect tab.texts(css(".pile.kind-restock small")) == ["49 packs in 2 boxes"]

  // 85% of $2.89 is $2.46.
  expect tab.texts(css(".total")) == ["$120.54"]
}
