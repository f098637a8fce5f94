import test_tabs { css, open_tab }
import ../screens/steps { open_sample }

with test_tabs

test "typing a batch finds its deliveries, less earlier returns and the crate" {
  tab = open_sample()
  tab.type("Batch number", "amx 2417")
  expect tab.texts(css(".match > :first-child"))
    == ["INV-78361, 3 days ago at $4.20", "INV-77997, 31 days ago at $3.84"]
  expect tab.texts(css(".match b")) == ["0 of 24 left", "2 of 36 left"]
  bar = tab.bounding_box(css(".match:last-child .balance"))
  parts = tab.bounding_boxes(css(".match:last-child .balance span"))
  expect parts.map(part => (part.width / bar.width * 36.0).round()) == [28.0, 6.0, 2.0]
}

test "a recall shows at once, even for a batch that we never delivered" {
  tab = open_tab("/")
  tab.type("Batch number", "LOS-4418")
  expect tab.texts(css(".recalled")) == ["Recall RC-114. An impurity was found above its limit."]
  expect tab.is_visible("We never delivered this batch to you, so it can't earn credit.")
  tab.type("Batch number", "LOS-4419")
  expect tab.count(css(".recalled")) == 0 and tab.count(css(".match")) == 1
}
