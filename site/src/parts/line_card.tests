import test_tabs { css }
import ../screens/steps { open_sample }

with test_tabs

test "a removed line can be put back" {
  tab = open_sample()
  tab.click("Remove INS-3306")
  expect tab.texts(css(".total")) == ["$329.59"]
  tab.click("Undo")
  expect tab.texts(css(".total")) == ["$524.09"]
}

test "a double click on Remove doesn't also take the line that moves into its place" {
  tab = open_sample()
  place = tab.bounding_box("Remove OME-7702")
  tab.double_click("Remove OME-7702")
  expect tab.bounding_box("Remove LAT-0712").overlaps(place)
  expect tab.count(css(".line")) == 7
}
