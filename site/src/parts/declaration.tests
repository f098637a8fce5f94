import test_tabs { css, open_tab, wait }
import ../screens/steps { add_packs, open_sample, sign }

with test_tabs

test "a return needs both a tick and a name" {
  tab = open_sample()
  tab.click("Review 4 boxes")
  tab.click("Finish and make labels")
  expect tab.is_visible("Check the return, and tick the box.")
  tab.click("The packs are as described above.")
  tab.click("Finish and make labels")
  expect tab.is_visible("Enter your name.") and tab.address() == "/review"
}

test "a correction that wasn't saved is pointed out before signing" {
  tab = open_sample()
  tab.click("Review 4 boxes")
  expect tab.count(css("form .alert")) == 0
  tab.click("Back to the crate")
  tab.click("Correct AMX-2417")
  tab.click("Opened")
  tab.click("Review 4 boxes")
  expect tab.count(css("form .alert")) == 1
  tab.reload()
  expect tab.count(css("form .alert")) == 1
}

test "a form that was emptied by hand isn't pointed out, unless an entry waits behind it" {
  tab = open_sample()
  waiting = each(0, 1)
  if waiting == 1 { tab.type("Loose packs", "7") }
  tab.click("Terms")
  tab.click("Return SAL-8023")
  tab.type("Batch number", "")
  tab.type("Expiry", "")
  tab.click("Review 4 boxes")
  expect tab.count(css("form .alert")) == waiting
}

test "the tick goes if another tab changes the crate" {
  tab = open_sample()
  sign(tab)
  expect tab.is_checked("The packs are as described above.")
  add_packs(open_tab("/"), "OME-7731", 1)
  expect not tab.is_checked("The packs are as described above.")
  expect tab.texts(css(".due dd")) == ["$527.04"]
}

test "two tabs that have both signed make one return" {
  first = open_sample()
  second = open_tab("/")
  sign(first)
  sign(second)
  first.double_click("Finish and make labels")
  expect second.is_visible("There's nothing to send back.")
  second.click("Returns")
  expect second.texts(css("tbody a")) == ["R-1043", "R-1042", "R-1041"]
}

test "a return is refused if the crate changed without this tab hearing of it" {
  tab = open_sample()
  fuller = tab.stored(:local, "desk")
  tab.click("Remove INS-3306")
  wait(15s)
  sign(tab)
  tab.store(:local, "desk", fuller, is_heard: false)
  tab.click("Finish and make labels")
  expect tab.is_visible(
    "The date or the crate has just changed. Check the return again, and tick the box."
  )
  expect tab.texts(css(".due dd")) == ["$524.09"]
}

test "a return that's signed before midnight can't be finished after it at the old credit" {
  set_time_limit(120s)

  // The latanoprost's window closes in 25 hours.
  tab = steps.open_an_hour_before_midnight("/")
  add_packs(tab, "LAT-0712", 1, history: "Fridge, 2–8 °C")
  add_packs(tab, "SER-5120", 1)
  sign(tab)

  // The page looks at the clock once a minute, and hasn't yet seen the new day.
  wait(25h - 20s)
  expect tab.texts(css(".due dd")) == ["$15.69"]
  tab.click("Finish and make labels")
  expect tab.address() == "/review" and tab.texts(css(".due dd")) == ["$3.29"]
  expect not tab.is_checked("The packs are as described above.")
}
