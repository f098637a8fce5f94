import test_tabs { css, open_tab, wait }

with test_tabs

test "the made-up returns are awaited, and each is overdue after 30 days" {
  set_time_limit(120s)
  tab = open_tab("/returns")
  expect tab.texts(css("tbody a")) == ["R-1042", "R-1041"]
  expect tab.texts(css("tbody td"))[5..8] == ["$475.72", "$0.00", "Awaiting"]
  for days in [0, 3] {
    wait(24h * days)
    expect tab.texts(css(".return-status")) == ["Awaiting", "Awaiting"]
    expect tab.texts(css(".stats dd")) == ["$583.24", "$0.00"]
  }

  wait(24h)
  expect tab.texts(css(".return-status")) == ["Awaiting", "Overdue"]
  expect tab.texts(css(".stats dd")) == ["$583.24", "$0.00"]
}
