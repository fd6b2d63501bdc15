// A list that has only part of a day, as the page shows it.
import test_tabs { css }

import ../report/part_days { from_the_atm, march, one_day, withdrawals }
import ./helpers { findings, headline, page_with, pins, totals }

with test_tabs

test "a list that begins partway through a day isn't counted twice" {
  set_time_limit(120s)
  tab = page_with([withdrawals, from_the_atm])
  expect headline(tab) == "4 of 4 transactions verified" and totals(tab) == ["0.00", "543.40"]
  expect tab.count(css(".all-clear")) == 1
  expect tab.texts(css("tbody .balance")) == ["500.00", "480.00", "460.00", "456.60"]
  expect tab.texts(css("tbody .line-link")) == ["A7", "A4", "B3", "A5", "B2", "B1"]
}

test "a list of only that day gets a warning in place of the all-clear" {
  set_time_limit(120s)
  tab = page_with([march, one_day])
  expect headline(tab) == "5 of 5 transactions verified" and tab.count(css(".all-clear")) == 0
  expect findings(tab) == ["Statement B’s balances can’t be checked against the table"]
  expect pins(tab) == ["B2"]
}
