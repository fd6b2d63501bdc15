import test_tabs { css, role }

import ./helpers { dates, page_with, totals }

with test_tabs

test "a card's statement can be declared, which turns its signs round" {
  tab = page_with(["Previous balance 10.00\n2 Mar 2026 CAFE 3.50 13.50"])
  expect totals(tab) == ["3.50", "0.00"]
  tab.click("How it’s read")
  tab.type("All statements are for", "A credit card")
  expect totals(tab) == ["0.00", "3.50"]
  expect tab.is_visible("A printed balance is read as what you owe.")
  tab.type("All statements are for", "Work it out")
  expect totals(tab) == ["3.50", "0.00"]
}

test "the year, the date order and the direction can each be overruled" {
  tab = page_with(["Statement for March 2024\n02/03 CAFE 3.50\n02/03 BUS 2.00"])
  tab.click("How it’s read")
  expect tab.is_visible("The year is from line 1.")
  year = tab.texts(css("select option"))[3]
  tab.type("Begins in", year)
  tab.type("03/04 means", "March 4")
  expect dates(tab) == ["3 Feb {year}", "3 Feb {year}"]
  tab.type("Runs", "Newest first")
  expect tab.texts(css("tbody .description")) == ["BUS", "CAFE"]
}

test "an answer about an overlap can be taken back" {
  tab = page_with(["2 Mar 2026 CAFE -3.50", "2 Mar 2026 CAFE -3.50"])
  tab.click("1 is printed twice")
  tab.click("How it’s read")
  tab.click("Ask about its overlap again")
  expect tab.is_visible("1 is printed twice")
}
