import test_tabs { css }

import ./helpers { page_with }

with test_tabs

const text = """
  Opening balance 100.00
  1 Mar 2026 PAY 900.00 1,000.00
  2 Mar 2026 SHOP 20.00
  FRIEND 20.00 1,000.00
  3 Mar 2026 RENT 500.00 400.00
  4 Mar 2026 BUS -2.00
  """

test "each row has its own status, and a difference is noted on its row" {
  tab = page_with([text])
  expect tab.texts(css(".verdict"))
    == ["Verified", "Question", "Question", "Difference", "Unchecked"]
  expect tab.texts(css(".verdict.is-verified")) == ["Verified"]
  expect tab.texts(css("tr:has(.note) .description")) == ["RENT"]
  expect tab.texts(css("tbody .note")) == ["At best, 100.00 is unexplained."]
  expect tab.texts(css("tbody .balance")) == ["1,000.00", "", "1,000.00", "400.00", ""]
}

test "a finding gives the balances round it, and colors their lines" {
  tab = page_with([text])
  expect tab.texts(css(".finding.is-difference > p")) == [
    "The balance goes from 1,000.00 to 400.00. Neither sign for the one transaction between gives that.",
  ]
  expect tab.texts(css(".line.is-question .line-number")) == ["2", "3", "4"]
  expect tab.texts(css(".line.is-difference .line-number")) == ["5"]
  expect tab.texts(css(".line.is-warning .line-number")) == ["6"]
}

test "the table can be searched and filtered, and an answer goes to the row that's shown" {
  tab = page_with([text])
  tab.type("Search", "friend")
  tab.click("Mark A4 as 20.00 in")
  expect tab.texts(css("tbody .money-in")) == ["20.00"]
  tab.type("Search", "")
  tab.click("Filter by Status")
  tab.click(css("[popover] label", showing: "Verified"))
  expect tab.texts(css("tbody .description")) == ["PAY", "SHOP", "FRIEND"]
}
