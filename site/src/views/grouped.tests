// A statement that's grouped by kind, as the page shows it.
import test_tabs { becomes_true, css }

import ../report/checks { new_year }
import ./helpers { headline, page_with }

with test_tabs

test "two checks from one line are two rows, and each leads back to it" {
  tab = page_with([new_year])
  expect headline(tab) == "4 of 4 transactions verified"
  expect tab.texts(css("tbody .description"))
    == ["Check 101", "Monthly Maintenance Fee", "ACME PAYROLL", "Check 102"]
  expect tab.texts(css("tbody .line-link")) == ["A12", "A15", "A8", "A12"]
  tab.type("Search", "102")
  expect becomes_true(2s, () => tab.count(css("tbody .line-link")) == 1)
  tab.click(css("tbody .line-link"))
  expect tab.texts(css(".line.open .tag")) == ["out, out"]
  expect tab.texts(css(".line-detail p")) == [
    "300.00 went out on 19 Dec 2025, as the bank printed it. 200.00 went out on 5 Jan 2026, as the bank printed it.",
  ]
}
