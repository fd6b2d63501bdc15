// A statement that's grouped by kind, as the page shows it.
import test_tabs { BrowserTab, becomes_true, css }

import ../report/checks { new_year }
import ../report/grouped { card, harbor, two_pages }
import ./helpers { findings, headline, last_balance, page_with, pins, totals }

with test_tabs

test "two checks from one line are two rows, and each leads back to it" {
  set_time_limit(120s)
  tab = page_with([new_year])
  expect headline(tab) == "4 of 4 transactions verified"
  expect tab.texts(css("tbody .description"))
    == ["Check 101", "Monthly Maintenance Fee", "ACME PAYROLL", "Check 102"]
  expect tab.texts(css("tbody .line-link")) == ["A12", "A15", "A8", "A12"]
  tab.type("Search", "102")
  expect becomes_true(2s, () => tab.count(css("tbody .line-link")) == 1)
  tab.click(css("tbody .line-link"))
  expect tab.texts(css(".line.open .tag")) == ["out, out"]
  expect tab.texts(css(".line-detail p")) == [
    "300.00 went out on 19 Dec 2025, as the bank printed it. 200.00 went out on 5 Jan 2026, as the bank printed it.",
  ]
}

fn tags(tab: BrowserTab, role: Str) -> List<Text> { tab.texts(css(".role-{role} .tag")) }

test "each heading has its direction, each total whether it agrees, and the table its label" {
  set_time_limit(120s)
  tab = page_with([harbor])
  expect headline(tab) == "5 of 5 transactions verified" and totals(tab) == ["1,800.00", "566.50"]
  expect tab.count(css(".all-clear")) == 1
  expect tags(tab, "heading") == ["money in", "money out", "money out"]
  expect tags(tab, "total") == ["total agrees", "total agrees", "total agrees"]
  expect tags(tab, "daily_balance") == List.filled(5, Text("daily balance"))
}

test "a total that differs takes away the all-clear, and one for both directions isn't checked" {
  set_time_limit(120s)
  tab = page_with([harbor.replace("$1,800.00", "$1,850.00").replace("ELECTRONIC", "CREDITS AND")])
  expect headline(tab) == "5 of 5 transactions verified" and tab.count(css(".all-clear")) == 0
  expect findings(tab) == ["50.00 is unexplained in a section"] and pins(tab) == ["A5", "A9"]
  expect tags(tab, "heading") == ["money in", "money out", "in and out"]
  expect tags(tab, "total") == ["total differs", "total agrees", "total not checked"]
}

test "grouping can be turned off, which is kept, and on again" {
  set_time_limit(120s)
  tab = page_with([two_pages])
  expect headline(tab) == "3 of 3 transactions verified"
  tab.click("How it’s read")
  expect tab.is_checked("Grouped by kind")
    and tab.is_visible("Its rows go by date, and then as printed.")
  tab.click("Grouped by kind")
  expect headline(tab) == "0 of 3 transactions verified"
    and findings(tab) == ["Which way did these go?"]

  tab.reload()
  expect headline(tab) == "0 of 3 transactions verified"
    and findings(tab) == ["Which way did these go?"]
  expect tags(tab, "heading") == []
  tab.click("How it’s read")
  expect not tab.is_checked("Grouped by kind")
  tab.click("Grouped by kind")
  expect headline(tab) == "3 of 3 transactions verified"
}

test "saying that it's a card gives its payments their direction" {
  set_time_limit(120s)
  tab = page_with([card])
  expect headline(tab) == "0 of 3 transactions verified"
  expect findings(tab)[0] == "Is this a credit card?" and pins(tab)[0] == "A4"
  expect tags(tab, "heading") == ["in and out", "money out"]
  tab.click("It’s a credit card")
  expect headline(tab) == "3 of 3 transactions verified" and findings(tab) == []
  expect tags(tab, "heading") == ["money in", "money out"] and last_balance(tab) == "−65.95"
}
