import test_tabs { css, role }

import ./helpers { headline, page_with, page_with_example }

with test_tabs

const printed = "Tern Bank\nOpening balance 100.00\n1 Mar 2026 PAY 10.00 110.00\n2 Mar 2026 CAFE 3.50 106.50\nLEEDS"
const online = "3 Mar BUS 2.00 104.50\n2 Mar CAFE 3.50 106.50"

test "each line says what was made of it" {
  tab = page_with([printed, online])
  expect tab.texts(css(".sheet-heading p")) == ["2–3 Mar 2026 · 2 transactions"]
  expect tab.texts(css(".line .tag")) == ["out", "out = A4"]
  tab.click(role(:tab, "A"))
  expect tab.texts(css(".line .tag")) == ["", "balance", "in", "out = B2", ""]
  expect tab.texts(css(".line .words")) == printed.lines().map(it => Text(it))
}

test "a row of the table leads to its line" {
  tab = page_with([printed, online])
  tab.click("Show line A4")
  expect tab.is_visible("Statement A")
  expect tab.texts(css(".line-detail p")) == [
    "3.50 went out on 2 Mar 2026, as the balances show. It’s the same transaction as B2, and is counted once.",
  ]
}

test "a line can be left out and put back" {
  tab = page_with([printed])
  tab.click(css("[data-line='5']"))
  tab.click("Leave this line out")
  expect tab.texts(css("tbody .description")) == ["PAY", "CAFE"]
  tab.click("Put it back")
  expect tab.texts(css("tbody .description")) == ["PAY", "CAFE LEEDS"]
}

test "a line that was taken for a total can be made a transaction" {
  tab = page_with(["{printed}\nTOTAL 40.00\nClosing balance 66.50"])
  tab.click(css("[data-line='6']"))
  tab.click("It’s money out")
  expect headline(tab) == "3 of 3 transactions verified"
}

test "a paste that's cancelled is still there next time" {
  tab = page_with([printed])
  tab.click("Add another")
  tab.type("Statement text", online)
  tab.press("escape")
  expect headline(tab) == "2 of 2 transactions verified"
  tab.click("Add another")
  expect tab.value("Statement text") == online
  tab.press("escape")
  tab.click("Clear all")
  expect not (tab.stored(:session, "draft") else "").contains("BUS")
}

test "removing a statement takes only its own rows, and can be undone" {
  tab = page_with([printed, online])
  tab.click("Remove statement")
  expect headline(tab) == "2 of 2 transactions verified" and tab.is_visible("Statement A")
  tab.click("Remove statement")
  expect tab.is_visible("Try an example")
  tab.click("Undo")
  tab.click("Undo")
  expect headline(tab) == "3 of 3 transactions verified"
}

test "on a phone, a line's link goes over to the statements" {
  tab = page_with_example()
  tab.resize(390, 800)
  expect not tab.overflows_horizontally(css("html")) and not tab.is_visible("Statement A")
  tab.click("Show line A6")
  expect tab.is_visible("Statement A")
}
