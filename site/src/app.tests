import csv
import json
import test_tabs { css, open_blank_tab, open_tab }
import time { Date }

import ./helpers { workbook_of }
import ./report/entry { Money }
import ./report/printer { Fact, Habits, print }
import ./report/wording { money }

with test_tabs

const week = """
  Statement period 29 Dec 2025 to 4 Jan 2026
  Opening balance 100.00
  30 Dec TRANSFER 1,042.50 1,142.50
  REF TICKETS
  02 Jan CAFE 3.40
  CAFE 3.40 1,135.70
  """

test "a pasted statement becomes a table" {
  tab = open_tab("/")
  expect tab.is_disabled("Add statement")
  tab.type("Statement text", week)
  tab.click("Add statement")
  expect tab.texts(css("tbody time")) == ["30 Dec 2025", "2 Jan 2026", "2 Jan 2026"]
  expect tab.texts(css("tbody .description")) == ["TRANSFER REF TICKETS", "CAFE", "CAFE"]
  expect tab.texts(css("tbody .money-in")) == ["1,042.50", "", ""]
  expect tab.texts(css("tbody .money-out")) == ["", "3.40", "3.40"]
  expect tab.texts(css("tbody .balance")) == ["1,142.50", "1,139.10", "1,135.70"]
  expect tab.texts(css(".stats dd")) == ["1,042.50", "6.80"]
  expect tab.is_visible("3 of 3 transactions verified")
}

// README.md shows all of this.
test "the README's statement gives its table and its file for bookkeeping" {
  statement = """
    Statement period 1 March 2026 to 31 March 2026
    Opening balance 100.00
    2 Mar CORNER CAFE 3.40
    CORNER CAFE 3.40 93.20
    14 Mar TRANSFER
    R OKAFOR 42.50 135.70
    Closing balance 135.70
    """
  tab = open_tab("/")
  tab.type("Statement text", statement)
  tab.click("Add statement")
  expect tab.is_visible("Everything adds up to the cent, from the first balance to the last.")
  expect tab.texts(css("tbody time")) == ["2 Mar 2026", "2 Mar 2026", "14 Mar 2026"]
  expect tab.texts(css("tbody .description")) == ["CORNER CAFE", "CORNER CAFE", "TRANSFER R OKAFOR"]
  expect tab.texts(css("tbody .money-in")) == ["", "", "42.50"]
  expect tab.texts(css("tbody .money-out")) == ["3.40", "3.40", ""]
  expect tab.texts(css("tbody .balance")) == ["96.60", "93.20", "135.70"]
  expect tab.texts(css("tbody .verdict")) == ["Verified", "Verified", "Verified"]
  expect tab.texts(css("tbody .line-link")) == ["A3", "A4", "A6"]

  tab.click("Download for bookkeeping")
  file = """
    Date,Amount,Description,ID
    2026-03-02,-3.40,CORNER CAFE,out-2026-03-02-340-1
    2026-03-02,-3.40,CORNER CAFE,out-2026-03-02-340-2
    2026-03-14,42.50,TRANSFER R OKAFOR,in-2026-03-14-4250-1
    """
  expect tab.downloads()[0].body.utf8_lossy().lines() == file.lines()
}

test "each stage says how much it did" {
  tab = open_tab("/")
  tab.click("Try an example")
  expect tab.texts(css(".stages li")) == [
    "34 gathered from 74 lines",
    "34 given a year",
    "4 joined in overlaps",
    "25 signed by the balances",
  ]
}

test "statements outlast a reload, until they're cleared" {
  tab = open_tab("/")
  tab.click("Try an example")
  tab.reload()
  expect tab.is_visible("24 of 30 transactions verified")
  tab.click("Clear all")
  expect not (tab.stored(:local, "workbook") else "").contains("Tern")
  tab.click("Undo")
  expect tab.is_visible("24 of 30 transactions verified")
  tab.click("Redo")
  expect tab.is_visible("Try an example")
}

test "a text file is a statement, and a PDF is turned away" {
  tab = open_tab("/")
  tab.add_file("week.txt", "text/plain", week.bytes)
  tab.add_file("week.pdf", "application/pdf", "%PDF-1.7".bytes)
  tab.drop_files(css(".drop-zone"), ["week.pdf", "week.txt"])
  expect tab.is_visible("3 of 3 transactions verified")
  expect tab.is_visible("week.pdf isn’t plain text. Open it, copy its text, and paste that.")
}

test "the page still works when the browser won't save" {
  tab = open_tab("/")
  tab.set_storage_full(true)
  tab.click("Try an example")
  tab.click("C8 went out")
  expect tab.is_visible("27 of 30 transactions verified")
}

test "and a statement can still be pasted" {
  tab = open_tab("/")
  tab.set_storage_full(true)
  tab.type("Statement text", week)
  tab.click("Add statement")
  expect tab.is_visible("3 of 3 transactions verified")
}

test "two years of overlapping statements join up" {
  set_time_limit(120s)
  var facts = List<Fact>(), balance = 500_000
  for at in 0..2900 {
    move = if at % 40 == 0 { 40_001 } else if at % 4 < 2 { -340 } else { -1000 - 2 * (at % 700) }
    balance += move
    date = Date { year: 2024, month: 1, day: 1 }.plus_days(at / 4) else panic("it's in range")
    facts.push(Fact { date, kind: "CARD PAYMENT", payee: "SHOP", move, balance })
  }

  habits = Habits {
    layout: :amount_last,
    dates: :named,
    has_decimal_comma: false,
    has_daily_balances: false,
    is_newest_first: false,
  }

  texts = List.filled_by(24, month => print(facts[120 * month..120 * month + 140], habits))
  tab = open_blank_tab()
  tab.store(:local, "workbook", json.encode(workbook_of(texts)))
  tab.visit("/")
  expect tab.is_visible("2,900 of 2,900 transactions verified")
  expect tab.texts(css(".stats dd"))
    == [money(facts.sum(it => max(0, it.move))), money(facts.sum(it => max(0, -it.move)))]

  tab.click("Download for bookkeeping")
  lines = csv.rows(tab.downloads()[0].body.utf8_lossy(), ',')[1..]
  expect lines.map(it => (it[0], it[1])) == facts.map(it => ("{it.date}", "{Money.units(it.move)}"))
  expect Set.of(lines.map(it => it[3])).size == facts.size
}

test "no run of clicks and keys breaks the page" {
  set_time_limit(120s)
  tab = open_tab("/")
  tab.click("Try an example")
  tab.run_random_steps(60)
}
