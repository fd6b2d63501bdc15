import ../helpers { workbook_of }
import ./bookkeeping { lines_of }
import ./report { report_of }
import ./scraps { Scrap, workbook_from }

fn exported(text: Text) -> List<Text> {
  file = as_csv(report_of(workbook_of([text])).entries)
  csv.rows(file, ',')[1..].map(row => row.join("|"))
}

test "an amount with no sign is in neither column, and a difference goes with its row" {
  expect exported(
    "Opening balance 1.00\n2 Mar 2026 RENT, MARCH 1,200.00 -1,199.00\nTEA 2.00 -1,100.00"
  )
    == [
      "2026-03-02|RENT, MARCH||1200.00||-1199.00|Verified|A2|",
      "2026-03-02|TEA|||2.00|-1100.00|Difference|A3|At best, 97.00 is unexplained.",
    ]
}

test "a description can't run as a formula" {
  expect exported("2 Mar 2026 =SUM(A1) +1.00") == ["2026-03-02|'=SUM(A1)|1.00||||Unchecked|A1|"]
}

test "on the clipboard too, a formula is disarmed and an overdraft is still a number" {
  entries = report_of(workbook_of(["2 Mar 2026 =SUM(A1) -1.00 -5.00"])).entries
  expect csv.rows(for_clipboard(entries), '\t')[1].join("|")
    == "2026-03-02|'=SUM(A1)||1.00||-5.00|Unchecked|A1|"
}

fn cents(text: Str) -> Int? { Money.read(text)?.units }

// The claims end at the entries, so this reads them back from what leaves the page.
test "the download and the copy have each entry's amount, balance and status" (
  scraps: List<Scrap>,
) {
  entries = report_of(workbook_from(scraps)).entries
  for written in [csv.rows(as_csv(entries), ','), csv.rows(for_clipboard(entries), '\t')] {
    expect written.size == entries.size + 1
    for at, entry in entries {
      row = written[at + 1]
      expect (cents(row[2]) else 0) - (cents(row[3]) else 0) == entry.net()
      expect cents(row[4]) == entry.in_or_out?.units and cents(row[5]) == entry.balance?.units
      expect (row[6] == "Verified") == (entry.status == :verified)
    }
  }
}

fn booked(text: Text) -> List<Text> {
  file = for_bookkeeping(lines_of(report_of(workbook_of([text]))))
  csv.rows(file, ',')[1..].map(row => row.join("|"))
}

test "for bookkeeping, a formula is disarmed and money out is still a number" {
  expect booked("2 Mar 2026 =SUM(A1) -1.00") == ["2026-03-02|-1.00|'=SUM(A1)|out-2026-03-02-100-1"]
}

test "the smallest and the largest amounts are written plainly" {
  expect booked("2 Mar 2026 A 0.00\n2 Mar 2026 B -0.05\n2 Mar 2026 C -999,999,999,999.99") == [
    "2026-03-02|0.00|A|in-2026-03-02-0-1",
    "2026-03-02|-0.05|B|out-2026-03-02-5-1",
    "2026-03-02|-999999999999.99|C|out-2026-03-02-99999999999999-1",
  ]
}

test "any description is written as it is in the other download" (description: Text) {
  odd: List<Text> = ["", "007", "3-4", "true", "+351 21", "@home", "a, =b", `5" NAIL`, "Café"]
  report = report_of(workbook_of(["2 Mar 2026 SHOP -1.00"]))
  for words in odd + [description] {
    entries = report.entries.map(it => Entry { ..it, description: words })
    lines = lines_of(report).map(it => BookLine { ..it, description: words })
    expect csv.rows(for_bookkeeping(lines), ',')[1]
      == ["2026-03-02", "-1.00", csv.rows(as_csv(entries), ',')[1][1], "out-2026-03-02-100-1"]
  }
}

// Each open sign is answered in turn, since few scraps are settled as they stand.
test "the file for bookkeeping has the other download's rows, each with an ID of its own" (
  scraps: List<Scrap>,
  came_in: List<Bool>,
) {
  var workbook = workbook_from(scraps)
  for edit statement in workbook.statements { statement.is_newest_first = false }
  for at, entry in report_of(workbook).entries.filter(it => it.in_or_out is not none) {
    workbook.mark(entry.sources, if came_in.get(at) == true { :money_in } else { :money_out })
  }

  report = report_of(workbook)
  lines = lines_of(report) catch _ {
    expect report.findings.any(it => it.kind == :question)
      or report.entries.any(it => it.in_or_out is not none)
    return
  }

  written = csv.rows(for_bookkeeping(lines), ',')[1..]
  expect written.map(row => (row[0], row[1], row[2]))
    == csv.rows(as_csv(report.entries), ',')[1..].map(row => {
      (row[0], if row[3] == "" { row[2] } else { "-{row[3]}" }, row[1])
    })

  expect Set.of(written.map(row => row[3])).size == written.size
}
