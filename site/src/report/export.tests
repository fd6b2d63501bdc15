import ../helpers { workbook_of }
import ./report { report_of }
import ./scraps { Scrap, workbook_from }

fn exported(text: Text) -> List<Text> {
  file = as_csv(report_of(workbook_of([text])).entries)
  csv.rows(file, ',')[1..].map(row => row.join("|"))
}

test "an amount with no sign is in neither column, and a difference goes with its row" {
  expect exported(
    "Opening balance 1.00\n2 Mar 2026 RENT, MARCH 1,200.00 -1,199.00\nTEA 2.00 -1,100.00"
  )
    == [
      "2026-03-02|RENT, MARCH||1200.00||-1199.00|Verified|A2|",
      "2026-03-02|TEA|||2.00|-1100.00|Difference|A3|At best, 97.00 is unexplained.",
    ]
}

test "a description can't run as a formula" {
  expect exported("2 Mar 2026 =SUM(A1) +1.00") == ["2026-03-02|'=SUM(A1)|1.00||||Unchecked|A1|"]
}

test "on the clipboard too, a formula is disarmed and an overdraft is still a number" {
  entries = report_of(workbook_of(["2 Mar 2026 =SUM(A1) -1.00 -5.00"])).entries
  expect csv.rows(for_clipboard(entries), '\t')[1].join("|")
    == "2026-03-02|'=SUM(A1)||1.00||-5.00|Unchecked|A1|"
}

fn cents(text: Str) -> Int? { Money.read(text)?.units }

// The claims end at the entries, so this reads them back from what leaves the page.
test "the download and the copy have each entry's amount, balance and status" (
  scraps: List<Scrap>,
) {
  entries = report_of(workbook_from(scraps)).entries
  for written in [csv.rows(as_csv(entries), ','), csv.rows(for_clipboard(entries), '\t')] {
    expect written.size == entries.size + 1
    for at, entry in entries {
      row = written[at + 1]
      expect (cents(row[2]) else 0) - (cents(row[3]) else 0) == entry.net()
      expect cents(row[4]) == entry.in_or_out?.units and cents(row[5]) == entry.balance?.units
      expect (row[6] == "Verified") == (entry.status == :verified)
    }
  }
}
