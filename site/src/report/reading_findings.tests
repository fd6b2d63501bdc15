import ../helpers { outline, workbook_of }
import ../ledger/row { Place }
import ./report { report_of }

fn after_opening(lines: Str) -> List<Text> { outline(["Opening balance 100.00\n{lines}"]) }

expect after_opening("2 Mar CAFE 3.50 96.50")
  == ["question: Which year does statement A begin in? at A2"]

expect after_opening("03/04/26 CAFE 3.50 96.50")
  == ["question: Is 03/04 the 3rd of April, or March the 4th? at A2"]

expect after_opening("04/04/26 CAFE 3.50 96.50") == []
expect after_opening("30 Feb 2026 CAFE 3.50 96.50") == ["warning: 1 date looks wrong at A2"]
expect outline(["Dear customer"]) == ["warning: No transactions were found in statement A at A1"]

test "the page asks which number is the month if only the heading depends on it" {
  text = "04/05/2026 to 05/04/2026\nOpening balance 100.00\nApr 25 CAFE 3.50 96.50"
  expect outline([text]) == ["question: Is 03/04 the 3rd of April, or March the 4th? at A1"]

  // Here the year is the same either way.
  expect outline([text.replace("04/05/2026 to 05/04", "01/04/2026 to 01/05")]) == []
}

test "a date that's far out of order is pointed out" {
  lines = "2 Mar 2026 A 1.00\n3 Mar 2026 B 1.00\n4 Mar 2025 C 1.00\n5 Mar 2026 D 1.00 96.00"
  expect after_opening(lines) == ["warning: 1 date looks wrong at A4"]
}

test "lines that couldn't be read are pointed out" {
  expect after_opening("BUS 2.00\n2 Mar 2026 CAFE 3.50 96.50\n3 Mar 2026 TEA") == [
    "warning: 1 line has a date but no amount at A4",
    "warning: 1 line has an amount but no date at A2",
  ]
}

test "so is the top line, if something follows its amount" {
  text = "4 Mar 2026 BUS 2.00 94.50 Pending\n3 Mar 2026 CAFE 3.50 96.50\nOpening balance 100.00"
  expect outline([text]) == ["warning: 1 line has a date but no amount at A1"]
}

table Scrap    | text: Str                         | is_spent: Bool {
  whole        | "4 Mar 2026 BUS 2.00 94.50"       | true
  pending      | "4 Mar 2026 BUS 2.00 Pending"     | true
  starred      | "4 Mar 2026 BUS 2.00 94.50 *"     | true
  amount_first | "4 Mar 2026 -2.00 BUS"            | true
  bank         | "Tern Bank"                       | false
  date         | "5 March 2026"                    | false
  columns      | "Date Description Amount Balance" | false
  opening      | "Opening balance 96.50"           | false
  closing      | "Closing balance 94.50"           | false
  blank        | ""                                | false
}

test "wherever a dated line with a sum on it is, it's in the table or pointed out" (
  scraps: List<Scrap>,
) {
  report = report_of(workbook_of([scraps.map(it => it.text).join("\n")]))
  used = report.entries.flat_map(it => it.sources)
    + report.findings.filter(it => it.remedies is [:leave_out(_)]).flat_map(it => it.places)
  for at, scrap in scraps {
    expect not scrap.is_spent or used.has(Place { statement: 1, line: at + 1 })
  }
}
