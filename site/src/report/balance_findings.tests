import ../helpers { outline, workbook_of }
import ./finding { FindingKind }
import ./report { report_of }

fn findings(texts: [Text]) -> List<Finding> { report_of(workbook_of(texts)).findings }

fn on_line(line: Int) -> Place { Place { statement: 1, line } }

const march = "Opening balance 100.00\n2 Mar 2026 CAFE 3.50 96.50"

expect outline([march]) == []

test "a gap is pinned to the balances on each side, and noted on the row after it" {
  may = "Opening balance 50.00\n2 May 2026 BUS 2.00 48.00"
  expect outline([may, march]) == ["gap: 46.50 is unaccounted for between B and A at B2 A1"]
  expect report_of(workbook_of([may, march])).entries.map(it => it.note)
    == ["", "46.50 is unaccounted for between B and A."]
}

test "a difference gives the least that's unexplained, and is exact once the signs are known" {
  expect outline(["{march}\n3 Mar BUS 2.00 84.50"])
    == ["difference: At best, 10.00 is unexplained at A2 A3"]
  expect outline(["{march}\n3 Mar BUS 2.00 84.50 [in]"])
    == ["difference: 14.00 is unexplained at A2 A3"]
}

test "two statements that disagree in their overlap have a difference, and not a gap" {
  longer = "{march}\n3 Mar BUS 2.00 94.50\n4 Mar PAY 9.00 103.50"
  expect findings([longer, longer.replace("103.50", "103.60")]).map(it => (it.kind, it.title))
    == [(FindingKind.difference, "0.10 is unexplained")]
}

test "a line that was copied twice is named, but not merged" {
  found = findings(["{march}\n3 Mar BUS 2.00\nBUS 2.00\nTEA 1.10 93.40"])
  expect found.map(it => it.remedies) == [[:leave_out([on_line(3)])]]
  expect found[0].detail.ends_with("It would add up without line A3.")
}

test "only the rows whose signs differ between the choices are asked about" {
  found = findings(["{march}\n3 Mar SHOP 20.00\nBUS 2.00\nSHOP 20.00 94.50"])
  expect found.map(it => it.remedies) == [[:choose_signs([on_line(3), on_line(5)])]]
}

test "an answer that spoils a stretch can be taken back" {
  expect findings(["{march}\n3 Mar BUS 2.00 94.50 [in]"])[0].remedies == [:rub_out([on_line(3)])]
  expect findings(["{march}\n3 Mar BUS 2.00 84.50 [in]"])[0].remedies == []
}

test "rows beyond the last balance are a question until they have signs, and then a warning" {
  expect outline(["{march}\n3 Mar BUS 2.00"]) == ["question: 1 transaction can’t be checked at A3"]
  expect outline(["{march}\n3 Mar BUS -2.00\nTEA -1.00"])
    == ["warning: 2 transactions can’t be checked at A3 A4"]
}

test "a second statement in the same paste can be split off" {
  expect findings(["{march}\n\nTern Bank\n{march}"])[0].remedies == [:split_at(on_line(3))]
}
