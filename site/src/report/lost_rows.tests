// A transaction that can't be read has to be pointed out, and other lines with sums have to not be.
import ../helpers { outline, workbook_of }
import ../ledger/row { Place }
import ./report { report_of }

const march = "Statement period 1 March 2026 to 31 March 2026\nOpening balance 100.00"

// The lines that the page offers to leave out.
fn warned(text: Text) -> List<Int> {
  report_of(workbook_of([text])).findings
    .filter(it => it.kind == :warning and it.remedies is [:leave_out(_)])
    .flat_map(it => it.places.map(place => place.line))
}

test "a row with something after its figures, or that's worded like a total, is pointed out" {
  line =
    each("BUS 2.00 94.60 *", "BUS -2.00 Pending", "MONEY IN 20.00 116.60", "MONEY OUT 3.00 93.60")
  expect warned("{march}\n2 Mar CAFE 3.40 96.60\n{line}") == [4]
}

test "so is a top row whose amount has no decimals" {
  text = """
    3 Mar 2026 RENT -500
    2 Mar 2026 CAFE -3.40 96.60
    1 Mar 2026 BUS -2.00 100.00
    Opening balance 102.00
    """
  expect warned(text) == [1]
}

test "a total, and a line that continues a description, aren't" {
  text = """
    {march}
    2 Mar HOTEL 20.00 80.00
    Amount in EUR 23.20
    3 Mar CAFE 3.40 76.60
    Total money out 23.40
    Closing balance 76.60
    """
  expect outline([text]) == [] and report_of(workbook_of([text])).totals().verified == 2
}
