// Rows belong in the years that their statement's own dates give.
import ../helpers { outline, workbook_of }
import ../workbook { Workbook }
import ./bookkeeping { lines_of }
import ./report { report_of }

fn dates_of(workbook: Workbook) -> Text {
  report_of(workbook).entries.map(it => "{it.date}").join(" ")
}

// Returns the table's dates, which have to come with no question.
fn dates(text: Text) -> Text {
  expect outline([text]).filter(it => it.starts_with("question")) == []
  dates_of(workbook_of([text]))
}

const three_months = """
  Statement date 31 March 2026
  Opening balance 100.00
  2 Mar CAFE 3.40 96.60
  Statement date 30 April 2026
  9 Apr GYM 20.00 76.60
  Statement date 31 May 2026
  12 May BUS 2.00 74.60
  """

test "three monthly statements in one paste are in their own year" {
  expect dates(three_months) == "2026-03-02 2026-04-09 2026-05-12"
  expect outline([three_months]) == []
  for text in [three_months, three_months.lines()[..5].join("\n")] {
    expect lines_of(report_of(workbook_of([text])))[0].id.written() == "out-2026-03-02-340-1"
  }
}

test "a quarter comes after the date that it starts on" {
  for heading in [
    "1 Dec 2025 Balance forward 100.00",
    "Statement start date 1 December 2025\nStatement end date 28 February 2026\nOpening balance 100.00",
  ] {
    text = "{heading}\n2 Dec CAFE 3.40 96.60\n12 Feb BUS 2.00 94.60"
    expect dates(text) == "2025-12-02 2026-02-12" and outline([text]) == []
  }
}

const by_month = """
  January 2026
  5 Jan CAFE -3.40
  February 2026
  5 Feb GYM -20.00
  September 2026
  5 Sep BUS -2.00
  """

test "each month's heading dates the rows under it" {
  expect dates(by_month) == "2026-01-05 2026-02-05 2026-09-05"
}

const quiet_year = """
  Statement date 31 December 2026
  Opening balance 1,000.00
  5 Jan DEPOSIT 100.00 1,100.00
  9 Jan RENT 50.00 1,050.00
  20 Dec ATM 20.00 1,030.00
  """

test "a quiet account's yearly statement has no row after its date" {
  expect dates(quiet_year) == "2026-01-05 2026-01-09 2026-12-20"
}

test "another date in the heading doesn't outrank the statement's own" {
  rows = "Opening balance 100.00\n2 Mar CAFE 3.40 96.60"
  expect dates("Statement for March 2025\nStatement printed 9 Jan 2027\n{rows}") == "2025-03-02"
  expect dates("Sort code\n20-11-09\nStatement date 31 March 2026\n{rows}") == "2026-03-02"
}

test "nor does a number that begins the first description" {
  text = """
    Statement period 1 March 2026 to 31 March 2026
    Opening balance 1,000.00
    2 Mar 2020 VISION 3.40 996.60
    9 Mar GYM 20.00 976.60
    12 Mar TEA 1.00 975.60
    """
  expect dates(text) == "2026-03-02 2026-03-09 2026-03-12"
}
