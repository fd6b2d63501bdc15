// Rows belong in the years that their statement's own dates give.
import time { Date }

import ../helpers { outline, workbook_of }
import ../workbook { Workbook }
import ./bookkeeping { lines_of }
import ./fixtures { statuses }
import ./printer { long, short }
import ./report { report_of }

fn dates_of(workbook: Workbook) -> Text {
  report_of(workbook).entries.map(it => "{it.date}").join(" ")
}

// Returns the table's dates, which have to come with no question.
fn dates(text: Text) -> Text {
  expect outline([text]).filter(it => it.starts_with("question")) == []
  dates_of(workbook_of([text]))
}

const three_months = """
  Statement date 31 March 2026
  Opening balance 100.00
  2 Mar CAFE 3.40 96.60
  Statement date 30 April 2026
  9 Apr GYM 20.00 76.60
  Statement date 31 May 2026
  12 May BUS 2.00 74.60
  """

test "three monthly statements in one paste are in their own year" {
  expect dates(three_months) == "2026-03-02 2026-04-09 2026-05-12"
  expect outline([three_months]) == []
  for text in [three_months, three_months.lines()[..5].join("\n")] {
    expect lines_of(report_of(workbook_of([text])))[0].id.written() == "out-2026-03-02-340-1"
  }
}

test "a quarter comes after the date that it starts on" {
  for heading in [
    "1 Dec 2025 Balance forward 100.00",
    "Statement start date 1 December 2025\nStatement end date 28 February 2026\nOpening balance 100.00",
  ] {
    text = "{heading}\n2 Dec CAFE 3.40 96.60\n12 Feb BUS 2.00 94.60"
    expect dates(text) == "2025-12-02 2026-02-12" and outline([text]) == []
  }
}

const by_month = """
  January 2026
  5 Jan CAFE -3.40
  February 2026
  5 Feb GYM -20.00
  September 2026
  5 Sep BUS -2.00
  """

test "each month's heading dates the rows under it" {
  expect dates(by_month) == "2026-01-05 2026-02-05 2026-09-05"
}

const quiet_year = """
  Statement date 31 December 2026
  Opening balance 1,000.00
  5 Jan DEPOSIT 100.00 1,100.00
  9 Jan RENT 50.00 1,050.00
  20 Dec ATM 20.00 1,030.00
  """

test "a quiet account's yearly statement has no row after its date" {
  expect dates(quiet_year) == "2026-01-05 2026-01-09 2026-12-20"
}

test "another date in the heading doesn't outrank the statement's own" {
  rows = "Opening balance 100.00\n2 Mar CAFE 3.40 96.60"
  expect dates("Statement for March 2025\nStatement printed 9 Jan 2027\n{rows}") == "2025-03-02"
  expect dates("Sort code\n20-11-09\nStatement date 31 March 2026\n{rows}") == "2026-03-02"
}

test "nor does a number that begins the first description" {
  text = """
    Statement period 1 March 2026 to 31 March 2026
    Opening balance 1,000.00
    2 Mar 2020 VISION 3.40 996.60
    9 Mar GYM 20.00 976.60
    12 Mar TEA 1.00 975.60
    """
  expect dates(text) == "2026-03-02 2026-03-09 2026-03-12"
}

fn rows(days: [Str]) -> Text { days.map(day => "{day} SHOP -1.00").join("\n") }

test "the page asks where the dates don't settle the year, and goes by the answer" {
  for (heading, first) in [
    ("Statement date 31 March 2026", "2 Mar"),
    ("Statement date 1 March 2026", "2 Mar"),
    ("Statement period 1 Jan 2025 to 31 Dec 2026", "2 Mar"),
    ("Statement period 1 Oct 2026 to 31 Oct 2026", "2 Mar"),
    ("Statement printed 9 Jan 2027", "2 Mar"),
    ("Statement date 31 May 2026\nTax year 1 Jan 2025 to 31 Dec 2025", "2 Mar"),
    ("Statement date 31 May 2026", "2 Mar 2020"),
  ] {
    var workbook = workbook_of(["{heading}\n{rows([first, "9 Apr", "12 May"])}"])
    expect report_of(workbook).findings[0].remedies is [:choose_year(1, _)]
    for year in [2025, 2026] {
      workbook.statements[0].first_year = time.Year.of(year)
      expect report_of(workbook).findings.all(it => it.kind != :question)
      expect dates_of(workbook) == "{year}-03-02 {year}-04-09 {year}-05-12"
    }
  }
}

test "it asks which way the rows run if they're only inside its dates the other way round" {
  expect outline(["Statement date 31 March 2026\n{rows(["30 Mar", "2 Apr"])}"])[0]
    == "question: Which way does statement A run? at A2 A3"
}

test "choosing the year that a quiet statement begins in keeps its last row there too" {
  var workbook = workbook_of([quiet_year])
  workbook.statements[0].first_year = 2026
  expect dates_of(workbook) == "2026-01-05 2026-01-09 2026-12-20"
}

test "so does a year on its first row, and so do its sections" {
  for text in [
    quiet_year.replace("5 Jan", "5 Jan 2026"),
    "Statement date 31 Dec 2026\nDeposits\n5 Jan PAY 1.00\nFees\n9 Jan ATM 1.00\n20 Dec ATM 1.00",
  ] {
    expect dates(text) == "2026-01-05 2026-01-09 2026-12-20"
  }
}

test "a late entry or a pending row stays beside its statement, with no question" {
  expect dates("1 Mar 2026 Balance forward 9.00\n{rows(["27 Feb", "2 Mar", "9 Mar"])}")
    == "2026-02-27 2026-03-02 2026-03-09"
  expect dates("Statement date 31 March 2026\n{rows(["2 Mar", "9 Mar", "2 Apr"])}")
    == "2026-03-02 2026-03-09 2026-04-02"
}

test "a row may be 7 days beyond the statement's date, and at 8 the page asks" {
  text = """
    Statement date 31 March 2026
    Opening balance 100.00
    2 Mar CAFE 3.40 96.60
    9 Mar GYM 20.00 76.60
    7 Apr BUS 2.00 74.60
    """
  expect dates(text) == "2026-03-02 2026-03-09 2026-04-07" and outline([text]) == []
  expect statuses([text]) == "verified verified verified"

  beyond = text.replace("7 Apr", "8 Apr")
  expect dates_of(workbook_of([beyond])) == "2026-03-02 2026-03-09 2026-04-08"
  expect outline([beyond]) == ["question: Which year does statement A begin in? at A3"]
  expect statuses([beyond]) == "verified verified verified"
}

test "between a start and an end, a late entry that's listed last keeps its year and its place" {
  text = """
    Statement date 31 March 2026
    1 Mar 2026 Balance forward 100.00
    2 Mar CAFE 3.40 96.60
    9 Mar GYM 20.00 76.60
    12 Mar TEA 1.00 75.60
    27 Feb BUS 2.00 73.60
    """
  expect dates(text) == "2026-03-02 2026-03-09 2026-03-12 2026-02-27" and outline([text]) == []
  expect statuses([text]) == "verified verified verified verified"
}

test "a statement 45 days from another takes its year, and at 46 the page asks" {
  first = "Opening balance 100.00\n2 Mar 2026 CAFE 3.40 96.60"
  (near, far) = ("16 Apr BUS -2.00 94.60", "17 Apr BUS -2.00 94.60")
  expect dates_of(workbook_of([first, near])) == "2026-03-02 2026-04-16"
  expect outline([first, near]) == ["gap: No statement covers 3 Mar – 15 Apr 2026 at A2 B1"]
  expect statuses([first, near]) == "verified verified"

  expect outline([first, far]) == [
    "question: Which year does statement B begin in? at B1",
    "gap: No statement covers 3 Mar – 16 Apr 2026 at A2 B1",
  ]
  expect statuses([first, far]) == "question question"
}

test "rows that are all months before the statement's date are in the year up to it" {
  expect dates("Statement date 31 December 2026\n{rows(["5 Feb", "9 Mar"])}")
    == "2026-02-05 2026-03-09"
}

test "a month with no rows doesn't date the next one's" {
  quiet = "Statement date 31 March 2026\nStatement date 30 April 2026"
  expect dates("{quiet}\nStatement date 30 June 2026\n{rows(["12 Jun"])}") == "2026-06-12"
}

test "a month in a description isn't a heading" {
  for heading in [
    "Statement for March 2026\n2 Mar RENT -1.00\nMarch 2025",
    "March 2026\n2 Mar RENT -1.00\nMay 2025",
  ] {
    expect dates("{heading}\n9 Mar GYM -1.00") == "2026-03-02 2026-03-09"
  }
}

test "each grouped statement in a paste has its own daily balances" {
  texts = [(2025, "1.00"), (2026, "2.00")].map(((year, held)) => {
    "Statement for March {year}\nDeposits\n2 Mar PAY 1.00\nTotal 1.00\nDaily balances\n2 Mar {held}"
  })

  text = "Opening balance 0.00\n{texts.join("\n")}"
  expect dates(text) == "2025-03-02 2026-03-02" and outline([text]) == []
}

// How a bank gives its first day (F) and its last (T) or their month (M), round its rows (R).
table Form         | text: Str {
  period           | "Statement period F to T\nR"
  statement_date   | "Statement date T\nR"
  closing_date     | "Statement closing date T\nR"
  start_and_end    | "Statement start date F\nStatement end date T\nR"
  forward          | "F Balance forward 0.00\nR"
  balances         | "Opening balance on F 0.00\nR\nClosing balance on T 0.00"
  date_at_the_foot | "R\nStatement date T"
  month            | "M\nR"
  reprint          | "Statement for M\nStatement printed 9 Jan 2027\nR"
}

fn printed(form: Form, from: Date, to: Date, days: [Date]) -> Text {
  rows = days.map(day => "{short(day, :named)} SHOP -1.00").join("\n")
  words = form.text.replace("\n", " \n ").split_text(" ").map(word => match word {
    "F" => long(from)
    "T" => long(to)
    "M" => Text(long(to).cut(' ').1 else panic("it has a month"))
    "R" => rows
    else => Text(word)
  })

  words.join(" ")
}

fn later(date: Date, days: Int) -> Date { date.plus_days(days) else panic("it's in range") }

fn written(days: [Date]) -> Text { days.map(it => "{it}").join(" ") }

const first_day = Date { year: 2019, month: 1, day: 1 }

type Months = Int where 1 <= it <= 14
type DayOfMonth = Int where 0 <= it <= 27

test "any months in one paste are each in their own year, however they're headed" (
  form: Form,
  months: List<(Months, DayOfMonth, List<DayOfMonth>)>,
  is_newest_first: Bool,
) {
  var texts = List<Text>(), truth = List<Date>(), from = first_day
  for (wait, day, others) in months.first_items(5) {
    from = from.plus_months(wait) else panic("it's in range")
    to = from.with_day(time.days_in_month(from.year, from.month))
    days = ([day] + others.first_items(2)).sorted().map(it => later(from, it))
    texts.push(printed(form, from, to, if is_newest_first { days.reversed() } else { days }))
    truth += days
  }

  if is_newest_first { texts.reverse() }
  expect dates(texts.join("\n")) == written(truth)
}

type Offset = Int where 0 <= it <= 364

test "a statement of up to a year gets its true dates, or else asks and then gets them" (
  form: Form,
  start: Offset,
  length: Offset,
  offsets: (Offset, List<Offset>),
) {
  if form is :month | :reprint { return }
  from = later(first_day, start)
  days = ([offsets.0] + offsets.1.first_items(4)).map(it => later(from, it % (length + 1))).sorted()
  var workbook = workbook_of([printed(form, from, later(from, length), days)])
  for _ in 0..2 {
    for remedy in report_of(workbook).findings.flat_map(it => it.remedies) {
      if remedy is :choose_direction(_) { workbook.statements[0].is_newest_first = false }
      if remedy is :choose_year(_, _) { workbook.statements[0].first_year = days[0].year }
    }
  }

  expect dates_of(workbook) == written(days)
}
