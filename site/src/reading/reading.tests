import time { Date }

import ../helpers { workbook_of }
import ../report/printer { Fact, Habits, print }
import ../report/wording

fn dates(workbook: Workbook) -> Text {
  read_all(workbook).list.flat_map(it => it.rows).map(row => "{row.date()}").join(" ")
}

fn sources(texts: [Text]) -> List<YearSource> {
  read_all(workbook_of(texts)).list.map(it => it.year_source)
}

fn rows(text: Text) -> List<Row> { read_all(workbook_of([text])).list[0].rows }

fn balances(text: Text) -> List<Int> {
  rows(text).flat_map(row => row.before + row.after).map(it => it.cents)
}

test "a statement with no year takes it from the one beside it" {
  texts: List<Text> = [
    "28 Nov A 1.00",
    "Statement date 31 Dec 2019\n30 Dec B 1.00",
    "5 Jan C 1.00",
    "1 Jun D 1.00",
  ]
  expect dates(workbook_of(texts)) == "2019-11-28 2019-12-30 2020-01-05 2020-06-01"
  expect sources(texts) == [:neighbor, :heading(1), :neighbor, :guessed]
}

test "with no year anywhere, the guess is the latest that isn't in the future" {
  expect dates(workbook_of(["30 Dec A 1.00", "5 Jan B 1.00"])) == "2026-12-30 2027-01-05"
  expect dates(workbook_of(["30 Dec A 1.00", "25 Jan B 1.00"])) == "2025-12-30 2026-01-25"
  expect sources(["no rows", "30 Dec A 1.00", "25 Jan B 1.00"])
    == [:transactions, :guessed, :neighbor]
}

test "a chosen year is the first transaction's, and outranks the heading" {
  var workbook = workbook_of(["January 2026\n30 Dec A 1.00\n2 Jan B 1.00"])
  workbook.statements[0].first_year = 2021
  expect dates(workbook) == "2021-12-30 2022-01-02"
}

test "the second half of a statement that's split keeps its year" {
  var workbook = workbook_of(["2 Mar A 1.00\n3 Mar B 1.00", "1 Mar 2026 C 1.00"])
  workbook.statements[0].first_year = 2022
  workbook.split_at(Place { statement: 1, line: 2 })
  expect dates(workbook) == "2022-03-02 2022-03-03 2026-03-01"
}

type Half = Int where 0 <= it <= 5

test "splitting any statement anywhere changes no date" (years: List<Half>, which: Half, at: Half) {
  var workbook = workbook_of(years.map(_ => "30 Dec A 1.00\n31 Dec B 1.00\n2 Jan C 1.00"))
  for index, year in years { workbook.statements[index].first_year = 2015 + 2 * year }
  before = dates(workbook).split_text(" ").map(it => Text(it)).sorted()
  workbook.split_at(Place { statement: which, line: at })
  expect dates(workbook).split_text(" ").map(it => Text(it)).sorted() == before
}

const annual = "Statement period 1 Jan 2025 to 31 Dec 2025"

test "a quiet account's dates stay in its printed period, however far apart they are" {
  expect dates(workbook_of(["{annual}\n5 Jan A 1.00\n6 Jan B 1.00\n7 Jan C 1.00\n20 Dec D 1.00"]))
    == "2025-01-05 2025-01-06 2025-01-07 2025-12-20"
  expect dates(workbook_of(["{annual}\n5 Feb A 10.00 110.00\n20 Oct B 10.00 120.00"]))
    == "2025-02-05 2025-10-20"
}

test "more than a year in one paste runs on past the first statement's period" {
  months = "5 Jan A 1.00\n5 May B 1.00\n5 Sep C 1.00\n6 Jan D 1.00"
  for heading in [annual, "Statement period 1 Jan 2025 to 31 Jan 2025"] {
    expect dates(workbook_of(["{heading}\n{months}"]))
      == "2025-01-05 2025-05-05 2025-09-05 2026-01-06"
  }
}

type Offset = Int where 0 <= it <= 364

test "whatever days of a year a statement has, its printed period gives them back" (
  start: Offset,
  offsets: List<Offset>,
  habits: Habits,
) {
  var facts = List<Fact>()
  for offset in Set.of([0] + offsets.first_items(3)).keys().sorted() {
    date = Date { year: 2023, month: 6, day: 1 }.plus_days(start + offset) else panic("in range")
    facts.push(Fact { date, kind: "PAY", payee: "ACME", move: 100, balance: 100 * facts.size })
  }

  workbook = Workbook { ..workbook_of([print(facts, habits)]), date_order: :month_first }
  expect dates(workbook) == facts.map(it => "{it.date}").join(" ")
}

type Within = Int where 0 <= it <= 27
type Small = Int where 1 <= it <= 12

test "a period that's all numbers gives the true year, or else the page asks" (
  month: Small,
  first_day: Small,
  offset: Within,
  order: DateOrder,
) {
  from = Date.of(2025, month, first_day) else panic("it's a date")
  to = from.plus_months(1) else panic("in range")
  date = from.plus_days(offset) else panic("in range")
  period = [from, to].map(it => {
    if order == :day_first {
      "{it.day}/{it.month}/{it.year}"
    } else {
      "{it.month}/{it.day}/{it.year}"
    }
  })

  row = "{date.day} {wording.month(date)} CAFE 3.50"
  var workbook = workbook_of(["{period.join(" to ")}\n{row}"])
  if read_all(workbook).swappable is not none { workbook.date_order = order }
  expect dates(workbook) == "{date}"
}

test "one statement's dates show the order for another's" {
  var workbook = workbook_of(["02/03/26 A 1.00"])
  expect read_all(workbook).swappable == Place { statement: 1, line: 1 }
  workbook = workbook_of(["02/03/26 A 1.00", "02/14/26 B 1.00"])
  expect read_all(workbook).swappable is none
  expect dates(workbook) == "2026-02-03 2026-02-14"
}

test "a statement that's newest first is turned round, with its balances" {
  text = "Closing balance 94.00\n3 Jan B 5.00 94.00\n2 Jan A 1.00 99.00\nOpening balance 100.00"
  expect rows(text).map(row => row.place().line) == [3, 2]
  expect balances(text) == [10_000, 9_900, 9_400, 9_400]
}

test "a bank balance is owed if it's marked, and a card's unless it's marked" {
  text = "2 Jan A 5.00 5.00\n3 Jan B -8.00 -3.00\n4 Jan C 1.00 CR 4.00 CR"
  expect balances(text) == [500, -300, 400]
  expect rows(text).map(row => row.sign()) == [:lost, :printed(:money_out), :printed(:money_in)]

  card = "Credit limit 900.00\n{text}"
  expect balances(card) == [-500, 300, 400]
  expect rows(card).map(row => row.sign()) == [:lost, :printed(:money_in), :printed(:money_in)]
}

test "paying a card from a bank account doesn't make it a card" {
  expect read_all(workbook_of(["2 Jan VISA 5.00\nMINIMUM PAYMENT"])).account == :bank
}

expect read_all(workbook_of(["30 Feb 2026 A 1.00"])).list[0].impossible_dates == [1]
expect read_all(workbook_of([])).list == []

table Minus | text: Str {
  hyphen    | "-"
  dash      | "–"
  typeset   | "−"
}

table Unit | text: Str {
  bare     | ""
  pounds   | "£"
  dollars  | "US$"
  code     | "GBP"
}

// Where the minus (m) and the unit (u) go round the number (n).
table Spelling | text: Str {
  first        | "mun"
  inside       | "umn"
  last         | "unm"
  unit_apart   | "mu n"
  both_apart   | "um n"
  minus_apart  | "un m"
  unit_after   | "mn u"
  all_after    | "n u m"
}

// Before a figure, a dash by itself may be an empty column, so that's asked about.
test "however an overdraft's minus is spelled, it's never read as money in the account" {
  (minus, unit, spelling) = (each(Minus.all), each(Unit.all), each(Spelling.all))
  figure = spelling.text.replace("m", minus.text).replace("u", unit.text).replace("n", "103.50")

  for text in ["3 Mar 2026 CAFE 3.50 {figure}", "3 Mar 2026 CAFE 3.50\nClosing balance {figure}"] {
    var workbook = workbook_of([text])
    if read_all(workbook).list[0].meanings.asked_at(:dash) is not none {
      workbook.statements[0].dash = :minus
    }

    read = read_all(workbook).list[0].rows.flat_map(row => row.after).map(it => it.cents)
    expect read == [-10_350] or (unit == :code and read == [])
  }
}

type Pair = Int where 1 <= it <= 40

test "no sort code changes a date or a description, in any layout" (
  numbers: (Pair, Pair, Pair),
  has_code: (Bool, Bool, Bool),
  habits: Habits,
) {
  code = [numbers.0, numbers.1, numbers.2].map(it => it.zero_pad(2)).join("-")
  var facts = List<Fact>()
  for at, is_coded in [has_code.0, has_code.1, has_code.2] {
    date = Date { year: 2026, month: 3, day: 13 + at }
    payee = if is_coded { "{code} 12345678" } else { "R OKAFOR" }
    facts.push(Fact { date, kind: "TRANSFER", payee, move: -100, balance: 900 - 100 * at })
  }

  expect rows(print(facts, habits)).map(row => (row.date(), row.copies[0].description))
    == facts.map(it => (it.date, "{it.kind} {it.payee}"))
}
