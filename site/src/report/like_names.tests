// One payee's name may be part of another's, on a day when both have the same amount.
import ../helpers { workbook_of }
import ./fixtures { expect_all_clear, in_either_order, march_heading }
import ./report { report_of }

// Returns each row's description and move, sorted. They have to get the all-clear.
fn verified(statement: Text, list: Text) -> List<Text> {
  in_either_order(statement, list, report => {
    expect_all_clear(report)
    report.entries.map(it => "{it.description} {it.net()}").sorted()
  })
}

test "ANN, ANNA and ANNE each pay once" {
  statement = """
    {march_heading}
    6 Mar SUBS ANNA 25.00 125.00
    6 Mar SUBS ANN 25.00 150.00
    6 Mar SUBS ANNE 25.00 175.00
    6 Mar SHOP 54.33 120.67
    Closing balance 120.67
    """
  list = """
    2 Apr 2026 CAFE 3.40 117.27
    6 Mar 2026 SUBS ANNE 25.00 120.67
    6 Mar 2026 SUBS ANN 25.00 95.67
    6 Mar 2026 SHOP 54.33 70.67
    6 Mar 2026 SUBS ANNA 25.00 125.00
    """
  expect verified(statement, list)
    == ["CAFE -340", "SHOP -5433", "SUBS ANN 2500", "SUBS ANNA 2500", "SUBS ANNE 2500"]
}

test "names that differ only in their case are worded the same" {
  statement = """
    {march_heading}
    6 Mar SUBS ANNA 25.00 125.00
    6 Mar SUBS ANN 25.00 150.00
    6 Mar SHOP 54.33 95.67
    Closing balance 95.67
    """
  list = """
    2 Apr 2026 Cafe 3.40 92.27
    6 Mar 2026 Subs Anna 25.00 95.67
    6 Mar 2026 Shop 54.33 70.67
    6 Mar 2026 Subs Ann 25.00 125.00
    """
  lines = in_either_order(statement, list, report => {
    expect_all_clear(report)
    report.entries.map(it => it.sources.map(place => "{place.line}").sorted().join("+")).sorted()
  })

  expect lines == ["1", "2+3", "3+5", "4+4"]
}

test "UBER isn't UBER EATS, and a plain TRANSFER is neither of the others" {
  statement = """
    {march_heading}
    3 Mar TRANSFER TO TOM 20.00 80.00
    3 Mar TRANSFER 20.00 60.00
    3 Mar TRANSFER TO SAVINGS 20.00 40.00
    4 Mar UBER 10.00 30.00
    4 Mar UBER EATS 10.00 20.00
    Closing balance 20.00
    """
  list = """
    2 Apr 2026 BUS -2.00 18.00
    4 Mar 2026 UBER -10.00
    4 Mar 2026 UBER EATS -10.00
    3 Mar 2026 TRANSFER TO TOM -20.00
    3 Mar 2026 TRANSFER TO SAVINGS -20.00
    3 Mar 2026 TRANSFER -20.00
    """
  expect verified(statement, list) == [
    "BUS -200", "TRANSFER -2000", "TRANSFER TO SAVINGS -2000", "TRANSFER TO TOM -2000",
    "UBER -1000", "UBER EATS -1000",
  ]
}

table Payee | name: Str {
  ann       | "SUBS ANN"
  anna      | "SUBS ANNA"
  anne      | "SUBS ANNE"
  subs      | "SUBS"
  ann_lee   | "ANN LEE SUBS"
  shop      | "SHOP"
}

type Position = Int where 0 <= it <= 6

// `position` is where the second paste has it.
data Payment { payee: Payee, is_in: Bool, is_large: Bool, position: Position }

fn Payment.move(self) -> Int {
  (if @is_large { 54 } else { 25 }) * (if @is_in { 1 } else { -1 })
}

type Shown = balances | signs | both

// Prints the day after an earlier one, and perhaps before a later one.
fn paste(day: [Payment], shown: Shown, goes_on: Bool) -> Text {
  var rows: List<(Int, Str, Int)> = [(5, "PAY", 900)] + day.map(it => (6, it.payee.name, it.move()))
  if goes_on { rows.push((7, "RENT", -300)) }
  var lines: List<Text> = ["Opening balance 0.00"], held = 0
  for (number, name, move) in rows {
    held += move
    sign = if shown == :balances { "" } else if move < 0 { "-" } else { "+" }
    balance = if shown == :signs { "" } else { "{held}.00" }
    lines.push("{number} Mar 2026 {name} {sign}{move.abs()}.00 {balance}")
  }

  "{lines.join("\n")}\nClosing balance {held}.00"
}

test "two pastes that have all of a day give each payment once, with its own name" (
  drawn: List<Payment>,
  shown: (Shown, Shown),
  goes_on: (Bool, Bool),
) {
  day = drawn.first_items(6)
  other = day.sorted_by(it => it.position)
  texts = [paste(day, shown.0, goes_on.0), paste(other, shown.1, goes_on.1)]
  report = report_of(workbook_of(texts, account: :bank))
  expect report.entries
      .filter(it => it.date.day == 6)
      .map(it => (it.description, it.net()))
      .sorted()
    == day.map(it => (Text(it.payee.name), 100 * it.move())).sorted()
  expect report.findings == []
}

fn day_of(rows: Str) -> Text { "{march_heading}\n1 Mar TEA 1.00 99.00\n2 Mar {rows}" }

test "only the rows that are left over take a partner that's worded differently" {
  expect verified(
    day_of("Thomas 5.00 94.00\nSusan 5.00 89.00\nSUBS 5.00 84.00"),
    day_of("SUBS 5.00 94.00\nSUBS 5.00 89.00\nFEE 5.00 84.00"),
  ) == ["SUBS -500", "Susan -500", "TEA -100", "Thomas -500"]
}

test "two that are worded the same but went opposite ways aren't paired" {
  expect verified(
    day_of("TRANSFER 20.00 79.00\nTRANSFER FROM TOM 20.00 99.00"),
    day_of("TRANSFER TO SAVINGS 20.00 79.00\nTRANSFER 20.00 99.00"),
  ) == ["TEA -100", "TRANSFER FROM TOM 2000", "TRANSFER TO SAVINGS -2000"]
}
