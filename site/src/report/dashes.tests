// A dash by itself before a balance may be an empty column, or it may be a minus.
import ../helpers { outline, table_of, today, workbook_of }
import ../ledger/row { Place }
import ../reading/account { Account, MinusMeaning }
import ../reading/dashes { DashMeaning }
import ./report { report_of }

const overdrawn = """
  Opening balance - 100.00
  13 Mar 2026 CAFE 3.00 - 103.00
  14 Mar 2026 GROCER 20.00 - 123.00
  """

const question = "question: What does a dash before a balance mean on statement A?"

test "an overdraft whose minus stands by itself isn't verified as savings" {
  expect table_of([overdrawn])
    == ["2026-03-13 CAFE 3.00 103.00 question A2", "2026-03-14 GROCER 20.00 123.00 question A3"]
  expect outline([overdrawn]) == ["{question} at A1"]
}

const dipping = """
  Opening balance 50.00
  13 Mar 2026 RENT 150.00 - 100.00
  14 Mar 2026 CAFE 3.00 - 103.00
  15 Mar 2026 SALARY 500.00 397.00
  """

const in_columns = """
  Opening balance 500.00
  13 Mar 2026 CAFE 3.00 - 497.00
  14 Mar 2026 SALARY - 100.00 597.00
  """

test "if only one reading adds up, it's used without a question" {
  expect outline([dipping]) == [] and outline([in_columns]) == []
  expect table_of([dipping]) == [
    "2026-03-13 RENT −150.00 -100.00 verified A2",
    "2026-03-14 CAFE −3.00 -103.00 verified A3",
    "2026-03-15 SALARY 500.00 397.00 verified A4",
  ]
  expect table_of([in_columns])
    == ["2026-03-13 CAFE −3.00 497.00 verified A2", "2026-03-14 SALARY 100.00 597.00 verified A3"]
}

test "if neither does, the page asks, and reads them as empty columns meanwhile" {
  expect outline([in_columns.replace("597", "598")])
    == ["{question} at A2", "difference: At best, 1.00 is unexplained at A2 A3"]
}

test "only the statement's own balances count, and every statement's rows wait" {
  before = "Opening balance 101.00\n12 Mar 2026 TEA 1.00 100.00"
  expect outline([before, overdrawn]) == ["{question.replace("A?", "B?")} at B1"]
  expect report_of(workbook_of([before, overdrawn])).totals().verified == 0
}

test "a dash counts wherever the balance is printed" {
  for text in [
    "Opening balance\n- 100.00\n13 Mar 2026\nCAFE\n3.00\n- 103.00",
    "Tern Bank\nOpening balance - GBP 100.00\n13 Mar 2026 CAFE 3.00\nClosing balance - GBP 103.00",
    "Tern Bank\nOpening balance - 100.00\nClosing balance - 100.00",
  ] {
    expect outline([text])[0] == "{question} at A2"
  }

  expect report_of(workbook_of(["Opening balance - 5.00\nClosing balance -5.00"])).findings
      .map(it => it.kind)
    == [:warning]
}

test "it doesn't before an amount, a column's rule, or a balance with its own mark" {
  for row in ["PAY - 3.00 103.00", "| CAFE | 3.00 | - | 97.00 |", "CAFE 3.00 - 97.00 CR"] {
    expect report_of(workbook_of(["13 Mar 2026 {row}"])).readings.list[0].meanings.dash is none
  }
}

test "on a card, a dash that's a minus raises the question of what a minus means" {
  var workbook = workbook_of([overdrawn], account: :card)
  expect report_of(workbook).findings.flat_map(it => it.remedies) == [:choose_meaning(1, :dash)]
  workbook.statements[0].dash = :minus
  expect report_of(workbook).findings.map(it => (it.remedies, it.places))
    == [([:choose_meaning(1, :minus)], [Place { statement: 1, line: 1 }])]
  workbook.statements[0].minus = :spending
  expect report_of(workbook).entries.map(it => (it.net(), it.balance?.units, it.status))
    == [(-300, -10_300, :verified), (-2000, -12_300, :verified)]
}

test "both halves of a statement that's split keep its answer" {
  var workbook = workbook_of([overdrawn])
  workbook.statements[0].dash = :minus
  workbook.split_at(Place { statement: 1, line: 3 })
  expect report_of(workbook).findings == [] and report_of(workbook).totals().money_out == 2300
}

table Dash | text: Str {
  hyphen   | "-"
  en       | "–"
  em       | "—"
}

// How banks print a purchase, a deposit and an overdraft, round the number (n) and the dash (d).
table Bank | spent: Str | paid: Str | owed: Str {
  apart    | "n"        | "n"       | "d n"
  symbol   | "£n"       | "£n"      | "d £ n"
  columns  | "n d"      | "d n"     | "n DR"
  joined   | "n d"      | "d n"     | "-n"
}

type Pounds = Int where -3 <= it <= 3

data Event { move: Pounds, is_next_day: Bool, has_balance: Bool }

data Printing {
  opening: Pounds,
  events: List<Event>,
  bank: Bank,
  dash: Dash,
  is_newest_first: Bool,
}

fn Printing.figure(self, pounds: Int, negative: Str, positive: Str) -> Text {
  shape = if pounds < 0 { negative } else { positive }
  shape.replace("d", @dash.text).replace("n", "{pounds.abs()}.00")
}

// Each shop's name is its true move.
fn Printing.text(self) -> Text {
  var held: Int = @opening, day = 13
  var lines: List<Text> = ["Opening balance {@figure(held, @bank.owed, "n")}"]
  for event in @events.first_items(5) {
    held += event.move
    if event.is_next_day { day += 1 }
    amount = @figure(event.move, @bank.spent, @bank.paid)
    balance = if event.has_balance { @figure(held, @bank.owed, "n") } else { "" }
    lines.push("{day} Mar 2026 SHOP{event.move} {amount} {balance}")
  }

  lines.push("Closing balance {@figure(held, @bank.owed, "n")}")
  if @is_newest_first { lines.reverse() }
  lines.join("\n")
}

test "whatever a bank means by a dash, a verified sign is the true one" (printing: Printing) {
  var workbook = workbook_of([printing.text()], account: :bank)
  for entry in report_of(workbook).entries {
    expect entry.status != :verified or entry.description == "SHOP{entry.net() / 100}"
  }

  // With the true answers, it adds up, and has no wrong sign.
  workbook.statements[0].dash = if printing.bank is :apart | :symbol {
    :minus
  } else {
    :empty_column
  }

  workbook.statements[0].is_newest_first = printing.is_newest_first
  report = report_of(workbook)
  expect report.findings.all(it => it.kind != :difference and not it.asks_meaning())
  expect report.entries.all(
    it => it.in_or_out is not none or it.description == "SHOP{it.net() / 100}"
  )
}

test "once she has said what its marks mean, no other statement changes how one is read" (
  printings: (Printing, Printing),
  account: Account,
  answers: (DashMeaning, MinusMeaning),
) {
  var workbook = workbook_of([printings.0.text()], account: account)
  workbook.statements[0].dash = answers.0
  workbook.statements[0].minus = answers.1
  alone = report_of(workbook).readings.list[0]
  _ = workbook.add(printings.1.text(), today)
  expect report_of(workbook).readings.list[0] == alone
}
