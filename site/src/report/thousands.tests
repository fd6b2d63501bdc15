// With decimal commas, a space may part an amount's thousands, or end its description.
import ../helpers { outline, table_of, workbook_of }
import ../ledger/row { Place }
import ../reading/spaces { SpaceMeaning }
import ./report { report_of }

const signed = """
  Opening balance 100,00
  15.03.2026 SALARY +2 500,00
  16.03.2026 RENT -2 300,00
  Closing balance 300,00
  """

test "a sign that begins the thousands keeps them with their amount" {
  expect outline([signed]) == []
  expect table_of([signed]) == [
    "2026-03-15 SALARY 2,500.00 2600.00 verified A2",
    "2026-03-16 RENT −2,300.00 300.00 verified A3",
  ]
}

pub const rent = "15.03.2026 RENT 1 200,00-\n17.03.2026 CAFE 3,40-"
const question = "question: Is a space in an amount between its thousands on statement A?"

test "if just one reading fits the balances, it's used without a question" {
  (owed, held) = ("703,40-", "296,60")
  text = "Opening balance 500,00\n{rent}\nClosing balance"
  expect outline(["{text} {owed}"]) == [] and outline(["{text} {held}"]) == []
  expect table_of(["{text} {owed}"])[0] == "2026-03-15 RENT −1,200.00 -700.00 verified A2"
  expect table_of(["{text} {held}"])[0] == "2026-03-15 RENT 1 −200.00 300.00 verified A2"
}

test "with nothing to go by, the page asks" { expect outline([rent])[0] == "{question} at A1" }

// Returns each row's description and amount, which have to come with no question about them.
fn amounts(text: Text, space: SpaceMeaning? = none) -> List<Text> {
  var workbook = workbook_of([text])
  workbook.statements[0].space = space
  report = report_of(workbook)
  expect not report.findings.any(it => it.asks_meaning())
  report.entries.map(it => "{it.description} {it.amount() / 100}")
}

test "thousands that are written another way come first, and then the balances, and then a sign" {
  for other in ["1.000,00", "1'000,00", "1000,00"] {
    expect amounts("Limit {other}\n{signed}") == ["SALARY +2 500", "RENT -2 300"]
  }

  expect amounts("Opening balance 500,00\n15.03.2026 RENT -1 200,00\nClosing balance 300,00")
    == ["RENT -1 200"]
  expect amounts("{rent}\n18.03.2026 PAY +2 000,00") == ["RENT 1200", "CAFE 3", "PAY 2000"]
}

test "it asks if neither reading fits, and every statement's rows wait" {
  text = "Opening balance 500,00\n{rent}\nClosing balance 1,00"
  before = "Opening balance 501,00\n13.03.2026 TEA 1,00 500,00"
  expect outline([text, before])[0] == "{question} at A2"
  expect report_of(workbook_of([text, before])).totals().verified == 0
}

test "an answer outranks the balances, and goes to both halves of a statement that's split" {
  expect amounts(signed, space: :description) == ["SALARY +2 500", "RENT -2 300"]
  var workbook = workbook_of(["{rent}\n18.03.2026 GYM 1 100,00-"])
  workbook.statements[0].space = :thousands
  workbook.split_at(Place { statement: 1, line: 3 })
  expect report_of(workbook).entries.map(it => it.net()) == [-120_000, -340, -110_000]
}

test "a balance with such a space settles it, wherever it's printed" {
  for balance in [
    "Closing balance 1 000,00",
    "Closing balance\n1 000,00",
    "Daily balances\n17.03.2026 1 000,00",
  ] {
    expect amounts("{rent}\n{balance}") == ["RENT 1200", "CAFE 3"]
  }
}

test "the spaces and the dashes are tried together" {
  text = "Opening balance 400,00\n15.03.2026 RENT 1 200,00 - 800,00"
  expect outline([text]) == [] and amounts(text) == ["RENT 1200"]
}

test "another cell, a leading zero, a day and a check's number aren't thousands" {
  expect amounts("15.03.2026\tRENT 1\t200,00-") == ["RENT 1 200"]
  expect amounts("15.03.2026 REF 007 200,00-") == ["REF 007 200"]
  expect amounts("Balance on March 14 250,00\n15 Mar 2026 TEA 1,00-") == ["TEA 1"]
  expect amounts("Checks\n15.03.2026 101 200,00\nTotal 200,00") == ["Check 101 200"]
}

test "a decimal point is left alone" {
  text = "15 Mar 2026 CHECK 101 200.00-"
  expect table_of([text]) == ["2026-03-15 CHECK 101 −200.00 _ unchecked A1"]
  expect report_of(workbook_of([text])).findings.all(it => it.kind != :question)
}

type Thousands = Int where 0 <= it <= 2
type Hundreds = Int where 1 <= it <= 3

// The number is its thousands, or else it ends the payee's name.
data Payment { number: Thousands, hundreds: Hundreds, is_in: Bool, has_balance: Bool }

table Signs | into: Str | out: Str {
  lost      | "n"       | "n"
  leading   | "+n"      | "-n"
  trailing  | "n+"      | "n-"
}

data Printing { payments: List<Payment>, are_thousands: Bool, signs: Signs, has_closing: Bool }

// Returns each payment's description and move.
fn Printing.truth(self) -> List<(Text, Int)> {
  @payments.first_items(4).map(it => {
    euros = 100 * it.hundreds + if @are_thousands { 1000 * it.number } else { 0 }
    name: Text = if @are_thousands or it.number == 0 { "SHOP" } else { "SHOP {it.number}" }
    (name, if it.is_in { euros } else { -euros })
  })
}

fn Printing.figure(self, euros: Int) -> Text {
  "{euros.abs().with_commas().replace(",", if @are_thousands { " " } else { "." })},00"
}

fn Printing.text(self) -> Text {
  var lines: List<Text> = ["Opening balance 0,00"], held = 0
  for at, (name, move) in @truth() {
    held += move
    amount = (if move < 0 { @signs.out } else { @signs.into }).replace("n", @figure(move))
    balance = if @payments[at].has_balance { @balance(held) } else { "" }
    lines.push("{13 + at}.03.2026 {name} {amount} {balance}")
  }

  if @has_closing { lines.push("Closing balance {@balance(held)}") }
  lines.join("\n")
}

fn Printing.balance(self, euros: Int) -> Text {
  @figure(euros) + if euros < 0 { "-" } else { "" }
}

test "whatever a bank means by such a space, each amount is the true one, once any question is answered" (
  printing: Printing,
) {
  var workbook = workbook_of([printing.text()], account: :bank)
  if report_of(workbook).findings.any(it => it.asks_meaning()) {
    workbook.statements[0].space = if printing.are_thousands { :thousands } else { :description }
  }

  report = report_of(workbook)
  expect report.entries.map(it => (it.description, it.amount()))
    == printing.truth().map(((name, move)) => (name, 100 * move.abs()))
}
