// With decimal commas, a space may part an amount's thousands, or end its description.
import ../helpers { outline, table_of, workbook_of }
import ./report { report_of }

const signed = """
  Opening balance 100,00
  15.03.2026 SALARY +2 500,00
  16.03.2026 RENT -2 300,00
  Closing balance 300,00
  """

test "a sign that begins the thousands keeps them with their amount" {
  expect outline([signed]) == []
  expect table_of([signed]) == [
    "2026-03-15 SALARY 2,500.00 2600.00 verified A2",
    "2026-03-16 RENT −2,300.00 300.00 verified A3",
  ]
}

pub const rent = "15.03.2026 RENT 1 200,00-\n17.03.2026 CAFE 3,40-"
const question = "question: Is a space in an amount between its thousands on statement A?"

test "if just one reading fits the balances, it's used without a question" {
  (owed, held) = ("703,40-", "296,60")
  text = "Opening balance 500,00\n{rent}\nClosing balance"
  expect outline(["{text} {owed}"]) == [] and outline(["{text} {held}"]) == []
  expect table_of(["{text} {owed}"])[0] == "2026-03-15 RENT −1,200.00 -700.00 verified A2"
  expect table_of(["{text} {held}"])[0] == "2026-03-15 RENT 1 −200.00 300.00 verified A2"
}

test "with nothing to go by, the page asks" { expect outline([rent])[0] == "{question} at A1" }

test "a decimal point is left alone" {
  text = "15 Mar 2026 CHECK 101 200.00-"
  expect table_of([text]) == ["2026-03-15 CHECK 101 −200.00 _ unchecked A1"]
  expect report_of(workbook_of([text])).findings.all(it => it.kind != :question)
}
