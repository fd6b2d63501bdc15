// A transaction that can't be read has to be pointed out, and other lines with sums have to not be.
import ../helpers { outline, workbook_of }
import ../ledger/row { Place }
import ./fixtures { march_heading }
import ./report { report_of }

// The lines that the page offers to leave out.
fn warned(text: Text) -> List<Int> {
  report_of(workbook_of([text])).findings
    .filter(it => it.kind == :warning and it.remedies is [:leave_out(_)])
    .flat_map(it => it.places.map(place => place.line))
}

test "a row with something after its figures, or that's worded like a total, is pointed out" {
  line =
    each("BUS 2.00 94.60 *", "BUS -2.00 Pending", "MONEY IN 20.00 116.60", "MONEY OUT 3.00 93.60")
  expect warned("{march_heading}\n2 Mar CAFE 3.40 96.60\n{line}") == [4]
}

test "so is a top row whose amount has no decimals" {
  text = """
    3 Mar 2026 RENT -500
    2 Mar 2026 CAFE -3.40 96.60
    1 Mar 2026 BUS -2.00 100.00
    Opening balance 102.00
    """
  expect warned(text) == [1]
}

test "a total, and a line that continues a description, aren't" {
  text = """
    {march_heading}
    2 Mar HOTEL 20.00 80.00
    Amount in EUR 23.20
    3 Mar CAFE 3.40 76.60
    Total money out 23.40
    Closing balance 76.60
    """
  expect outline([text]) == [] and report_of(workbook_of([text])).totals().verified == 2
}

table Wording | text: Str {
  bus         | "BUS"
  money_in    | "MONEY IN"
  money_out   | "MONEY OUT"
  vat         | "VAT"
  payments    | "Payments"
  wordy       | "CARD PAYMENT TO THE OLD SHIP INN BY THE HARBOUR WALL AT WHITBY"
}

table Ending | text: Str {
  clean      | ""
  star       | " *"
  close_star | "*"
  pending    | " Pending"
}

data Purchase { wording: Wording, ending: Ending, has_date: Bool }

// The amounts are such that no row's could be a total of those above it.
test "however a row is worded or ends, it's in the table or pointed out" (
  drawn: List<Purchase>,
  has_signs: Bool,
  has_balances: Bool,
) {
  var lines: List<Text> = ["2 Mar CAFE 1.00 99.00"], held = 99, amount = 1
  purchases = drawn.first_items(4)
  for at, it in purchases {
    // With one figure, it may look just like a summary's line or small print, as README.md says.
    is_like_total = it.wording is :money_in | :money_out | :payments
    if not has_balances and is_like_total and at > 0 { break }
    if not has_balances and not has_signs and it.wording != :bus { break }
    amount *= 2
    held -= amount
    date = if it.has_date { "{3 + at} Mar" } else { "" }
    figures =
      "{if has_signs { "-" } else { "" }}{amount}.00{if has_balances { " {held}.00" } else { "" }}"
    lines.push("{date} {it.wording.text} {figures}{it.ending.text}")
  }

  text = "{march_heading}\n{lines.join("\n")}"
  rows = report_of(workbook_of([text])).entries.map(it => it.sources[0].line)
  expect (rows + warned(text)).sorted() == List.filled_by(lines.size, at => 3 + at)
}

test "however a top row's amount lacks its decimals, it's pointed out" {
  amount =
    each("-500", "500", "+1,200", "-£500", "500-", "(500)", "-500.5", "500 CR", "-500 Pending")
  row = each("3 Mar 2026 RENT {amount}", "3 Mar 2026\nRENT {amount}", "3 Mar 2026\nRENT\n{amount}")
  for top in ["", "Recent activity\nDate Description Amount Balance\n"] {
    text = "{top}{row}\n2 Mar 2026 CAFE -3.40 96.60\nOpening balance 100.00"
    expect warned(text) == ["{top}{row}".lines().size]
  }
}

// Each of these may come under a row.
const continuations: List<Text> = [
  "Amount in EUR 23.20",
  "EUR 23.20 @ 1.1600",
  "23.20 EUR",
  "-23.20 EUR",
  "Amount 23.20 USD",
  "Exchange rate 1.16 applied",
  "Includes a fee of 0.50 for cash",
  "Interest at 1.25 % AER",
  "Fuel 23.45 litres",
  "Tip 2.00 added",
  "Card ending -1234",
  "Tel +447700900123",
  "Room 500",
  "Card (4412)",
]

// Each of these may come under the last.
const totals: List<Text> = [
  "Total money out 23.40", "Money out 23.40", "Money in 0.00\nMoney out 23.40", "Totals 0.00 23.40",
  "Total money out 23.40 *", "Payments 23.40 76.60", "Overdraft limit 500.00",
  "Available balance 576.60", "Money in 900.00\nMoney out 823.40",
]

// And these above the first.
const headings: List<Text> = [
  "31 March 2026 Page 1 of 2",
  "31 March 2026 Statement 12",
  "31 March 2026\nMr Smith\nPO Box 6597",
  "31 March 2026 Tern Bank 0800 123 456",
  "Money in 0.00\nMoney out -23.40",
  "Current balance 76.60 *",
  "31 March 2026\nFlat 4\nDate Description Amount",
  "1 March 2026 to 31 March 2026",
]

fn two_rows(heading: Str = "", continuation: Str = "", total: Str = "") -> Text {
  "{heading}\n2 Mar 2026 HOTEL -20.00 80.00\n{continuation}\n3 Mar 2026 CAFE -3.40 76.60\n{total}"
}

test "no heading, total or line of a description is pointed out" {
  for line in continuations { expect warned(two_rows(continuation: line)) == [] }
  for line in totals { expect warned(two_rows(total: line)) == [] }
  for line in headings { expect warned(two_rows(heading: line)) == [] }
}

test "leaving such a line out ends its warning, and it still dates the row under it" {
  text = "{march_heading}\n2 Mar CAFE -3.40\n3 Mar BUS -2.00 Pending\nTEA -1.00"
  expect warned(text) == [4] and warned(text.replace("Pending", "Pending [skip]")) == []
  expect report_of(workbook_of([text.replace("Pending", "Pending [skip]")])).entries
      .map(it => (it.date.day, it.description))
    == [(2, "CAFE"), (3, "TEA")]
}
