// A statement that's read the wrong way up can add up just as well, with every sign reversed.
import ../helpers { outline, table_of, workbook_of }
import ./report { report_of }

test "the balances round one day's transactions can say that the newest is at the top" {
  for (top, foot) in [
    ("Balance carried forward", "Balance brought forward"),
    ("31 Mar 2026 Balance", "1 Mar 2026 Balance"),
    ("Balance on 31 March 2026", "Balance on 1 March 2026"),
  ] {
    expect table_of(["{top} 96.50\n3 Mar 2026 CAFE 3.50\n{foot} 100.00"])
      == ["2026-03-03 CAFE −3.50 96.50 verified A2"]
  }
}

test "the balance that's brought forward at the foot comes before the row above it" {
  text = "Carried forward 94.50\n4 Mar 2026 BUS 2.00\n3 Mar 2026 CAFE 3.50\nBrought forward 100.00"
  expect outline([text]) == []
}

test "one late entry doesn't turn a statement round against its balances" {
  text = "Opening balance 100.00\n3 Mar 2026 CAFE 5.00 95.00\n2 Mar 2026 CAFE 5.00 90.00"
  expect outline([text]) == ["question: Which way does statement A run? at A2 A3"]
}

table Ends | earlier: Str              | later: Str {
  summary  | "Opening balance"         | "Closing balance"
  forward  | "Balance brought forward" | "Balance carried forward"
  dated    | "1 Mar 2026 Balance"      | "31 Mar 2026 Balance"
  worded   | "Balance on 1 March 2026" | "Balance on 31 March 2026"
}

type Move = Int where -2 <= it <= 2 and it != 0

data Purchase { move: Move, is_next_day: Bool, has_balance: Bool }

// The lines of a true statement, oldest first. If it `ends_late`, its last row is dated first.
fn lines_of(purchases: [Purchase], ends: Ends, ends_late: Bool = false) -> List<Text> {
  var lines: List<Text> = ["{ends.earlier} 50.00"], held = 50, day = 13
  for at, purchase in purchases {
    held += purchase.move
    if purchase.is_next_day { day += 1 }
    if ends_late and at == purchases.size - 1 { day = 12 }
    balance = if purchase.has_balance or ends_late { "{held}.00" } else { "" }
    lines.push("{day} Mar 2026 SHOP {at} {purchase.move.abs()}.00 {balance}")
  }

  lines + ["{ends.later} {held}.00"]
}

test "whichever way up a true statement is, no verified sign is wrong" (
  drawn: List<Purchase>,
  ends: Ends,
  ends_late: Bool,
  is_newest_first: Bool,
) {
  purchases = drawn.first_items(4)
  var lines = lines_of(purchases, ends, ends_late: ends_late)
  if is_newest_first { lines.reverse() }
  var workbook = workbook_of([lines.join("\n")], account: :bank)

  // If it adds up the other way too, it's just as much a statement with no late entry.
  var turned = copy workbook
  turned.statements[0].is_newest_first = not is_newest_first
  if ends_late and report_of(turned).findings == [] { return }

  for entry in report_of(workbook).entries.filter(it => it.status == :verified) {
    at = entry.description.trim_prefix("SHOP ").to_int() else panic("each shop has its number")
    expect entry.net() == 100 * purchases[at].move
  }

  // Once it's known which way it runs, it adds up.
  workbook.statements[0].is_newest_first = is_newest_first
  expect purchases.is_empty() or report_of(workbook).findings.all(it => it.kind == :question)
}

test "the page asks if the opening balance points one way, and the closing balance the other" {
  text = """
    Opening balance 50.00
    13 Mar 2026 A 1.00 49.00
    B 1.00
    C 1.00 51.00
    D 2.00
    Closing balance 49.00
    """
  expect outline([text]) == ["question: Which way does statement A run? at A2 A5"]
}
