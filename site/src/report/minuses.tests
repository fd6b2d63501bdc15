// A minus on a card's statement may be a payment, or it may be spending.
import ../helpers { outline, table_of, workbook_of }
import ./report { report_of }

const website = """
  Previous balance -100.00
  13 Mar 2026 CAFE -3.00 -103.00
  14 Mar 2026 PAYMENT 50.00 -53.00
  """

const question = "question: What does a minus mean on statement A?"

test "a card's purchase with a minus isn't verified as money in" {
  expect table_of([website], account: :card)
    == ["2026-03-13 CAFE 3.00 103.00 question A2", "2026-03-14 PAYMENT −50.00 53.00 question A3"]
  expect outline([website], account: :card) == ["{question} at A1"]
}

// How issuers print spending, a payment, what's owed and a balance in credit, round the number (n).
table Issuer | spent: Str | paid: Str | owed: Str | credit: Str {
  paper      | "n"        | "-n"      | "n"       | "-n"
  lettered   | "n"        | "n CR"    | "n"       | "n CR"
  signed     | "-n"       | "n"       | "-n"      | "n"
  bracketed  | "(n)"      | "+n"      | "(n)"     | "+n"
  unsigned   | "n"        | "n"       | "n-"      | "n"
  mixed      | "-n"       | "n CR"    | "n"       | "n CR"
}

data Event { is_payment: Bool, has_balance: Bool }

// Each is twice the size of the one before, so only one choice of signs ever fits.
fn moves_of(events: [Event]) -> List<Int> {
  List.filled_by(
    min(6, events.size),
    at => (if events[at].is_payment { 2 } else { -2 }) * 2.pow(at),
  )
}

fn figure(pounds: Int, negative: Str, positive: Str) -> Text {
  (if pounds < 0 { negative } else { positive }).replace("n", "{pounds.abs()}.00")
}

// The card starts with 5.00 owed, and may go into credit.
fn statement_of(events: [Event], issuer: Issuer, is_newest_first: Bool) -> Text {
  var held = -5
  var lines: List<Text> = ["Previous balance {figure(held, issuer.owed, issuer.credit)}"]
  for at, move in moves_of(events) {
    held += move
    balance = if events[at].has_balance { figure(held, issuer.owed, issuer.credit) } else { "" }
    lines.push("{13 + at} Mar 2026 SHOP {figure(move, issuer.spent, issuer.paid)} {balance}")
  }

  lines.push("New balance {figure(held, issuer.owed, issuer.credit)}")
  if is_newest_first { lines.reverse() }
  lines.join("\n")
}

test "however a card prints its figures, a verified sign is the true one" (
  events: List<Event>,
  issuer: Issuer,
  is_newest_first: Bool,
) {
  workbook = workbook_of([statement_of(events, issuer, is_newest_first)], account: :card)
  for at, entry in report_of(workbook).entries {
    expect entry.status != :verified or entry.net() == 100 * moves_of(events)[at]
  }
}
