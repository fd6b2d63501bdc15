// A minus on a card's statement may be a payment, or it may be spending.
import ../helpers { outline, table_of, workbook_of }
import ../ledger/row { Place }
import ../reading/account { MinusMeaning }
import ../workbook { Workbook }
import ./report { report_of }

const website = """
  Previous balance -100.00
  13 Mar 2026 CAFE -3.00 -103.00
  14 Mar 2026 PAYMENT 50.00 -53.00
  """

const question = "question: What does a minus mean on statement A?"

test "a card's purchase with a minus isn't verified as money in" {
  expect table_of([website], account: :card)
    == ["2026-03-13 CAFE 3.00 103.00 question A2", "2026-03-14 PAYMENT −50.00 53.00 question A3"]
  expect outline([website], account: :card) == ["{question} at A1"]
}

fn answered(text: Text, minus: MinusMeaning) -> Workbook {
  var workbook = workbook_of([text], account: :card)
  workbook.statements[0].minus = minus
  workbook
}

// Returns each verified row's amount and balance, in cents.
fn verified(workbook: Workbook) -> List<(Int, Int?)> {
  report_of(workbook).entries
    .filter(it => it.status == :verified)
    .map(it => (it.net(), it.balance?.units))
}

fn with_amounts(cafe: Str, grocer: Str, payment: Str) -> Text {
  """
    Previous balance 100.00
    13 Mar 2026 CAFE {cafe}
    14 Mar 2026 GROCER {grocer}
    15 Mar 2026 PAYMENT {payment}
    New balance 73.00
    """
}

const owing: List<(Int, Int?)> = [(-300, -10_300), (-2000, -12_300), (5000, -7300)]

test "if no balance has a minus, spending adds to what's owed" {
  text = with_amounts("-3.00", "-20.00", "50.00")
  expect outline([text], account: :card)
    == ["{question} at A2", "difference: At best, 46.00 is unexplained at A1 A5"]
  expect verified(answered(text, :spending)) == owing
  expect verified(answered(with_amounts("3.00 DR", "-20.00", "50.00 CR"), :spending)) == owing
}

test "a minus on no more than half of the amounts is a payment, without a question" {
  text = with_amounts("3.00", "20.00", "-50.00")
  expect outline([text], account: :card) == []
  expect verified(workbook_of([text], account: :card)) == owing
  expect outline([text.replace("3.00\n14 Mar 2026 GROCER 20.00", "23.00")], account: :card) == []
}

test "the question is pinned to the top minus, whichever way the statement runs" {
  text = "Payments -9.00\n14 Mar 2026 PAYMENT 50.00 -53.00\n13 Mar 2026 CAFE -3.00 -103.00"
  expect outline([text], account: :card)[0] == "{question} at A2"
}

test "it's only asked once she has said that it's a card" {
  expect outline([website], account: :bank) == [] and outline([website]) == []
  expect outline(["Credit limit 900.00\n{website}"]) == ["question: Is this a credit card? at A1"]
}

test "both halves of a statement that's split keep its answer" {
  var workbook = answered(website, :spending)
  workbook.split_at(Place { statement: 1, line: 3 })
  expect verified(workbook) == [(-300, -10_300), (5000, -5300)]
}

// How issuers print spending, a payment, what's owed and a balance in credit, round the number (n).
table Issuer | spent: Str | paid: Str | owed: Str | credit: Str {
  paper      | "n"        | "-n"      | "n"       | "-n"
  lettered   | "n"        | "n CR"    | "n"       | "n CR"
  signed     | "-n"       | "n"       | "-n"      | "n"
  bracketed  | "(n)"      | "+n"      | "(n)"     | "+n"
  unsigned   | "n"        | "n"       | "n-"      | "n"
  mixed      | "-n"       | "n CR"    | "n"       | "n CR"
}

data Event { is_payment: Bool, has_balance: Bool }

// Each is twice the size of the one before, so only one choice of signs ever fits.
fn moves_of(events: [Event]) -> List<Int> {
  List.filled_by(
    min(6, events.size),
    at => (if events[at].is_payment { 2 } else { -2 }) * 2.pow(at),
  )
}

fn figure(pounds: Int, negative: Str, positive: Str) -> Text {
  (if pounds < 0 { negative } else { positive }).replace("n", "{pounds.abs()}.00")
}

// The card starts with 5.00 owed, and may go into credit.
fn statement_of(events: [Event], issuer: Issuer, is_newest_first: Bool) -> Text {
  var held = -5
  var lines: List<Text> = ["Previous balance {figure(held, issuer.owed, issuer.credit)}"]
  for at, move in moves_of(events) {
    held += move
    balance = if events[at].has_balance { figure(held, issuer.owed, issuer.credit) } else { "" }
    lines.push("{13 + at} Mar 2026 SHOP {figure(move, issuer.spent, issuer.paid)} {balance}")
  }

  lines.push("New balance {figure(held, issuer.owed, issuer.credit)}")
  if is_newest_first { lines.reverse() }
  lines.join("\n")
}

test "however a card prints its figures, a verified sign is the true one" (
  events: List<Event>,
  issuer: Issuer,
  is_newest_first: Bool,
) {
  workbook = workbook_of([statement_of(events, issuer, is_newest_first)], account: :card)
  for at, entry in report_of(workbook).entries {
    expect entry.status != :verified or entry.net() == 100 * moves_of(events)[at]
  }

  // The true answer verifies every row.
  minus: MinusMeaning = if issuer is :paper | :lettered { :payment } else { :spending }
  rows = verified(answered(workbook.statements[0].text, minus))
  expect rows.map(it => it.0) == moves_of(events).map(it => 100 * it)
  expect rows.is_empty() or rows.last()?.1 == 100 * (moves_of(events).sum() - 5)
}
