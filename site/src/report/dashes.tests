// A dash by itself before a balance may be an empty column, or it may be a minus.
import ../helpers { outline, table_of, workbook_of }
import ./report { report_of }

const overdrawn = """
  Opening balance - 100.00
  13 Mar 2026 CAFE 3.00 - 103.00
  14 Mar 2026 GROCER 20.00 - 123.00
  """

const question = "question: What does a dash before a balance mean on statement A?"

test "an overdraft whose minus stands by itself isn't verified as savings" {
  expect table_of([overdrawn])
    == ["2026-03-13 CAFE 3.00 103.00 question A2", "2026-03-14 GROCER 20.00 123.00 question A3"]
  expect outline([overdrawn]) == ["{question} at A1"]
}

table Dash | text: Str {
  hyphen   | "-"
  en       | "–"
  em       | "—"
}

// How banks print a purchase, a deposit and an overdraft, round the number (n) and the dash (d).
table Bank | spent: Str | paid: Str | owed: Str {
  apart    | "n"        | "n"       | "d n"
  symbol   | "£n"       | "£n"      | "d £ n"
  columns  | "n d"      | "d n"     | "n DR"
  joined   | "n d"      | "d n"     | "-n"
}

type Pounds = Int where -3 <= it <= 3

data Event { move: Pounds, is_next_day: Bool, has_balance: Bool }

data Printing {
  opening: Pounds,
  events: List<Event>,
  bank: Bank,
  dash: Dash,
  is_newest_first: Bool,
}

fn Printing.figure(self, pounds: Int, negative: Str, positive: Str) -> Text {
  shape = if pounds < 0 { negative } else { positive }
  shape.replace("d", @dash.text).replace("n", "{pounds.abs()}.00")
}

// Each shop's name is its true move.
fn Printing.text(self) -> Text {
  var held: Int = @opening, day = 13
  var lines: List<Text> = ["Opening balance {@figure(held, @bank.owed, "n")}"]
  for event in @events.first_items(5) {
    held += event.move
    if event.is_next_day { day += 1 }
    amount = @figure(event.move, @bank.spent, @bank.paid)
    balance = if event.has_balance { @figure(held, @bank.owed, "n") } else { "" }
    lines.push("{day} Mar 2026 SHOP{event.move} {amount} {balance}")
  }

  lines.push("Closing balance {@figure(held, @bank.owed, "n")}")
  if @is_newest_first { lines.reverse() }
  lines.join("\n")
}

test "whatever a bank means by a dash, a verified sign is the true one" (printing: Printing) {
  for entry in report_of(workbook_of([printing.text()], account: :bank)).entries {
    expect entry.status != :verified or entry.description == "SHOP{entry.net() / 100}"
  }
}
