// A bank for the tests. It prints statements from a true history, in several layouts, and loses
// the signs as a copy does.
import time { Date }

pub type Layout = one_line | amount_first | amount_last | cell_per_line
pub type DateStyle = named | american | iso

pub data Habits {
  layout: Layout,
  dates: DateStyle,
  has_decimal_comma: Bool,
  has_daily_balances: Bool,
  is_newest_first: Bool,
}

// `balance` is the one after it.
pub data Fact { date: Date, kind: Text, payee: Text, move: Int, balance: Int }

const months: List<Text> = [
  "Jan", "Feb", "Mar", "Apr", "May", "Jun", "Jul", "Aug", "Sep", "Oct", "Nov", "Dec",
]

// There has to be at least one fact.
pub fn print(facts: [Fact], habits: Habits) -> Text {
  (first, last) = (facts[0], facts[facts.size - 1])
  var entries = List<Text>()
  for at, fact in facts {
    ends_day = facts.get(at + 1)?.date != fact.date
    entries.push(entry(fact, habits, has_balance: ends_day or not habits.has_daily_balances))
  }

  if habits.is_newest_first { entries.reverse() }
  """
    Tern Bank
    Statement period {long(first.date)} to {long(last.date)}
    Opening balance {figure(first.balance - first.move, habits)}
    Closing balance {figure(last.balance, habits)}
    Date Description Paid out Paid in Balance
    {entries.join("\n")}
    Page 1 of 1
    """
}

fn entry(fact: Fact, habits: Habits, has_balance: Bool = true) -> Text {
  date = short(fact.date, habits.dates)
  amount = figure(fact.move.abs(), habits)
  balance = if has_balance { figure(fact.balance, habits) } else { "" }
  match habits.layout {
    :one_line => "{date}\t{fact.kind} {fact.payee}\t{amount}\t{balance}"
    :amount_first => "{date} {fact.kind} {amount} {balance}\n{fact.payee}"
    :amount_last => "{date} {fact.kind}\n{fact.payee} {amount} {balance}"
    :cell_per_line => "{date}\n{fact.kind}\n{fact.payee}\n{amount}\n{balance}"
  }
}

pub fn long(date: Date) -> Text { "{date.day} {months[date.month - 1]} {date.year}" }

pub fn short(date: Date, style: DateStyle) -> Text {
  match style {
    :named => "{date.day.zero_pad(2)} {months[date.month - 1]}"
    :american => "{date.month.zero_pad(2)}/{date.day.zero_pad(2)}"
    :iso => "{date}"
  }
}

pub fn figure(cents: Int, habits: Habits) -> Text {
  (whole, part) = ((cents.abs() / 100).with_commas(), (cents.abs() % 100).zero_pad(2))
  number = if habits.has_decimal_comma {
    "{whole.replace(",", ".")},{part}"
  } else {
    "{whole}.{part}"
  }

  if cents < 0 { "{number} DR" } else { number }
}
