// A bank for the tests. It prints statements from a true history, in several layouts, and loses
// the signs as a copy does.
import time { Date }

pub type Layout = one_line | amount_first | amount_last | cell_per_line
pub type DateStyle = named | american | iso

pub data Habits {
  layout: Layout,
  dates: DateStyle,
  has_decimal_comma: Bool,
  has_daily_balances: Bool,
  is_newest_first: Bool,
}

pub const plain = Habits {
  layout: :one_line,
  dates: :named,
  has_decimal_comma: false,
  has_daily_balances: false,
  is_newest_first: false,
}

type Columns = Int where 1 <= it <= 3

// How a statement that's grouped by kind is laid out.
pub data Format {
  dates: DateStyle,
  has_totals: Bool,
  has_summary: Bool,
  has_page_breaks: Bool,
  has_daily_balances: Bool,
  is_backward: Bool,
  is_number_first: Bool,
  columns: Columns,
}

// `balance` is the one after it, which `with_balances` works out.
pub data Fact { date: Date, kind: Text, payee: Text, move: Int, balance: Int = 0 }

pub const checks_heading = "Checks Paid"

const months: List<Text> = [
  "Jan", "Feb", "Mar", "Apr", "May", "Jun", "Jul", "Aug", "Sep", "Oct", "Nov", "Dec",
]

pub fn in_march(day: Int) -> Date { Date.of(2026, 3, day) else panic("no such day") }

// Makes a true history of the facts, by keeping a running balance.
pub fn with_balances(take facts: List<Fact>, opening: Int) -> List<Fact> {
  var balance = opening
  for edit fact in facts {
    balance += fact.move
    fact.balance = balance
  }

  facts
}

pub fn opening_of(facts: [Fact]) -> Int { facts[0].balance - facts[0].move }

// There has to be at least one fact.
pub fn print(facts: [Fact], habits: Habits) -> Text {
  (first, last) = (facts[0], facts[facts.size - 1])
  var entries = List<Text>()
  for at, fact in facts {
    ends_day = facts.get(at + 1)?.date != fact.date
    entries.push(entry(fact, habits, has_balance: ends_day or not habits.has_daily_balances))
  }

  if habits.is_newest_first { entries.reverse() }
  """
    Tern Bank
    Statement period {long(first.date)} to {long(last.date)}
    Opening balance {figure(opening_of(facts), habits)}
    Closing balance {figure(last.balance, habits)}
    Date Description Paid out Paid in Balance
    {entries.join("\n")}
    Page 1 of 1
    """
}

fn entry(fact: Fact, habits: Habits, has_balance: Bool = true) -> Text {
  date = short(fact.date, habits.dates)
  amount = figure(fact.move.abs(), habits)
  balance = if has_balance { figure(fact.balance, habits) } else { "" }
  match habits.layout {
    :one_line => "{date}\t{fact.kind} {fact.payee}\t{amount}\t{balance}"
    :amount_first => "{date} {fact.kind} {amount} {balance}\n{fact.payee}"
    :amount_last => "{date} {fact.kind}\n{fact.payee} {amount} {balance}"
    :cell_per_line => "{date}\n{fact.kind}\n{fact.payee}\n{amount}\n{balance}"
  }
}

// Each fact's kind is its section's heading. There has to be at least one fact.
pub fn print_grouped(facts: [Fact], format: Format) -> Text {
  (first, last) = (facts[0], facts[facts.size - 1])
  var sections = facts.group_by(fact => fact.kind).values().sorted_by(it => it[0].kind[..])
  if format.is_backward { sections.reverse() }
  var lines: List<Text> = [
    "Statement period {long(first.date)} to {long(last.date)}",
    "Beginning balance {figure(opening_of(facts), plain)}",
  ]

  if format.has_summary { lines += sections.map(it => "{it[0].kind} {total(it)}") }
  lines.push("Ending balance {figure(last.balance, plain)}")
  for section in sections {
    lines.push(section[0].kind)
    for at, line in lines_of(section, format) {
      if format.has_page_breaks and at == 1 { lines += ["Page 2", "{section[0].kind} (continued)"] }
      lines.push(line)
    }

    if format.has_totals or sections.size == 1 {
      lines.push("Total {section[0].kind} {total(section)}")
    }
  }

  if format.has_daily_balances {
    var ends = facts.chunks_by(fact => fact.date).map(day => day[day.size - 1])
    if format.is_backward { ends.reverse() }
    lines.push("Daily ending balance")
    lines += in_columns(
      ends.map(it => "{short(it.date, format.dates)} {figure(it.balance, plain)}"),
      format,
    )
  }

  lines.join("\n")
}

fn lines_of(section: [Fact], format: Format) -> List<Text> {
  lines = section.map(fact => {
    (date, amount) = (short(fact.date, format.dates), figure(fact.move.abs(), plain))
    number = fact.payee.strip_prefix("Check ") else return "{date} {fact.payee} {amount}"
    if format.is_number_first { "{number} {date} {amount}" } else { "{date} {number} {amount}" }
  })

  if section[0].kind == checks_heading { in_columns(lines, format) } else { lines }
}

fn in_columns(cells: [Text], format: Format) -> List<Text> {
  cells.chunks(format.columns).list().map(line => line.join(" "))
}

fn total(facts: [Fact]) -> Text { figure(facts.sum(fact => fact.move).abs(), plain) }

pub fn long(date: Date) -> Text { "{date.day} {months[date.month - 1]} {date.year}" }

pub fn short(date: Date, style: DateStyle) -> Text {
  match style {
    :named => "{date.day.zero_pad(2)} {months[date.month - 1]}"
    :american => "{date.month.zero_pad(2)}/{date.day.zero_pad(2)}"
    :iso => "{date}"
  }
}

pub fn figure(cents: Int, habits: Habits) -> Text {
  (whole, part) = ((cents.abs() / 100).with_commas(), (cents.abs() % 100).zero_pad(2))
  number = if habits.has_decimal_comma {
    "{whole.replace(",", ".")},{part}"
  } else {
    "{whole}.{part}"
  }

  if cents < 0 { "{number} DR" } else { number }
}
