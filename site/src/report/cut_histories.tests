// A statement has whole days of a history, in an order of its own. A list has any run of that
// history's transactions, so it may begin or end partway through a day.
import random { Rng }
import time { Date }

import ../helpers { workbook_of }
import ./bookkeeping { lines_of }
import ./entry { Entry, Status }
import ./grouped_histories { expect_days_ended }
import ./printer {
  Fact, Format, Habits, figure, in_march, long, opening_of, plain, print, print_grouped,
  with_balances,
}
import ./report { Report, report_of }

table Event | heading: Str | payee: Str    | move: Int {
  coffee    | "Purchases"  | "CORNER CAFE" | -340
  paper     | "Purchases"  | "NEWSAGENT"   | -340
  cash      | "Debits"     | "ATM"         | -2_000
  sent      | "Debits"     | "R OKAFOR"    | -2_000
  repaid    | "Deposits"   | "R OKAFOR"    | 2_000
  refund    | "Deposits"   | "SHOE SHOP"   | 2_340
}

type Shown = each_row | each_day | never

data Look { shown: Shown, has_ends: Bool, has_signs: Bool, is_newest_first: Bool }

// `printed` is the statement's facts in its own order, and `listed` is the list's. `truth` has each
// fact that either has.
data Paste {
  truth: List<Fact>,
  printed: List<Fact>,
  listed: List<Fact>,
  is_grouped: Bool,
  look: Look,
  texts: List<Text>,
}

// With `is_distinct`, no two choices of transactions come to the same sum.
fn random_history(edit rng: Rng, is_distinct: Bool = false) -> List<Fact> {
  var facts = List<Fact>(), day = 13
  for at in 0..rng.between(2, 10) {
    if rng.chance(0.3) { day += 1 }
    event = Event.all[rng.below(Event.all.size)]
    move = if is_distinct { event.move / event.move.abs() * 3.pow(at) } else { event.move }
    facts.push(Fact { date: in_march(day), kind: event.heading, payee: event.payee, move })
  }

  with_balances(facts, 1_000_000)
}

// A list that stops partway through a day has no balance for that day's end.
fn print_list(history: [Fact], from: Int, to: Int, look: Look) -> Text {
  var lines = List<Text>()
  for at in from..to {
    fact = history[at]
    ends_day = history.get(at + 1)?.date != fact.date
    is_shown = look.shown == :each_row or (look.shown == :each_day and ends_day)
    sign = if not look.has_signs { "" } else if fact.move < 0 { "-" } else { "+" }
    balance = if is_shown { figure(fact.balance, plain) } else { "" }
    lines.push("{long(fact.date)} {fact.payee} {sign}{figure(fact.move.abs(), plain)} {balance}")
  }

  if look.is_newest_first { lines.reverse() }
  if look.has_ends {
    lines.insert(0, "Opening balance {figure(opening_of(history[from..]), plain)}")
    lines.push("Closing balance {figure(history[to - 1].balance, plain)}")
  }

  lines.join("\n")
}

// The statement has the days from some day to a later one, and shares at least one with the list.
fn paste_of(seed: Int, is_distinct: Bool = false) -> Paste {
  var rng = random.new(seed)
  history = random_history(edit rng, is_distinct: is_distinct)
  from = rng.below(history.size)
  to = rng.between(from + 1, history.size)
  met = history[rng.between(from, to - 1)].date.day
  (first, last) = (met - rng.below(4), met + rng.below(4))
  covered = history.filter(it => first <= it.date.day <= last)

  var shuffled = copy covered
  rng.shuffle(edit shuffled)
  is_grouped = rng.chance(0.5)
  printed = with_balances(
    shuffled.sorted_by(it => (it.date, if is_grouped { it.kind[..] } else { "" })),
    opening_of(covered),
  )

  has_daily_balances = rng.chance(0.5)
  statement = if is_grouped {
    print_grouped(printed, Format {
      dates: :named,
      has_totals: true,
      has_summary: false,
      has_page_breaks: false,
      has_daily_balances,
      is_backward: false,
      is_number_first: false,
      columns: 1,
    })
  } else {
    print(printed.map(it => Fact { ..it, kind: "" }), Habits { ..plain, has_daily_balances })
  }

  look = Look {
    shown: [Shown.each_row, :each_row, :each_day, :never][rng.below(4)],
    has_ends: rng.chance(0.25),
    has_signs: rng.chance(0.25),
    is_newest_first: rng.chance(0.5),
  }

  Paste {
    truth: history[..from].filter(it => first <= it.date.day)
      + history[from..to]
      + history[to..].filter(it => it.date.day <= last),
    printed,
    listed: history[from..to],
    is_grouped,
    look,
    texts: [statement, print_list(history, from, to, look)],
  }
}

// Returns the report for each order of pasting, once it's known which way each runs.
fn Paste.reports(self) -> List<Report> {
  [false, true].map(is_list_first => {
    var workbook = workbook_of(@texts, account: :bank)
    workbook.statements[0].is_newest_first = false
    workbook.statements[1].is_newest_first = @look.is_newest_first
    if is_list_first { workbook.statements.reverse() }
    report_of(workbook)
  })
}

// A list of one day can fit the statement's order by chance, and its balances then count. That can
// wrongly settle a sign that the statement leaves open when it's `alone`.
fn Paste.could_fit_by_chance(self, alone: [Entry]) -> Bool {
  @listed.all(it => it.date == @listed[0].date) and alone.any(it => it.in_or_out is not none)
}

fn asks_how_they_meet(report: Report) -> Bool {
  report.findings.any(it => it.remedies is [:choose_overlap(_)])
}

test "a list adds no row that the statement has, and reverses no sign, unless the page asks" (
  seed: Int,
) {
  paste = paste_of(seed)
  alone = report_of(workbook_of(paste.texts[..1], account: :bank)).entries
  for report in paste.reports().filter(it => not asks_how_they_meet(it)) {
    expect report.entries.map(it => (it.date, it.description, it.amount())).sorted()
      == paste.truth.map(it => (it.date, it.payee, it.move.abs())).sorted()
    expect report.entries.map(it => it.date) == paste.truth.map(it => it.date)
    expect report.findings.all(it => it.kind is not :difference | :gap)
    expect_days_ended(report)

    for own in alone.filter(it => it.in_or_out is none) {
      expect report.entries.first_where(it => it.sources.has(own.sources[0]))?.net() != -own.net()
    }

    if paste.could_fit_by_chance(alone) { continue }
    var moves = paste.truth.map(it => (it.date, it.payee, it.move))
    for entry in report.entries.filter(it => it.in_or_out is none) {
      at = moves.find((entry.date, entry.description, entry.net()))
      expect at is not none
      moves.remove(at else panic("it was found"))
    }
  }
}

// The order that a day goes in, if the list has only part of it.
fn Paste.order_of(self, date: Date) -> List<Int> {
  listed = @listed.filter(it => it.date == date).map(it => it.move)
  printed = @printed.filter(it => it.date == date).map(it => it.move)
  others = printed.filter(move => not listed.has(move))
  if not @is_grouped or @listed.all(it => it.date == date) { return printed }
  if @listed[0].date == date { others + listed } else { listed + others }
}

test "where the balances leave no doubt, the page doesn't ask, and a cut day has its order" (
  seed: Int,
) {
  paste = paste_of(seed, is_distinct: true)
  if paste.look.shown != :each_row { return }
  for report in paste.reports() {
    expect not asks_how_they_meet(report)
    expect report.entries.size == paste.truth.size
    for day in paste.printed.chunks_by(it => it.date) {
      date = day[0].date
      if paste.listed.count(it => it.date == date) == day.size { continue }
      entries = report.entries.filter(it => it.date == date)
      expect entries.map(it => (it.net(), it.status))
        == paste.order_of(date).map(move => (move, Status.verified))
    }
  }
}

// The IDs that whole days of a history should have.
fn true_ids(history: [Fact]) -> List<Text> {
  var ids = List<Text>()
  for at, fact in history {
    nth = history[..=at].count(it => it.date == fact.date and it.move == fact.move)
    ids.push("{if fact.move < 0 { "out" } else { "in" }}-{fact.date}-{fact.move.abs()}-{nth}")
  }

  ids.sorted()
}

test "a whole day has the same IDs, with or without a list, and in either order of pasting" (
  seed: Int,
) {
  paste = paste_of(seed)
  alone = report_of(workbook_of(paste.texts[..1], account: :bank))
  for report in [alone] + paste.reports() {
    if report.findings.any(it => it.kind == :question) { continue }
    lines = lines_of(report).filter(line => paste.printed.any(it => it.date == line.date))
    expect lines.map(it => (it.id.date, it.id.cents.abs())).sorted()
      == paste.printed.map(it => (it.date, it.move.abs())).sorted()
    if paste.could_fit_by_chance(alone.entries) { continue }
    expect lines.map(it => it.id.written()).sorted() == true_ids(paste.printed)
  }
}
