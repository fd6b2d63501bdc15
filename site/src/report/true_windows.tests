// Statements that are true pieces of one history, which is nearly all the same shop and amount.
import ../helpers { today, workbook_of }
import ./printer { Fact, figure, in_march, long, opening_of, plain, with_balances }
import ./report { report_of }

type Edge = Int where 0 <= it <= 7
type Shown = each_row | each_day | never

data Event { is_refund: Bool, is_next_day: Bool }

// It starts `back` rows before the end of those before it, so that there's no gap.
data Window { back: Edge, length: Edge, shown: Shown, has_opening: Bool, has_closing: Bool }

fn shop_visits(events: [Event]) -> List<Fact> {
  var facts = List<Fact>(), day = 13
  for event in events.first_items(8) {
    if event.is_next_day { day += 1 }
    move = if event.is_refund { 2000 } else { -2000 }
    facts.push(Fact { date: in_march(day), kind: "", payee: "SHOP", move })
  }

  with_balances(facts, 50_000)
}

// Its transactions begin on the second line.
fn text_of(facts: [Fact], window: Window) -> Text {
  var lines: List<Text> = [
    if window.has_opening { "Opening balance {figure(opening_of(facts), plain)}" } else { "" },
  ]
  for at, fact in facts {
    ends_day = facts.get(at + 1)?.date != fact.date
    is_shown = window.shown == :each_row or (window.shown == :each_day and ends_day)
    balance = if is_shown { figure(fact.balance, plain) } else { "" }
    lines.push("{long(fact.date)} SHOP 20.00 {balance}")
  }

  if window.has_closing {
    lines.push("Closing balance {figure(facts[facts.size - 1].balance, plain)}")
  }

  lines.join("\n")
}

test "however two true statements overlap, a verified sign is the true one" (
  events: List<Event>,
  windows: (Window, Window),
  is_pasted_backward: Bool,
  has_earlier: Bool,
) {
  facts = shop_visits(events)
  var pieces = List<(Int, Text)>(), covered = 0
  for window in [windows.0, windows.1] {
    start = max(0, covered - window.back)
    end = min(facts.size, start + window.length)
    if start < end { pieces.push((start, text_of(facts[start..end], window))) }
    covered = max(covered, end)
  }

  if is_pasted_backward { pieces.reverse() }
  var workbook = workbook_of(pieces.map(it => it.1), account: :bank)
  if has_earlier { _ = workbook.add("12 Mar 2026 PAY 7.00", today) }
  for edit statement in workbook.statements { statement.is_newest_first = false }
  for entry in report_of(workbook).entries.filter(it => it.status == :verified) {
    for place in entry.sources.filter(it => it.statement <= pieces.size) {
      expect entry.net() == facts[pieces[place.statement - 1].0 + place.line - 2].move
    }
  }
}

test "however many pieces a day is in, what's verified is true, and the all-clear has no extra row" (
  refunds: List<Bool>,
  cuts: List<(Edge, Edge, Shown)>,
  whole_at: Edge,
) {
  facts =
    shop_visits(refunds.first_items(4).map(is_refund => Event { is_refund, is_next_day: false }))
  if facts.is_empty() { return }

  // One piece is the whole day, so that there's no gap.
  var spans = cuts.first_items(3).map(((from, length, shown)) => {
    start = from % facts.size
    (start, start + 1 + length % (facts.size - start), shown)
  })

  spans.insert(min(whole_at, spans.size), (0, facts.size, :each_day))
  texts = spans.map(((start, end, shown)) => {
    text_of(facts[start..end], Window {
      back: 0,
      length: 0,
      shown,
      has_opening: true,
      has_closing: true,
    })
  })

  var workbook = workbook_of(texts, account: :bank)
  for edit statement in workbook.statements { statement.is_newest_first = false }
  report = report_of(workbook)
  expect not report.findings.is_empty() or report.entries.size == facts.size
  for entry in report.entries.filter(it => it.status == :verified) {
    for place in entry.sources {
      expect entry.net() == facts[spans[place.statement - 1].0 + place.line - 2].move
    }
  }
}
