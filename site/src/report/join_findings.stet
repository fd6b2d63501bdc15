// Says what's uncertain about how the statements meet.
import time

import ../ledger/join { Doubt }
import ../ledger/row { Place }
import ../reading/reading { Reading }
import ../reading/years { Period }
import ../workbook { name_of }
import ./entry { Entry }
import ./finding { Finding }
import ./wording

// A long weekend may fall between two printed periods, and a quiet month between two transactions.
const days_between_periods = 4
const days_between_transactions = 31

pub fn overlap_question(doubt: Doubt) -> Finding {
  name = name_of(doubt.statement)
  Finding {
    kind: :question,
    title: "How does statement {name} meet the others?",
    detail: "It starts on {wording.day(doubt.question.day)}, which another statement covers too, and the balances fit more than one way of joining them. Until you say, the table keeps as many transactions as it can.",
    places: doubt.places,
    remedies: [:choose_overlap(doubt)],
  }
}

pub fn dispute_question(places: [Place]) -> Finding {
  Finding {
    kind: :question,
    title: "The statements disagree about which way {if places.size == 1 { "this" } else { "these" }} went",
    detail: "One statement’s balances show money coming in, and another’s show it going out. Mend the balance or the answer that’s wrong, or say which is right.",
    places,
    remedies: [:settle_dispute(places)],
  }
}

// A stray that the balances verify has filled a hole in the other statement, which needs no remark.
pub fn stray_warning(strays: [Place], entries: [Entry]) -> Finding? {
  places = entries
    .filter(entry => entry.status != :verified and entry.sources.size == 1)
    .map(entry => entry.sources[0])
    .filter(place => strays.has(place))
  if places.is_empty() { return none }
  Finding {
    kind: :warning,
    title: "{places.size.with_noun("transaction is", "transactions are")} in only one of two overlapping statements",
    detail: "The other statement covers the same day. Check that both were copied whole, and are for the same account.",
    places,
  }
}

// Finds the days that no statement covers. The balances can't show those if they happen to agree.
pub fn silences(readings: [Reading], entries: [Entry], gaps: [Finding]) -> List<Finding> {
  claim result.all(it => it.remedies.is_empty())

  var dated = readings.filter_map(coverage_of)
  dated.sort_by(it => it.period.from)
  var findings = List<Finding>(), reached = copy (dated.first() else return [])
  for next in dated[1..] {
    is_known = gaps.any(gap => gap.places.last()?.statement == next.first.statement)
    if not is_known and silence(reached, next) is some(found) {
      findings.push(Finding { ..found, row: entries.find_where(it => it.sources.has(next.first)) })
    }

    if next.period.to > reached.period.to { reached = next }
  }

  findings
}

data Coverage { period: Period, is_printed: Bool, first: Place, last: Place }

// A quiet month's statement has no transactions, but still covers its period.
fn coverage_of(reading: Reading) -> Coverage? {
  top = Place { statement: reading.id, line: 1 }
  Coverage {
    period: try reading.period(),
    is_printed: reading.printed_period is not none,
    first: reading.rows.first()?.place() else top,
    last: reading.rows.last()?.place() else top,
  }
}

fn silence(before: Coverage, after: Coverage) -> Finding? {
  allowed = if before.is_printed and after.is_printed {
    days_between_periods
  } else {
    days_between_transactions
  }

  if time.days_between(before.period.to, after.period.from) <= allowed { return none }
  missing = Period {
    from: try before.period.to.plus_days(1),
    to: try after.period.from.plus_days(-1),
  }

  Finding {
    kind: :gap,
    title: "No statement covers {wording.days(missing)}",
    detail: "The balances show nothing missing, but money may have come in and gone out again.",
    places: [before.last, after.first],
  }
}
