// Runs every stage, from the pasted text to the finished table.
import ../ledger/join { Doubt, Part, join }
import ../ledger/quiet { Quiet, place_quiet }
import ../ledger/row { Transaction }
import ../ledger/stretch { Stretch, is_chained, rows_in, stretches_of }
import ../ledger/weave { times }
import ../reading/reading { Reading, Readings, read_all }
import ../workbook { Workbook }
import ./balance_findings { aside_findings, balance_findings }
import ./doubtful { doubtful_places }
import ./entry { Entry }
import ./finding { Finding }
import ./join_findings { overlap_question, silences, stray_warning }
import ./reading_findings { account_question, reading_findings }
import ./sections {
  adds_up, all_entries, is_table_of, lists, section, still_the_table, verified_adds_up,
}

pub type Report {
  pub readonly readings: Readings,
  pub readonly stretches: List<Stretch>,
  pub readonly entries: List<Entry>,
  pub readonly findings: List<Finding>,
}
  // Each entry has the sign that its stretch settled. A verified one has the running balance too.
  claim is_table_of(@entries, @stretches) and is_chained(@stretches)
  // What's called verified carries its opening balance to its closing balance, to the cent.
  claim every at in 0..@stretches.size {
    adds_up(section(@entries, @stretches, at), @stretches[at])
  }
  // Each row has one entry, and every transaction is in the rows as often as it was read.
  claim lists(@entries, rows_in(@stretches))
  claim every it: Transaction {
    times(rows_in(@stretches), it) == @readings.list.sum(reading => times(reading.rows, it))
  }
  // No row is called verified while the page is asking what kind of account it is.
  claim if @findings.any(it => it.asks_account()) { @entries.all(it => it.status is not :verified) }

// Sums are in cents. Those of the two columns leave out what has no direction yet.
pub data Totals { money_in: Int, money_out: Int, in_or_out: Int, verified: Int }

// How much each stage did. `years` counts the statements' lines, and `signs` the table's rows.
pub data Tally { lines: Int, gathered: Int, years: Int, joined: Int, signs: Int }

pub fn report_of(workbook: Workbook) -> Report {
  // Once the customer has said what kind of account it is, no statement changes that.
  claim if workbook.account is some(said) { result.readings.account == said }

  // The page never decides by itself that it's a card.
  claim if workbook.account is none and result.readings.account == :card {
    result.findings.any(it => it.asks_account())
  }

  // So a bank account's money is never reversed and called verified, unless she says it's a card.
  claim if result.entries.any(it => it.status is :verified) {
    result.readings.account == (workbook.account else :bank)
  }

  readings = read_all(workbook)
  var joined = join(readings.list.map(reading => part_of(reading, workbook)))
  aside = joined.aside + place_quiet(edit joined.rows, readings.list.map(quiet_of))
  doubts = joined.doubts.filter(doubt => not doubt.is_answered)
  stretches = stretches_of(joined.rows)
  doubtful = doubtful_places(joined.rows, readings.list, doubts)
  var entries = all_entries(stretches, doubtful)
  spec drafted = entries

  var findings = reading_findings(readings) + doubts.map(overlap_question)
  if workbook.account is none and account_question(readings, entries) is some(it) {
    findings.insert(0, it)
  }

  findings += balance_findings(stretches, joined.rows, readings.list)
  findings += aside_findings(aside, entries)
  findings += silences(readings.list, entries, findings.filter(finding => finding.kind == :gap))
  if stray_warning(joined.strays, entries) is some(warning) { findings.push(warning) }
  findings.sort_by(finding => Int(finding.kind))

  add_notes(edit entries, findings)

  // The answer may reverse every sign. This comes last, since the findings go by what adds up.
  if findings.any(it => it.asks_account()) { entries = entries.map(it => it.unverified()) }
  proof still_the_table(entries, drafted, stretches)
  prove every at in 0..stretches.size {
    adds_up(section(entries, stretches, at), stretches[at])
  } by {
    verified_adds_up(section(entries, stretches, at), stretches[at])
  }

  Report { readings, stretches, entries, findings }
}

pub fn Report.totals(self) -> Totals {
  Totals {
    money_in: @entries.sum(entry => entry.money_in?.units else 0),
    money_out: @entries.sum(entry => entry.money_out?.units else 0),
    in_or_out: @entries.sum(entry => entry.in_or_out?.units else 0),
    verified: @entries.count(entry => entry.status == :verified),
  }
}

pub fn Report.tally(self) -> Tally {
  readings = @readings.list
  gathered = readings.sum(reading => reading.rows.size)
  Tally {
    lines: readings.sum(reading => reading.roles.count(role => role != :blank)),
    gathered,
    years: readings.sum(reading => reading.years_supplied),
    joined: gathered - @entries.size,
    signs: @entries.count(entry => entry.basis == :balances),
  }
}

fn part_of(reading: Reading, workbook: Workbook) -> Part {
  Part {
    statement: reading.id,
    rows: reading.rows,
    answer: workbook.statement(reading.id)?.overlap,
  }
}

fn quiet_of(reading: Reading) -> Quiet {
  Quiet {
    balances: reading.loose_balances,
    days: reading.printed_period.map(it => (it.from, it.to)),
  }
}

// The notes keep gaps and differences in sight, in the table and in what's exported.
fn add_notes(edit entries: List<Entry>, findings: [Finding]) {
  claim entries.size == old entries.size and every i in 0..entries.size {
    entries[i] == Entry { ..(old entries)[i], note: entries[i].note }
  }

  for finding in findings {
    if finding.kind is not :difference | :gap { continue }
    at = finding.row else continue
    entries[at].note = "{entries[at].note} {finding.title}.".trim()
  }
}
