// Runs every stage, from the pasted text to the finished table.
import ../ledger/dispute { disputed_places }
import ../ledger/join { Joined, Part, join }
import ../ledger/quiet { Quiet, place_quiet }
import ../ledger/row { Balance, Transaction, printings }
import ../ledger/stretch {
  Stretch, closes_at, is_chained, is_cut_at_balances, rows_in, stretches_of,
}
import ../ledger/weave { times }
import ../reading/reading { Reading, Readings, read_all }
import ../workbook { Workbook }
import ./all_findings { asks_open_signs, findings_of, open_signs_are_asked }
import ./aside_findings { fits_table, still_fits }
import ./by_stretch {
  adds_up, all_entries, is_table_of, lists, slice_for, still_the_table, verified_adds_up,
}
import ./doubtful { doubtful_places }
import ./entry { Entry }
import ./finding { Finding }
import ./totals { agrees, is_pinned_to, still_agrees }

pub type Report {
  pub readonly readings: Readings,
  pub readonly stretches: List<Stretch>,
  // These aren't in the table, and only check the balances that have no place in it.
  pub readonly aside: List<Stretch>,
  pub readonly entries: List<Entry>,
  pub readonly findings: List<Finding>,
}
  // Each entry has the sign that its stretch settled. A verified one has the running balance too.
  claim is_table_of(@entries, @stretches)
  // Each stretch runs from one printed balance to the next.
  claim is_chained(@stretches) and @stretches.all(is_cut_at_balances)
  // What's called verified carries its opening balance to its closing balance, to the cent.
  claim every at in 0..@stretches.size {
    adds_up(slice_for(@entries, @stretches, at), @stretches[at])
  }
  // Each row has one entry, and every transaction is in the rows as often as it was read.
  claim lists(@entries, rows_in(@stretches))
  claim every it: Transaction {
    times(rows_in(@stretches), it) == @readings.list.sum(reading => times(reading.rows, it))
  }
  // A sign that's left open is asked for, unless no choice of signs fits its stretch.
  claim every at in 0..@stretches.size {
    @stretches[at].verdict is :differs
      or asks_open_signs(@findings, slice_for(@entries, @stretches, at))
  }
  // Every balance that was read closes a stretch, and those in the table are never made up.
  claim every it: Balance {
    if is_read(@readings, it) {
      closes_at(@stretches, it) or closes_at(@aside, it)
    } else {
      not closes_at(@stretches, it)
    }
  }
  // Every stretch that can't add up is pointed out.
  claim every stretch in @stretches + @aside {
    if stretch.verdict is :differs { @findings.any(it => it.disputes(stretch)) }
  }
  // So is one that's set aside, and doesn't add up with the signs that the table shows.
  claim every stretch in @aside {
    fits_table(stretch, @entries) or @findings.any(it => it.disputes(stretch))
  }
  // So is a section whose rows don't net to its total, and there's then no all-clear.
  claim every reading in @readings.list {
    every sum in reading.sums {
      agrees(sum, @entries) or @findings.any(it => is_pinned_to(it, sum))
    }
  }
  // What a statement set aside, when its rows were put in date order, is checked like the rest.
  claim every reading in @readings.list {
    every stretch in reading.aside { @aside.has(stretch) }
  }
  // No row is called verified while the page is asking what kind of account it is.
  claim if @findings.any(it => it.asks_account()) { @entries.all(it => it.status is not :verified) }
  // Nor while it's asking what a minus, a dash or a space means, on any statement.
  claim if @findings.any(it => it.remedies.any(remedy => remedy is :choose_meaning(_, _))) {
    @entries.all(it => it.status is not :verified)
  }
  // Nor while it's asking which number is the month, or for a year that could reorder statements.
  claim every finding in @findings {
    if finding.remedies.has(:choose_date_order)
        or (@readings.list.size > 1 and finding.remedies.any(it => it is :choose_year(_, _))) {
      @entries.all(it => it.status is not :verified)
    }
  }
  // Nor is a row that an open question is about: its overlap, its direction, or its disputed sign.
  claim every entry in @entries {
    if entry.status is :verified {
      every place in entry.sources { not @findings.any(it => it.is_about(place)) }
    }
  }
  // Nor is a row on a day that the page warns may be joined wrongly.
  claim every entry in @entries {
    if entry.status is :verified {
      not @findings.any(it => it.unchecked_day == some(entry.date))
    }
  }
  // With none of those questions open, every other row that the balances verify is called verified.
  claim if not @findings.any(it => it.holds_back() or it.could_redate(@readings.list.size)) {
    every at in 0..@stretches.size {
      if @stretches[at].verdict is :verified {
        slice_for(@entries, @stretches, at).all(entry => {
          entry.status is :verified or @findings.any(it => it.unchecked_day == some(entry.date))
        })
      }
    }
  }
  // The page says that everything adds up when it has no findings, and then every row is verified.
  claim if @findings.is_empty() { @entries.all(it => it.status is :verified) }

spec fn is_read(readings: Readings, balance: Balance) -> Bool {
  readings.list.any(it => printings(it.rows, balance) > 0 or it.loose_balances.has(balance))
}

// Sums are in cents. Those of the two columns leave out what has no direction yet.
pub data Totals { money_in: Int, money_out: Int, in_or_out: Int, verified: Int }

// How much each stage did. `years` counts the statements' lines, and `signs` the table's rows.
pub data Tally { lines: Int, gathered: Int, years: Int, joined: Int, signs: Int }

pub fn report_of(workbook: Workbook) -> Report {
  // Once the customer has said what kind of account it is, no statement changes that.
  claim if workbook.account is some(said) { result.readings.account == said }

  // The page never decides by itself that it's a card.
  claim if workbook.account is none and result.readings.account == :card {
    result.findings.any(it => it.asks_account())
  }

  // So a bank account's money is never reversed and called verified, unless she says it's a card.
  claim if result.entries.any(it => it.status is :verified) {
    result.readings.account == (workbook.account else :bank)
  }

  // Neither the kind of account nor a statement's direction is asked once she has said it.
  claim if workbook.account is not none { not result.findings.any(it => it.asks_account()) }
  claim every id: Int {
    if result.findings.any(it => it.remedies.has(:choose_direction(id))) {
      workbook.statements.any(it => it.id == id and it.is_newest_first is none)
    }
  }

  // Once she has said what a statement's minus, dash or space means, no other statement changes
  // that.
  claim result.readings.list.size == workbook.statements.size
    and every i, statement in workbook.statements {
      result.readings.list[i].heeds(statement, result.readings.account)
    }

  readings = read_all(workbook)
  joined = join_all(readings, workbook)
  stretches = stretches_of(joined.rows)
  disputed = disputed_places(joined.rows, stretches, joined.aside)
  doubtful = doubtful_places(joined.rows, readings.list, joined.open_doubts(), disputed)
  var entries = all_entries(stretches, doubtful)
  spec drafted = entries

  findings = findings_of(
    readings,
    joined,
    stretches,
    entries,
    disputed,
    is_account_known: workbook.account is not none,
  )
  prove every row in joined.rows {
    every place in row.places() {
      if findings.any(it => it.is_about(place)) { doubtful.has(place) }
    }
  }

  prove every entry in drafted {
    if entry.status is :verified {
      every place in entry.sources { not findings.any(it => it.is_about(place)) }
    }
  }

  add_notes(edit entries, findings)
  uncheck_days(edit entries, findings)
  proof only_those_days(entries, drafted, stretches, findings)

  // Such an answer may reverse any sign. This comes last, since the findings go by what adds up.
  if findings.any(
    it => it.asks_account() or it.asks_meaning() or it.could_redate(readings.list.size)
  ) {
    entries = entries.map(it => it.unverified(:question))
  }

  proof still_the_table(entries, drafted, stretches)
  prove every at in 0..stretches.size {
    adds_up(slice_for(entries, stretches, at), stretches[at])
  } by {
    verified_adds_up(slice_for(entries, stretches, at), stretches[at])
  }

  prove every at in 0..stretches.size {
    stretches[at].verdict is :differs
      or asks_open_signs(findings, slice_for(entries, stretches, at))
  } by {
    open_signs_are_asked(findings, slice_for(entries, stretches, at), stretches[at])
  }

  prove every stretch in joined.aside {
    fits_table(stretch, entries) == fits_table(stretch, drafted)
  } by {
    still_fits(stretch, entries, drafted)
  }

  proof still_agrees(entries, drafted)

  Report { readings, stretches, aside: joined.aside, entries, findings }
}

pub fn Report.totals(self) -> Totals {
  Totals {
    money_in: @entries.sum(entry => entry.money_in?.units else 0),
    money_out: @entries.sum(entry => entry.money_out?.units else 0),
    in_or_out: @entries.sum(entry => entry.in_or_out?.units else 0),
    verified: @entries.count(entry => entry.status == :verified),
  }
}

pub fn Report.tally(self) -> Tally {
  readings = @readings.list
  gathered = readings.sum(reading => reading.rows.size)
  Tally {
    lines: readings.sum(reading => reading.roles.count(role => role != :blank)),
    gathered,
    years: readings.sum(reading => reading.years_supplied),
    joined: gathered - @entries.size,
    signs: @entries.count(entry => entry.basis == :balances),
  }
}

fn join_all(readings: Readings, workbook: Workbook) -> Joined {
  claim every it: Transaction {
    times(result.rows, it) == readings.list.sum(reading => times(reading.rows, it))
  }

  claim every it: Balance {
    if is_read(readings, it) { result.checks(it) } else { printings(result.rows, it) == 0 }
  }

  claim every reading in readings.list {
    every stretch in reading.aside { result.aside.has(stretch) }
  }

  var joined = join(readings.list.map(reading => part_of(reading, workbook)))
  unplaced = place_quiet(edit joined.rows, readings.list.map(quiet_of))
  joined.aside += unplaced + readings.list.flat_map(it => it.aside)
  joined
}

fn part_of(reading: Reading, workbook: Workbook) -> Part {
  Part {
    statement: reading.id,
    rows: reading.rows,
    answer: workbook.statement(reading.id)?.overlap,
    period: reading.printed_period.map(it => (it.from, it.to)),
    is_grouped: not reading.sections.is_empty(),
  }
}

fn quiet_of(reading: Reading) -> Quiet {
  Quiet {
    balances: reading.loose_balances,
    days: reading.printed_period.map(it => (it.from, it.to)),
  }
}

// The notes keep gaps and differences in sight, in the table and in what's exported.
fn add_notes(edit entries: List<Entry>, findings: [Finding]) {
  claim entries.size == old entries.size and every i in 0..entries.size {
    entries[i] == Entry { ..(old entries)[i], note: entries[i].note }
  }

  for finding in findings {
    if finding.kind is not :difference | :gap { continue }
    at = finding.row else continue
    entries[at].note = "{entries[at].note} {finding.title}.".trim()
  }
}

fn uncheck_days(edit entries: List<Entry>, findings: [Finding]) {
  claim entries.size == old entries.size and every i in 0..entries.size {
    entries[i]
      == if findings.any(it => it.unchecked_day == some((old entries)[i].date)) {
        (old entries)[i].unverified(:unchecked)
      } else {
        (old entries)[i]
      }
  }

  days = findings.filter_map(it => it.unchecked_day)
  for edit entry in entries {
    if days.has(entry.date) { entry = entry.unverified(:unchecked) }
  }
}

// What was verified in a stretch still is, unless it's on such a day.
proof fn only_those_days(
  entries: [Entry],
  earlier: [Entry],
  stretches: [Stretch],
  findings: [Finding],
) {
  require entries.size == earlier.size and every i in 0..entries.size {
    if earlier[i].status is :verified {
      entries[i].status is :verified
        or findings.any(it => it.unchecked_day == some(entries[i].date))
    }
  }

  claim every at in 0..stretches.size {
    if slice_for(earlier, stretches, at).all(it => it.status is :verified) {
      slice_for(entries, stretches, at).all(entry => {
        entry.status is :verified or findings.any(it => it.unchecked_day == some(entry.date))
      })
    }
  }
}
