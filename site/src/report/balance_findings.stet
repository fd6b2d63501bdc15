// Says what's wrong with each stretch that isn't verified.
import ../ledger/row { Balance, Place, Row }
import ../ledger/signs { Term, shortfall, solve }
import ../ledger/stretch { Stretch, terms_of }
import ../reading/reading { Reading }
import ../workbook { name_of }
import ./finding { Finding, Remedy }
import ./wording { money }

// In a longer stretch, some line could nearly always be left out to make it add up.
const max_suspects = 12

// Whether the finding says all that's wrong with the stretch: that it differs, or else each open
// sign.
pub spec fn speaks_for(finding: Finding, stretch: Stretch) -> Bool {
  if stretch.verdict is :differs { return finding.disputes(stretch) }
  every i in 0..stretch.rows.size {
    if stretch.moves[i] is none { finding.asks_sign(stretch.rows[i].place()) }
  }
}

// Only the stretch before the first balance can be unverified and have nothing to say.
pub spec fn needs_finding(stretch: Stretch) -> Bool {
  stretch.verdict is :differs or (stretch.verdict is not :verified and stretch.rows.size > 0)
}

pub fn balance_findings(stretches: [Stretch], rows: [Row], readings: [Reading]) -> List<Finding> {
  claim every stretch in stretches {
    if needs_finding(stretch) { result.any(it => speaks_for(it, stretch)) }
  }

  claim result.all(it => not it.holds_back())

  var findings = List<Finding>(), first_row = 0
  for done, stretch in stretches {
    invariant every each in stretches[..done] {
      if needs_finding(each) { findings.any(it => speaks_for(it, each)) }
    }

    if finding_for(stretch, rows, readings) is some(found) {
      findings.push(Finding { ..found, row: min(first_row, rows.size - 1) })
    }

    first_row += stretch.rows.size
  }

  findings
}

fn finding_for(stretch: Stretch, rows: [Row], readings: [Reading]) -> Finding? {
  claim if needs_finding(stretch) { result is some(it) and speaks_for(it, stretch) }
  claim if result is some(it) { not it.holds_back() }

  if stretch.verdict == :verified { return none }
  from = stretch.opening else return unchecked(stretch)
  to = stretch.closing else return unchecked(stretch)
  if stretch.verdict != :differs { return undecided(stretch, from, to) }
  if are_apart(from.place.statement, to.place.statement, rows) { return gap(stretch, from, to) }

  var found = difference(stretch, from, to)
  if stretch.rows.is_empty() and second_start(to.place, readings) is some(start) {
    found.detail += " If a second statement begins there, it needs to be read by itself."
    found.remedies.push(:split_at(start))
  }

  found
}

fn undecided(stretch: Stretch, from: Balance, to: Balance) -> Finding {
  follows = "Each answer settles all that follows from it."
  reason = match stretch.verdict {
    :across_gap => "No statement covers some of the days between, so that can’t settle a sign."
    :too_many => "There are too many choices of signs to try them all. {follows}"
    else => "More than one choice of signs may give that. {follows}"
  }

  Finding {
    kind: :question,
    title: "Which way did {if open_places(stretch).size == 1 { "this" } else { "these" }} go?",
    detail: "{movement(from, to)} {reason}",
    places: [from.place, to.place],
    remedies: sign_remedies(stretch),
  }
}

fn unchecked(stretch: Stretch) -> Finding? {
  first = (try stretch.rows.first()).place()
  last = stretch.rows[stretch.rows.size - 1].place()
  missing = match (stretch.opening, stretch.closing) {
    (none, none) => "No balance is printed"
    (none, _) => "No earlier balance is printed"
    else => "No later balance is printed"
  }

  Finding {
    kind: if open_places(stretch).is_empty() { :warning } else { :question },
    title: "{stretch.rows.size.with_noun("transaction", "transactions")} can’t be checked",
    detail: "{missing}, so there’s nothing to check against. A line such as “Opening balance 120.00” or “Closing balance 80.00” would supply one.",
    places: if first == last { [first] } else { [first, last] },
    remedies: sign_remedies(stretch),
  }
}

fn gap(stretch: Stretch, from: Balance, to: Balance) -> Finding {
  (earlier, later) = (name_of(from.place.statement), name_of(to.place.statement))
  Finding {
    kind: :gap,
    title: "{size_of(stretch, from, to)} is unaccounted for between {earlier} and {later}",
    detail: "{movement(from, to)} {why_not(stretch)} A statement or a page is probably missing.",
    places: [from.place, to.place],
    remedies: answer_remedies(stretch, from, to),
  }
}

pub fn difference(stretch: Stretch, from: Balance, to: Balance) -> Finding {
  var found = Finding {
    kind: :difference,
    title: "{size_of(stretch, from, to)} is unexplained",
    detail: "{movement(from, to)} {why_not(stretch)}",
    places: [from.place, to.place],
    remedies: answer_remedies(stretch, from, to),
  }

  if suspect(stretch, to.cents - from.cents) is some(row) {
    found.detail += " It would add up without line {wording.line(row.place())}."
    found.places.insert(1, row.place())
    found.remedies.insert(0, :leave_out(row.copies.map(it => it.place)))
  }

  found
}

// Returns a row that the stretch fits without. A line that has a balance too, or another check,
// can't be left out.
fn suspect(stretch: Stretch, change: Int) -> Row? {
  if stretch.rows.size > max_suspects { return none }
  terms = terms_of(stretch.rows)
  for at, row in stretch.rows {
    if row.after.any(balance => row.copies.any(it => it.place == balance.place)) { continue }
    if row.places().any(it => it.nth > 0) { continue }
    if solve(terms[..at] + terms[at + 1..], change) is :solved(_) { return row }
  }

  none
}

// While some signs are unknown, so is the size, and this is the least that was found.
fn size_of(stretch: Stretch, from: Balance, to: Balance) -> Text {
  size = money(shortfall(terms_of(stretch.rows), to.cents - from.cents).abs())
  if open_places(stretch).is_empty() { size } else { "At best, {size}" }
}

pub fn movement(from: Balance, to: Balance) -> Text {
  if from.cents == to.cents and from.day is none and to.day is none {
    return "The balance starts and ends at {money(to.cents)}."
  }

  "The balance goes from {with_day(from)} to {with_day(to)}."
}

fn with_day(balance: Balance) -> Text {
  day = balance.day else return money(balance.cents)
  "{money(balance.cents)} on {wording.day(day)}"
}

fn why_not(stretch: Stretch) -> Text {
  if stretch.rows.is_empty() { return "No transaction comes between." }
  count = stretch.rows.size.with_noun("transaction", "transactions")
  if open_places(stretch).is_empty() {
    "The {count} between would move it by {money(stretch.moves.sum(move => move else 0))}."
  } else if stretch.rows.size == 1 {
    "Neither sign for the one transaction between gives that."
  } else {
    "No choice of signs for the {count} between gives that."
  }
}

fn open_places(stretch: Stretch) -> List<Place> {
  claim every i in 0..stretch.rows.size {
    if stretch.moves[i] is none { result.has(stretch.rows[i].place()) }
  }

  List
    .filled_by(stretch.rows.size, at => at)
    .filter(at => stretch.moves[at] is none)
    .map(at => stretch.rows[at].place())
}

fn sign_remedies(stretch: Stretch) -> List<Remedy> {
  open = open_places(stretch)
  if open.is_empty() { [] } else { [:choose_signs(open)] }
}

// Offers to take back the customer's answers, if it's those that stop the stretch from fitting.
fn answer_remedies(stretch: Stretch, from: Balance, to: Balance) -> List<Remedy> {
  answered = stretch.rows.filter(row => row.sign() is :answered(_))
  unanswered = stretch.rows.map(row => {
    if row.sign() is :answered(_) {
      Term { low: -row.amount(), high: row.amount() }
    } else {
      row.term()
    }
  })

  if answered.is_empty() or solve(unanswered, to.cents - from.cents) is :impossible { return [] }
  [:rub_out(answered.flat_map(row => row.copies.map(it => it.place)))]
}

// Whether they're different statements with no row in common.
fn are_apart(first: Int, second: Int, rows: [Row]) -> Bool {
  first != second and not rows.any(row => row.is_in(first) and row.is_in(second))
}

// If `place` is an opening balance with transactions above it, returns where its heading begins.
fn second_start(place: Place, readings: [Reading]) -> Place? {
  for reading in readings {
    if reading.id != place.statement or reading.lines[place.line - 1].label() != :opening {
      continue
    }

    above = reading.roles[..place.line - 1]
    if not above.has(:transaction) { return none }
    last = try above.find_last_where(
      role => role is :transaction | :description | :balance | :total | :daily_balance
        | :spare_balance
    )
    return Place { ..place, line: last + 2 }
  }

  none
}
