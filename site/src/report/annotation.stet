// What became of each line of a statement, to show beside its text.
import ../ledger/row { Direction, Place }
import ../reading/gather { Role }
import ../reading/line { Line }
import ../reading/reading { Reading }
import ./entry { Basis, Entry }
import ./finding { FindingKind }
import ./report { Report }
import ./wording

// What a section's heading or total says. Each is none if the heading names both directions.
pub type Remark = heading(Direction?) | total(agrees: Bool?)

// `entries` are the line's transactions. `flag` is the kind of the first finding that's pinned to
// it.
pub data Annotation {
  key place: Place,
  line: Line,
  role: Role,
  entries: List<Entry>,
  flag: FindingKind?,
  remark: Remark?,
}

pub fn annotate(reading: Reading, report: Report) -> List<Annotation> {
  var rows = Map<Place, List<(Int, Int)>>(), flags = Map<Place, FindingKind>()
  for at, entry in report.entries {
    for place in entry.sources.filter(it => it.statement == reading.id) {
      rows.get_or_insert(place.whole_line(), []).push((place.nth, at))
    }
  }

  for finding in reverse report.findings {
    for place in finding.pinned() { flags[place.whole_line()] = finding.kind }
  }

  remarks = remarks_on(reading, report)
  reading.lines.map(line => {
    place = Place { statement: reading.id, line: line.number }
    entries = (rows.get(place) else []).sorted().map(((_, at)) => report.entries[at])
    Annotation {
      place,
      line,
      role: reading.roles[line.number - 1],
      entries,
      flag: flags.get(place),
      remark: remarks.get(line.number),
    }
  })
}

// By line number.
fn remarks_on(reading: Reading, report: Report) -> Map<Int, Remark> {
  var remarks = Map<Int, Remark>()
  for section in reading.sections {
    for line in section.headings {
      remarks[line] = :heading(section.direction(reading.notation))
    }

    if section.total is some(total) { remarks[total.line] = :total(agrees: none) }
  }

  for sum in reading.sums {
    remarks[sum.total.line] =
      :total(agrees: not report.findings.any(it => it.places.has(sum.total)))
  }

  remarks
}

// A word or two for the margin.
pub fn Annotation.tag(self) -> Text {
  if @remark is some(remark) { return remark_tag(remark) }
  if @entries.is_empty() { return role_tag(@role) }
  @entries.map(entry => @entry_tag(entry)).join(", ")
}

pub fn Annotation.explanation(self) -> Text {
  if @remark is some(remark) { return remark_explanation(remark) }
  if @entries.is_empty() { return role_explanation(@role) }
  @entries.map(entry => @entry_explanation(entry)).join(" ")
}

fn Annotation.entry_tag(self, entry: Entry) -> Text {
  direction = if entry.in_or_out is not none {
    "in or out?"
  } else if entry.money_in is none {
    "out"
  } else {
    "in"
  }

  twin = @twins(entry).first() else return direction
  "{direction} = {wording.line(twin)}"
}

fn Annotation.entry_explanation(self, entry: Entry) -> Text {
  amount = wording.money(entry.amount())
  direction = if entry.in_or_out is not none {
    ""
  } else if entry.money_in is none {
    " went out"
  } else {
    " came in"
  }

  twins = @twins(entry).map(wording.line).join(" and ")
  repeat = if twins == "" {
    ""
  } else {
    " It’s the same transaction as {twins}, and is counted once."
  }

  "{amount}{direction} on {wording.day(entry.date)}, {basis_explanation(entry.basis)}.{repeat}"
}

// The dash to show before the figure at that position, if that's a balance. In "Balance - GBP
// 5.00", the line's words have it already.
pub fn Annotation.dash_before(self, at: Size) -> Text? {
  dash = try @line.figures[at].dash
  if at == 1 or (@role is :balance | :daily_balance and not @line.words.last_items(2).has(dash)) {
    dash
  } else {
    none
  }
}

// The other statements' lines for the same transaction.
fn Annotation.twins(self, entry: Entry) -> List<Place> {
  entry.sources.filter(place => place.whole_line() != @place)
}

table role_tag(role: Role) -> Str {
  :balance       => "balance"
  :daily_balance => "daily balance"
  :spare_balance => "daily balance, not used"
  :skipped       => "left out"
  :no_amount     => "no amount"
  :no_date       => "no date"
  else           => ""
}

table role_explanation(role: Role) -> Str {
  :description   => "This is part of a transaction’s description."
  :balance       => "This is a balance, which the transactions are checked against."
  :daily_balance => "Each figure is the balance at the end of its day, which the transactions are checked against."
  :spare_balance => "This table is left out, since the transactions have balances beside them."
  :skipped       => "You left this line out."
  :no_amount     => "This has a date, but no amount was found for it."
  :no_date       => "This has an amount, but no date comes before it."
  else           => "This was set aside as a heading, a total or small print."
}

table remark_tag(remark: Remark) -> Str {
  :heading(some(:money_in))  => "money in"
  :heading(some(:money_out)) => "money out"
  :heading(none)             => "in and out"
  :total(some(true))         => "total agrees"
  :total(some(false))        => "total differs"
  :total(none)               => "total not checked"
}

table remark_explanation(remark: Remark) -> Str {
  :heading(some(:money_in))  => "This is a section’s heading. An unmarked amount under it came in."
  :heading(some(:money_out)) => "This is a section’s heading. An unmarked amount under it went out."
  :heading(none)             => "This heading names both directions, so it gives no sign."
  :total(some(true))         => "The section’s transactions come to this total."
  :total(some(false))        => "The section’s transactions don’t come to this total."
  :total(none)               => "This total isn’t checked, since its heading names both directions."
}

table basis_explanation(basis: Basis) -> Str {
  :printed  => "as the bank printed it"
  :heading  => "as its section’s heading says"
  :balances => "as the balances show"
  :answer   => "as you answered"
  :unknown  => "and it isn’t known which way it went"
}
