// Finds the sections of a statement that's grouped by kind.
import ./checks { checks_on }
import ./gather { Gathered, drafts_of, gather, has_running_balance }
import ./layout { LineKind, is_furniture }
import ./line { Line, Style, figure_under }
import ./phrases { terms }
import ./section { Section, Total, is_bank_wording, is_continued, is_heading, kinds_in, section_at }
import ./total_wording { is_total_word }

pub data GroupedLines { gathered: Gathered, sections: List<Section> }

type Scan {
  // The kinds of the lines that `gather` couldn't tell by itself, by number.
  kinds: Map<Int, LineKind>,
  // The wording of each line that looks like a heading, by number.
  headings: Map<Int, List<Text>>,
  sections: List<Section> = [],
  last_total: Int = 0,
  // A dated line has come since the last heading, total or summary.
  is_among_rows: Bool = false,
  // A summary or a table of balances has come since the last heading or dated line.
  is_paused: Bool = false,
  // A transaction has its date, and is waiting for its amount.
  has_begun: Bool = false,
}

// Returns none if the statement isn't grouped. `tables` are the lines of its daily balances.
pub fn gather_grouped(
  lines: [Line],
  texts: [Str],
  style: Style,
  tables: Map<Int, LineKind>,
) -> GroupedLines? {
  headings = Map.of(
    lines.filter(line => line.is_words() and is_heading(line.words)),
    line => (line.number, terms(line.words)),
  )

  if headings.is_empty() { return none }
  var scan = Scan { kinds: tables, headings }
  for at, line in lines {
    if scan.takes_checks(line) and checks_on(line, texts[at], style) is some(checks) {
      scan.kinds[line.number] = :checks(checks)
      scan.note_row()
    } else {
      scan.read(line, lines[at + 1..])
    }
  }

  gathered = gather(lines, known: scan.kinds)
  first = (try drafts_of(gathered.items).first()).line
  is_followed =
    (try section_at(scan.sections, first)) + 1 < scan.sections.size or scan.last_total > first
  if not is_followed or has_running_balance(gathered.items) { return none }
  GroupedLines { gathered, sections: scan.sections }
}

fn Scan.takes_checks(self, line: Line) -> Bool {
  section = @sections.last() else return false
  section.total is none
    and section.kinds().has(:checks)
    and line.pencil != :skip
    and not @kinds.has(line.number)
}

fn Scan.read(edit self, line: Line, below: [Line]) {
  if @kinds.get(line.number) == :daily_title {
    @kinds[line.number] = :divider(:set_aside)
    @pause()
  }

  if @kinds.has(line.number) or line.is_blank() or line.pencil == :skip { return }
  if line.label() is some(label) {
    if label is :opening | :closing { @pause() }
  } else if line.date is not none {
    if not is_furniture(line) { @note_row(has_amount: not line.figures.is_empty()) }
  } else if line.pencil is not none and not line.figures.is_empty() {
    @has_begun = false
  } else {
    @read_undated(line, below)
  }
}

fn Scan.read_undated(edit self, line: Line, below: [Line]) {
  wording = terms(line.words)

  // Where each cell is on a line of its own, the figure is under its words.
  sum = if line.figures.is_empty() and figure_under(below) is some(it) and it.pencil is none {
    it
  } else {
    line
  }

  // Above the sections, a date may be the statement's own, and no transaction's.
  is_amount = @has_begun and not (@sections.is_empty() and sum == line)
  if is_bank_wording(wording) and wording.any(word => is_total_word(word)) {
    @read_total(line, sum, wording)
  } else if sum.figures.is_empty() {
    if @headings.has(line.number) { @read_heading(line, below) }
    if wording.has("summary") { @pause() }
  } else if not is_amount and @is_summary(wording) {
    @leave_out(line, sum)
    @is_among_rows = false
    @has_begun = false
  } else if not line.figures.is_empty() {
    @has_begun = false
  }
}

fn Scan.read_heading(edit self, line: Line, below: [Line]) {
  adjacent = below[
    ..below.find_where(it => not it.is_blank() and not @headings.has(it.number)) else below.size
  ]
  numbers = [line.number].list() + adjacent.filter(it => not it.is_blank()).map(it => it.number)
  wordings = numbers.map(number => @headings[number])

  if edit @sections.last() is some(section)
      and section.total is none
      and wordings.all(it => section.is_repeated_by(it)) {
    section.headings += numbers
    for number in numbers { @kinds[number] = :repeated_heading }
    @is_paused = false
    return
  }

  // Between a transaction's date and its amount, a word such as PURCHASE is its description.
  if @has_begun and has_amount_next(below) { return }
  @sections.push(Section {
    headings: numbers,
    wordings: wordings.map(it => it.filter(word => not is_continued(word))),
  })

  for number in numbers { @kinds[number] = :divider(:heading) }
  @start_afresh()
}

// `sum` is the line that has the figure, if there is one.
fn Scan.read_total(edit self, line: Line, sum: Line, wording: [Text]) {
  @leave_out(line, sum)
  [figure] = sum.figures else return
  @last_total = line.number
  rest = wording.filter(word => not is_total_word(word))
  if edit @sections.last() is some(section) and section.total is none {
    // A summary has totals too, which may be for several sections.
    if @is_paused and not rest.is_empty() and not section.wordings.has(rest) { return }
    section.total = Total { line: sum.number, cents: figure.cents }
    @kinds[line.number] = :divider(:set_aside)
    @kinds[sum.number] = :divider(:total)
    @start_afresh()
  }
}

// Among the rows, "ATM fees 2.00" may be a transaction that takes the date above it.
fn Scan.is_summary(self, wording: [Text]) -> Bool {
  if not is_bank_wording(wording) { return false }
  if wording.has("subtotal") { return true }
  is_kind = not kinds_in(wording).is_empty()
  if not @is_among_rows {
    return is_kind or @is_paused or @sections.is_empty() or @sections.last()?.total is not none
  }

  is_kind
    and not wording.any(word => word is "purchase" | "interest")
    and (@sections.is_empty() or wording.size == 1 or @headings.any((_, it) => it == wording))
}

fn Scan.leave_out(edit self, line: Line, sum: Line) {
  @kinds[line.number] = :furniture
  could_be_amount = @sections.is_empty() and sum == line and not line.figures.is_empty()
  @kinds[sum.number] = if could_be_amount { :total } else { :furniture }
}

fn Scan.note_row(edit self, has_amount: Bool = true) {
  @is_among_rows = true
  @is_paused = false
  @has_begun = not has_amount
}

fn Scan.start_afresh(edit self) {
  @is_among_rows = false
  @is_paused = false
  @has_begun = false
}

fn Scan.pause(edit self) {
  @start_afresh()
  @is_paused = true
}

// Whether an amount comes before any date, balance or total does.
fn has_amount_next(below: [Line]) -> Bool {
  next = below.first_where(it => it.date is not none or not it.figures.is_empty()) else return false
  next.any_date() is none
    and next.label() is none
    and not terms(next.words).any(word => is_total_word(word))
}
