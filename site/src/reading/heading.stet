// Finds what a statement says about its own dates, outside its transactions.
import ./gather { Draft, Role }
import ./line { Line, could_be_sort_code, words_of }
import ./period { Period }
import ./phrases { plain, split }
import ./printed_date { DateOrder, PrintedDate, in_year, read_date, read_full_year, read_month }
import ./years { ending_in }

// What a line's dates are. The higher its rank, the more surely they're the statement's own. One
// that `counts_among_rows` is worded as no page's or payee's date is.
pub table ClueKind | rank: Int | counts_among_rows: Bool {
  period           | 3         | true
  month            | 3         | true
  end              | 3         | true
  start            | 2         | false
  closing          | 2         | false
  other_period     | 1         | false
  other_month      | 1         | false
  printed          | 1         | false
  balance          | 0         | false
  lone             | 0         | false
}

// For a single date, `days` has just that one.
pub data Clue { line: Int, kind: ClueKind, days: Period }

// The dates of a line, each with the word before it.
data Mention { date: PrintedDate, after: Text }

const period_words = split("""
  account activity billing covered cycle date dates for from period summary the transactions your
  """)

const start_words = split("start starts starting begins beginning opening from brought previous")
const printing_words = split("printed issued generated produced created downloaded")

// Returns the lines outside the transactions. The next statement's heading may have been taken for
// the end of a description, but it's worded as the first one's is.
pub fn heading_of(lines: [Line], roles: [Role], drafts: [Draft]) -> List<Line> {
  top = lines[..(drafts.first()?.line else 1) - 1].filter(line => line.is_words())
  wordings = top.filter(line => not clues_in([line], :day_first).is_empty()).map(wording_of)
  lines.filter(line => match roles[line.number - 1] {
    :set_aside | :balance | :no_date => true
    :description if not wordings.is_empty() and line.is_words() and could_have_year(line) => {
      next = drafts.get(drafts.partition_point(it => it.line < line.number)) else return false
      wordings.has(wording_of(line)) and could_head(line, next.date)
    }
    else => false
  })
}

fn could_have_year(line: Line) -> Bool {
  line.words.sum(word => word.bytes.count(byte => byte.is_digit())) >= 4
}

fn wording_of(line: Line) -> List<Text> {
  plain(line.words).map(word => if read_month(word) is none { word } else { Text("month") })
}

// A payee's line may be just a month too, such as the one that the rent is for.
fn could_head(line: Line, row: PrintedDate) -> Bool {
  if not names_in(line).is_empty() { return true }
  month = read_month(line.words[0]) else return false
  DateOrder.all.any(order => row.in_order(order).month == month)
}

pub fn dates_in(lines: [Line]) -> List<PrintedDate> {
  lines
    .flat_map(line => mentions(date_and_words(line)))
    .map(it => it.date)
    .filter(it => it.year is not none)
}

// Dates such as "Customer since 3 May 2009" aren't clues.
pub fn clues_in(lines: [Line], order: DateOrder) -> List<Clue> {
  lines.filter_map(line => {
    if period_in(line, order) is some(clue) { return clue }
    if is_about_statement(line) { date_in(line, order) else month_in(line) } else { none }
  })
}

// The top one that's the statement's own period, or else the top one that's any other.
pub fn period_among(clues: [Clue]) -> Clue? {
  clues.filter(it => it.kind is :period | :other_period).min_by(it => (it.kind != :period, it.line))
}

fn names_in(line: Line) -> List<Text> { plain(line.words).filter(word => read_month(word) is none) }

// It names the statement or a balance, or it has nothing but a date.
fn is_about_statement(line: Line) -> Bool {
  names = names_in(line)
  if names.has("due") or names.has("next") or names.has("last") { return false }
  names.is_empty()
    or line.label() is not none
    or names.any(word => word is "statement" | "period" | "issued" | "closing")
}

fn period_in(line: Line, order: DateOrder) -> Clue? {
  [start, end] = mentions(date_and_words(line)) else return none
  if not phrases.is_range_word(end.after) { return none }
  year = try end.date.year
  [from, to] = ending_in(
    [start.date.in_order(order), end.date.in_order(order)],
    Period.of_year(year),
  ) else panic("there's a date for each day")

  names = names_in(line)
  is_own = (names.has("statement") and is_about_statement(line))
    or names.all(word => period_words.has(word) or phrases.is_range_word(word))
  Clue {
    line: line.number,
    kind: if is_own { :period } else { :other_period },
    // A period never runs backward, however long it is.
    days: Period { from: if from > to { try from.plus_months(-12) } else { from }, to },
  }
}

// Of several dates on a line, the latest is the statement's end.
fn date_in(line: Line, order: DateOrder) -> Clue? {
  dates = mentions(date_and_words(line))
    .filter_map(it => in_year(it.date.in_order(order), try it.date.year))
  date = try dates.max()
  kind = if dates.size == 1 { kind_of_date(line) } else { :end }
  Clue { line: line.number, kind, days: Period.around(date, 0, 0) }
}

fn kind_of_date(line: Line) -> ClueKind {
  match line.label() {
    some(:opening | :brought_forward) => return :start
    some(:closing) => return :closing
    some(_) => return :balance
    none => {}
  }

  names = names_in(line)
  if names.is_empty() { return :lone }
  if names.any(word => start_words.has(word)) { return :start }
  if names.any(word => printing_words.has(word)) { :printed } else { :end }
}

// As in "Statement for March 2026", or "January to March 2026".
fn month_in(line: Line) -> Clue? {
  words = date_and_words(line)
  (years, months) = (words.filter_map(read_full_year), words.filter_map(read_month))
  last = Period.of_month(try years.last(), try months.last())
  first = Period.of_month(years[0], months[0]).from
  from = if first > last.from { try first.plus_months(-12) } else { first }
  kind: ClueKind = if names_in(line).has("statement") { :month } else { :other_month }
  Clue { line: line.number, kind, days: Period { ..last, from } }
}

fn mentions(words: [Text]) -> List<Mention> {
  var found = List<Mention>(), at = 0
  while at < words.size {
    date = if is_sort_code(words, at) { none } else { read_date(words[at..]) }
    if date is some(it) {
      found.push(Mention { date: it, after: words.get(at - 1) else "" })
    }

    at += date?.word_count else 1
  }

  found
}

// It's named as one, or comes before an account number.
fn is_sort_code(words: [Text], at: Size) -> Bool {
  is_named = words.get(at - 1)?.lower_ascii().contains("code") == true
  has_number =
    words.get(at + 1) is some(next) and next.size == 8 and next.parse_digits(10) is not none
  could_be_sort_code(words[at]) and (is_named or has_number)
}

// The dash in 01/03/2026-31/03/2026 is made a word of its own.
fn date_and_words(line: Line) -> List<Text> {
  (words_of(line.date_text) + line.words).flat_map(word => {
    words_of(if word.has('/') { word.replace("-", " - ") } else { word.replace("–", " – ") })
  })
}
