// Finds what a statement says about its own dates, outside its transactions.
import ./gather { PrintedBalance }
import ./line { Line, could_be_sort_code, words_of }
import ./phrases { plain }
import ./printed_date { DateOrder, PrintedDate, read_date, read_full_year, read_month }
import ./years { Anchor, Period, in_year, supply_years }

// A statement is taken to end within this many days of a date that it's headed with.
const reach = 300

// `period` is there if the statement prints both of its ends.
pub data Clue { line: Int, anchor: Anchor, period: Period? = none }

// The dates of a line, each with the word before it.
data Mention { date: PrintedDate, after: Text }

pub fn dates_in(lines: [Line]) -> List<PrintedDate> {
  lines
    .flat_map(line => mentions(all_words(line)))
    .map(it => it.date)
    .filter(it => it.year is not none)
}

// Returns the best clue. Dates such as "Customer since 3 May 2009" aren't clues.
pub fn clue_in(lines: [Line], order: DateOrder) -> Clue? {
  about_statement = lines.filter(is_about_statement)
  clues = about_statement.filter_map(line => period_in(line, order))
    + lines.filter_map(line => period_in(line, order))
    + about_statement.filter_map(line => date_in(line, order))
    + about_statement.filter_map(month_in)
  clues.first()
}

// Daily balances may print the years that the transactions don't.
pub fn clue_of_daily(daily: [PrintedBalance], order: DateOrder) -> Clue? {
  dates = daily.filter_map(it => in_year((try it.date).in_order(order), try it.date?.year))
  period = try Period.spanning(dates)
  Clue { line: daily[0].line, anchor: :all_in(period) }
}

// It names the statement or a balance, or it has nothing but a date.
fn is_about_statement(line: Line) -> Bool {
  names = plain(line.words).filter(word => read_month(word) is none)
  if names.has("due") or names.has("next") or names.has("last") { return false }
  names.is_empty()
    or line.label() is not none
    or names.any(word => word is "statement" | "period" | "issued" | "closing")
}

fn period_in(line: Line, order: DateOrder) -> Clue? {
  [start, end] = mentions(all_words(line)) else return none
  if not phrases.is_range_word(end.after) { return none }
  year = try end.date.year
  [from, to] = supply_years(
    [start.date.in_order(order), end.date.in_order(order)],
    :last_in(Period.of_year(year)),
  ) else panic("there's a date for each day")

  // A period never runs backward, however long it is.
  period = Period { from: if from > to { try from.plus_months(-12) } else { from }, to }
  Clue { line: line.number, anchor: :all_in(period), period }
}

fn date_in(line: Line, order: DateOrder) -> Clue? {
  printed = (try mentions(all_words(line)).last()).date
  date = in_year(printed.in_order(order), try printed.year)
  names = plain(line.words)
  is_start = line.label() == :opening or names.has("brought") or names.has("from")
  anchor: Anchor = if is_start {
    :first_in(Period.around(date, 0, reach))
  } else {
    :last_in(Period.around(date, reach, 0))
  }

  Clue { line: line.number, anchor }
}

// As in "Statement for March 2026".
fn month_in(line: Line) -> Clue? {
  words = all_words(line)
  year = try words.filter_map(read_full_year).last()
  month = try words.filter_map(read_month).last()
  Clue { line: line.number, anchor: :last_in(Period.of_month(year, month)) }
}

fn mentions(words: [Text]) -> List<Mention> {
  var found = List<Mention>(), at = 0
  while at < words.size {
    date = if is_sort_code(words, at) { none } else { read_date(words[at..]) }
    if date is some(it) {
      found.push(Mention { date: it, after: words.get(at - 1) else "" })
    }

    at += date?.word_count else 1
  }

  found
}

// It's named as one, or comes before an account number.
fn is_sort_code(words: [Text], at: Size) -> Bool {
  is_named = words.get(at - 1)?.lower_ascii().contains("code") == true
  has_number =
    words.get(at + 1) is some(next) and next.size == 8 and next.parse_digits(10) is not none
  could_be_sort_code(words[at]) and (is_named or has_number)
}

// The dash in 01/03/2026-31/03/2026 is made a word of its own.
fn all_words(line: Line) -> List<Text> {
  (words_of(line.date_text) + line.words).flat_map(word => {
    words_of(if word.has('/') { word.replace("-", " - ") } else { word.replace("–", " – ") })
  })
}
