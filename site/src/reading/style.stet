// Learns a statement's habits from a first reading, and then reads its lines with them.
import ./bounds { days_near }
import ./figure { is_spaced, read_figure }
import ./heading { clues_in }
import ./line { Line, Style, could_be_sort_code, read_line, with_cents, words_of }
import ./pencil { split_mark }
import ./phrases { currency_codes }
import ./printed_date { DateOrder, in_year, read_date, read_month }

pub fn lines_in(texts: [Str], style: Style) -> List<Line> {
  var lines = List<Line>(), year: Int? = none, has_begun = false
  for index, each in texts {
    var line = read_line(index + 1, each, style)
    if style.years == :four_digits and line.date?.year is some(printed) and is_transaction(line) {
      // Where few lines have a year, "3 Jan 2020 VISION" may well be an optician.
      is_likely = (has_begun or suits_period(line, printed, lines))
        and if year is some(last) { 0 <= printed - last <= 1 } else { not has_begun }
      if not is_likely {
        line = read_line(index + 1, each, Style { ..style, years: :never_read })
      }
    }

    year = line.date?.year else year
    has_begun = has_begun or (line.date is not none and is_transaction(line))
    lines.push(line)
  }

  lines
}

// Whether that year puts the line near the statement's own period, if that's printed above it.
fn suits_period(line: Line, year: Int, above: [Line]) -> Bool {
  DateOrder.all.any(order => {
    period = clues_in(above, order).first_where(it => it.kind == :period) else return true
    date = line.date else panic("it has a year")
    period.days.distance_to(in_year(date.in_order(order), year)) <= days_near
  })
}

fn is_transaction(line: Line) -> Bool { not line.words.is_empty() and line.label() is none }

pub fn style_of(texts: [Str]) -> Style {
  currency = currency_of(texts)
  lines = texts.map(text => read_line(0, text, Style { has_spaced_thousands: true, currency }))
  dated = lines.filter(line => line.date is not none)
  with_years = dated.count(line => line.date?.year is not none)
  short = dated.count(line => line.date?.shape == :numeric and line.date?.year is none)
  starts = dated.filter(could_start_transaction)
  Style {
    years: if 2 * with_years > dated.size { :any_length } else { :four_digits },
    has_short_dates: 3 * short >= dated.size,
    has_hyphenated_dates: 2 * starts.count(line => could_be_sort_code(line.date_text))
      >= starts.size,
    has_second_dates: 2 * dated.count(line => read_date(line.words) is not none) > dated.size,
    has_spaced_thousands: lines.any(ends_in_spaced_balance),
    has_short_cells: texts.any(ends_in_short_cell),
    currency,
  }
}

// It has a date by itself or before some words, and isn't a balance or a period.
fn could_start_transaction(line: Line) -> Bool {
  first = line.words.first() else return true
  not phrases.plain(line.words).is_empty()
    and not phrases.is_range_word(first)
    and line.label() is none
}

// A number before an amount may be a shop's, but one before a balance can only be its thousands.
fn ends_in_spaced_balance(line: Line) -> Bool {
  last = line.figures.last() else return false
  is_balance = line.figures.size == 2 or line.label() is not none
  is_balance and is_spaced(last) and not is_after_month(line)
}

// In "Balance on March 31 250.00", the 31 is a day.
fn is_after_month(line: Line) -> Bool {
  line.figures.size == 1 and line.words.last() is some(word) and read_month(word) is not none
}

fn ends_in_short_cell(text: Str) -> Bool {
  (bare, _) = split_mark(text)
  words_of(with_cents(bare)).last() != words_of(bare).last()
}

fn currency_of(texts: [Str]) -> Text? {
  priced = texts.map(words_of).filter(words => words.any(word => read_figure(word) is not none))
  currency_codes.first_where(code => 2 * priced.count(words => words.has(code)) > priced.size)
}
