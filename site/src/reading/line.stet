// Takes one line apart into a date, some words, and the figures at its end.
import ./figure {
  Figure, as_negative, could_be_empty_column, has_decimal_comma, is_dash, is_filler,
  is_leading_minus, is_spaced, is_symbol, read_figure, read_marker,
}
import ./pencil { Pencil, split_mark }
import ./phrases { Label, currency_codes }
import ./printed_date { LooseYears, PrintedDate, read_date }

// The habits of one statement. Each would misread a statement that doesn't have it.
pub data Style {
  years: LooseYears = :any_length,
  // 24/7 is a date.
  has_short_dates: Bool = true,
  // 20-11-26 is a date, and not a sort code.
  has_hyphenated_dates: Bool = true,
  // The date is followed by another, for the day that the transaction was posted.
  has_second_dates: Bool = false,
  // 1 234,56 is one figure.
  has_spaced_thousands: Bool = false,
  // No balance shows that, so it only goes for what could be an amount with a decimal comma.
  has_only_spaced_amounts: Bool = false,
  // It has been through a spreadsheet, which made 3.50 into 3.5.
  has_short_cells: Bool = false,
  // A code such as EUR that's printed beside the figures.
  currency: Text? = none,
}

// There are at most two `figures`, which are an amount and then a balance.
pub data Line {
  number: Int,
  date: PrintedDate?,
  date_text: Text,
  words: List<Text>,
  figures: List<Figure>,
  pencil: Pencil?,
}

pub fn Line.is_blank(self) -> Bool { @date is none and @words.is_empty() and @figures.is_empty() }

// It has no date or figure, and hasn't been left out.
pub fn Line.is_words(self) -> Bool {
  @date is none and @figures.is_empty() and not @words.is_empty() and @pencil != :skip
}

pub fn Line.is_lone_date(self) -> Bool {
  @date is not none and @words.is_empty() and @figures.is_empty()
}

pub fn Line.is_lone_figure(self) -> Bool {
  @date is none and @words.is_empty() and @figures.size == 1
}

// The figure that's by itself on the first line that isn't blank.
pub fn figure_under(lines: [Line]) -> Line? {
  line = try lines.first_where(it => not it.is_blank())
  if line.is_lone_figure() and line.pencil is none | some(:skip) { line } else { none }
}

// The line may have totals before its balance, but a sale at a New Balance shop has a date.
pub fn Line.label(self) -> Label? {
  if @date is not none and phrases.plain(@words).has("new") { return none }
  phrases.label_of(@words)
}

// The date that the line begins with, or else the first among its words.
pub fn Line.any_date(self) -> PrintedDate? {
  @date else List.filled_by(@words.size, at => read_date(@words[at..])).filter_map(it => it).first()
}

pub fn read_line(number: Int, text: Str, style: Style) -> Line {
  (bare, pencil) = split_mark(text)
  words = if style.has_short_cells { words_of(with_cents(bare)) } else { words_of(bare) }
  date = leading_date(words, style)

  var start = date?.word_count else 0
  if date is not none and style.has_second_dates {
    start += leading_date(words[start..], style)?.word_count else 0
  }

  var rest = words[start..].list()
  figures = take_figures(edit rest, style)
  var line = Line {
    number,
    date,
    date_text: words[..start].join(" "),
    words: rest,
    figures,
    pencil,
  }

  if style.has_only_spaced_amounts and line.figures.any(it => is_misjoined(it, line, bare)) {
    return read_line(number, text, Style { ..style, has_spaced_thousands: false })
  }

  // No column comes after the balance, so a dash there is its minus.
  is_balance = line.figures.size == 2 or line.label() is not none
  if is_balance and words is [.., before, last] and is_dash(last) and not is_dash(before) {
    if edit line.figures.last() is some(balance) {
      balance = as_negative(balance, "{balance.text} {last}")
    }
  }

  line
}

// Thousands never begin with a zero, or in another cell. In a balance's line, they may be a day.
fn is_misjoined(figure: Figure, line: Line, text: Str) -> Bool {
  if not is_spaced(figure) { return false }
  start = figure.text.bytes.find_where(byte => byte.is_digit()) else panic("it's a number")
  (whole, _) = figure.text[start..].cut(',')
  not has_decimal_comma(figure)
    or line.label() is not none
    or whole.starts_with("0")
    or not text.split_text("\t").any(cell => words_of(cell).join(" ").contains("{whole},"))
}

pub fn words_of(text: Str) -> List<Text> {
  var spaced = Text(text)
  for space in ["\u{a0}", "\u{202f}", "\u{2009}", "\u{feff}"] {
    spaced = spaced.replace(space, " ")
  }

  spaced.words().list().map(word => Text(word))
}

// Puts back the zeros that a spreadsheet dropped from the last two cells.
pub fn with_cents(text: Str) -> Text {
  var cells = cells_of(text)
  if cells.size < 3 { return text }
  for edit cell in cells.last_items(2) { add_cents(edit cell) }
  cells.join("\t")
}

// Takes apart a line that lists several things, each of which ends with a figure. In a spreadsheet,
// each has that many cells.
pub fn cut_after_figures(text: Str, style: Style, cells: Int = 1) -> List<List<Text>> {
  (bare, _) = split_mark(text)
  var pieces = cells_of(bare)
  for at in 0..pieces.size {
    is_last = (at + 1) % cells == 0 or at + 1 == pieces.size
    if style.has_short_cells and is_last { add_cents(edit pieces[at]) }
  }

  var parts = List<List<Text>>(), has_figure = true
  for word in pieces.flat_map(words_of) {
    if parts.is_empty() or (has_figure and not could_follow_figure(word)) {
      parts.push([])
      has_figure = false
    }

    has_figure = has_figure or read_figure(word) is not none
    parts[parts.size - 1].push(word)
  }

  parts
}

fn could_follow_figure(word: Text) -> Bool {
  is_filler(word) or is_dash(word) or read_marker(word) is not none or currency_codes.has(word)
}

fn cells_of(text: Str) -> List<Text> {
  text.split_text("\t").map(cell => Text(cell.trim())).filter(cell => cell != "")
}

fn add_cents(edit cell: Text) {
  zeros = ["0", ".00"].first_where(it => read_figure("{cell}{it}") is not none) else return
  cell.add(zeros)
}

pub fn could_be_sort_code(word: Str) -> Bool {
  parts = word.split_text("-")
  parts.size == 3 and parts.all(part => part.size == 2 and part.parse_digits(10) is not none)
}

fn leading_date(words: [Text], style: Style) -> PrintedDate? {
  date = try read_date(words, style.years)
  if date.shape == :numeric and date.year is none and not style.has_short_dates { return none }
  if could_be_sort_code(words[0]) and not style.has_hyphenated_dates { return none }
  date
}

// Removes an amount and then perhaps a balance from the end of `words`.
pub fn take_figures(edit words: List<Text>, style: Style) -> List<Figure> {
  last = take_figure(edit words, style) else return []
  amount = take_figure(edit words, style) else return [last]

  // Where both columns are printed, the empty one is 0.00. Any other third figure is description.
  var shorter = copy words
  if take_figure(edit shorter, style) is some(first) and (first.cents == 0 or amount.cents == 0) {
    words = shorter
    return [if amount.cents == 0 { first } else { amount }, last]
  }

  [amount, last]
}

// Removes the figure at the end of `words`, if there is one, with its symbol and its marker.
pub fn take_figure(edit words: List<Text>, style: Style) -> Figure? {
  var end = words.size
  if words.last() is some(word) and is_dash(word) { end -= 1 }
  end = without_filler(words[..end], style)
  marker = read_marker(try words[..end].last())
  marker_text = if marker is none { "" } else { " {words[end - 1]}" }
  if marker is not none { end = without_filler(words[..end - 1], style) }

  var figure = try read_figure(try words[..end].last())
  end -= 1
  while style.has_spaced_thousands and end > 0 and starts_with_three_digits(figure.text) {
    figure = read_figure("{words[end - 1]} {figure.text}") else break
    end -= 1
  }

  figure = Figure { ..figure, text: figure.text + marker_text, marker: marker else figure.marker }
  figure.dash = dash_at_end(words[..end])
  end = without_filler(words[..end], style)
  if words[..end].last() is some(word) and is_leading_minus(word) {
    figure = as_negative(figure, word + figure.text)
    end = without_filler(words[..end - 1], style)
  }

  words.truncate(end)
  figure
}

// Returns the dash that the words end with, but for a currency.
fn dash_at_end(words: [Text]) -> Text? {
  word = try words.last_where(it => not is_symbol(it) and not currency_codes.has(it))
  if could_be_empty_column(word) { word } else { none }
}

// Returns how many words are left without the filler at their end.
fn without_filler(words: [Text], style: Style) -> Size {
  last = words.find_last_where(word => not is_filler(word) and style.currency != word) else return 0
  last + 1
}

fn starts_with_three_digits(text: Str) -> Bool {
  text.bytes.find_where(byte => not byte.is_digit()) == 3
}
