// Says what kind of thing each line is, and how the statement as a whole is laid out.
import ./gather { Draft, PrintedBalance, Role }
import ./line { Line }
import ./phrases { Label, currency_codes }
import ./printed_date { read_date }
import ./total_wording { is_total }

pub type LineKind =
  | blank
  | skipped
  | label(Label)
  | furniture
  | total
  | text
  | amount
  // The rest depend on the lines above them.
  | daily_title
  | daily(List<PrintedBalance>)
  // It's in a table of daily balances, but can't be read.
  | garbled
  // It begins or ends a section, so no date or description goes on over it.
  | divider(Role)
  | repeated_heading
  | checks(List<Draft>)

pub data Layout {
  // One for each line.
  kinds: List<LineKind>,
  // The position of the first line after the bank's heading, as far as that can be told.
  body_start: Size,
  // The amount is on a transaction's first line, and not its last.
  is_amount_first: Bool,
  // Every other line is blank, so a blank line doesn't end anything.
  is_double_spaced: Bool,
}

// `known` has the kinds that earlier stages found, by line number.
pub fn layout_of(lines: [Line], known: Map<Int, LineKind>) -> Layout {
  var kinds = lines.map(line => known.get(line.number) else kind_of(line))
  body_start = body_start_of(lines, kinds)
  for at in body_start..lines.size {
    if kinds[at] == :text and repeats_heading(lines[at], lines[..body_start]) {
      kinds[at] = :furniture
    }
  }

  Layout {
    is_amount_first: is_amount_first(lines[body_start..], kinds[body_start..]),
    is_double_spaced: 5 * kinds.count(kind => kind == :blank) > 2 * kinds.size,
    kinds,
    body_start,
  }
}

fn kind_of(line: Line) -> LineKind {
  if line.pencil == :skip { return :skipped }
  if line.is_blank() { return :blank }

  // Marking a line as in or out says that it's a transaction, whatever its words are.
  if line.pencil is not none and not line.figures.is_empty() { return :amount }
  if line.label() is some(label) { return :label(label) }
  if line.figures.is_empty() {
    return if is_furniture(line) { :furniture } else { :text }
  }

  if line.date is not none { return :amount }
  if is_total(line.words) { :total } else if is_foreign_price(line) { :text } else { :amount }
}

pub fn is_furniture(line: Line) -> Bool {
  if line.date is none { return phrases.is_page_furniture(line.words) }

  // It's a period, such as "1 March 2026 to 31 March 2026".
  line.words.first() is some(word)
    and phrases.is_range_word(word)
    and read_date(line.words[1..]) is not none
}

// As in "USD 12.00" or "at @ 1.27", under a purchase that was made abroad.
fn is_foreign_price(line: Line) -> Bool {
  word = line.words.last() else return false
  line.figures.size == 1 and (word == "@" or currency_codes.has(word))
}

// Text between an amount and the next date shows that amounts come first, and a date with words but
// no amount shows that they come last. A transaction on one line shows neither.
fn is_amount_first(lines: [Line], kinds: [LineKind]) -> Bool {
  var first = 0, last = 0, is_after_text = false
  for at, line in lines {
    if kinds[at] == :blank { continue }
    if line.date is not none and is_after_text { first += 1 }
    if line.date is not none and kinds[at] == :text and not line.words.is_empty() { last += 1 }
    is_after_text = kinds[at] == :text
  }

  first >= last
}

// The body begins at the last column headings or opening balance before the first transaction.
fn body_start_of(lines: [Line], kinds: [LineKind]) -> Size {
  last_amount = kinds.find_last_where(kind => kind is :amount | :checks(_)) else return 0
  var start: Size = 0, has_date = false
  for at, line in lines[..last_amount] {
    has_date = has_date or (line.date is not none and kinds[at] is :text | :amount)
    if kinds[at] is :checks(_) or (has_date and kinds[at] == :amount) { break }
    if kinds[at] == :label(:opening) or phrases.is_column_heading(line.words) { start = at }
  }

  start
}

// Each page repeats the heading. A short line may be the customer's name, which is a payee too.
fn repeats_heading(line: Line, heading: [Line]) -> Bool {
  if line.date is not none { return false }
  first = heading.first_where(it => not it.is_blank()) else return false
  line.words == first.words or (line.words.size >= 3 and heading.any(it => it.words == line.words))
}
