// Reads the sums that are *stranded* among a line's words. `read_line` leaves one there if
// something follows it, or if it lacks its decimals.
import ./figure { Figure, read_figure, read_marker }
import ./line { Line, Style, take_figures }
import ./phrases { currency_codes }

// A line's words round its last figures.
pub data Sums { before: List<Text>, figures: List<Figure>, after: List<Text> }

// Where a sum with no decimals has its sign, as in 500, -500, and 500- or (500).
pub type WholeSum = unsigned | sign_first | sign_last

// A longer number with no decimals is an account's or a phone's.
const max_digits = 7

// As in "3 Mar BUS 2.00 Pending".
pub fn has_dated_sum(line: Line) -> Bool {
  line.date is not none and line.words.any(word => read_figure(word) is not none)
}

pub fn sums_in(line: Line) -> Sums? {
  if not line.figures.is_empty() {
    return Sums { before: line.words, figures: line.figures, after: [] }
  }

  if not line.words.any(word => word.has('.') or word.has(',')) { return none }
  var before = line.words.map(without_footnote)
  var end = 1 + try before.find_last_where(word => read_figure(word) is not none)
  if line.words.get(end) is some(next) and read_marker(next) is not none { end += 1 }
  before.truncate(end)
  currency = before.first_where(word => currency_codes.has(word)).map(it => Text(it))
  figures = take_figures(edit before, Style { currency })
  if figures.is_empty() { return none }
  Sums {
    before: before + (currency.map(it => [it].list()) else []),
    figures,
    after: line.words[end..],
  }
}

pub fn without_footnote(word: Text) -> Text {
  word.trim_suffix("†").trim_suffix("‡").trim_end_chars(ascii_set("*^#"))
}

// Reads a sum that lacks one of its decimals, or both.
pub fn read_whole(word: Str) -> WholeSum? {
  if not (1 <= word.bytes.count(byte => byte.is_digit()) <= max_digits) { return none }
  number = word.trim_end_chars(ascii_set("-)"))
  ending = word[number.size..]
  figure =
    try ["0", ".00", ",00"].filter_map(cents => read_figure("{number}{cents}{ending}")).first()
  if figure.marker == :plain { :unsigned } else if ending == "" { :sign_first } else { :sign_last }
}
