// Sums of money as banks print them: 1,234.56, 1.234,56, (12.00), £3.50-, 12.00CR and so on.
import ../ledger/row { Cents }
import ./phrases { currency_codes }

// What a figure has in place of a sign. Its meaning depends on the kind of account.
pub type Marker = plain | minus | plus | credit | debit

// `dash` is one that stands by itself just before the figure. It isn't part of `text`.
pub data Figure { text: Text, cents: Cents, marker: Marker = :plain, dash: Text? = none }

// The longer symbols come first, so that the $ isn't taken out of them.
const symbols: List<Text> = ["US$", "NZ$", "A$", "C$", "R$", "$", "£", "€", "¥", "₹"]

// Reads one word. It needs its two decimals, or every shop number and reference would be money.
pub fn read_figure(word: Str) -> Figure? {
  if not word.has('.') and not word.has(',') { return none }
  bare = without_symbols(word).replace("−", "-").replace("–", "-").replace("’", "'").upper_ascii()
  (number, marker) = split_marker(bare)
  Figure { text: word, cents: try read_cents(number), marker }
}

// Reads a marker that stands apart from its figure, as in "12.00 CR".
pub table read_marker(word: Str) -> Marker? {
  "CR" or "Cr" or "cr" or "C"         => :credit
  "DR" or "Dr" or "dr" or "D" or "OD" => :debit
  else                                => none
}

// Whether the word is a currency symbol, a column's rule, or a dash that may be an empty column.
pub fn is_filler(word: Str) -> Bool {
  could_be_empty_column(word) or word == "|" or is_symbol(word)
}

pub fn is_symbol(word: Str) -> Bool { symbols.has(word) }

pub fn could_be_empty_column(word: Str) -> Bool { word is "-" | "–" | "—" }

pub fn is_dash(word: Str) -> Bool { word is "-" | "–" | "−" }

// Whether the word is the minus of the figure after it, as in "-£ 3.50". A hyphen or a dash by
// itself may be an empty column.
pub fn is_leading_minus(word: Str) -> Bool {
  code = currency_codes.first_where(it => word.contains(it)) else ""
  not is_filler(word) and is_dash(without_symbols(word).trim_prefix(code).trim_suffix(code))
}

pub fn has_decimal_comma(figure: Figure) -> Bool {
  figure.text.bytes.last_where(byte => byte is '.' | ',') == ','
}

// Whether it has a space between two of its digits.
pub fn is_spaced(figure: Figure) -> Bool {
  figure.text.bytes.find(' ') is some(at)
    and figure.text[at - 1].is_digit()
    and figure.text[at + 1].is_digit()
}

pub fn as_negative(figure: Figure, text: Text) -> Figure {
  if figure.marker == :plain { Figure { ..figure, text, marker: :minus } } else { figure }
}

fn without_symbols(word: Str) -> Text {
  symbol = symbols.first_where(it => word.contains(it)) else return word
  word.replace_first(symbol, "")
}

fn split_marker(word: Str) -> (Str, Marker) {
  if word.strip_prefix("(")?.strip_suffix(")") is some(inner) { return (inner, :minus) }
  if word.strip_prefix("-") is some(rest) { return (rest, :minus) }
  if word.strip_suffix("-") is some(rest) { return (rest, :minus) }
  if word.strip_prefix("+") is some(rest) { return (rest, :plus) }
  if word.strip_suffix("+") is some(rest) { return (rest, :plus) }
  if word.strip_suffix("CR") is some(rest) { return (rest, :credit) }
  if word.strip_suffix("DR") is some(rest) { return (rest, :debit) }
  if word.strip_suffix("OD") is some(rest) { return (rest, :debit) }
  (word, :plain)
}

fn read_cents(number: Str) -> Cents? {
  point = number.size - 3
  if point < 0 or number[point] is not '.' | ',' { return none }
  whole = try without_separators(number[..point], if number[point] == '.' { ',' } else { '.' })
  Cents.of(try (whole + number[point + 1..]).parse_digits(10))
}

// Groups of two are for lakhs and crores, as in 12,34,567.
fn without_separators(whole: Str, separator: Ascii) -> Text? {
  groups =
    whole.replace("'", " ").replace("{Char(separator)}", " ").split(' ').list().map(it => Text(it))
  [first, .., last] = groups else return whole
  is_grouped = 1 <= first.size <= 3 and last.size == 3 and groups[1..].all(it => it.size is 2 | 3)
  if is_grouped { groups.join("") } else { none }
}
