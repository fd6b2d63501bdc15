// Reads a line in a section of checks, such as "12/19 101 300.00 102 ^ 01/05 200.00".
import ./gather { Draft }
import ./line { Line, Style, cut_after_figures, take_figure }
import ./printed_date { PrintedDate, read_date }

// Banks mark a check that's out of sequence, or that they have a picture of.
const marks = ascii_set("*^#")

// Returns none if it isn't all checks. Some of several may have no number, but not all.
pub fn checks_on(line: Line, text: Str, style: Style) -> List<Draft>? {
  parts = cut_after_figures(text, style, cells: 3)
    .filter(words => not without_check_words(words).is_empty())
  var checks = List<Draft>()
  for at, words in parts {
    check = try check_in(line, words, style)
    checks.push(Draft { ..check, nth: if parts.size == 1 { 0 } else { at + 1 } })
  }

  if checks.all(it => it.description == "Check") { none } else { checks }
}

fn check_in(line: Line, words: [Text], style: Style) -> Draft? {
  // In "12/19 101 300,00", the 101 isn't thousands, since the check needs its number.
  for has_spaced_thousands in [style.has_spaced_thousands, false] {
    var rest = words.list()
    amount = try take_figure(edit rest, Style { ..style, has_spaced_thousands })
    (date, name) = date_and_name(without_check_words(rest)) else continue
    if name.is_empty() and has_spaced_thousands and amount.text.has(' ') { continue }
    description = "Check {name.join(" ")}".trim()
    return Draft {
      line: line.number,
      date,
      description,
      amount,
      balance: none,
      pencil: line.pencil,
    }
  }

  none
}

// A check's name is its number. One that's printed first may have a payee after its date.
fn date_and_name(words: [Text]) -> (PrintedDate, List<Text>)? {
  last = try words.last()
  if is_number(last) and whole_date(words[..words.size - 1]) is some(date) { return (date, [last]) }
  if whole_date(words) is some(date) { return (date, []) }
  if not is_number(words[0]) or read_date(words) is not none { return none }
  date = try read_date(words[1..])
  (date, words[..1].list() + words[1 + date.word_count..])
}

fn whole_date(words: [Text]) -> PrintedDate? {
  date = try read_date(words)
  if date.word_count == words.size { date } else { none }
}

fn is_number(word: Str) -> Bool { word.bytes.all(byte => byte.is_digit()) }

fn without_check_words(words: [Text]) -> List<Text> {
  words
    .map(word => Text(word.trim_chars(marks)))
    .filter(word => word.lower_ascii() is not "" | "check" | "cheque" | "no." | "|")
}
