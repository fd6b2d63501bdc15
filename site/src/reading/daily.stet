// Finds the tables that give the balance at the end of each day.
import ./figure { as_negative, is_dash }
import ./gather { PrintedBalance }
import ./layout { LineKind }
import ./line { Line, Style, cut_after_figures, figure_under, take_figure }
import ./phrases { currency_codes, is_daily_column_heading, is_daily_title, plain }
import ./printed_date { read_date, read_month }
import ./section { is_heading }

// Returns the kind of each line that's in such a table, by its number. A table goes on over page
// breaks and small print, until transactions begin.
pub fn daily_tables(lines: [Line], texts: [Str], style: Style) -> Map<Int, LineKind> {
  var kinds = Map<Int, LineKind>(), title: Int? = none
  for at, line in lines {
    if line.is_words() and is_daily_title(line.words) {
      title = line.number
      continue
    }

    top = title else continue
    if line.pencil is some(:money_in | :money_out) or kinds.has(line.number) { continue }
    if daily_balances_on(line.number, texts[at], style) is some(balances) {
      kinds[top] = :daily_title
      kinds[line.number] = :daily(if line.pencil is none { balances } else { [] })
    } else if line.is_lone_date() and figure_under(lines[at + 1..]) is some(under) {
      // Each cell is on a line of its own.
      balance = PrintedBalance {
        line: under.number,
        figure: under.figures[0],
        label: :daily,
        date: line.date,
      }

      kinds[top] = :daily_title
      kinds[line.number] = :daily([])
      kinds[under.number] =
        :daily(if line.pencil is none and under.pencil is none { [balance] } else { [] })
    } else if line.pencil is none and kinds.has(top) and is_garbled(line) {
      kinds[line.number] = :garbled
    } else if begins_transactions(line) {
      title = none
    } else if line.is_words() and is_daily_column_heading(line.words) {
      kinds[line.number] = :furniture
    }
  }

  // A title with no balances under it may be a column's heading, and changes nothing.
  if kinds.any((_, kind) => kind == :daily_title) { kinds } else { Map() }
}

fn daily_balances_on(number: Int, text: Str, style: Style) -> List<PrintedBalance>? {
  var balances = List<PrintedBalance>()
  for words in cut_after_figures(text, style, cells: 2) {
    balances.push(try balance_in(number, words, style))
  }

  if balances.is_empty() { none } else { balances }
}

fn balance_in(number: Int, words: [Text], style: Style) -> PrintedBalance? {
  currency = words.first_where(word => currency_codes.has(word)).map(it => Text(it))

  // In "15 Mar 26 480,00", the 26 is thousands only if that's the statement's habit.
  is_spaced = style.has_spaced_thousands and style.years != :any_length
  for has_spaced_thousands in [is_spaced, not is_spaced] {
    var rest = words.list()
    var figure = try take_figure(edit rest, Style { has_spaced_thousands, currency })
    date = read_date(rest) else continue
    if date.word_count != rest.size { continue }
    if words is [.., before, last] and is_dash(last) and not is_dash(before) {
      figure = as_negative(figure, "{figure.text} {last}")
    }

    return PrintedBalance { line: number, figure, label: :daily, date }
  }

  none
}

// It looks like a line of the table, but something on it is miscopied.
fn is_garbled(line: Line) -> Bool {
  line.date is not none
    and not line.figures.is_empty()
    and not line.words.is_empty()
    and plain(line.words).all(word => word[0] is not 'a'..='z' or read_month(word) is not none)
}

fn begins_transactions(line: Line) -> Bool {
  if line.is_words() {
    return phrases.heads_transactions(line.words) or is_heading(line.words)
  }

  line.date is not none
    and not line.figures.is_empty()
    and line.label() is none
    and line.pencil is none
}
