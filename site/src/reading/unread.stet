// Finds every line that may be a transaction, but didn't become a row.
import ../ledger/row { Row }
import ../ledger/signs { Term, solve }
import ./figure { read_marker }
import ./gather { Role }
import ./layout { LineKind, is_furniture }
import ./line { Line }
import ./phrases { currency_codes, is_column_heading, plain, split }
import ./printed_date { read_month }
import ./reading { Reading }
import ./stranded { Sums, has_dated_sum, read_whole, sums_in, without_footnote }
import ./total_wording { could_be_total, is_total, says_it_is_a_total }

pub type Fault =
  | no_amount
  | no_date
  // It has a sum, but was set aside or put in a description.
  | passed_over

pub data Unread { line: Int, fault: Fault }

// How much a line looks like a transaction. One that only could be is let off if the balances on
// each side of it add up without it.
type Suspicion = plainly | possibly

// What has come above a line.
type Above {
  // The amounts of all the rows, and of the last day's.
  amounts: List<Int> = [],
  day: List<Int> = [],
  balance: Int? = none,
  // A row has begun, and no closing balance has come since.
  is_among_rows: Bool = false,
}

// A row that's spread over several lines has its amount within this many of its date.
const max_lines = 4

const pricing_words = split("incl included includes including rate vat")
const joining_words = split("amount at exchange foreign in")
const numbering_words = split("account box no number page sheet statement")

pub fn unread_in(reading: Reading) -> List<Unread> {
  flagged = reading.lines.filter_map(line => {
    Unread { line: line.number, fault: try fault_of(reading.roles[line.number - 1]) }
  })

  flagged + passed_over(reading).map(line => Unread { line, fault: :passed_over })
}

table fault_of(role: Role) -> Fault? {
  :no_amount => :no_amount
  :no_date   => :no_date
  else       => none
}

// Even among the heading's lines, one with a date and a sum may be a transaction. This can't wait
// for `unread_in`, since such a line would supply a year meanwhile, as the heading's others do.
pub fn flag_dated_sums(lines: [Line], kinds: [LineKind], edit roles: List<Role>) {
  for at, line in lines {
    if kinds[at] == :text and roles[at] == :set_aside and has_dated_sum(line) {
      roles[at] = :no_amount
    }
  }
}

// These need the rows and their balances, which can show that a line is no transaction.
fn passed_over(reading: Reading) -> List<Int> {
  rows = Map.of(reading.rows, row => (row.place().line, row.amount()))
  lines = reading.lines.filter(line => not line.is_blank() and line.pencil != :skip)
  var found = List<(Int, Suspicion)>(), above = Above {}
  for at, line in lines {
    role = reading.roles[line.number - 1]
    if line.date is not none and role is :transaction | :description | :no_amount {
      above.is_among_rows = true
      above.day.clear()
    }

    if role is :set_aside | :description
        and suspicion_of(lines, at, above, reading) is some(suspicion)
        and line.label() is none {
      found.push((line.number, suspicion))
    }

    if rows.get(line.number) is some(amount) { above.add(amount) }
    if role == :balance or line.figures.size == 2 { above.balance = line.figures.last()?.cents }
    if role == :balance and line.label() == :closing { above.is_among_rows = false }

    // All that's above the top of the table is the bank's heading.
    if above.amounts.is_empty() and (line.label() == :opening or is_column_heading(line.words)) {
      found.clear()
    }
  }

  adds_up = found.any(it => it.1 == :possibly) and not reading.has_difference()
  found
    .filter(((line, it)) => it == :plainly or not (adds_up and is_between_balances(line, reading)))
    .map(it => it.0)
}

fn suspicion_of(lines: [Line], at: Size, above: Above, reading: Reading) -> Suspicion? {
  line = lines[at]
  sums = sums_in(line) else {
    is_set_aside = reading.roles[line.number - 1] == :set_aside
    return as_whole(line, lines[..at], above, is_set_aside: is_set_aside)
  }

  if line.date is none and is_summing(sums) {
    if not reading.sections.is_empty() { return none }
    return as_total(sums, above, lines.get(at - 1), lines.get(at + 1), reading)
  }

  if line.figures.is_empty() { as_stranded(sums, above) } else { none }
}

fn Above.add(edit self, amount: Int) {
  @amounts.push(amount)
  @day.push(amount)
  @is_among_rows = true
}

fn is_summing(sums: Sums) -> Bool {
  is_total(sums.before) or plain(sums.before).last() == "balance"
}

// As in "BUS 2.00 94.60 *" or "BUS -2.00 Pending", but not "-23.20 EUR" or "Rate 1.16 applied".
fn as_stranded(sums: Sums, above: Above) -> Suspicion? {
  names = plain(sums.before + sums.after)
  is_foreign = names.any(is_currency) or (sums.before + sums.after).has("@")
  has_payee =
    names.any(it => not (is_currency(it) or pricing_words.has(it) or joining_words.has(it)))
  if is_foreign and not has_payee { return none }
  if sums.figures.size == 2 or sums.figures[0].marker != :plain {
    is_top_row = above.amounts.is_empty() and not could_be_total(sums.before)
    return if above.is_among_rows or is_top_row { :plainly } else { none }
  }

  if not above.is_among_rows or sums.after.size > 1 { return none }
  if sums.after.all(word => without_footnote(word) == "") { return :plainly }
  is_price = is_foreign or sums.after.has("%") or names.any(it => pricing_words.has(it))
  if is_price or sums.before.is_empty() { none } else { :possibly }
}

fn is_currency(word: Text) -> Bool { currency_codes.has(word.upper_ascii()) }

// As in "MONEY IN 20.00 116.60". A real total says so, or the rows above it could come to it.
fn as_total(
  sums: Sums,
  above: Above,
  previous: read Line?,
  next: read Line?,
  reading: Reading,
) -> Suspicion? {
  if not above.is_among_rows { return none }
  says_so = says_it_is_a_total(sums.before)
  if sums.figures is [amount, balance] {
    if above.balance.map(it => (it - balance.cents).abs()) == amount.cents and amount.cents > 0 {
      return :plainly
    }

    return if says_so or above.balance == balance.cents { none } else { :possibly }
  }

  // A summary has several such lines together, or is set apart from the rows.
  is_under_row = reading.roles[(try previous).number - 1] is :transaction | :description | :balance
  if says_so or not is_under_row or (next is some(it) and is_summary_line(it)) { return none }
  is_above_row = next is some(it) and reading.roles[it.number - 1] == :transaction
  terms = (if is_above_row { above.day } else { above.amounts }).map(high => Term { low: 0, high })
  if solve(terms, sums.figures[0].cents) is :impossible { :possibly } else { none }
}

fn is_summary_line(line: Line) -> Bool {
  line.date is none and line.figures.size == 1 and is_total(line.words)
}

// As in "RENT -500". Below the top row, one that has its own date is found for lack of an amount.
fn as_whole(line: Line, earlier: [Line], above: Above, is_set_aside: Bool = false) -> Suspicion? {
  // Below the top row, it has to begin with a sign.
  ending =
    line.words.last_items(2).filter(word => above.amounts.is_empty() or not word[0].is_digit())
  sum = try ending.filter_map(it => read_whole(it)).last()
  is_signed = sum != :unsigned
  if is_furniture(line) or (not is_signed and line.words.any(is_numbering)) { return none }

  // A number that ends an address is further from the heading's date.
  reach = if is_signed or plain(line.words).all(it => read_marker(it) is not none) {
    max_lines
  } else {
    1
  }

  is_dated = line.date is not none or earlier.last_items(reach).any(could_date_row)
  if is_dated and is_set_aside and above.amounts.is_empty() { return :plainly }

  // Among the rows, brackets or a hyphen at the end are more often a reference's.
  has_leading_sign = sum == :sign_first and not plain(line.words).has("ending")
  if has_leading_sign and above.is_among_rows { :possibly } else { none }
}

fn could_date_row(line: Line) -> Bool {
  line.date is not none and not is_furniture(line) and line.label() is none
}

fn is_numbering(word: Text) -> Bool {
  word.starts_with("0")
    or read_month(word) is not none
    or plain([word]).any(it => numbering_words.has(it))
}

fn is_between_balances(line: Int, reading: Reading) -> Bool {
  is_reversed = reading.is_newest_first == true
  passed = reading.rows.count(row => (row.place().line < line) != is_reversed)
  (earlier, later) = (reading.rows[..passed], reading.rows[passed..])
  has_opening = reading.rows.first()?.before.is_empty() == false or earlier.any(has_balance)
  has_closing = later.any(has_balance)
    or (earlier.last() is some(last)
      and last.after.any(it => reading.lines[it.place.line - 1].label() is not none))
  has_opening and has_closing
}

fn has_balance(row: Row) -> Bool { not row.after.is_empty() }
