// Finds the reasons that a statement gives for asking whether the account is a credit card.
import ../ledger/row { Place }
import ../ledger/stretch { stretches_of }
import ../workbook { Statement }
import ./account { MinusMeaning, doubtful_minus }
import ./dating { date_all }
import ./line { Line }
import ./marks { with_marks_read }
import ./phrases { plain }
import ./printed_date { DateOrder }
import ./reading { Reading }
import ./rows { reading_of }
import ./sheet { Sheet }

// Only the lines outside the transactions count, since a bank account pays off cards too.
pub fn card_wording_on(sheet: Sheet) -> Place? {
  sheet.place(try sheet.heading.first_where(has_card_wording)?.number)
}

// A bank account's statement can have these words too, so they're only a reason to ask.
fn has_card_wording(line: Line) -> Bool {
  phrase = plain(line.words).join(" ")
  ["credit limit", "minimum payment", "card statement"].any(it => phrase.contains(it))
}

// Returns its first heading, if it adds up as a card's but not as it has been read. The sheet's
// marks haven't been read yet.
pub fn card_heading_on(sheet: Sheet, as_bank: Reading, usual: DateOrder) -> Place? {
  first = try sheet.sections.first()
  if not as_bank.has_difference() { return none }

  // What its minus means is only asked once it's known to be a card's.
  is_open = sheet.statement.minus is none and doubtful_minus(sheet.items) is not none
  meanings = MinusMeaning.all.filter(it => is_open or it == (sheet.statement.minus else :payment))
  if meanings.any(it => is_confirmed_as_card(sheet, it, usual)) {
    sheet.place(first.headings[0])
  } else {
    none
  }
}

// Whether, as a card's, its balances are known to fit and its totals agree.
fn is_confirmed_as_card(sheet: Sheet, minus: MinusMeaning, usual: DateOrder) -> Bool {
  statement = Statement { ..sheet.statement, minus }
  card = with_marks_read(Sheet { ..sheet, statement }, usual, :card)
  undated = card.undated(card.order(usual))
  reading = reading_of(card, undated, date_all([undated])[0])
  moves = Map.of(reading.rows, row => (row.place(), row.term().low))
  (stretches_of(reading.rows) + reading.aside).all(it => it.verdict is not :differs | :too_many)
    and reading.sums.all(sum => sum.rows.sum(place => moves[place]).abs() == sum.cents)
}
