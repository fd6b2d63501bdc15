// Settles what a statement's marks mean: a space in an amount, a dash before a balance, and a minus
// on a card. Each goes by the customer's answer, or else by what the statement shows. Failing that
// the page asks, and makes a guess meanwhile.
import ../ledger/row { Place }
import ../workbook { Statement }
import ./account { Account, MinusMeaning, doubtful_minus }
import ./dashes { DashMeaning, first_dash, with_dashes_as }
import ./dating { date_all }
import ./printed_date { DateOrder }
import ./rows { reading_of }
import ./sheet { Sheet, sheet_of }
import ./spaces {
  SpaceMeaning, first_space, has_other_thousands, has_signed_thousands, has_spaced_balance,
}
import ./stray_dates { without_stray_dates }

// In the order that they're settled and asked about. A space decides where a figure begins, and a
// dash may give it a minus.
pub type Mark = space | dash | minus

// While the page is asking what the mark means, `asked_at` is the first line that has one.
pub data Meaning<T> { read_as: T, asked_at: Place? = none }

// A space or a dash is none if the statement has none, and a minus if it's a bank account's.
pub data Meanings {
  space: Meaning<SpaceMeaning>? = none,
  dash: Meaning<DashMeaning>? = none,
  minus: Meaning<MinusMeaning>? = none,
}

pub fn Meanings.asked_at(self, mark: Mark) -> Place? {
  match mark {
    :space => @space?.asked_at
    :dash => @dash?.asked_at
    :minus => @minus?.asked_at
  }
}

// Whether each mark that the customer has answered for is read as she said, with no question.
pub spec fn Meanings.heed(self, statement: Statement) -> Bool {
  is_as_said(@space, statement.space)
    and is_as_said(@dash, statement.dash)
    and is_as_said(@minus, statement.minus)
}

spec fn is_as_said<T: Equal>(meaning: Meaning<T>?, said: T?) -> Bool {
  if said is some(answer) and meaning is some(it) { it.read_as == answer and it.asked_at is none }
}

pub fn with_marks_read(
  sheet: Sheet,
  usual: DateOrder,
  account: Account,
  is_account_known: Bool = false,
) -> Sheet {
  claim result.statement == sheet.statement
  claim if sheet.is_as_printed() {
    result.meanings.heed(sheet.statement) and (result.meanings.minus is none) == (account == :bank)
  }

  spaced = with_spaces_read(sheet, usual, account)
  dashed = with_dashes_read(spaced, usual, account)
  with_minus_read(dashed, account, is_account_known: is_account_known)
}

fn with_spaces_read(sheet: Sheet, usual: DateOrder, account: Account) -> Sheet {
  claim result.statement == sheet.statement
  claim if sheet.is_as_printed() {
    result.meanings == Meanings { space: result.meanings.space }
      and is_as_said(result.meanings.space, sheet.statement.space)
  }

  if not sheet.could_have_spaces { return sheet }

  // Thousands change where each line's figures begin, so the text has to be read again.
  joined = without_stray_dates(sheet_of(sheet.statement, :thousands), usual)
  line = first_space(joined.items) else return sheet
  meaning = sheet.statement.space else shown_space(joined, sheet, usual, account)
  var read = if meaning == :thousands { joined } else { sheet }
  read.meanings.space = Meaning {
    read_as: meaning else :description,
    asked_at: if meaning is none { sheet.place(line) } else { none },
  }

  read
}

// Goes by the first of the statement's habits that tells. `joined` has such spaces as thousands,
// and `apart` has them as description.
fn shown_space(joined: Sheet, apart: Sheet, usual: DateOrder, account: Account) -> SpaceMeaning? {
  if has_spaced_balance(joined.items) { return :thousands }
  if has_other_thousands(apart.lines) { return :description }

  // The dashes are still to be settled, so any meaning that they may have will do.
  dashes = DashMeaning.all.filter(it => it == (apart.statement.dash else it))
  fits = dashes.any(dash => has_no_difference(joined, dash, usual, account))
  if fits != dashes.any(dash => has_no_difference(apart, dash, usual, account)) {
    return if fits { :thousands } else { :description }
  }

  if has_signed_thousands(joined.items) { :thousands } else { none }
}

fn with_dashes_read(take sheet: Sheet, usual: DateOrder, account: Account) -> Sheet {
  claim result.statement == sheet.statement
  claim result.meanings == Meanings { ..sheet.meanings, dash: result.meanings.dash }
  claim if sheet.meanings.dash is none { is_as_said(result.meanings.dash, sheet.statement.dash) }

  line = first_dash(sheet.items) else return sheet
  meaning = sheet.statement.dash else shown_dash(sheet, usual, account)
  read_as = meaning else :empty_column
  asked_at = if meaning is none { sheet.place(line) } else { none }
  Sheet {
    ..sheet,
    items: with_dashes_as(read_as, sheet.items),
    meanings: Meanings { ..sheet.meanings, dash: Meaning { read_as, asked_at } },
  }
}

// Returns the only meaning that the sheet's balances allow.
fn shown_dash(sheet: Sheet, usual: DateOrder, account: Account) -> DashMeaning? {
  [only] =
    DashMeaning.all.filter(dash => has_no_difference(sheet, dash, usual, account)) else return none
  only
}

// A few minuses are a card's payments. More are asked about, once it's known to be a card.
fn with_minus_read(take sheet: Sheet, account: Account, is_account_known: Bool = false) -> Sheet {
  if account == :bank { return sheet }
  said = sheet.statement.minus
  line = if said is none and is_account_known { doubtful_minus(sheet.items) } else { none }
  minus = Meaning { read_as: said else :payment, asked_at: line.map(it => sheet.place(it)) }
  Sheet { ..sheet, meanings: Meanings { ..sheet.meanings, minus } }
}

// Whether its own balances show none with its dashes read that way, in some direction that it may
// run.
fn has_no_difference(sheet: Sheet, dash: DashMeaning, usual: DateOrder, account: Account) -> Bool {
  trial = with_minus_read(Sheet { ..sheet, items: with_dashes_as(dash, sheet.items) }, account)
  var undated = trial.undated(trial.order(usual))
  dated = date_all([undated])[0]
  directions: List<Bool> = if undated.is_reversed is some(known) { [known] } else { [false, true] }
  for is_reversed in directions {
    undated.is_reversed = is_reversed
    if not reading_of(trial, undated, dated).has_difference() { return true }
  }

  false
}
