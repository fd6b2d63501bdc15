// Settles what a statement's spaces, dashes and minuses mean.
import ../ledger/row { Place }
import ./account { Account, doubtful_minus }
import ./dashes { DashMeaning, first_dash, with_dashes_as }
import ./dating { date_all }
import ./printed_date { DateOrder }
import ./rows { reading_of }
import ./sheet { Sheet, sheet_of }
import ./spaces { first_space, has_other_thousands, has_signed_thousands, has_spaced_balance }
import ./stray_dates { without_stray_dates }

pub fn with_marks_read(sheet: Sheet, usual: DateOrder, account: Account) -> Sheet {
  with_dashes_read(with_spaces_read(sheet, usual, account), usual, account)
}

// Goes by the customer's answer, or else by the first of the statement's habits that tells.
fn with_spaces_read(sheet: Sheet, usual: DateOrder, account: Account) -> Sheet {
  claim result.statement == sheet.statement
  claim if sheet.is_as_printed() {
    result.dash is none
      and result.open_dash is none
      and if sheet.statement.space is some(said) {
        result.open_space is none and (result.space is none or result.space == some(said))
      }
  }

  if not sheet.could_have_spaces { return sheet }
  joined = Sheet {
    ..without_stray_dates(sheet_of(sheet.statement, :thousands), usual),
    space: :thousands,
  }

  line = first_space(joined.items) else return sheet
  apart = Sheet { ..sheet, space: :description }
  if sheet.statement.space is some(said) {
    return if said == :thousands { joined } else { apart }
  }

  if has_spaced_balance(joined.items) { return joined }
  if has_other_thousands(sheet.lines) { return apart }
  fits = could_add_up_somehow(joined, usual, account)
  if fits != could_add_up_somehow(apart, usual, account) {
    return if fits { joined } else { apart }
  }

  if has_signed_thousands(joined.items) {
    joined
  } else {
    Sheet { ..apart, open_space: sheet.place(line) }
  }
}

// Whether it could with some meaning that its dashes may have.
fn could_add_up_somehow(sheet: Sheet, usual: DateOrder, account: Account) -> Bool {
  meanings = DashMeaning.all.filter(it => it == (sheet.statement.dash else it))
  meanings.any(it => could_add_up(with_dashes(sheet, it), sheet.order(usual), account))
}

// Goes by the customer's answer, or else by the only meaning that the sheet's balances allow.
fn with_dashes_read(sheet: Sheet, usual: DateOrder, account: Account) -> Sheet {
  claim result.statement == sheet.statement
    and result.space == sheet.space
    and result.open_space == sheet.open_space
  claim if sheet.statement.dash is some(said) {
    result.open_dash == sheet.open_dash and (result.dash == sheet.dash or result.dash == some(said))
  }

  line = first_dash(sheet.items) else return sheet
  if sheet.statement.dash is some(said) { return with_dashes(sheet, said) }
  fitting =
    DashMeaning.all.filter(it => could_add_up(with_dashes(sheet, it), sheet.order(usual), account))
  if fitting is [only] { return with_dashes(sheet, only) }
  Sheet { ..with_dashes(sheet, :empty_column), open_dash: sheet.place(line) }
}

fn with_dashes(sheet: Sheet, meaning: DashMeaning) -> Sheet {
  Sheet { ..sheet, items: with_dashes_as(meaning, sheet.items), dash: meaning }
}

// Whether there's no difference between its own balances, in some direction that it may run.
fn could_add_up(sheet: Sheet, order: DateOrder, account: Account) -> Bool {
  var undated = sheet.undated(order)
  dated = date_all([undated])[0]
  directions: List<Bool> = if undated.is_reversed is some(known) { [known] } else { [false, true] }
  for is_reversed in directions {
    undated.is_reversed = is_reversed
    if not reading_of(sheet, undated, dated, account).has_difference() { return true }
  }

  false
}

pub fn open_minus(sheet: Sheet) -> Place? {
  if sheet.statement.minus is none { sheet.place(try doubtful_minus(sheet.items)) } else { none }
}
