// What a figure's marker means. A card's statement prints what's owed, so its signs are reversed.
import ../ledger/row { Direction, Sign }
import ./figure { Figure, Marker }
import ./gather { Draft, Item, balances_of, drafts_of }

pub type Account = bank | card

// What a minus means on a card's statement.
pub type MinusMeaning = payment | spending

// How one statement marks its figures.
pub type Notation =
  | bank
  // A card's, on which a minus is a payment.
  | card
  // A card's, on which a minus is spending. If its balances are signed, a plain one is in credit.
  | spending(has_signed_balances: Bool)

// `minus` is none on a bank account's statement.
pub fn notation_of(items: [Item], minus: MinusMeaning?) -> Notation {
  if minus is none { return :bank }
  if minus == :payment { return :card }
  :spending(has_signed_balances: balances_of(items).any(it => it.figure.marker == :minus))
}

// Returns the first line with a minus, unless they're few enough to be a card's payments.
pub fn doubtful_minus(items: [Item]) -> Int? {
  drafts = drafts_of(items)
  amounts = drafts.filter(it => it.amount.marker == :minus).map(it => it.line)
  balances = balances_of(items).filter(it => it.figure.marker == :minus).map(it => it.line)
  if balances.is_empty() and 2 * amounts.size <= drafts.size { return none }
  (amounts + balances).min()
}

// Returns what the account held, which is negative if money was owed.
pub fn Notation.held(self, balance: Figure) -> Int {
  if is_owed(self, balance.marker) { -balance.cents } else { balance.cents }
}

// `heading` is the direction of the section that it's in.
pub fn Notation.sign_of(self, draft: Draft, heading: Direction?) -> Sign {
  if direction_of(self, draft.amount.marker) is some(printed) { return :printed(printed) }
  match draft.pencil {
    some(:money_in) => :answered(:money_in)
    some(:money_out) => :answered(:money_out)
    else => if heading is some(direction) { :headed(direction) } else { :lost }
  }
}

table is_owed(notation: Notation, marker: Marker) -> Bool {
  _                        | :debit  => true
  _                        | :credit => false
  :card                    | :minus  => false
  _                        | :minus  => true
  :bank or :spending(true) | _       => false
  _                        | _       => true
}

// Card issuers disagree about what a plus means, so that's left to the balances.
table direction_of(notation: Notation, marker: Marker) -> Direction? {
  _     | :debit  => :money_out
  _     | :credit => :money_in
  :card | :minus  => :money_in
  _     | :minus  => :money_out
  :bank | :plus   => :money_in
  _     | _       => none
}
