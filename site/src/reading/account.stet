// What a figure's marker means. A card's statement prints what's owed, so its signs are reversed.
import ../ledger/row { Direction, Sign }
import ./figure { Figure, Marker }
import ./gather { Draft }
import ./line { Line }
import ./phrases { plain }

pub type Account = bank | card

// A bank account's statement can have these words too, so they're only a reason to ask.
pub fn has_card_wording(line: Line) -> Bool {
  phrase = plain(line.words).join(" ")
  ["credit limit", "minimum payment", "card statement"].any(it => phrase.contains(it))
}

// Returns what the account held, which is negative if money was owed.
pub fn Account.held(self, balance: Figure) -> Int {
  if is_owed(self, balance.marker) { -balance.cents } else { balance.cents }
}

pub fn Account.sign_of(self, draft: Draft) -> Sign {
  if direction_of(self, draft.amount.marker) is some(printed) { return :printed(printed) }
  match draft.pencil {
    some(:money_in) => :answered(:money_in)
    some(:money_out) => :answered(:money_out)
    else => :lost
  }
}

table is_owed(account: Account, marker: Marker) -> Bool {
  _     | :debit  => true
  _     | :credit => false
  :bank | :minus  => true
  :bank | _       => false
  :card | :minus  => false
  :card | _       => true
}

// Card issuers disagree about what a plus means, so that's left to the balances.
table direction_of(account: Account, marker: Marker) -> Direction? {
  _     | :debit  => :money_out
  _     | :credit => :money_in
  :bank | :minus  => :money_out
  :bank | :plus   => :money_in
  :card | :minus  => :money_in
  _     | _       => none
}
