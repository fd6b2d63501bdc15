// The rows of the finished table.
import fields
import time { Date }

import ../ledger/row { Place, Row }
import ../ledger/stretch { Stretch, Verdict }
import ./wording

pub type Money = Decimal(2)

pub table Status | label: Str {
  verified       | "Verified"
  question       | "Question"
  difference     | "Difference"
  unchecked      | "Unchecked"
}

// Where an entry's direction came from.
pub type Basis = printed | heading | balances | answer | unknown

// Exactly one of the three amounts is there. `sources` has a line for each statement that prints
// it.
pub data Entry {
  key id: Text,
  date: Date,
  description: Text,
  money_in: Money?,
  money_out: Money?,
  in_or_out: Money?,
  balance: Money?,
  status: Status,
  basis: Basis,
  sources: List<Place>,
  note: Text = "",
}

pub Entry is fields.Fields

pub fn Entry.amount(self) -> Int { (@money_in else (@money_out else @in_or_out))?.units else 0 }

// What the entry adds to the account, in cents, as far as that's known.
pub fn Entry.net(self) -> Int { (@money_in?.units else 0) - (@money_out?.units else 0) }

// The same entry, but with that status if it was verified.
pub fn Entry.unverified(take self, status: Status) -> Entry {
  Entry { ..self, status: if @status is :verified { status } else { @status } }
}

// Whether the entry has that row's date, amount and lines.
pub spec fn Entry.is_for(self, row: Row) -> Bool {
  @date == row.date() and @amount() == row.amount() and is_permutation(@sources, row.places())
}

// Whether the entry is true to the stretch's row at that position.
pub spec fn Entry.shows(self, stretch: Stretch, at: Int) -> Bool {
  0 <= at < stretch.rows.size
    and @is_for(stretch.rows[at])
    and @net() == (stretch.moves[at] else 0)
    and (@in_or_out is none) == (stretch.moves[at] is not none)
    and (@money_out is not none) == (stretch.moves[at] is some(move) and move < 0)
    and if @status is :verified {
      stretch.verdict is :verified
        and stretch.opening is some(from)
        and @balance is some(shown)
        and shown.units == from.cents + stretch.moves[..=at].sum(move => move else 0)
    }
}

// Whether its net is the amount that it shows, with a minus just if that's money out.
pub spec fn Entry.nets_as_shown(self) -> Bool {
  @in_or_out is not none or (@net().abs() == @amount() and (@net() < 0) == (@money_out is not none))
}

// Whether only the note has changed, or a status that's no longer Verified.
pub spec fn Entry.restates(self, earlier: Entry) -> Bool {
  self == Entry { ..earlier, note: @note, status: @status }
    and if @status is :verified { earlier.status is :verified }
}

// `is_in_doubt` says that an open question may yet change the rows, or their order.
pub fn entries_of(stretch: Stretch, is_in_doubt: Bool = false) -> List<Entry> {
  claim result.size == stretch.rows.size

  // What the table calls verified adds up as it's shown, from one printed balance to the next.
  claim if result.any(entry => entry.status is :verified) {
    stretch.opening is some(from)
      and stretch.closing is some(to)
      and from.cents + result.sum(entry => entry.net()) == to.cents
      and result.all(entry => entry.in_or_out is none)
  }

  // Each is true to its row, so an amount is in one of the two columns only if its sign is settled.
  claim every i in 0..result.size { result[i].shows(stretch, i) }
  claim every entry in result {
    (entry.status is :verified) == (stretch.verdict is :verified and not is_in_doubt)
  }

  status = status_of(stretch.verdict, is_in_doubt)
  var entries = List<Entry>(), total = 0
  for at, row in stretch.rows {
    invariant entries.size == at and total == stretch.moves[..at].sum(move => move else 0)
    invariant entries.sum(entry => entry.net()) == total

    invariant every i in 0..at { entries[i].shows(stretch, i) }

    move = stretch.moves[at]
    total += move else 0

    // Where the sums haven't been verified, only a printed balance is worth showing.
    balance = if status is :verified {
      stretch.opening.map(it => it.cents + total)
    } else {
      row.after.first()?.cents
    }

    entries.push(entry_of(row, move, balance, status))
  }

  entries
}

table status_of(verdict: Verdict, is_in_doubt: Bool) -> Status {
  :differs   | _     => :difference
  _          | true  => :question
  :verified  | false => :verified
  :unchecked | false => :unchecked
  _          | false => :question
}

fn entry_of(row: Row, move: Int?, balance: Int?, status: Status) -> Entry {
  proved require if move is some(cents) { cents.abs() == row.amount() }
  claim result.net() == (move else 0) and (result.in_or_out is none) == (move is not none)
  claim result.status == status and result.is_for(row)
  claim result.balance?.units == balance
  claim (result.money_out is not none) == (move is some(cents) and cents < 0)

  amount = Money.units(row.amount())
  Entry {
    id: wording.line(row.place()) + if row.place().nth == 0 { "" } else { ".{row.place().nth}" },
    date: row.date(),
    // One statement may cut short what another prints in full.
    description: row.copies.max_by(it => it.description.size)?.description else "",
    money_in: if move is some(cents) and cents >= 0 { amount } else { none },
    money_out: if move is some(cents) and cents < 0 { amount } else { none },
    in_or_out: if move is none { amount } else { none },
    balance: balance.map(cents => Money.units(cents)),
    status,
    basis: basis_of(row, move),
    sources: row.copies.map(it => it.place).sorted_by(place => place.statement),
  }
}

fn basis_of(row: Row, move: Int?) -> Basis {
  match row.sign() {
    :printed(_) => :printed
    :answered(_) => :answer
    :headed(_) => :heading
    :lost => if move is none { :unknown } else { :balances }
  }
}
