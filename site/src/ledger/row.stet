// A transaction as one statement prints it, and the row of the table that it becomes.
import time

import ./signs { Term }

// Twelve digits before the point leave room to add up tens of thousands of the largest amounts.
pub type Cents = Int where 0 <= it < 100_000_000_000_000

pub type Direction = money_in | money_out

// A sign that's `headed` is from the heading of its section.
pub type Sign = lost | printed(Direction) | answered(Direction) | headed(Direction)

// A line of a statement. `statement` is its id, and lines count from 1. If the line has several
// checks, `nth` says which, also from 1.
pub data Place { statement: Int, line: Int, nth: Int = 0 }

// What the account held at some point. It's negative if money was owed. `gaps_before` counts the
// runs of missing days before it. A daily balance has the `day` that it ends.
pub data Balance { cents: Int, place: Place, gaps_before: Int = 0, day: time.Date? = none }

// `place` is the line that has the amount.
pub data Transaction {
  place: Place,
  date: time.Date,
  description: Text,
  amount: Cents,
  sign: Sign = :lost,
}

// One movement of money, with a copy from each statement that prints it, and the balances that
// those print just before and just after it.
pub type Row {
  pub readonly copies: List<Transaction>,
  pub before: List<Balance>,
  pub after: List<Balance>,
}
  claim @copies.size >= 1
  // Two transactions of one statement are never merged, however alike they are.
  claim every later in 0..@copies.size {
    every earlier in 0..later {
      @copies[earlier].place.statement != @copies[later].place.statement
    }
  }
  // Nothing is merged with a transaction of another day or another amount.
  claim every each in @copies {
    each.date == @copies[0].date and each.amount == @copies[0].amount
  }

// How many times the rows have that balance, before or after one of them.
pub spec fn printings(rows: [Row], balance: Balance) -> Int {
  rows.sum(row => row.before.count(it => it == balance) + row.after.count(it => it == balance))
}

pub fn Place.whole_line(self) -> Place { Place { ..self, nth: 0 } }

pub fn Row.new(
  take transaction: Transaction,
  take before: List<Balance> = [],
  take after: List<Balance> = [],
) -> Row {
  Row { copies: [transaction], before, after }
}

pub fn Row.date(self) -> time.Date { @copies[0].date }

pub fn Row.day_number(self) -> Int { @date().day_number() }

pub fn Row.amount(self) -> Cents { @copies[0].amount }

pub fn Row.day_and_amount(self) -> (Int, Int) { (@day_number(), @amount()) }

pub fn Row.place(self) -> Place { @copies[0].place }

pub fn Row.places(self) -> List<Place> { @copies.map(it => it.place) }

pub fn Row.is_in(self, statement: Int) -> Bool {
  @copies.any(it => it.place.statement == statement)
}

// What a bank printed outranks what the customer answered, and that outranks a heading.
pub fn Row.sign(self) -> Sign {
  claim any each in @copies { each.sign == result }
  claim (result is :printed(_)) == @copies.any(it => it.sign is :printed(_))
  claim if @copies.any(it => it.sign is :answered(_)) { result is :printed(_) | :answered(_) }
  claim (result is :lost) == @copies.all(it => it.sign is :lost)

  if @copies.first_where(it => it.sign is :printed(_)) is some(printed) { return printed.sign }
  if @copies.first_where(it => it.sign is :answered(_)) is some(answered) { return answered.sign }
  @copies.first_where(it => it.sign is :headed(_))?.sign else :lost
}

pub fn Row.term(self) -> Term {
  claim result.low.abs() == @amount() and result.high.abs() == @amount()
  claim if @sign() is :printed(:money_in) | :answered(:money_in) | :headed(:money_in) {
    result.low == @amount()
  }

  claim if @sign() is :printed(:money_out) | :answered(:money_out) | :headed(:money_out) {
    result.high == -@amount()
  }

  claim if @copies.all(it => it.sign is :lost) {
    result.low == -@amount() and result.high == @amount()
  }

  match @sign() {
    :lost => Term { low: -@amount(), high: @amount() }
    :printed(:money_in) | :answered(:money_in) | :headed(:money_in) => Term.exactly(@amount())
    :printed(:money_out) | :answered(:money_out) | :headed(:money_out) => Term.exactly(-@amount())
  }
}

// Whether the two could be one transaction, as two statements print it.
pub fn Row.could_be(self, other: Row) -> Bool {
  if @amount() != other.amount() or @date() != other.date() { return false }
  if @sign() is :printed(mine) | :headed(mine)
      and other.sign() is :printed(theirs) | :headed(theirs)
      and mine != theirs {
    return false
  }

  @copies.all(it => other.copies.all(that => it.place.statement != that.place.statement))
}

// Returns the two as one row, or none if they can't be the same transaction.
pub fn Row.merged_with(self, other: Row) -> Row? {
  claim (result is not none) == @could_be(other)
  claim if result is some(row) { row.copies == @copies + other.copies }
  claim if result is some(row) {
    row.before == @before + other.before and row.after == @after + other.after
  }

  if not @could_be(other) { return none }
  Row {
    copies: @copies + other.copies,
    before: @before + other.before,
    after: @after + other.after,
  }
}
