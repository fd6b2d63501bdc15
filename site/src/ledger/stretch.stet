// Cuts the rows at each printed balance, and checks every piece against the balances at its ends.
import ./row { Balance, Row, printings }
import ./signs { Term, agrees, fits, has_one_fit, is_contested, is_short }

pub type Verdict =
  | verified
  // More than one choice of signs fits, or the search couldn't rule that out.
  | ambiguous
  // There were too many choices to find one that fits, or to be sure that none does.
  | too_many
  // It crosses missing days, so its lost signs have to be given, even if just one choice fits.
  | across_gap
  // No choice of signs fits.
  | differs
  // A balance is missing at one end, so there's nothing to check against.
  | unchecked

// The rows between two balances. `moves` has each row's amount with its sign, if that's settled.
pub type Stretch {
  pub readonly opening: Balance?,
  pub readonly rows: List<Row>,
  pub readonly closing: Balance?,
  pub readonly moves: List<Int?>,
  pub readonly verdict: Verdict,
}
  // A move is always its row's amount, in or out.
  claim @moves.size == @rows.size
  claim every i in 0..@rows.size {
    if @moves[i] is some(move) { move.abs() == @rows[i].amount() }
  }
  // A verified stretch carries its opening balance to its closing balance, to the cent.
  claim if @verdict is :verified {
    @opening is some(from)
      and @closing is some(to)
      and @moves.all(move => move is not none)
      and from.cents + @moves.sum(move => move else 0) == to.cents
  }
  // No sign is ever picked while another choice fits too.
  claim if @opening is some(from) and @closing is some(to) {
    every choice: List<Int> {
      if fits(terms_of(@rows), choice, to.cents - from.cents) { agrees(@moves, choice) }
    }
  }
  // A sign that the bank printed, or the customer gave, is never overruled to make things add up.
  claim every i in 0..@rows.size {
    if @rows[i].term().known_move() is some(known) { @moves[i] == some(known) }
  }

  // Where the balances haven't shown a choice that fits, only printed and answered signs are used.
  claim if @verdict is :too_many | :differs | :unchecked { @moves == known_moves(@rows) }
  // Nor do balances on opposite sides of missing days ever supply a sign.
  claim if @opening is some(from) and @closing is some(to) and from.gaps_before != to.gaps_before {
    @moves == known_moves(@rows)
  }
  claim if @verdict is :across_gap {
    @opening is some(from) and @closing is some(to) and from.gaps_before != to.gaps_before
  }
  // A difference is never a false alarm.
  claim if @verdict is :differs {
    @opening is some(from)
      and @closing is some(to)
      and every choice: List<Int> { not fits(terms_of(@rows), choice, to.cents - from.cents) }
  }
  // A short stretch that can't add up is a difference, even across missing days.
  claim if @opening is some(from) and @closing is some(to) and is_short(terms_of(@rows)) {
    @verdict is :differs
      or any choice: List<Int> { fits(terms_of(@rows), choice, to.cents - from.cents) }
  }
  // A short stretch is verified whenever exactly one choice fits, unless it waits for such a sign.
  claim if @opening is some(from) and @closing is some(to) and is_short(terms_of(@rows)) {
    if has_one_fit(terms_of(@rows), to.cents - from.cents) { @verdict is :verified | :across_gap }
  }
  // If several do, it only leaves open the signs that they disagree on.
  claim if @opening is some(from) and @closing is some(to) and is_short(terms_of(@rows)) {
    @verdict is :differs | :across_gap or every i in 0..@rows.size {
      if @moves[i] is none { is_contested(terms_of(@rows), to.cents - from.cents, i) }
    }
  }
  // Any other with both its balances is verified, or has a sign to ask about.
  claim (@verdict is :unchecked) == (@opening is none or @closing is none)
  claim if @verdict is :ambiguous | :too_many | :across_gap { @moves.any(move => move is none) }

pub fn terms_of(rows: [Row]) -> List<Term> { rows.map(row => row.term()) }

fn known_moves(rows: [Row]) -> List<Int?> { rows.map(row => row.term().known_move()) }

pub fn Stretch.new(opening: Balance?, take rows: List<Row>, closing: Balance?) -> Stretch {
  claim result.opening == opening and result.rows == rows and result.closing == closing

  (some(from), some(to)) = (opening, closing)
    else return Stretch { opening, closing, moves: known_moves(rows), rows, verdict: :unchecked }

  (moves, verdict): (List<Int?>, Verdict) = match signs.solve(
    terms_of(rows),
    to.cents - from.cents,
  ) {
    :impossible => (known_moves(rows), :differs)
    _ if are_across_gap(from, to) and known_moves(rows).has(none) =>
      (known_moves(rows), :across_gap)
    :solved(settled) if settled.all(move => move is not none) => (settled, :verified)
    :solved(settled) => (settled, :ambiguous)
    :too_many => (known_moves(rows), :too_many)
  }

  Stretch { opening, rows, closing, moves, verdict }
}

pub fn Stretch.crosses_gap(self) -> Bool {
  @opening is some(from) and @closing is some(to) and are_across_gap(from, to)
}

fn are_across_gap(from: Balance, to: Balance) -> Bool { from.gaps_before != to.gaps_before }

pub spec fn rows_in(stretches: [Stretch]) -> [Row] { stretches.flat_map(stretch => stretch.rows) }

spec fn closings(stretches: [Stretch]) -> [Balance] {
  stretches.flat_map(stretch => if stretch.closing is some(balance) { [balance] } else { [] })
}

// Whether one of the stretches closes at that balance, and so checks it.
pub spec fn closes_at(stretches: [Stretch], balance: Balance) -> Bool {
  stretches.any(stretch => stretch.closing == some(balance))
}

spec fn printed_in(rows: [Row]) -> [Balance] { rows.flat_map(row => row.before + row.after) }

pub spec fn is_chained(stretches: [Stretch]) -> Bool {
  stretches.first()?.opening is none
    and every i in 1..stretches.size { stretches[i].opening == stretches[i - 1].closing }
}

// Whether it runs from the last balance before its first row to the first after its last, with none
// between.
pub spec fn is_cut_at_balances(stretch: Stretch) -> Bool {
  is_unbroken(stretch.rows)
    and (if stretch.rows.first()?.before.last() is some(printed) {
      stretch.opening == some(printed)
    })
    and (if stretch.rows.last()?.after.first() is some(printed) {
      stretch.closing == some(printed)
    })
}

spec fn is_unbroken(rows: [Row]) -> Bool {
  every i in 1..rows.size { rows[i - 1].after.is_empty() and rows[i].before.is_empty() }
}

// Whether rows that are still waiting for a balance can begin the next stretch.
spec fn can_follow(pending: [Row], stretches: [Stretch]) -> Bool {
  is_unbroken(pending)
    and if pending.first()?.before.last() is some(printed) {
      stretches.last()?.closing == some(printed)
    }
}

// Every row is in exactly one stretch, and each stretch opens where the last one closed.
pub fn stretches_of(rows: [Row]) -> List<Stretch> {
  claim rows_in(result) == rows and is_chained(result)

  // Every printed balance is checked, and none is made up.
  claim closings(result) == printed_in(rows)
  claim every it: Balance { closes_at(result, it) == (printings(rows, it) > 0) }

  // Each is checked where it's printed.
  claim result.all(is_cut_at_balances)

  var stretches = List<Stretch>(), pending = List<Row>()
  for at, row in rows {
    invariant rows_in(stretches) + pending == rows[..at] and is_chained(stretches)
    invariant closings(stretches) == printed_in(rows[..at])
    invariant stretches.all(is_cut_at_balances) and can_follow(pending, stretches)
    invariant if pending.last() is some(last) { last.after.is_empty() }

    close_at(edit stretches, edit pending, row.before)
    pending.push(row)
    close_at(edit stretches, edit pending, row.after)
  }

  if not pending.is_empty() { close(edit stretches, edit pending, none) }
  prove every it: Balance { closes_at(stretches, it) == (printings(rows, it) > 0) } by {
    among_closings(stretches, it)
    among_printed(rows, it)
  }

  stretches
}

proof fn among_closings(stretches: [Stretch], balance: Balance) {
  claim closes_at(stretches, balance) == closings(stretches).has(balance)

  if stretches.size > 0 { among_closings(stretches[..stretches.size - 1], balance) }
}

proof fn among_printed(rows: [Row], balance: Balance) {
  claim (printings(rows, balance) > 0) == printed_in(rows).has(balance)

  if rows.size > 0 { among_printed(rows[..rows.size - 1], balance) }
}

fn close_at(edit stretches: List<Stretch>, edit pending: List<Row>, balances: [Balance]) {
  claim rows_in(stretches) + pending == rows_in(old stretches) + old pending
  claim closings(stretches) == closings(old stretches) + balances
  claim if is_chained(old stretches) { is_chained(stretches) }
  claim if balances.last() is some(last) {
    pending.is_empty() and stretches.last()?.closing == some(last)
  } else {
    stretches == old stretches and pending == old pending
  }

  spec is_in_place = (old stretches).all(is_cut_at_balances)
    and can_follow(old pending, old stretches)
    and if (old pending).last()?.after.first() is some(printed) {
      balances.first() == some(printed)
    }

  claim if is_in_place { stretches.all(is_cut_at_balances) }

  for at, balance in balances {
    invariant if at == 0 {
      stretches == old stretches and pending == old pending
    } else {
      pending.is_empty() and stretches.last()?.closing == some(balances[at - 1])
    }

    invariant if is_in_place { stretches.all(is_cut_at_balances) }

    close(edit stretches, edit pending, balance)
  }
}

fn close(edit stretches: List<Stretch>, edit pending: List<Row>, balance: Balance?) {
  opening = stretches.last()?.closing
  stretches.push(Stretch(opening, replace(edit pending, []), balance))
}
