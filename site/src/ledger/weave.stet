// Makes one sequence of rows out of two. Any plan is safe here, since a plan can only choose the
// order and ask for merges, and a merge that a Row refuses keeps both rows.
import ./row { Balance, Row, Transaction, printings }

// Takes the next row of the left sequence, of the right one, or of both as one row.
pub type Step = left | right | both

// How many times the rows have that transaction among their copies.
pub spec fn times(rows: [Row], transaction: Transaction) -> Int {
  rows.sum(row => row.copies.count(it => it == transaction))
}

pub fn weave(left: [Row], right: [Row], plan: [Step]) -> List<Row> {
  // No transaction is lost, and none is made up or repeated.
  claim every it: Transaction { times(result, it) == times(left, it) + times(right, it) }

  // Nor is any balance.
  claim every it: Balance {
    printings(result, it) == printings(left, it) + printings(right, it)
  }

  var rows = List<Row>(), i: Size = 0, j: Size = 0
  for step in plan {
    invariant i <= left.size and j <= right.size
    invariant every it: Transaction {
      times(rows, it) == times(left[..i], it) + times(right[..j], it)
    }

    invariant every it: Balance {
      printings(rows, it) == printings(left[..i], it) + printings(right[..j], it)
    }

    takes_left = step != :right and i < left.size
    takes_right = step != :left and j < right.size
    if takes_left and takes_right and left[i].merged_with(right[j]) is some(merged) {
      rows.push(merged)
    } else {
      if takes_left { rows.push(left[i]) }
      if takes_right { rows.push(right[j]) }
    }

    if takes_left { i += 1 }
    if takes_right { j += 1 }
  }

  rows + left[i..] + right[j..]
}
