// A dash by itself before a balance may be an empty column, or it may be the balance's minus.
import ./figure { as_negative }
import ./gather { Item, PrintedBalance, balances_of }

pub type DashMeaning = empty_column | minus

// Returns the first line with such a dash. A balance that has its own mark leaves nothing in doubt.
pub fn first_dash(items: [Item]) -> Int? {
  balances_of(items)
    .first_where(it => it.figure.dash is not none and it.figure.marker == :plain)?.line
}

pub fn with_dashes_as(meaning: DashMeaning, take items: List<Item>) -> List<Item> {
  if meaning == :empty_column { return items }
  for edit item in items {
    if edit item is :balance(balance) { take_dash_as_minus(edit balance) }
    if edit item is :transaction(draft) {
      if edit draft.balance is some(balance) { take_dash_as_minus(edit balance) }
    }
  }

  items
}

fn take_dash_as_minus(edit balance: PrintedBalance) {
  dash = balance.figure.dash else return
  balance.figure = as_negative(balance.figure, "{dash} {balance.figure.text}")
}
