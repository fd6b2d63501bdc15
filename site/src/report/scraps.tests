// Short statements over five days, with so few amounts and balances that they often overlap, fit
// in several ways, or disagree. They needn't come from any true history.
import ../helpers { workbook_of }
import ../workbook { Workbook }

type Day = Int where 13 <= it <= 17
type Amount = Int where 1 <= it <= 2
type Held = Int where 5 <= it <= 8

data Purchase { day: Day, amount: Amount, balance: Held? }

pub data Scrap { opening: Held?, purchases: List<Purchase>, closing: Held?, is_by_date: Bool }

pub fn workbook_from(scraps: [Scrap]) -> Workbook {
  workbook_of(scraps.first_items(5).map(text_of), account: :bank)
}

fn text_of(scrap: Scrap) -> Text {
  var lines = List<Text>()
  if scrap.opening is some(held) { lines.push("Opening balance {held}.00") }
  for purchase in scrap.purchases.first_items(4)
      .sorted_by(it => if scrap.is_by_date { it.day } else { 0 }) {
    balance = purchase.balance.map(held => "{held}.00") else ""
    lines.push("{purchase.day} Mar 2026 SHOP {purchase.amount}.00 {balance}")
  }

  if scrap.closing is some(held) { lines.push("Closing balance {held}.00") }
  lines.join("\n")
}
