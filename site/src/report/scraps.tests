// Short statements over five days, with so few amounts and balances that they often overlap, fit
// in several ways, or disagree. They needn't come from any true history.
import ../helpers { workbook_of }
import ../workbook { Workbook }

type Day = Int where 13 <= it <= 17
type Amount = Int where 1 <= it <= 2
pub type Held = Int where 5 <= it <= 8

pub data Purchase { day: Day, amount: Amount, balance: Held? }

pub data Scrap { opening: Held?, purchases: List<Purchase>, closing: Held?, is_by_date: Bool }

// The last two leave the page something to ask.
pub type Dating = in_full | no_year | either_order

// A statement that `datings` doesn't reach has its dates in full.
pub fn workbook_from(scraps: [Scrap], datings: [Dating] = []) -> Workbook {
  texts =
    List.filled_by(min(5, scraps.size), at => text_of(scraps[at], datings.get(at) else :in_full))
  workbook_of(texts, account: :bank)
}

fn date_of(day: Day, dating: Dating) -> Text {
  match dating {
    :in_full => "{day} Mar 2026"
    :no_year => "{day} Sep"
    :either_order => "0{1 + day % 3}/0{1 + day % 2}/26"
  }
}

fn text_of(scrap: Scrap, dating: Dating) -> Text {
  var lines = List<Text>()
  if scrap.opening is some(held) { lines.push("Opening balance {held}.00") }
  for purchase in scrap.purchases.first_items(4)
      .sorted_by(it => if scrap.is_by_date { it.day } else { 0 }) {
    balance = purchase.balance.map(held => "{held}.00") else ""
    lines.push("{date_of(purchase.day, dating)} SHOP {purchase.amount}.00 {balance}")
  }

  if scrap.closing is some(held) { lines.push("Closing balance {held}.00") }
  lines.join("\n")
}
