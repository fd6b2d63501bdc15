// With decimal commas, the 1 in "RENT 1 200,00" may be the amount's thousands, or end the
// description. All such spaces on a statement are the same.
import ./figure { Figure, has_decimal_comma, is_spaced, read_figure }
import ./gather { Item, balances_of, drafts_of }
import ./line { Line }

pub type SpaceMeaning = description | thousands

// Whether it's worth reading the lines again, with such spaces as thousands.
pub fn could_have_spaces(lines: [Line]) -> Bool {
  lines.any(line => {
    line.figures.any(has_decimal_comma)
      and line.words.any(word => word.bytes.last()?.is_digit() == true)
  })
}

// The rest take items that were read with such spaces as thousands.
pub fn first_space(items: [Item]) -> Int? {
  amounts = drafts_of(items).filter(it => is_spaced(it.amount)).map(it => it.line)
  balances = balances_of(items).filter(it => it.label != :daily and is_spaced(it.figure))
  (amounts + balances.map(it => it.line)).min()
}

pub fn has_spaced_balance(items: [Item]) -> Bool {
  balances_of(items).any(it => is_spaced(it.figure))
}

// As in -1 200,00. No description ends in a number with a sign.
pub fn has_signed_thousands(items: [Item]) -> Bool {
  drafts_of(items).any(draft => {
    start = draft.amount.text.bytes.find_where(byte => byte.is_digit()) else panic("it's a number")
    is_spaced(draft.amount)
      and ["+", "-", "−", "–"].any(it => draft.amount.text[..start].contains(it))
  })
}

// As in 1.200,00, 1'200,00 or 1200,00.
pub fn has_other_thousands(lines: [Line]) -> Bool {
  lines.any(line => {
    figures = line.figures + line.words.filter_map(word => read_figure(word))
    line.pencil != :skip and figures.any(is_unspaced_thousands)
  })
}

fn is_unspaced_thousands(figure: Figure) -> Bool {
  figure.cents >= 100_000 and has_decimal_comma(figure) and not is_spaced(figure)
}
