import ./helpers { coffee }

expect coffee().merged_with(coffee()) is none
expect coffee().merged_with(coffee(351, statement: 2)) is none
expect coffee().merged_with(coffee(statement: 2))?.copies.size == 2

test "a purchase isn't its own refund" {
  refund = coffee(statement: 2, sign: :printed(:money_in))
  expect not coffee(sign: :printed(:money_out)).could_be(refund)
}

test "a printed sign outranks an answer" {
  printed = coffee(statement: 2, sign: :printed(:money_out))
  row = coffee(sign: :answered(:money_in)).merged_with(printed) else panic("they could be one")
  expect row.term() == Term.exactly(-350)
}
