import ./helpers { coffee }

expect coffee().merged_with(coffee()) is none
expect coffee().merged_with(coffee(351, statement: 2)) is none
expect coffee().merged_with(coffee(statement: 2))?.copies.size == 2

test "a purchase isn't its own refund" {
  refund = coffee(statement: 2, sign: :printed(:money_in))
  expect not coffee(sign: :printed(:money_out)).could_be(refund)
}

test "a printed sign outranks an answer" {
  printed = coffee(statement: 2, sign: :printed(:money_out))
  row = coffee(sign: :answered(:money_in)).merged_with(printed) else panic("they could be one")
  expect row.term() == Term.exactly(-350)
}

test "a heading's sign is like a printed one, except that an answer outranks it" {
  headed = coffee(statement: 2, sign: :headed(:money_out))
  expect not coffee(sign: :printed(:money_in)).could_be(headed)
  expect not coffee(sign: :headed(:money_in)).could_be(headed)
  expect coffee().merged_with(headed)?.term() == Term.exactly(-350)
  expect headed.merged_with(coffee(sign: :answered(:money_in)))?.term() == Term.exactly(350)
}
