import ./helpers

fn partners(whole: Str, part: Str) -> List<Int>? {
  partners_in(with_moves(helpers.rows_of(1, whole)), with_moves(helpers.rows_of(2, part)))
}

expect partners("1a5 1b7 1c2", "1c2 1a5") == [2, 0]
expect partners("1a5 1b5", "1b5") == [1]

test "each row needs a partner of its own" {
  expect partners("1a5 1b7 1a5", "1a5 1a5") == [0, 2]
  expect partners("1a5 1b7", "1a5 1a5") is none
}

test "each side's balances tell a purchase from its refund" {
  expect partners("=100 1a5=95 1a5=100", "=100 1a5=105") == [1]
}
