// A minus on a card's statement may be a payment, or it may be spending.
import ../helpers { outline, table_of }

const website = """
  Previous balance -100.00
  13 Mar 2026 CAFE -3.00 -103.00
  14 Mar 2026 PAYMENT 50.00 -53.00
  """

const question = "question: What does a minus mean on statement A?"

test "a card's purchase with a minus isn't verified as money in" {
  expect table_of([website], account: :card)
    == ["2026-03-13 CAFE 3.00 103.00 question A2", "2026-03-14 PAYMENT −50.00 53.00 question A3"]
  expect outline([website], account: :card) == ["{question} at A1"]
}
