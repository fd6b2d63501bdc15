// Statements are joined one at a time, so three pieces of one day can be joined wrongly.
import ../helpers { outline, table_of }

fn piece(opening: Str, lines: Str, closing: Str) -> Text {
  """
    Statement period 19 November 2025 to 19 November 2025
    Opening balance {opening}
    {lines}
    Closing balance {closing}
    """
}

const transfer = piece("503.40", "19 Nov TRANSFER 3.40 500.00", "500.00")
const refund = piece("500.00", "19 Nov REFUND 3.40 503.40", "503.40")

const whole =
  piece("500.00", "19 Nov REFUND 3.40\n19 Nov TRANSFER 3.40\n19 Nov TRANSFER 3.40 496.60", "496.60")

const warning = "warning: 19 Nov 2025 may be joined wrongly"

test "three pieces of a day don't get the all-clear with an extra transfer" {
  expect outline([transfer, refund, whole]) == ["{warning} at A3 B3 C3"]
  expect table_of([transfer, refund, whole]).all(it => it.contains("unchecked"))
}
