// A purchase at the end of one period may be listed on the next statement, under its own date.
import ../helpers { table_of }

test "a late bus fare isn't taken for the one on the statement before" {
  february = "1 Feb 2026 to 28 Feb 2026\n27 Feb BUS -2.00\n28 Feb TEA -1.00"
  march = "1 Mar 2026 to 31 Mar 2026\n27 Feb BUS -2.00\n2 Mar CAFE -3.50"
  expect table_of([february, march]) == [
    "2026-02-27 BUS −2.00 _ unchecked A2",
    "2026-02-28 TEA −1.00 _ unchecked A3",
    "2026-02-27 BUS −2.00 _ unchecked B2",
    "2026-03-02 CAFE −3.50 _ unchecked B3",
  ]
}
