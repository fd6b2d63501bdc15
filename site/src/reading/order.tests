import ./gather { gather }
import ./helpers { read_lines }

fn items(text: Str) -> List<Item> { gather(read_lines(text)).items }

fn dates(text: Str) -> List<PrintedDate> { read_lines(text).filter_map(line => line.date) }

// Returns the line of each item, once they're placed.
fn placed(text: Str) -> List<Int> {
  with_summary_placed(items(text)).map(item => match item {
    :transaction(draft) => draft.line
    :balance(balance) => balance.line
  })
}

expect shown_order(dates("01/02\n13/02")) == :day_first
expect shown_order(dates("02/01\n02/13")) == :month_first
expect shown_order(dates("02/01\n02/03\n13 Feb")) is none
expect likelier_order(dates("02/01\n02/03\n02/07")) == :month_first
expect likelier_order(dates("01/02\n03/02\n07/02")) == :day_first

test "the dates say which way a statement runs, even over New Year" {
  expect is_newest_first(items("30 Dec A 1.00\n2 Jan B 1.00"), :day_first) == false
  expect is_newest_first(items("2 Jan B 1.00\n30 Dec A 1.00"), :day_first) == true
  expect is_newest_first(items("2 Jan 2026 B 1.00\n30 Dec 2026 A 1.00"), :day_first) == false
}

test "within one day, the balances say" {
  expect is_newest_first(items("2 Jan A 1.00 99.00\n2 Jan B 5.00 94.00"), :day_first) == false
  expect is_newest_first(items("2 Jan B 5.00 94.00\n2 Jan A 1.00 99.00"), :day_first) == true
}

test "where the amounts are equal, the opening balance says" {
  expect is_newest_first(
    items("Opening balance 9.00\n2 Jan A 1.00 7.00\n2 Jan A 1.00 8.00"),
    :day_first,
  ) == true
}

test "a coffee one way round is a refund the other way, so neither is chosen" {
  expect is_newest_first(items("2 Jan A 1.00 7.00\n2 Jan A 1.00 8.00"), :day_first) is none
}

test "a summary's balances go to their own ends" {
  expect placed("Opening balance 5.00\nClosing balance 4.00\n2 Jan A 1.00") == [1, 3, 2]
  expect placed("2 Jan A 1.00\nOpening balance 5.00\nClosing balance 4.00") == [2, 1, 3]
}

test "two statements in one paste each keep their own summary" {
  one = "Opening balance 5.00\nClosing balance 4.00\n2 Jan A 1.00\n"
  expect placed(one + one) == [1, 3, 2, 4, 6, 5]
}
