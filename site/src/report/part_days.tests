// A list from a bank's website, which has only part of a day that a statement has all of.
import ../helpers { outline, workbook_of }
import ./fixtures { all_clear, brief_rows, in_either_order, march_heading }
import ./report { report_of }

pub const withdrawals = """
  Statement period 1 March 2026 to 31 March 2026
  Opening balance 1,000.00
  ATM withdrawals
  30 Mar ATM 20.00
  31 Mar ATM 20.00
  Electronic withdrawals
  30 Mar RENT 500.00
  Closing balance 460.00
  """

pub const from_the_atm = """
  2 Apr 2026 CAFE 3.40 456.60
  31 Mar 2026 ATM 20.00 460.00
  30 Mar 2026 ATM 20.00 480.00
  """

test "a list that begins partway through a grouped statement's day has its rows put last" {
  for end in ["", "\nDaily balances\n30 Mar 480.00 31 Mar 460.00"] {
    expect all_clear(withdrawals + end, from_the_atm)
      == ["RENT 500.00 1", "ATM 480.00 2", "ATM 460.00 2", "CAFE 456.60 1"]
    totals = report_of(workbook_of([withdrawals + end, from_the_atm])).totals()
    expect (totals.money_in, totals.money_out) == (0, 54_340)
  }
}

const ungrouped = """
  Statement period 1 March 2026 to 31 March 2026
  Opening balance 1,000.00
  30 Mar ATM 20.00
  30 Mar RENT 500.00 480.00
  31 Mar ATM 20.00 460.00
  Closing balance 460.00
  """

test "an ungrouped statement's day keeps its order" {
  expect all_clear(ungrouped, from_the_atm)
    == ["ATM 980.00 2", "RENT 480.00 1", "ATM 460.00 2", "CAFE 456.60 1"]
}

pub const march = """
  Statement period 1 March 2026 to 31 March 2026
  Opening balance 1,000.00
  Deposits
  30 Mar REFUND 20.00
  Withdrawals
  14 Mar SHOP 10.00
  30 Mar ATM 40.00
  30 Mar RENT 500.00
  31 Mar BUS 2.00
  Closing balance 468.00
  """

const from_the_refund = """
  2 Apr 2026 CAFE 3.40 464.60
  31 Mar 2026 BUS 2.00 468.00
  30 Mar 2026 ATM 40.00 470.00
  30 Mar 2026 REFUND 20.00 510.00
  """

test "the list's rows keep its order, and the day's others stay as printed" {
  (first, last): (List<Text>, List<Text>) = (["SHOP 990.00 1"], ["BUS 468.00 2", "CAFE 464.60 1"])
  expect all_clear(march, from_the_refund)
    == first + ["RENT 490.00 1", "REFUND 510.00 2", "ATM 470.00 2"] + last
  expect all_clear(march, from_the_refund.cut_last('\n').0)
    == first + ["REFUND 1010.00 1", "RENT 510.00 1", "ATM 470.00 2"] + last
}

test "its balances count in full, so a miscopied one is a difference" {
  list = from_the_refund.replace("510.00", "515.00")
  expect in_either_order(march, list, brief_rows) == [
    "SHOP difference 1", "RENT difference 1", "REFUND difference 2", "ATM difference 2",
    "BUS 468.00 2", "CAFE 464.60 1",
  ]
  expect outline([march, list])
    == ["difference: 5.00 is unexplained at A2 B4", "difference: 5.00 is unexplained at B4 B3"]
}

const up_to_the_rent = """
  Opening balance 400.00
  27 Feb 2026 PAY 600.00 1,000.00
  14 Mar 2026 SHOP 10.00 990.00
  30 Mar 2026 RENT 500.00 490.00
  """

test "a list that ends partway through the day has its rows put first" {
  expect all_clear(march, up_to_the_rent) == [
    "PAY 1000.00 1", "SHOP 990.00 2", "RENT 490.00 2", "REFUND 510.00 1", "ATM 470.00 1",
    "BUS 468.00 1",
  ]
}

pub const one_day = "30 Mar 2026 REFUND 20.00 510.00\n30 Mar 2026 RENT 500.00 490.00"
const untied = "warning: Statement B’s balances can’t be checked against the table"

test "a list of only that day leaves it in the statement's order" {
  expect in_either_order(march, one_day, brief_rows)
    == ["SHOP 990.00 1", "REFUND 1010.00 2", "ATM 970.00 1", "RENT 470.00 2", "BUS 468.00 1"]
  expect outline([march, one_day]) == ["{untied} at B2"]
}

test "so it does if the list's own balances show that other rows came first" {
  expect in_either_order(march, "30 Mar 2026 ATM 40.00 470.00", brief_rows)[2] == "ATM 970.00 2"
  expect outline([march, "30 Mar 2026 ATM 40.00 470.00"]) == ["{untied} at B1"]
  expect outline([march, "Opening balance 510.00\n30 Mar 2026 ATM 40.00"]) == ["{untied} at B1"]
}

test "its balances count in full if they fit the statement's order" {
  expect all_clear(march, "30 Mar 2026 ATM 40.00 970.00")[2] == "ATM 970.00 2"
}

test "those that are set aside still have to add up" {
  list = "30 Mar 2026 RENT 500.00 490.00\n30 Mar 2026 REFUND 20.00 515.00\nClosing balance 515.00"
  expect in_either_order(march, list, brief_rows) == in_either_order(march, one_day, brief_rows)
  expect outline([march, list])
    == ["difference: At best, 5.00 is unexplained at B1 B2", "{untied} at B1"]
}

const coffees = """
  {march_heading}
  Deposits
  31 Mar REFUND 20.00
  Withdrawals
  14 Mar SHOP 10.00
  31 Mar CAFE 3.40
  31 Mar CAFE 3.40
  Closing balance 103.20
  """

test "a list that has one of two coffees shares only the second" {
  list = "2 Apr 2026 BUS 2.00 101.20\n31 Mar 2026 REFUND 20.00 103.20\n31 Mar 2026 CAFE 3.40 83.20"
  expect all_clear(coffees, list)
    == ["SHOP 90.00 1", "CAFE 86.60 1", "CAFE 83.20 2", "REFUND 103.20 2", "BUS 101.20 1"]
  expect report_of(workbook_of([coffees, list])).entries.map(it => it.sources[0].line)
    == [6, 7, 8, 4, 1]
}

test "a coffee that was bought after the statement closed is kept" {
  expect all_clear(coffees, "2 Apr 2026 BUS 2.00 97.80\n31 Mar 2026 CAFE 3.40 99.80") == [
    "SHOP 90.00 1", "REFUND 110.00 1", "CAFE 106.60 1", "CAFE 103.20 1", "CAFE 99.80 1",
    "BUS 97.80 1",
  ]
}

test "so it is on a list of only that day, since no order of the day gives its balance" {
  expect all_clear(coffees, "31 Mar 2026 CAFE 3.40 99.80")
    == ["SHOP 90.00 1", "REFUND 110.00 1", "CAFE 106.60 1", "CAFE 103.20 1", "CAFE 99.80 1"]
}

test "and so it is if the list has some of the statement's rows before it" {
  third = "2 Apr 2026 BUS 2.00 97.80\n31 Mar 2026 CAFE 3.40 99.80\n31 Mar 2026 REFUND 20.00 103.20"
  expect all_clear(coffees, third) == [
    "SHOP 90.00 1", "CAFE 86.60 1", "CAFE 83.20 1", "REFUND 103.20 2", "CAFE 99.80 1",
    "BUS 97.80 1",
  ]
}

test "a row from before the statement opened is kept too" {
  list = "Opening balance 1,022.00\n29 Mar 2026 BUS 2.00 1,020.00\n30 Mar 2026 ATM 20.00 1,000.00\n30 Mar 2026 RENT 500.00 500.00"
  expect all_clear(withdrawals, list)
    == ["BUS 1020.00 1", "ATM 1000.00 1", "RENT 500.00 2", "ATM 480.00 1", "ATM 460.00 1"]
}

test "the page asks if the balances fit a shared row and an extra one" {
  // Its balance follows from the statement's last, or from a day that has the bus fare first.
  statement = "Opening balance 100.00\n30 Mar 2026 SHOP 10.00\n31 Mar 2026 CAFE 2.00\n31 Mar 2026 BUS 4.00\n31 Mar 2026 TEA 4.00 80.00"
  expect outline([statement, "31 Mar 2026 CAFE 2.00 84.00"]) == ["{untied} at B1"]
  expect outline([statement, "31 Mar 2026 BUS 4.00 84.00"])[0]
    == "question: How does statement B meet the others? at B1"
}

const transfers = """
  {march_heading}
  Withdrawals
  14 Mar SHOP 10.00
  31 Mar TRANSFER 20.00
  Deposits
  31 Mar TRANSFER 20.00
  Closing balance 90.00
  """

test "a row that may be a transfer in or a transfer out is tried as each" {
  // As the transfer in, it's shared. As a third, it would follow from the closing balance.
  expect outline([transfers, "31 Mar 2026 TRANSFER 20.00 110.00"])[0]
    == "question: How does statement B meet the others? at B1"
  expect all_clear(transfers, "14 Mar 2026 SHOP 10.00\n31 Mar 2026 TRANSFER 20.00 110.00")
    == ["SHOP 90.00 2", "TRANSFER 110.00 2", "TRANSFER 90.00 1"]
}

test "days that a statement has mixed together count as one" {
  posted = """
    Statement period 1 March 2026 to 31 March 2026
    Opening balance 1,000.00
    30 Mar ATM 20.00 980.00
    31 Mar ATM 20.00 960.00
    30 Mar RENT 500.00 460.00
    """
  expect all_clear(posted, from_the_atm)
    == ["ATM 980.00 2", "ATM 960.00 2", "RENT 460.00 1", "CAFE 456.60 1"]
}

test "a daily balance is never set aside" {
  daily = "30 Mar 2026 ATM 20.00\nDaily balances\n30 Mar 480.00"
  expect all_clear(ungrouped, daily) == ["ATM 980.00 2", "RENT 480.00 1", "ATM 460.00 1"]
}

test "nor is one that a list has mixed days round" {
  statement = "{withdrawals}\nDaily balances\n30 Mar 480.00 31 Mar 460.00"
  list = "30 Mar 2026 ATM 20.00 980.00\n31 Mar 2026 ATM 20.00 960.00\n30 Mar 2026 RENT 500.00 460.00\n2 Apr 2026 CAFE 3.40 456.60"
  expect all_clear(statement, list)
    == ["ATM 980.00 2", "RENT 480.00 2", "ATM 460.00 2", "CAFE 456.60 1"]
}
