// Three made-up statements that show what the page does. The second is copied from the bank's
// website and overlaps the first, February is missing, and a line in March was copied twice.

const december = """
  Tern Bank Current Account
  Statement period 8 December 2025 to 7 January 2026
  Date Description Paid out Paid in Balance
  Opening balance 1,284.10
  08 Dec CARD PAYMENT
  GREENWAY GROCERS 46.82 1,237.28
  10 Dec DIRECT DEBIT
  NORTHERN ENERGY 88.00
  CARD PAYMENT
  CORNER CAFE 3.40 1,145.88
  13 Dec CARD PAYMENT
  LANTERN TOYS 64.97
  TRANSFER R OKAFOR
  REF CONCERT TICKETS 42.50 1,123.41
  17 Dec CARD PAYMENT
  COASTAL RAIL 112.60 1,010.81
  19 Dec HALDEN STUDIO LTD
  REF DECEMBER 2,140.00 3,150.81
  22 Dec CARD PAYMENT
  GREENWAY GROCERS 131.45
  CASH MACHINE
  MARKET SQUARE 60.00 2,959.36
  Balance carried forward 2,959.36
  Page 1 of 2
  Tern Bank Current Account
  Date Description Paid out Paid in Balance
  Balance brought forward 2,959.36
  29 Dec CARD PAYMENT
  THE OLD SHIP 38.20 2,921.16
  02 Jan STANDING ORDER
  BIRCH LETTINGS 950.00 1,971.16
  05 Jan CARD PAYMENT
  CORNER CAFE 3.40
  CARD PAYMENT
  CORNER CAFE 3.40 1,964.36
  07 Jan CARD PAYMENT
  CITY BUSES 2.60 1,961.76
  Closing balance 1,961.76
  Page 2 of 2
  """

const january = """
  Recent activity
  30 Jan Greenway Grocers 58.13 3,751.48
  27 Jan Pinewood Dental 74.00 3,809.61
  23 Jan Halden Studio Ltd 2,140.00 3,883.61
  19 Jan Lantern Toys 19.99 1,743.61
  16 Jan Pixel Books New York 18.74 1,723.62
  USD 25.00
  12 Jan Northern Energy 88.00 1,742.36
  9 Jan Greenway Grocers 131.40 1,830.36
  7 Jan City Buses 2.60 1,961.76
  5 Jan Corner Cafe 3.40 1,964.36
  5 Jan Corner Cafe 3.40 1,967.76
  2 Jan Birch Lettings 950.00 1,971.16
  """

const march = """
  Tern Bank Current Account
  Statement period 1 March 2026 to 21 March 2026
  Date Description Paid out Paid in Balance
  Opening balance 3,339.18
  02 Mar STANDING ORDER
  BIRCH LETTINGS 950.00 2,389.18
  06 Mar CARD PAYMENT
  FELL OUTFITTERS 45.00
  CARD PAYMENT
  CORNER CAFE 3.40
  TRANSFER
  R OKAFOR 45.00 2,385.78
  10 Mar DIRECT DEBIT
  NORTHERN ENERGY 88.00 2,297.78
  14 Mar CARD PAYMENT
  ORCHARD CINEMA 12.50
  ORCHARD CINEMA 12.50
  CARD PAYMENT
  GREENWAY GROCERS 71.06 2,214.22
  20 Mar HALDEN STUDIO LTD
  REF MARCH 2,140.00 4,354.22
  Closing balance 4,354.22
  """

pub const statements: List<Text> = [december, january, march]
