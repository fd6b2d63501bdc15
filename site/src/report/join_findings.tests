import ../helpers { outline, workbook_of }
import ./fixtures { march_heading, statuses }
import ./report { report_of }

const march = "1 Mar 2026 to 31 Mar 2026\nOpening balance 100.00\n2 Mar CAFE 3.50 96.50"

test "a missing month is a gap even if the balances agree" {
  may = "1 May 2026 to 31 May 2026\nOpening balance 96.50\n2 May BUS 2.00 94.50"
  expect outline([may, march]) == ["gap: No statement covers 1–30 Apr 2026 at B3 A3"]
  expect report_of(workbook_of([may, march])).entries[1].note
    == "No statement covers 1–30 Apr 2026."
  expect outline([march, may.replace("May", "Apr").replace("31", "30")]) == []
}

test "four missing days between printed periods are a gap, and three aren't" {
  first = "{march_heading}\n2 Mar CAFE 3.40 96.60"
  april =
    "Statement period 4 April 2026 to 30 April 2026\nOpening balance 96.60\n9 Apr BUS 2.00 94.60"
  later = april.replace("4 April", "5 April")
  expect outline([first, april]) == []
  expect outline([first, later]) == ["gap: No statement covers 1–4 Apr 2026 at A3 B3"]
  expect statuses([first, april]) == "verified verified"
  expect statuses([first, later]) == "verified verified"
}

test "where a period isn't printed, it takes 31" {
  first = "{march_heading}\n2 Mar CAFE 3.40 96.60"
  expect outline([first, "1 May 2026 BUS -2.00 94.60"]) == []
  expect outline([first, "2 May 2026 BUS -2.00 94.60"])
    == ["gap: No statement covers 1 Apr – 1 May 2026 at A3 B1"]
}

test "a statement with no transactions still covers its month" {
  april = "1 Apr 2026 to 30 Apr 2026\nOpening balance 96.50\nClosing balance 96.50"
  may = "1 May 2026 to 31 May 2026\nOpening balance 96.50\n2 May BUS 2.00 94.50"
  expect outline([march, april, may])
    == ["warning: No transactions were found in statement B at B1"]
}

test "a gap that the balances show is only reported once" {
  may = "1 May 2026 to 31 May 2026\nOpening balance 50.00\n2 May BUS 2.00 48.00"
  expect outline([march, may]) == ["gap: 46.50 is unaccounted for between A and B at A3 B2"]
}

test "an overlap that the balances can't decide is asked about" {
  expect outline(["2 Mar 2026 CAFE -3.50", "2 Mar 2026 CAFE -3.50"])[0]
    == "question: How does statement B meet the others? at B1"
}

test "a row that one statement lacks is pointed out, unless the balances verify it" {
  both = "1 Mar 2026 A -1.00\n3 Mar 2026 C -3.00"
  expect outline([both, both.replace("\n", "\n2 Mar 2026 B -2.00\n")]).last()
    == "warning: 1 transaction is in only one of two overlapping statements at B2"

  checked = "Opening balance 10.00\n{both}\nClosing balance 4.00"
  expect outline([checked, checked.replace("\n3", "\n2 Mar 2026 B -2.00\n3")]) == []
}
