# Reviews

These are as they were written. Bugs 2 to 5 and 8 to 10 have since been fixed, and so have parts of 1 and 11. "Other limits" in README.md has what remains, and the choices that the owner kept.

## 2027-01-09, at 5d6b556

I tried about 100 statements written by hand, with wording that resembles a date, a total or a heading. On the page I tried the main proved rules, the largest amounts, the same paste twice, editing, Undo after removing and clearing, a reload, two tabs, full storage and a 320 px screen. Through a caller that isn't committed, I tried 103,719 made-up histories cut into two or three statements of whole days, 300,000 mangled pastes, and 5,000 rows in 35 statements.

No proved rule failed. No history was joined wrongly without a question, nothing panicked, and the 5,000 rows took half a second in that caller. The bugs are nearly all in reading the text, and each was seen on the page. *All-clear* means that it said "Everything adds up to the cent", with every row verified and no finding.

### Bugs, worst first

**1. A number that begins a description becomes the statement's year.**

    Statement period 1 March 2026 to 31 March 2026
    Opening balance 1,000.00
    2 Mar 2020 VISION 3.40 996.60
    9 Mar GYM 20.00 976.60
    12 Mar TEA 1.00 975.60
    Closing balance 975.60

- Right: three rows in March 2026, the first from "2020 VISION", or else a question. The statement prints its period, and no other row has a year.
- Seen: all-clear, with **all three rows in 2020**, and the first from "VISION". The download for bookkeeping has those dates, and IDs such as `out-2020-03-09-2000-1`. So a download from a list with the right dates gives the same days other IDs, and they're imported twice.
- A card's last four digits do the same: `2 Mar 2014 01MAR26 CAFE 3.40 996.60` puts every row in 2014. So do two digits in a quiet month: `9 Mar 24 HOUR FITNESS 20.00 980.00`, as the only row under that heading, is "HOUR FITNESS" in 2024, with an all-clear.

**2. Another date in the heading outranks the statement's own.**

    Statement date 30 April 2026
    Tax year 6 April 2025 to 5 April 2026
    Opening balance 100.00
    9 Apr CAFE 3.40 96.60
    19 Apr GYM 20.00 76.60
    Closing balance 76.60

- Right: 9 and 19 April 2026, or else a question, since the statement is dated 30 April 2026.
- Seen: all-clear, with both rows in **2025**, in the table and in the download's dates and IDs.
- Likewise, `2 Mar CAFE 3.40 96.60` under "Statement for March 2025", "Statement printed 9 Jan 2027" and "Opening balance 100.00" is dated **2026**, with an all-clear.

**3. An amount with a space between its thousands loses them, unless a balance has such a space too.**

    15.03.2026 RENT 1 200,00-
    17.03.2026 CAFE 3,40-

- Right: RENT at -1200.00, or else a question. Such amounts are read properly when a balance is over 999,99.
- Seen: the download has `2026-03-15,-200.00,RENT 1`. The only finding is that there's no balance to check against. With `-1 200,00`, the page asks which way 200.00 went, and "Went out" saves -200.00.
- It can get an all-clear. This gives 500.00 in and 300.00 out, both verified, where 2,500.00 came in and 2,300.00 went out:

      Opening balance 100,00
      15.03.2026 SALARY +2 500,00
      16.03.2026 RENT -2 300,00
      Closing balance 300,00

**4. A transaction is lost with no warning, in three ways.** Each should be a row, or else have a finding that's pinned to its line, as the spec asks. A later balance would show a difference, but a list from a bank's website often has none after its newest row.

- It takes the date above, and has something after its figures. This gets an all-clear, with one row of -3.40 described as "CAFE BUS 2.00 94.60 *". `BUS -2.00 Pending`, in a list with no balances, is swallowed too. With its own date, the line gets a warning.

      Opening balance 100.00
      2 Mar 2026 CAFE 3.40 96.60
      BUS 2.00 94.60 *

- It takes the date above, and is worded like a total. With `MONEY IN 20.00 116.60` as that third line, there's an all-clear and just the cafe, though the line has an amount and a running balance that fits. The statement isn't grouped.
- It's the top row, and its amount can't be read. This gets an all-clear, with no rent. With another transaction above it, the same line gets "1 line has a date but no amount".

      3 Mar 2026 RENT -500
      2 Mar 2026 CAFE -3.40 96.60
      1 Mar 2026 BUS -2.00 100.00
      Opening balance 102.00

**5. The date at the top of a second page becomes a transaction's.**

    Statement period 1 March 2026 to 31 March 2026
    Opening balance 1,000.00
    2 Mar CAFE 3.40 996.60
    Page 1 of 2
    31 March 2026
    Date Description Out In Balance
    BUS 2.00 994.60
    9 Mar GYM 20.00 974.60
    12 Mar TEA 1.00 973.60
    Closing balance 973.60

- Right: BUS on 2 March, or else a warning. Its balance puts it between 2 and 9 March.
- Seen: all-clear, with BUS on **31 March**, and the ID `out-2026-03-31-200-1`.

**6. A long line of a description is dropped.** Take "Opening balance 100.00", "2 Mar CAFE 3.40 96.60", "3 Mar TRANSFER", "to John Smith for his share of the holiday cottage in the Lake District" and "50.00 46.60", each on its own line, under bug 1's period. The description should have the payee, since it's between the date and the amount. It's just "TRANSFER", with an all-clear.

**7. Undo doesn't bring back a statement that was pasted but not yet added.** Press "Add another", paste, and press "Cancel", which keeps the text. "Clear all" then says "Undo brings it back", but after Undo the form is empty.

### For the owner to decide

I tried each of these, and each can put wrong money or dates in the books. README.md gives the first seven as limits or as rules.

- **A row that's worded quite differently is saved twice.** Paste the ticket's case 1, and a list of `2 Apr 2026 Tea -1.00` and `31 Mar 2026 Stagecoach -2.00`. The bus fare is there twice, with two IDs and no question, though the statement has all of 31 March. The ticket says that a transaction keeps its ID "when another statement words it differently". A purchase and its refund that are both reworded are doubled with an all-clear, even with balances on every row. Should it ask?
- **A card with no card wording and few purchases** is read as a bank account. Purchases of 30.00 and 3.40 are saved as money in, with an all-clear. Should it always ask once?
- **Other verified signs can be reversed,** as README.md says. I saw it for a card that's in credit all through, a card's purchase with a minus beside its refund, a dash with a "|" after it, days missing from inside one paste, and the list of one day that the ticket keeps.
- **Two downloads with different parts of a day** gave `out-2026-03-02-340-1` to a newsagent and to a cafe, so the bookkeeping program would skip a real purchase.
- **A year that's taken from a neighbour depends on the order of pasting.** With March 2025, March 2026 and then "2 Apr GYM", the gym is in 2026. With the first two swapped it's in 2025, and has another ID. Gaps are listed, but nothing is asked.
- **Rows under a heading that isn't recognised take the section before.** A 20.00 under "Zelle payments", after "Deposits", is saved as money in when there's no total or balance.
- **Layouts that it doesn't understand can get an all-clear.** Descriptions above their dates each go to the row before. An undated `7/11 STORE`, among dates such as 13/03, is put in November and moves the rows above it back a year.
- **A statement that's pasted twice into one box** is listed as a difference, but the button saves every row twice, with new IDs, and says just "Downloaded 8 transactions." That's as the ticket asks, since all eight are verified. Should the message mention a difference?
- **Dates with a two-digit year first** are read backward. `26-03-02` is 26 March 2002, with an all-clear, even under "Statement period 2026-03-01 to 2026-03-31". README.md doesn't say whether it reads them.

At 320 px, once Undo shows, the page's title takes three lines and is cut off at the top.

## 2027-01-09, at 2eed004: a second look

This looked where the review above didn't: partial days, grouped statements, payees with like names, several statements in one paste, long periods, spreadsheet cells, files and speed. I tried about 120 pastes on the built page in Chromium, and opened files that were empty, cut short or in other encodings. I also tried double clicks, and descriptions that resemble formulas. Through a caller that isn't committed, I tried 400,000 made-up joins of grouped statements, ungrouped ones and lists that have part of a day.

Nothing panicked, and I saw no proved rule fail. In the 200,000 joins where no payee's name was part of another's, none got an all-clear with wrong dates or amounts. Of those, 20,000 had two lists beside a statement: 11 had wrong rows and 13 had a false difference, all with a finding. Each bug below was seen on the page. The numbers go on from the review above, whose bugs are still open.

### Bugs, worst first

**8. Equal payments are joined wrongly if one payee's name is part of another's.** This statement and list have the same 6 March, in different orders, and every balance is right:

    Statement period 1 March 2026 to 31 March 2026
    Opening balance 100.00
    6 Mar SUBS ANNA 25.00 125.00
    6 Mar SUBS ANN 25.00 150.00
    6 Mar SUBS ANNE 25.00 175.00
    6 Mar SHOP 54.33 120.67
    Closing balance 120.67

The list:

    2 Apr 2026 CAFE 3.40 117.27
    6 Mar 2026 SUBS ANNE 25.00 120.67
    6 Mar 2026 SUBS ANN 25.00 95.67
    6 Mar 2026 SHOP 54.33 70.67
    6 Mar 2026 SUBS ANNA 25.00 125.00

- Right: five rows, as there are with BOB in place of ANN. Both have all of the day, worded the same, so none of README.md's limits applies.
- Seen: all-clear, with **seven rows**, in either order of pasting. ANNE pays twice, and **25.00 goes out to ANNA**, which never happened. The download has both, with new IDs, though two downloads that have all of a day must have the same IDs for it. An all-clear is rare: more often the extra rows come with a false difference or gap.
- The extra rows needn't cancel out. Under that period and opening balance, take `3 Mar TRANSFER TO TOM 20.00 80.00`, `3 Mar TRANSFER 20.00 60.00`, `3 Mar TRANSFER TO SAVINGS 20.00 40.00`, `4 Mar CAFE 3.40 36.60` and `Closing balance 36.60`. Add the list below. The download has **five transfers for three**, and the only finding is that two can't be checked. README.md says that such a list adds no row.

      4 Mar 2026 CAFE -3.40
      3 Mar 2026 TRANSFER TO TOM -20.00
      3 Mar 2026 TRANSFER TO SAVINGS -20.00
      3 Mar 2026 TRANSFER -20.00

- Two such names are enough to lose a payee. Under the same two lines, take `2 Mar CAFE 3.40 96.60`, `3 Mar UBER 10.00 86.60`, `3 Mar UBER EATS 10.00 76.60` and `Closing balance 76.60`. With the list below there's an all-clear, and **both rows say UBER EATS**.

      2 Apr 2026 BUS 2.00 74.60
      3 Mar 2026 UBER 10.00 76.60
      3 Mar 2026 UBER EATS 10.00 86.60
      2 Mar 2026 CAFE 3.40 96.60

**9. Three months in one paste are put a year early.** Unlike in bug 2, every date here is a statement's own.

    Statement date 31 March 2026
    Opening balance 100.00
    2 Mar CAFE 3.40 96.60
    Statement date 30 April 2026
    9 Apr GYM 20.00 76.60
    Statement date 31 May 2026
    12 May BUS 2.00 74.60

- Right: March, April and May 2026, or else a question. The text names no other year.
- Seen: all-clear, with **every row in 2025**. It's the same if each month has its opening and closing balances, and the download then has IDs such as `out-2025-03-02-340-1`. With just the first two months it's 2026, so adding May changes March's IDs, and March is imported again.
- One quarterly statement does it too. Put `2 Mar CAFE 3.40 96.60` and `12 May BUS 2.00 94.60` under `1 Mar 2026 Balance forward 100.00`. Or put them under "Statement start date 1 March 2026", "Statement end date 31 May 2026" and "Opening balance 100.00". Both give 2025, with an all-clear. "Balance brought forward" gives 2026.
- So does a list with month headings, "January 2026", "February 2026" and "September 2026", each above a row of that month. The later headings also end up in descriptions.

**10. A quiet account's yearly statement gets dates outside its year.**

    Statement date 31 December 2026
    Opening balance 1,000.00
    5 Jan DEPOSIT 100.00 1,100.00
    9 Jan RENT 50.00 1,050.00
    20 Dec ATM 20.00 1,030.00

- Right: all three in 2026, or else a question. That's the only reading that keeps the rows in order and before the statement's date.
- Seen: all-clear, with **January in 2027**, above 20 December 2026, in the table and in the download's IDs. Choosing "Begins in 2026" doesn't mend it, since December then goes to 2025.
- A grouped statement with that date also has its January rows in 2027, with an all-clear.

**11. A sort code is read as a date,** unless it follows "code" or comes before an account number on its line.

    Account 12345678 04-29-09
    Opening balance 100.00
    02/03/2026 CAFE 3.40 96.60
    05/03/2026 GYM 20.00 76.60

- Right: ask which number is the month, as it does without the first line. No date settles that.
- Seen: all-clear, with 2 and 5 March as **3 February and 3 May**.
- It can supply the year too. With "Sort code", "20-11-09", "Statement date 31 March 2026", "Opening balance 100.00" and `2 Mar CAFE 3.40 96.60`, each on its own line, the cafe is in **2009**, with an all-clear.

**12. A row whose date isn't understood takes the date above, with no warning.** Some cards put a star on a posting date.

    Opening balance 100.00
    03/02/26 CAFE 3.40 96.60
    03/19/26* GYM 20.00 76.60
    03/20/26 BUS 2.00 74.60

- Right: GYM on 19 March, or else a warning that's pinned to its line.
- Seen: all-clear, with "03/19/26* GYM" on **2 March**, and the ID `out-2026-03-02-2000-1`.
- It's the same for `9 MarGYM`, whose space was lost in copying, for `101 19 Mar CHEQUE`, and for rows under "Yesterday" at the foot of a list.

**13. A transaction is lost in two more ways than bug 4 gives.** Each should be a row, or have a warning that's pinned to its line.

- It takes the date above, and its description ends in a currency. The download of this list has no 20.00, and describes the cafe as "CAFE Exchanged to EUR -20.00". The only finding is that there's no balance. After an opening balance, with a balance on the cafe and no bus, there's an all-clear.

      2 Mar 2026
      CAFE -3.40
      Exchanged to EUR -20.00
      BUS -2.00

- Its reference reads as a balance. Between `2 Mar 2026 CAFE -3.40` and `4 Mar 2026 BUS -2.00`, the payment `3 Mar 2026 MARCH BALANCE -50.00` isn't in the download. The findings say only that the other two can't be checked.

**14. Many equal payments in a day freeze the page for minutes, once statements overlap.** Take a club whose 300 members each pay 25.00 on the 1st, in lines such as `2026-01-01 SUBS MEMBER 1000 25.00 1025.00`. Paste six months, which is 1,800 rows, and then add the same again.

- Right: about a second. With different amounts, the same rows take 0.7 seconds.
- Seen: **221 seconds**, and 186 seconds more on a reload, since the statements are saved. "Clear all" can't be pressed meanwhile. One such day takes 0.7 seconds with 100 members, 4 with 200, and 37 with 400.

### For the owner to decide

- **Two website lists with no balances can double a row, with no question.** Paste `5 Mar 2026 GYM -20.00`, `5 Mar 2026 GROCER -73.37` and `2 Mar 2026 CAFE -3.40`, and then a later list of `5 Mar 2026 SHOP -78.70` and `5 Mar 2026 GYM -20.00`. The download has the gym twice. Both are newest first, but README.md says that a list with nothing to go by is read from the top down. Should it ask? About 1 in 240 made-up pairs of overlapping lists had wrong rows and no question.
- **A spreadsheet's check number can become the amount.** With tabs between the cells, and no balance column, `2026-03-03 CHEQUE 101 -200` asks which way 101.00 went. "Went out" saves -101.00. With `-200.00` it's read properly.
- **A day's heading that has the day's total,** such as `3 Mar 2026 -5.40`, is saved as a transaction with no description, which doubles that day in a list with no balances. README.md gives totals that aren't recognised as a limit. Should a row with no description get a warning?
- **More of a description is dropped than bug 6 gives,** with an all-clear: a fifth line under the amount, and a payee's line that repeats the heading, such as the customer's own name.
