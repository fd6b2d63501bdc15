# Reviews

## 2027-01-09, at 5d6b556

I tried about 100 statements written by hand, with wording that resembles a date, a total or a heading. On the page I tried the main proved rules, the largest amounts, the same paste twice, editing, Undo after removing and clearing, a reload, two tabs, full storage and a 320 px screen. Through a caller that isn't committed, I tried 103,719 made-up histories cut into two or three statements of whole days, 300,000 mangled pastes, and 5,000 rows in 35 statements.

No proved rule failed. No history was joined wrongly without a question, nothing panicked, and the 5,000 rows took half a second in that caller. The bugs are nearly all in reading the text, and each was seen on the page. *All-clear* means that it said "Everything adds up to the cent", with every row verified and no finding.

### Bugs, worst first

**1. A number that begins a description becomes the statement's year.**

    Statement period 1 March 2026 to 31 March 2026
    Opening balance 1,000.00
    2 Mar 2020 VISION 3.40 996.60
    9 Mar GYM 20.00 976.60
    12 Mar TEA 1.00 975.60
    Closing balance 975.60

- Right: three rows in March 2026, the first from "2020 VISION", or else a question. The statement prints its period, and no other row has a year.
- Seen: all-clear, with **all three rows in 2020**, and the first from "VISION". The download for bookkeeping has those dates, and IDs such as `out-2020-03-09-2000-1`. So a download from a list with the right dates gives the same days other IDs, and they're imported twice.
- A card's last four digits do the same: `2 Mar 2014 01MAR26 CAFE 3.40 996.60` puts every row in 2014. So do two digits in a quiet month: `9 Mar 24 HOUR FITNESS 20.00 980.00`, as the only row under that heading, is "HOUR FITNESS" in 2024, with an all-clear.

**2. Another date in the heading outranks the statement's own.**

    Statement date 30 April 2026
    Tax year 6 April 2025 to 5 April 2026
    Opening balance 100.00
    9 Apr CAFE 3.40 96.60
    19 Apr GYM 20.00 76.60
    Closing balance 76.60

- Right: 9 and 19 April 2026, or else a question, since the statement is dated 30 April 2026.
- Seen: all-clear, with both rows in **2025**, in the table and in the download's dates and IDs.
- Likewise, `2 Mar CAFE 3.40 96.60` under "Statement for March 2025", "Statement printed 9 Jan 2027" and "Opening balance 100.00" is dated **2026**, with an all-clear.

**3. An amount with a space between its thousands loses them, unless a balance has such a space too.**

    15.03.2026 RENT 1 200,00-
    17.03.2026 CAFE 3,40-

- Right: RENT at -1200.00, or else a question. Such amounts are read properly when a balance is over 999,99.
- Seen: the download has `2026-03-15,-200.00,RENT 1`. The only finding is that there's no balance to check against. With `-1 200,00`, the page asks which way 200.00 went, and "Went out" saves -200.00.
- It can get an all-clear. This gives 500.00 in and 300.00 out, both verified, where 2,500.00 came in and 2,300.00 went out:

      Opening balance 100,00
      15.03.2026 SALARY +2 500,00
      16.03.2026 RENT -2 300,00
      Closing balance 300,00

**4. A transaction is lost with no warning, in three ways.** Each should be a row, or else have a finding that's pinned to its line, as the spec asks. A later balance would show a difference, but a list from a bank's website often has none after its newest row.

- It takes the date above, and has something after its figures. This gets an all-clear, with one row of -3.40 described as "CAFE BUS 2.00 94.60 *". `BUS -2.00 Pending`, in a list with no balances, is swallowed too. With its own date, the line gets a warning.

      Opening balance 100.00
      2 Mar 2026 CAFE 3.40 96.60
      BUS 2.00 94.60 *

- It takes the date above, and is worded like a total. With `MONEY IN 20.00 116.60` as that third line, there's an all-clear and just the cafe, though the line has an amount and a running balance that fits. The statement isn't grouped.
- It's the top row, and its amount can't be read. This gets an all-clear, with no rent. With another transaction above it, the same line gets "1 line has a date but no amount".

      3 Mar 2026 RENT -500
      2 Mar 2026 CAFE -3.40 96.60
      1 Mar 2026 BUS -2.00 100.00
      Opening balance 102.00

**5. The date at the top of a second page becomes a transaction's.**

    Statement period 1 March 2026 to 31 March 2026
    Opening balance 1,000.00
    2 Mar CAFE 3.40 996.60
    Page 1 of 2
    31 March 2026
    Date Description Out In Balance
    BUS 2.00 994.60
    9 Mar GYM 20.00 974.60
    12 Mar TEA 1.00 973.60
    Closing balance 973.60

- Right: BUS on 2 March, or else a warning. Its balance puts it between 2 and 9 March.
- Seen: all-clear, with BUS on **31 March**, and the ID `out-2026-03-31-200-1`.

**6. A long line of a description is dropped.** Take "Opening balance 100.00", "2 Mar CAFE 3.40 96.60", "3 Mar TRANSFER", "to John Smith for his share of the holiday cottage in the Lake District" and "50.00 46.60", each on its own line, under bug 1's period. The description should have the payee, since it's between the date and the amount. It's just "TRANSFER", with an all-clear.

**7. Undo doesn't bring back a statement that was pasted but not yet added.** Press "Add another", paste, and press "Cancel", which keeps the text. "Clear all" then says "Undo brings it back", but after Undo the form is empty.

### For the owner to decide

I tried each of these, and each can put wrong money or dates in the books. README.md gives the first seven as limits or as rules.

- **A row that's worded quite differently is saved twice.** Paste the ticket's case 1, and a list of `2 Apr 2026 Tea -1.00` and `31 Mar 2026 Stagecoach -2.00`. The bus fare is there twice, with two IDs and no question, though the statement has all of 31 March. The ticket says that a transaction keeps its ID "when another statement words it differently". A purchase and its refund that are both reworded are doubled with an all-clear, even with balances on every row. Should it ask?
- **A card with no card wording and few purchases** is read as a bank account. Purchases of 30.00 and 3.40 are saved as money in, with an all-clear. Should it always ask once?
- **Other verified signs can be reversed,** as README.md says. I saw it for a card that's in credit all through, a card's purchase with a minus beside its refund, a dash with a "|" after it, days missing from inside one paste, and the list of one day that the ticket keeps.
- **Two downloads with different parts of a day** gave `out-2026-03-02-340-1` to a newsagent and to a cafe, so the bookkeeping program would skip a real purchase.
- **A year that's taken from a neighbour depends on the order of pasting.** With March 2025, March 2026 and then "2 Apr GYM", the gym is in 2026. With the first two swapped it's in 2025, and has another ID. Gaps are listed, but nothing is asked.
- **Rows under a heading that isn't recognised take the section before.** A 20.00 under "Zelle payments", after "Deposits", is saved as money in when there's no total or balance.
- **Layouts that it doesn't understand can get an all-clear.** Descriptions above their dates each go to the row before. An undated `7/11 STORE`, among dates such as 13/03, is put in November and moves the rows above it back a year.
- **A statement that's pasted twice into one box** is listed as a difference, but the button saves every row twice, with new IDs, and says just "Downloaded 8 transactions." That's as the ticket asks, since all eight are verified. Should the message mention a difference?
- **Dates with a two-digit year first** are read backward. `26-03-02` is 26 March 2002, with an all-clear, even under "Statement period 2026-03-01 to 2026-03-31". README.md doesn't say whether it reads them.

At 320 px, once Undo shows, the page's title takes three lines and is cut off at the top.
