expect label_of(split("OPENING BALANCE")) == :opening
expect label_of(split("Your closing balance on 31st March 2026 (GBP):")) == :closing
expect label_of(split("Balance b/f")) == :brought_forward
expect label_of(split("BALANCE TRANSFER")) is none
expect label_of(split("NEW BALANCE ATHLETICS")) is none

expect is_column_heading(split("Date Description Money out (£) Money in(£) Balance"))
expect not is_column_heading(split("PAYMENT IN CREDIT"))

expect is_page_furniture(split("Page 2 of 3"))
expect not is_page_furniture(split("PAGE ONE BOOKS"))
