expect is_total(split("Total money in"))
expect is_total(split("Arranged overdraft limit"))
expect not is_total(split("TOTAL PETROL STATION"))
expect not is_total(split("INTEREST PAID"))
