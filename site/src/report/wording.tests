fn between(from: Str, to: Str) -> Text? {
  days(Period { from: try Date.parse(from), to: try Date.parse(to) })
}

expect [0, 5, -5, 123_456_789].map(money).join(" ") == "0.00 0.05 −0.05 1,234,567.89"
expect line(Place { statement: 2, line: 12 }) == "B12"

expect between("2026-03-01", "2026-03-01") == "1 Mar 2026"
expect between("2026-03-01", "2026-03-31") == "1–31 Mar 2026"
expect between("2026-03-08", "2026-04-07") == "8 Mar – 7 Apr 2026"
expect between("2025-12-08", "2026-01-07") == "8 Dec 2025 – 7 Jan 2026"
