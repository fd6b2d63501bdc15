import ../helpers { outline, rows_of }

// Returns each day's two sides, with < on one that has its start and > on one that has its end.
fn days(left: Str, right: Str) -> List<Text> {
  common_days(rows_of(1, left), rows_of(2, right)).map(it => "{shown(it.0)} | {shown(it.1)}")
}

fn shown(day: Day) -> Text {
  rows = outline(day.rows.map(it => it.row))
  "{if day.has_start { "<" } else { "" }}{rows}{if day.has_end { ">" } else { "" }}"
}

expect days("1a5 2b5 2c5 3d5", "2c5 3d5 4e5") == ["<b1 c1> | c2>", "<d1 | <d2>"]
expect days("1a5 3b5", "2a5") == []
expect days("1a5 2b5 1c5 3d5", "2b5 3d5") == ["a1 b1 c1> | b2>", "<d1 | <d2"]
