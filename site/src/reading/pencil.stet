// The customer's answers are written into her text, as a mark such as [out] at the end of a line.
// So an answer stays with its line however the text is edited, and she can always see it.

pub type Pencil = money_in | money_out | skip

pub table Pencil.text(self) -> Str {
  :money_in  => "[in]"
  :money_out => "[out]"
  :skip      => "[skip]"
}

// Returns the line without its mark, and the mark.
pub fn split_mark(line: Str) -> (Str, Pencil?) {
  for pencil in Pencil.all {
    if line.trim_end().strip_suffix(pencil.text()) is some(rest) {
      return (rest.trim_suffix(" "), pencil)
    }
  }

  (line, none)
}

// Replaces the marks of those lines, which count from 1, or rubs them out if `pencil` is none.
pub fn with_marks(text: Str, numbers: [Int], pencil: Pencil?) -> Text {
  var lines = List<Text>()
  for index, line in text.split_text("\n") {
    lines.push(if numbers.has(index + 1) { with_mark(line, pencil) } else { Text(line) })
  }

  lines.join("\n")
}

fn with_mark(line: Str, pencil: Pencil?) -> Text {
  (bare, _) = split_mark(line)
  if pencil is some(mark) { "{bare} {mark.text()}" } else { bare }
}
