expect with_marks("a\nb\nc", [1, 3], :money_out) == "a [out]\nb\nc [out]"
expect with_marks("a [out]\nb", [1], :skip) == "a [skip]\nb"
expect with_marks("a [in]\n\nb [in]\n", [3], none) == "a [in]\n\nb\n"

test "a mark reads back, and rubs out without a trace" (line: Text, pencil: Pencil) {
  if split_mark(line).1 is not none { return }
  expect split_mark(with_mark(line, pencil)) == (line[..], some(pencil))
  expect with_mark(with_mark(line, pencil), none) == line
}
