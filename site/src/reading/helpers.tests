import ./line { Line }
import ./style { lines_in, style_of }

pub fn read_lines(text: Str) -> List<Line> {
  texts = text.split_text("\n")
  lines_in(texts, style_of(texts))
}
