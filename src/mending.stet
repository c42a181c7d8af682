// How a chart may be changed before its run is continued.
import ./chart { Chart }
import ./outline { FlatLine, Mistake }
import ./parser

// Reads a chart that takes the place of `last_used`. Only their settings may differ, so each node
// is in the same place in both. Otherwise it fails at the first line of `text` that differs.
pub fn parse(text: Str, last_used: Str) -> Chart {
  // This comes first, since a line that differs may only be a mistake further down.
  (lines, earlier_lines) = (fixed_lines(text), fixed_lines(last_used))
  for index, line in lines {
    earlier = earlier_lines.get(index) else fail difference(line.number, "ended before this line")
    if line.text != earlier.text { fail difference(line.number, "had `{earlier.text}` here") }
    if line.indent != earlier.indent { fail difference(line.number, "had another indent here") }
  }

  if earlier_lines.get(lines.size) is some(missing) {
    fail difference(text.lines().size + 1, "went on with `{missing.text}`")
  }

  parser.parse(text)
}

fn fixed_lines(text: Str) -> List<FlatLine> {
  outline.flat_lines(text)
    .filter(line => line.keyword() is not "run" | "timeout" | "every" | "allow" | "retry")
}

fn difference(line: Int, detail: Str) -> Mistake {
  rule = "only `run`, `timeout`, `every`, `allow` and `retry` lines may change"
  Mistake { line, message: "the chart last used {detail}, and {rule}" }
}
