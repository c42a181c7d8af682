// Reads indented text into a tree of lines, without looking at what they say.

// A line, with the lines that are indented below it.
pub data Line { number: Int, keyword: Text, rest: Text, children: List<Line> }

pub data Mistake { line: Int, message: Text }

pub fn Line.mistake(self, message: Str) -> Mistake { Mistake { line: @number, message } }

// Fails if anything is indented below this line.
pub fn Line.check_no_children(self) {
  if @children.first() is some(child) {
    fail child.mistake("nothing can be indented below `{@keyword}`")
  }
}

// Fails if anything follows this line's keyword.
pub fn Line.check_no_rest(self) {
  if not @rest.is_empty() { fail @mistake("nothing can follow `{@keyword}` on its line") }
}

pub data FlatLine { number: Int, indent: Size, text: Text }

pub fn FlatLine.keyword(self) -> Str { @text.words().first() else panic("a line isn't blank") }

pub fn parse(text: Str) -> List<Line> {
  var lines = Deque<FlatLine>()
  for line in flat_lines(text) { lines.push_back(line) }

  take_block(edit lines, 0)
}

// Skips blank lines, and comments, which are lines that begin with #.
pub fn flat_lines(text: Str) -> List<FlatLine> {
  var lines = List<FlatLine>()
  for index, line in text.trim_prefix("\u{feff}").lines() {
    number = index + 1
    content = line.trim_start()
    if content.is_empty() or content.starts_with("#") { continue }

    indent = line.size - content.size
    if not line.bytes[..indent].all(byte => byte == ' ') {
      fail Mistake { line: number, message: "indent with spaces only" }
    }

    if content.has(0) {
      fail Mistake { line: number, message: "a line can't have a NUL byte" }
    }

    lines.push(FlatLine { number, indent, text: content.trim_end() })
  }

  lines
}

// Removes the lines from the front that are indented by at least `indent`.
fn take_block(edit lines: Deque<FlatLine>, indent: Size) -> List<Line> {
  var block = List<Line>()
  while lines.first() is some(first) and first.indent >= indent {
    line = lines.pop_front() else panic("there's a first line")
    if line.indent > indent {
      fail Mistake { line: line.number, message: "this doesn't line up with the lines above it" }
    }

    next_indent = lines.first()?.indent else 0
    children: List<Line> = if next_indent > indent {
      take_block(edit lines, next_indent)
    } else {
      []
    }

    keyword = line.keyword()
    rest = line.text.trim_prefix(keyword).trim_start()
    block.push(Line { number: line.number, keyword, rest, children })
  }

  block
}
