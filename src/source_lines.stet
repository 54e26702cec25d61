// Splits the lines of an exam file, each into its keyword and its text.

// A line that's neither blank nor a comment. `offset` is its position among all the lines.
pub data Line { offset: Size, keyword: Str, text: Str }

// Returns a line's first word, or none if it's blank or a comment.
pub fn keyword_of(line: Str) -> Str? {
  trimmed = line.trim()
  if trimmed.is_empty() or trimmed.starts_with("#") { return none }
  trimmed.cut(' ').0
}

// The spaces before a line's text are dropped, unless its keyword is `indented`. Those lines lose
// only as many as all of them share, so that a program or a table keeps its shape.
pub fn split_lines(source: [Str], indented: Str) -> List<Line> {
  var lines = List<Line>()
  for offset, line in source {
    keyword = keyword_of(line) else continue
    lines.push(Line { offset, keyword, text: line.trim()[keyword.size..] })
  }

  margin = lines.filter_map(line => line.indentation(indented)).min() else 0
  lines.map(line => Line {
    ..line,
    text: if line.indentation(indented) is none {
      line.text.trim_start()
    } else {
      line.text[margin..]
    },
  })
}

// Returns how many spaces come before the text, if the line has this keyword and any text.
fn Line.indentation(self, keyword: Str) -> Size? {
  if @keyword == keyword and not @text.is_empty() { @text.skip(0, " ") } else { none }
}

expect split_lines(["  ask   a ", "", " # b", "ask", "let   c", "ask     d"], indented: "ask") == [
  Line { offset: 0, keyword: "ask", text: "a" },
  Line { offset: 3, keyword: "ask", text: "" },
  Line { offset: 4, keyword: "let", text: "c" },
  Line { offset: 5, keyword: "ask", text: "  d" },
]
