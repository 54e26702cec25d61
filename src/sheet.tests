fn rows_of(text: Str) -> List<(Int, Text)> {
  parse(text).rows.map(row => (row.line, row.cells.join("|")))
}

test "a file is read as a spreadsheet saves it" {
  text = "\u{feff}\"Lee, Ann\",1,B\r\n\"Zoë \"\"Z\"\" Roy\",\"2\",\"\"\r\nBo,3,-"
  expect rows_of(text) == [(1, "Lee, Ann|1|B"), (2, `Zoë "Z" Roy|2|`), (3, "Bo|3|-")]
}

test "spaces at the ends of a cell are ignored, inside its quotes or outside them" {
  expect rows_of("\u{feff} \"a, b\" , c\td ,\" e\u{a0}\",\u{a0}\"f\"\t\n") == [(1, "a, b|c d|e|f")]
}

test "a row has the line where it begins, and keeps the line breaks in its cells" {
  expect rows_of("\n\"a\n\nb\",1\n\n\"c\r\n\",2\nd\n")
    == [(2, "a\n\nb|1"), (6, "c\r\n|2"), (8, "d")]
}

test "empty rows are skipped, and then a heading" {
  expect rows_of(",, ,\n\"\"\n  \nwho, VerSion \n,,\nBo,1\n") == [(6, "Bo|1")]
  expect rows_of("name,version\nname,version\n") == [(2, "name|version")]
  expect rows_of("version\nname,version\n") == [(1, "version"), (2, "name|version")]
  expect parse(each("", "\u{feff}", "\r\n", "name,version")) == Sheet {}
}

test "broken quoting is reported where its row begins, and the other rows are still read" {
  text = "a\nb\"c,1\nd\n\"e\nf\"g\nh\ri\nj\n\"k,1\nl\n"
  expect rows_of(text) == [(1, "a"), (3, "d"), (7, "j")]
  expect parse(text).broken == [
    BadRow { line: 2, message: "an unquoted cell contains a quote" },
    BadRow { line: 4, message: "there's text after a cell's closing quote" },
    BadRow { line: 6, message: "a CR isn't followed by an LF" },
    BadRow { line: 8, message: "a quote isn't closed" },
  ]
}

test "any cells that a spreadsheet quotes are read back" (texts: List<Text>, is_crlf: Bool) {
  cells = texts.map(text => "<{text.replace("\t", " ").replace("\u{a0}", " ")}>") + ["last"]
  line = cells.map(cell => "\"{cell.replace("\"", "\"\"")}\"").join(",")
  expect parse(line + if is_crlf { "\r\n" } else { "\n" })
    == Sheet { rows: [Row { line: 1, cells }] }
}
