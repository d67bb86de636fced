test guarded {
  ""      => ""
  "007"   => "'007"
  "9"     => "'9"
  "=1+1"  => "'=1+1"
  "+"     => "'+"
  "-=-"   => "'-=-"
  "@home" => "'@home"
  "'Tis"  => "''Tis"
  " =1"   => " =1"
  "½"     => "½"
}

test quoted {
  " a;b "     => " a;b "
  "\u{feff}a" => "\u{feff}a"
  "a,b"       => "\"a,b\""
  "a\"b"      => "\"a\"\"b\""
  "a\rb"      => "\"a\rb\""
  "a\nb"      => "\"a\nb\""
}

test unguarded {
  "'007"  => "007"
  "'=1"   => "=1"
  "''Tis" => "'Tis"
  "'Tis"  => "'Tis"
  "'"     => "'"
  "'''"   => "''"
  "' 1"   => "' 1"
  "007"   => "007"
}

test read_status {
  "damaged"         => :damaged
  "hidden comments" => :hidden_comments
  "padded  "        => :padded
  "ok"              => :ok
  "hidden_comments" => none
  "was damaged"     => none
  ""                => none
}

test "columns come in any order, and only the file's is needed" {
  mark = each("", "\u{feff}")
  line_end = each("\n", "\r\n")
  text = "{mark}\"date\",status,file{line_end}'1996,=x,\"a \"\"1\"\", b \"{each("", line_end)}"
  cells = Cells { date: "1996" }
  expect read_rows(text) == [Row { number: 2, name: "a \"1\", b ", cells, problem: none }]
}

test "row numbers count empty rows, and not the lines in a cell" {
  rows = read_rows("file,comments\na,\"1\n2\"\n\n,\n\"\",,,\nb,\n")
  expect rows.map(each => each.number) == [2, 6]
  expect read_rows("\n,\nfile\na\n").map(each => each.number) == [4]
}

test "a row needs a name and a cell for each column" {
  rows = read_rows("title,file\nOne\nTwo,b,\nThree,\n,d\n")
  expect rows.map(each => each.name) == ["", "b", "", "d"]
  expect rows.map(each => each.problem) == [:cell_count(1, 2), :cell_count(3, 2), :no_name, none]
}

expect read_rows("file\n").is_empty()
expect read_rows(each("", "\u{feff}", "\n", ",,\r\n")) fails :empty
expect read_rows(concat(["file\nCaf", [0x82]])) fails :not_utf8
expect read_rows("file,Title\n") fails :unknown_column("Title")
expect read_rows("file,\n") fails :unknown_column("")
expect read_rows("status,file,status\n") fails :repeated_column("status")
expect read_rows("title\nWyrm\n") fails :no_file_column
expect read_rows("\"file\n") fails :bad_quoting(1, :unclosed_quote)
expect read_rows("file\n\"a\nb\"\n\nc\"\n") fails :bad_quoting(4, :bare_quote)
expect read_rows("file\na\n\"b\nb\"c\n") fails :bad_quoting(3, :text_after_quote)
expect read_rows("file\na\rb\n") fails :bad_quoting(2, :bare_cr)

table Piece  | text: Str {
  letter     | "a"
  digit      | "7"
  apostrophe | "'"
  quote      | "\""
  comma      | ","
  space      | " "
  cr         | "\r"
  lf         | "\n"
  mark       | "\u{feff}"
}

test "any name is read back as it was written" (first: Piece, rest: List<Piece>) {
  name = first.text + rest.map(piece => piece.text).join("")
  rows = read_rows("{header()}\n{row(name, Listing.of(""))}\n")
  expect rows.size == 1 and rows[0].name == name and rows[0].problem is none
}
