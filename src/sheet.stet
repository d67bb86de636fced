// The CSV that export writes and import reads.
import csv
import ./layout { Field }
import ./listing { Listing, Status }

type Column = file | status | title | author | group | date | comments

// Without this, a spreadsheet may not read the text as UTF-8.
const byte_order_mark = "\u{feff}"

// A spreadsheet would rewrite or run a cell that starts with one of these, or drop the apostrophe.
const risky_starts = ascii_set("0123456789=+-@'")

const needs_quotes = ascii_set(",\"\r\n")

pub fn header() -> Text {
  byte_order_mark + Column.all.map(column => column.name).join(",")
}

pub fn row(name: Str, listed: Listing) -> Text {
  Column.all.map(column => quoted(guarded(cell(column, name, listed)))).join(",")
}

fn cell(column: Column, name: Str, listed: Listing) -> Text {
  match column {
    :file => name
    :status => listed.status().label
    :title => listed.credit(:title)
    :author => listed.credit(:author)
    :group => listed.credit(:group)
    :date => listed.credit(:date)
    :comments => listed.comments_cell()
  }
}

fn starts_risky(text: Str) -> Bool { text.get(0) is some(first) and risky_starts.has(first) }

fn guarded(text: Str) -> Text {
  claim result.get(0) is not some('0'..='9' | '=' | '+' | '-' | '@')
  claim unguarded(result) == text

  if starts_risky(text) { "'{text}" } else { text }
}

// The csv library's writer also quotes a cell that starts with a byte order mark.
fn quoted(text: Str) -> Text {
  if text.find_in(needs_quotes) is none { text } else { "\"{text.replace("\"", "\"\"")}\"" }
}

// A row's texts. One is none if the sheet has no such column.
pub data Cells {
  status: Status? = none,  // This is also none if the text isn't one of export's.
  title: Text? = none,
  author: Text? = none,
  group: Text? = none,
  date: Text? = none,
  comments: Text? = none,
}

pub fn Cells.credit(self, field: Field) -> Text? {
  match field {
    :title => @title
    :author => @author
    :group => @group
    :date => @date
  }
}

// By the row's status, export left its comments cell empty, whatever comments the file had.
pub fn Cells.left_out_comments(self) -> Bool {
  @status is some(:damaged | :hidden_comments | :padded)
}

// Why a row's cells can't be matched to a file and the columns.
pub type BadRow = no_name | cell_count(found: Size, expected: Size)

// The number is the one that a spreadsheet shows beside the row.
pub data Row { number: Size, name: Text, cells: Cells, problem: BadRow? }

// Why none of a sheet's rows can be trusted.
pub type BadSheet =
  | not_utf8
  | empty
  | bad_quoting(row: Size, kind: csv.ErrorKind)
  | unknown_column(name: Text)
  | repeated_column(name: Text)
  | no_file_column

// Returns the rows after the header.
pub fn read_rows(contents: [u8]) -> List<Row> {
  var reader = csv.reader(contents.utf8() else fail BadSheet.not_utf8, ',')
  if not next_filled_row(edit reader) { fail BadSheet.empty }
  columns = read_header(reader.row)

  var rows = List<Row>()
  while next_filled_row(edit reader) { rows.push(read_row(reader.row_number, columns, reader.row)) }
  rows
}

fn next_filled_row(edit reader: csv.Reader) -> Bool {
  loop {
    has_row = reader.next() catch e { fail BadSheet.bad_quoting(reader.row_number, e.kind) }
    if not has_row { return false }
    if reader.row.any(text => not text.is_empty()) { return true }
  }
}

fn read_header(names: [Text]) -> List<Column> {
  var columns = List<Column>()
  for name in names {
    column = Column.from_name(name) else fail BadSheet.unknown_column(name)
    if columns.has(column) { fail BadSheet.repeated_column(name) }
    columns.push(column)
  }

  if not columns.has(:file) { fail BadSheet.no_file_column }
  columns
}

fn read_row(number: Size, columns: [Column], texts: [Text]) -> Row {
  name = text_in(:file, columns, texts) else ""
  cells = Cells {
    status: read_status(text_in(:status, columns, texts) else ""),
    title: text_in(:title, columns, texts),
    author: text_in(:author, columns, texts),
    group: text_in(:group, columns, texts),
    date: text_in(:date, columns, texts),
    comments: text_in(:comments, columns, texts),
  }

  problem: BadRow? = if texts.size != columns.size {
    :cell_count(texts.size, columns.size)
  } else if name.is_empty() {
    :no_name
  } else {
    none
  }

  Row { number, name, cells, problem }
}

fn read_status(text: Str) -> Status? {
  Status.all.first_where(status => status.label == text.trim_end_chars(" "))
}

fn text_in(column: Column, columns: [Column], texts: [Text]) -> Text? {
  unguarded(try texts.get(try columns.find(column)))
}

fn unguarded(text: Str) -> Text {
  if text.strip_prefix("'") is some(rest) and starts_risky(rest) { rest } else { text }
}
