// The CSV that export writes and import reads.
import ./listing { Listing }

type Column = file | status | title | author | group | date | comments

// Without this, a spreadsheet may not read the text as UTF-8.
const byte_order_mark = "\u{feff}"

// A spreadsheet would rewrite or run a cell that starts with one of these, or drop the apostrophe.
const risky_starts = ascii_set("0123456789=+-@'")

const needs_quotes = ascii_set(",\"\r\n")

pub fn header() -> Text {
  byte_order_mark + Column.all.map(column => column.name).join(",")
}

pub fn row(name: Str, listed: Listing) -> Text {
  Column.all.map(column => quoted(guarded(cell(column, name, listed)))).join(",")
}

fn cell(column: Column, name: Str, listed: Listing) -> Text {
  match column {
    :file => name
    :status => listed.status.label
    :title => listed.credit(:title)
    :author => listed.credit(:author)
    :group => listed.credit(:group)
    :date => listed.credit(:date)
    :comments => listed.comments().join("\n")
  }
}

fn starts_risky(text: Str) -> Bool { text.get(0) is some(first) and risky_starts.has(first) }

fn guarded(text: Str) -> Text {
  claim result.get(0) is not some('0'..='9' | '=' | '+' | '-' | '@')

  if starts_risky(text) { "'{text}" } else { text }
}

// The csv library's writer also quotes a cell that starts with a byte order mark.
fn quoted(text: Str) -> Text {
  if text.find_in(needs_quotes) is none { text } else { "\"{text.replace("\"", "\"\"")}\"" }
}

test guarded {
  ""      => ""
  "007"   => "'007"
  "9"     => "'9"
  "=1+1"  => "'=1+1"
  "+"     => "'+"
  "-=-"   => "'-=-"
  "@home" => "'@home"
  "'Tis"  => "''Tis"
  " =1"   => " =1"
  "½"     => "½"
}

test quoted {
  " a;b "     => " a;b "
  "\u{feff}a" => "\u{feff}a"
  "a,b"       => "\"a,b\""
  "a\"b"      => "\"a\"\"b\""
  "a\rb"      => "\"a\rb\""
  "a\nb"      => "\"a\nb\""
}
