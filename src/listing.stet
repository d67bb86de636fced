// What a file's metadata reads as. A sheet has one of these for each file.
import ./edits { Line }
import ./fields
import ./layout { Field, Padded, UnknownVersion }
import ./rules

pub table Status  | label: Str        | is_bad: Bool {
  ok              | "ok"              | false
  no_record       | "no record"       | false
  damaged         | "damaged"         | true
  hidden_comments | "hidden comments" | false
  padded          | "padded"          | true
  unknown_version | "unknown version" | true
}

// This has only the record and the comment lines that `show` would print.
pub data Listing { status: Status, record: List<u8>? = none, lines: List<Line> = [] }

pub fn Listing.of(file: [u8]) -> Listing {
  claim result.status == status_by_rules(file)
  claim result.status.is_bad
    == (rules.is_damaged(file) or rules.has_other_version(file) or rules.is_padded(file))
  claim result.lines.is_empty() == (rules.count(file) == 0 or rules.is_damaged(file))

  found = layout.find_record(file) catch e {
    return match e {
      UnknownVersion(_) => Listing { status: :unknown_version }
      Padded(padded) => Listing { status: :padded, record: padded.record }
    }
  }

  record = found else return Listing { status: :no_record }
  parts = layout.split(file) catch _ { return Listing { status: :damaged, record } }
  Listing {
    status: if layout.hidden_counts(file).is_empty() { :ok } else { :hidden_comments },
    record,
    lines: parts.comment_lines.chunks(layout.line_size).map(line => copy line),
  }
}

pub fn Listing.credit(self, field: Field) -> Text {
  record = @record else return ""
  fields.read_credit(field, field.bytes_in(record))
}

pub fn Listing.comments(self) -> List<Text> { @lines.map(line => fields.read_text(line)) }

pub fn Listing.comments_cell(self) -> Text { @comments().join("\n") }

spec fn status_by_rules(file: [u8]) -> Status {
  if rules.has_other_version(file) { return :unknown_version }
  if rules.is_padded(file) { return :padded }
  if not rules.has_record(file) { return :no_record }
  if rules.is_damaged(file) { return :damaged }
  if rules.hides_comments(file) { :hidden_comments } else { :ok }
}
