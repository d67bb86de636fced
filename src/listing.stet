// What a file's metadata reads as. `show`, `export` and `import` all take it from here.
import ./edits { Line }
import ./fields
import ./layout { Damage, Field, Padded, UnknownVersion }
import ./rules

// What state a file is in, with all that a message says about it.
pub type Condition =
  | ok
  | no_record
  | damaged(Damage)
  | hidden_comments(counts: List<u8>)
  | padded(padding_size: Size)
  | unknown_version(UnknownVersion)

// A condition without its details, as a sheet's row gives it.
pub table Status  | label: Str        | is_bad: Bool {
  ok              | "ok"              | false
  no_record       | "no record"       | false
  damaged         | "damaged"         | true
  hidden_comments | "hidden comments" | false
  padded          | "padded"          | true
  unknown_version | "unknown version" | true
}

// This has only the record and the comment lines that can be trusted.
pub data Listing { condition: Condition, record: List<u8>? = none, lines: List<Line> = [] }

pub fn Listing.of(file: [u8]) -> Listing {
  claim result.status() == status_by_rules(file)
  claim result.status().is_bad == rules.is_bad_file(file)
  claim result.lines.is_empty() == (rules.count(file) == 0 or rules.is_damaged(file))

  found = layout.find_record(file) catch e {
    return match e {
      UnknownVersion(version) => Listing { condition: :unknown_version(version) }
      Padded(padded) => Listing { condition: :padded(padded.padding_size), record: padded.record }
    }
  }

  record = found else return Listing { condition: :no_record }
  parts = layout.split(file) catch damage { return Listing { condition: :damaged(damage), record } }
  counts = layout.hidden_counts(file)
  Listing {
    condition: if counts.is_empty() { :ok } else { :hidden_comments(counts) },
    record,
    lines: parts.comment_lines.chunks(layout.line_size).map(line => copy line),
  }
}

pub fn Listing.status(self) -> Status {
  match @condition {
    :ok => :ok
    :no_record => :no_record
    :damaged(_) => :damaged
    :hidden_comments(_) => :hidden_comments
    :padded(_) => :padded
    :unknown_version(_) => :unknown_version
  }
}

pub fn Listing.credit(self, field: Field) -> Text {
  record = @record else return ""
  fields.read_credit(field, field.bytes_in(record))
}

pub fn Listing.comments(self) -> List<Text> { @lines.map(line => fields.read_text(line)) }

pub fn Listing.comments_cell(self) -> Text { @comments().join("\n") }

spec fn status_by_rules(file: [u8]) -> Status {
  if rules.has_other_version(file) { return :unknown_version }
  if rules.is_padded(file) { return :padded }
  if not rules.has_record(file) { return :no_record }
  if rules.is_damaged(file) { return :damaged }
  if rules.hides_comments(file) { :hidden_comments } else { :ok }
}
