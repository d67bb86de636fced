// What the command tells its user about a file.
import ./cp437
import ./fields
import ./layout { Field, UnknownVersion }

// Lists a record's credits, with a line for each.
pub fn credits(record: [u8]) -> List<Text> {
  Field.all.map(field => row(field.name, field_text(field, record)))
}

fn row(label: Str, text: Str) -> Text { "{label.pad_end(11)}{text}".trim_end() }

fn field_text(field: Field, record: [u8]) -> Text {
  stored = field.bytes_in(record)
  text = fields.read_text(stored)
  if field != :date or text.is_empty() { return text }
  if fields.read_date(stored) is some(date) { "{date}" } else { "{text} (not a valid date)" }
}

pub fn unknown_version(problem: UnknownVersion) -> Text {
  "the record has version \"{cp437.decode(problem.version)}\", and only 00 is understood"
}
