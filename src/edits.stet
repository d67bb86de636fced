// The edits. Each takes a file's bytes and returns the new ones, or fails.
import ./layout { Field, record_size }

// New contents for one of the record's fields.
pub data Credit { field: Field, bytes: List<u8> } where bytes.size == field.width

pub data Changes { credits: List<Credit> = [] }

// Makes all of the changes, after adding a record if the file has none.
pub fn apply(file: [u8], changes: Changes) -> List<u8> {
  var edited = with_record(file)
  set_credits(edit edited, changes.credits)
  edited
}

fn with_record(file: [u8]) -> List<u8> {
  if layout.find_record(file) is not none { return copy file }

  // The mark is added even if the last byte looks like one, since that byte is the artwork's.
  concat([file, [layout.end_of_file_mark], layout.blank_record(file.size)])
}

// The record is found from the file's end, so this is safe whatever the comment count says.
fn set_credits(edit file: List<u8>, credits: [Credit]) {
  require file.size >= record_size

  for credit in credits {
    start = file.size - record_size + credit.field.offset
    file[start..start + credit.field.width].copy_from(credit.bytes)
  }
}
