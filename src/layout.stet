// Where things are in a file that has SAUCE 00.5 metadata. Nothing here changes a file.

pub const record_size = 128

const record_id = "SAUCE"
const known_version = "00"

// The record's text fields, with their places in it.
pub table Field | offset: Size | width: Size {
  title         | 7            | 35
  author        | 42           | 20
  group         | 62           | 20
  date          | 82           | 8
}

// The file ends with a record of another version, whose fields could be anywhere.
pub data UnknownVersion { version: List<u8> }

// Returns the record, or none if the file doesn't end with one.
pub fn find_record(file: [u8]) -> [u8]? {
  if file.size < record_size { return none }
  record = file[file.size - record_size..]
  if not record.starts_with(record_id) { return none }

  version = record[record_id.size..record_id.size + known_version.size]
  if version != known_version.bytes { fail UnknownVersion { version } }
  record
}

pub fn Field.bytes_in(self, record: [u8]) -> [u8] {
  require record.size == record_size

  record[@offset..@offset + @width]
}
