// Where things are in a file that has SAUCE 00.5 metadata. Nothing here changes a file.
//
//   artwork | end-of-file mark | "COMNT" and 64-byte lines, if the count isn't 0 | 128-byte record
import ./rules

pub const record_size = 128
pub const line_size = 64
pub const end_of_file_mark: u8 = 0x1a
pub const comment_marker = "COMNT"
pub const file_size_offset = 90
pub const count_offset = 104

const record_id = "SAUCE"
const known_version = "00"

const max_padding_size = 1024
const padding_bytes: [u8] = [end_of_file_mark, 0, '\r', '\n']

// The record's text fields, with their places in it.
pub table Field | offset: Size | width: Size {
  title         | 7            | 35
  author        | 42           | 20
  group         | 62           | 20
  date          | 82           | 8
}

// The file ends with a record of another version, whose fields could be anywhere.
pub data UnknownVersion { version: List<u8> }

// A transfer has added padding after the record, so it isn't at the file's end.
pub data Padded { record: List<u8>, padding_size: Size }

// Returns the record at the file's end, or none if a record may be added.
pub fn find_record(file: [u8]) -> [u8]? {
  claim (fails UnknownVersion) == rules.has_other_version(file)
  claim (fails Padded) == rules.is_padded(file)
  claim if succeeds { (result is not none) == rules.has_record(file) }
  claim if succeeds and result is some(record) { record == file[file.size - 128..] }

  if find_padding(file) is some(start) {
    fail Padded { record: file[start - record_size..start], padding_size: file.size - start }
  }

  if file.size < record_size { return none }
  record = file[file.size - record_size..]
  if not record.starts_with(record_id) { return none }

  version = record[record_id.size..record_id.size + known_version.size]
  if version != known_version.bytes { fail UnknownVersion { version } }
  record
}

// Returns where the padding starts, or none if the file isn't padded. A record usually ends with
// zeros of its own, so each length of padding is tried, from the shortest.
pub fn find_padding(file: [u8]) -> Size? {
  claim (result is not none) == rules.is_padded(file)
  claim if result is some(start) { rules.is_last_padding_start(file, start) }

  if file.size < record_size or starts_like_record(file[file.size - record_size..]) { return none }

  for start in reverse max(record_size, file.size - max_padding_size)..file.size {
    if not padding_bytes.has(file[start]) { return none }
    if file[start - record_size..].starts_with(record_id + known_version) { return start }
  }

  none
}

// Padding can push a record's own text to where a record starts, so SAUCE alone isn't enough.
fn starts_like_record(bytes: [u8]) -> Bool {
  bytes.strip_prefix(record_id) is some(['0'..='9', '0'..='9', ..])
}

// A record with blank text, no comments and the data type "none".
pub fn blank_record(artwork_size: Size) -> List<u8> {
  var record = concat([record_id, known_version])
  record.grow_to(file_size_offset, ' ')
  record.put_le32(stored_size(artwork_size))
  record.grow_to(record_size, 0)
  record
}

// The format says to write 0 for a size that doesn't fit.
fn stored_size(artwork_size: Size) -> u32 { u32.of(artwork_size) else 0 }

pub fn Field.bytes_in(self, record: [u8]) -> [u8] {
  require record.size == record_size

  record[@offset..@offset + @width]
}

fn block_size(count: u8) -> Size {
  if count == 0 { 0 } else { comment_marker.size + Int(count) * line_size }
}

// These bytes end with a marker and as many whole lines as a record could count.
pub fn ends_with_comment_block(bytes: [u8]) -> Bool {
  claim result == rules.ends_like_comments(bytes)

  for count in 1..=Int(u8.max_value()) {
    start = bytes.size - block_size(u8(count))
    if start >= 0 and bytes[start..].starts_with(comment_marker) { return true }
  }

  false
}

// Why a comment count can't be believed.
pub type Problem = outside_file | no_marker | inside_artwork | before_mark

pub data Damage { count: u8, problem: Problem }

// The functions from here on are for a file that ends with a record.

pub fn comment_count(file: [u8]) -> u8 {
  require file.size >= record_size

  file[file.size - record_size + count_offset]
}

// Where the metadata starts if there are this many comments. It's negative if they can't fit.
fn metadata_start(file: [u8], count: u8) -> Int { file.size - record_size - block_size(count) }

// Says what would be wrong with this comment count, or returns none if it fits the file.
pub fn check_count(file: [u8], count: u8) -> Damage? {
  require file.size >= record_size
  claim (result is not none) == rules.is_bad_count(file, count)

  if count == 0 { return none }
  start = metadata_start(file, count)
  if start < 0 { return Damage { count, problem: :outside_file } }
  if not file[start..].starts_with(comment_marker) { return Damage { count, problem: :no_marker } }
  if artwork_goes_past(file, start) { return Damage { count, problem: :inside_artwork } }

  lines = file[start + comment_marker.size..file.size - record_size]
  if holds_artwork_end(lines) and not size_confirms(file, start) {
    return Damage { count, problem: :before_mark }
  }

  none
}

// Says what's wrong with the file's own comment count, or returns none if it fits.
pub fn find_damage(file: [u8]) -> Damage? {
  require file.size >= record_size

  check_count(file, comment_count(file))
}

// The counts above 0 that would fit the file. These are suggestions for a person, and no edit picks
// one.
pub fn fitting_counts(file: [u8]) -> List<u8> {
  require file.size >= record_size
  claim result.is_empty() == not rules.fits_some_count(file)

  var counts = List<u8>()
  for count in 1..=Int(u8.max_value()) {
    if check_count(file, u8(count)) is none { counts.push(u8(count)) }
  }

  counts
}

// The counts that would find comments which a count of 0 hides.
pub fn hidden_counts(file: [u8]) -> List<u8> {
  require file.size >= record_size

  if comment_count(file) == 0 { fitting_counts(file) } else { [] }
}

// The file size to store if this count is the true one. Unlike split, it takes the caller's word on
// where the artwork ends.
pub fn size_for_count(file: [u8], count: u8) -> u32 {
  require file.size >= record_size

  start = metadata_start(file, count)
  if start < 0 { fail Damage { count, problem: :outside_file } }
  stored_size(if file[..start].last() == end_of_file_mark { start - 1 } else { start })
}

// The record's file size, which is the artwork's size if it's right.
fn stated_size(file: [u8]) -> Size {
  require file.size >= record_size

  Int(file.load_le32(file.size - record_size + file_size_offset))
}

// Artwork can spell COMNT too. The record's file size is often stale, so it only counts against a
// marker when it points at something that can follow artwork: an end-of-file mark, another marker
// or the record.
fn artwork_goes_past(file: [u8], start: Size) -> Bool {
  require file.size >= record_size

  record_start = file.size - record_size
  stated_end = stated_size(file)
  if not start < stated_end <= record_start { return false }

  rest = file[stated_end..record_start]
  rest.is_empty() or rest[0] == end_of_file_mark or rest.starts_with(comment_marker)
}

// These supposed comments have an end-of-file mark just before the record or another marker, which
// is how artwork ends.
fn holds_artwork_end(lines: [u8]) -> Bool {
  lines.last() == end_of_file_mark or lines.contains("\u{1a}COMNT")
}

// By the record's file size, the metadata starts here. A size of 0 usually means that none was
// stored, so it needs a mark to point at.
fn size_confirms(file: [u8], start: Size) -> Bool {
  require record_size <= file.size, start <= file.size

  size = stated_size(file)
  start > 0 and (size == start or (size == start - 1 and file[size] == end_of_file_mark))
}

// What comes before the record. `body` is the artwork and its end-of-file mark, if it has one.
pub data Parts { body: [u8], comment_lines: [u8] }

// Finds where the artwork ends by the file's own count. It fails with Damage and never guesses.
pub fn split(file: [u8]) -> Parts {
  require file.size >= record_size

  if find_damage(file) is some(damage) { fail damage }

  count = comment_count(file)
  record_start = file.size - record_size
  Parts {
    body: file[..metadata_start(file, count)],
    comment_lines: file[record_start - Int(count) * line_size..record_start],
  }
}

// All that comes before the metadata and its end-of-file mark. A last 0x1A that the record's file
// size counts is the artwork's own.
pub fn artwork(file: [u8]) -> [u8] {
  require file.size >= record_size

  body = split(file).body
  has_mark = body.last() == end_of_file_mark and stated_size(file) != body.size
  if has_mark { body[..body.size - 1] } else { body }
}

// The last byte before the metadata is 0x1A, and the record's file size counts it as artwork.
pub fn size_counts_mark(file: [u8]) -> Bool {
  require file.size >= record_size

  body = split(file).body
  body.last() == end_of_file_mark and stated_size(file) == body.size
}
