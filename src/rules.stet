// The format as the claims see it. It repeats the published numbers and calls none of the program's
// code, so that one slip can't change both.
import ./layout { Field }

pub spec fn has_sauce_id(file: [u8]) -> Bool {
  file.size >= 128 and file[file.size - 128..file.size - 123] == "SAUCE".bytes
}

pub spec fn has_record(file: [u8]) -> Bool {
  has_sauce_id(file) and file[file.size - 123..file.size - 121] == "00".bytes
}

pub spec fn has_numbered_version(file: [u8]) -> Bool {
  has_sauce_id(file) and 48 <= file[file.size - 123] <= 57 and 48 <= file[file.size - 122] <= 57
}

pub spec fn has_other_version(file: [u8]) -> Bool {
  has_sauce_id(file) and not has_record(file) and not is_padded(file)
}

pub spec fn is_padding(byte: u8) -> Bool { byte == 0x1a or byte == 0 or byte == 13 or byte == 10 }

// A record ends here, and all that follows is 1 to 1,024 bytes of padding.
pub spec fn is_padding_start(file: [u8], start: Int) -> Bool {
  128 <= start
    and 1 <= file.size - start <= 1024
    and file[start - 128..start - 121] == "SAUCE00".bytes
    and every at in start..file.size { is_padding(file[at]) }
}

pub spec fn is_last_padding_start(file: [u8], start: Int) -> Bool {
  is_padding_start(file, start)
    and every later in start + 1..file.size { not is_padding_start(file, later) }
}

pub spec fn is_padded(file: [u8]) -> Bool {
  not has_numbered_version(file) and any start in 0..file.size { is_padding_start(file, start) }
}

// The byte at this offset in the record.
pub spec fn record_byte(file: [u8], offset: Int) -> Int {
  Int(file.get(file.size - 128 + offset) else 0)
}

pub spec fn count(file: [u8]) -> Int {
  if has_record(file) { record_byte(file, 104) } else { 0 }
}

// Where stepping back over the record and this many comments leads.
pub spec fn step_back(file: [u8], lines: Int) -> Int {
  file.size - 128 - if lines > 0 { 5 + 64 * lines } else { 0 }
}

// The count points outside the file, or to a spot without the marker.
pub spec fn misses_marker(file: [u8], lines: Int) -> Bool {
  start = step_back(file, lines)
  lines > 0 and (start < 0 or file[start..start + 5] != "COMNT".bytes)
}

// The record's file size, which is the artwork's size if it's right.
pub spec fn stated_size(file: [u8]) -> Int {
  record_byte(file, 90)
    + 0x100 * record_byte(file, 91)
    + 0x1_0000 * record_byte(file, 92)
    + 0x100_0000 * record_byte(file, 93)
}

// The bytes before this many comments, less an end-of-file mark at their end.
pub spec fn size_before(file: [u8], lines: Int) -> Int {
  start = step_back(file, lines)
  if file.get(start - 1) == 0x1a { start - 1 } else { start }
}

// Artwork of this size would be followed by the record, an end-of-file mark or a comment marker.
pub spec fn could_end_artwork(file: [u8], size: Int) -> Bool {
  record_start = file.size - 128
  if not 0 <= size <= record_start { return false }

  size == record_start
    or file[size] == 0x1a
    or (size + 5 <= record_start and file[size..size + 5] == "COMNT".bytes)
}

// By the record's file size, the artwork goes on past the start of the supposed comments.
pub spec fn overlaps_artwork(file: [u8], lines: Int) -> Bool {
  step_back(file, lines) < stated_size(file) and could_end_artwork(file, stated_size(file))
}

// By the record's file size, the artwork or its end-of-file mark ends just here.
pub spec fn size_leads_to(file: [u8], start: Int) -> Bool {
  size = stated_size(file)
  (size > 0 and size == start) or (size + 1 == start and file.get(size) == 0x1a)
}

// There's an end-of-file mark at the end of these lines, or just before a marker in them.
pub spec fn has_closing_mark(lines: [u8]) -> Bool {
  lines.ends_with("\u{1a}") or lines.contains("\u{1a}COMNT")
}

// The artwork seems to end among the supposed comments, and the file size doesn't say otherwise.
pub spec fn steps_over_mark(file: [u8], lines: Int) -> Bool {
  start = step_back(file, lines)
  lines > 0
    and start >= 0
    and has_closing_mark(file[start + 5..file.size - 128])
    and not size_leads_to(file, start)
}

pub spec fn is_bad_count(file: [u8], lines: Int) -> Bool {
  misses_marker(file, lines) or overlaps_artwork(file, lines) or steps_over_mark(file, lines)
}

// The count would be damaged even with its own size. Only a size that's stored as 0 can leave a
// mark in the comments in doubt.
pub spec fn is_bad_with_own_size(file: [u8], lines: Int) -> Bool {
  if misses_marker(file, lines) { return true }

  start = step_back(file, lines)
  lines > 0
    and has_closing_mark(file[start + 5..file.size - 128])
    and (start == 0 or size_before(file, lines) > 0xffff_ffff)
}

pub spec fn is_damaged(file: [u8]) -> Bool { is_bad_count(file, count(file)) }

// Showing or exporting such a file gives exit code 1.
pub spec fn is_bad_file(file: [u8]) -> Bool {
  is_damaged(file) or has_other_version(file) or is_padded(file)
}

pub spec fn fits_some_count(file: [u8]) -> Bool {
  any lines in 1..=255 { not is_bad_count(file, lines) }
}

// The count is 0, but another would fit.
pub spec fn hides_comments(file: [u8]) -> Bool {
  has_record(file) and count(file) == 0 and fits_some_count(file)
}

// How many of the file's first bytes may be artwork. With a damaged count, that's all but the
// record.
pub spec fn artwork_size(file: [u8]) -> Int {
  if not has_record(file) { return file.size }
  if is_damaged(file) { file.size - 128 } else { step_back(file, count(file)) }
}

// The same without the end-of-file mark. There's none if the record's file size counts every byte.
pub spec fn unmarked_size(file: [u8]) -> Int {
  size = artwork_size(file)
  if stated_size(file) == size { size } else { size_before(file, count(file)) }
}

// The last bytes are COMNT and 1 to 255 lines.
pub spec fn ends_like_comments(bytes: [u8]) -> Bool {
  any lines in 1..=255 {
    start = bytes.size - 5 - 64 * lines
    start >= 0 and bytes[start..start + 5] == "COMNT".bytes
  }
}

pub spec fn keeps_artwork(before: [u8], after: [u8]) -> Bool {
  size = artwork_size(before)
  0 <= size <= after.size and after[..size] == before[..size]
}

// After the artwork there's one record and the comments that it counts, and nothing more but the
// end-of-file mark that comes with a new record.
pub spec fn has_one_record(before: [u8], after: [u8]) -> Bool {
  if not has_record(after) { return false }
  if is_damaged(before) { return after.size == before.size }

  new_mark_size = if has_record(before) { 0 } else { 1 }
  not misses_marker(after, count(after))
    and step_back(after, count(after)) == artwork_size(before) + new_mark_size
}

// If these lines became a sound file's comments, its file size would make them look like artwork.
pub spec fn size_would_overlap(file: [u8], lines: [u8]) -> Bool {
  block = "COMNT".bytes + lines
  at = stated_size(file) - artwork_size(file)
  if not (has_record(file) and lines.size > 0 and 0 < at <= block.size) { return false }

  at == block.size
    or block[at] == 0x1a
    or (at + 5 <= block.size and block[at..at + 5] == "COMNT".bytes)
}

// If these lines became a sound file's comments, a mark in them would look like the artwork's.
pub spec fn mark_would_mislead(file: [u8], lines: [u8]) -> Bool {
  has_closing_mark(lines)
    and if has_record(file) {
      not size_leads_to(file, artwork_size(file))
    } else {
      file.size > 0xffff_ffff
    }
}

// A field's first offset in the record, and the one after its last.
pub spec fn span(field: Field) -> (Int, Int) {
  match field {
    :title => (7, 42)
    :author => (42, 62)
    :group => (62, 82)
    :date => (82, 90)
  }
}

pub spec fn covers(field: Field, offset: Int) -> Bool { span(field).0 <= offset < span(field).1 }

pub spec fn holds_field(file: [u8], field: Field, bytes: [u8]) -> Bool {
  file.size >= 128
    and file[file.size - 128 + span(field).0..file.size - 128 + span(field).1] == bytes
}

// The comment lines, end to end.
pub spec fn comments(file: [u8]) -> [u8] {
  start = file.size - 128 - 64 * count(file)
  if start < 0 { [] } else { file[start..file.size - 128] }
}

// Lines are numbered from 1.
pub spec fn holds_line(lines: [u8], number: Int, line: [u8]) -> Bool {
  1 <= number and 64 * number <= lines.size and lines[64 * (number - 1)..64 * number] == line
}
