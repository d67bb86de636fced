// The edits. Each takes a file's bytes and returns the new ones, or fails.
import ./layout { Damage, Field, Padded, line_size, record_size }
import ./rules

// New contents for one of the record's fields.
pub data Credit { field: Field, bytes: List<u8> } where bytes.size == field.width

pub type Line = List<u8> where it.size == line_size

// Comments are numbered from 1, as they're shown.
pub data Correction { number: Int, line: Line }

// These take effect in the order of the fields.
pub data CommentChanges {
  clear: Bool = false,
  corrections: List<Correction> = [],
  additions: List<Line> = [],
}

pub data Changes { credits: List<Credit> = [], comments: CommentChanges = CommentChanges {} }

pub type CommentError =
  | no_such_comment(number: Int)
  | too_many(count: Int)
  | stale_size(stored_count: u8)

// The count is 0, but these counts would find comments.
pub data HiddenComments { counts: List<u8> }

// Makes all of the changes, after adding a record if the file has none.
pub fn apply(file: [u8], changes: Changes) -> List<u8> {
  claim if succeeds { rules.keeps_artwork(file, result) }
  claim if succeeds { rules.has_one_record(file, result) }
  claim if rules.is_damaged(file) and changes.comments != CommentChanges {} { fails Damage }
  claim (fails HiddenComments)
    == (rules.hides_comments(file) and changes.comments != CommentChanges {})
  claim if succeeds { rules.is_damaged(result) == rules.is_damaged(file) }
  claim if rules.has_other_version(file) { fails }
  claim if rules.is_padded(file) { fails Padded }
  claim if not can_apply(file, changes) { fails }
  claim if can_apply(file, changes) and changes.comments == CommentChanges {} { succeeds }
  claim if can_apply(file, changes) and changes.comments != CommentChanges {} {
    if changed_lines(rules.comments(file), changes.comments) returns lines {
      fails == (rules.size_would_overlap(file, lines) or rules.mark_would_mislead(file, lines))
    }
  }

  claim if fails CommentError.stale_size(_) {
    (rules.has_record(file) and rules.stated_size(file) > rules.artwork_size(file))
      or (changed_lines(rules.comments(file), changes.comments) returns lines
        and rules.mark_would_mislead(file, lines))
  }

  claim if succeeds { holds_credits(result, changes.credits) }
  claim if succeeds and changes.comments != CommentChanges {} {
    holds_comments(rules.comments(file), rules.comments(result), changes.comments)
  }

  // Nothing else in the metadata changes.
  claim if succeeds and rules.has_record(file) {
    every offset in 0..128 {
      offset == 104
        or is_asked_for(changes.credits, offset)
        or rules.record_byte(result, offset) == rules.record_byte(file, offset)
    }
  }

  claim if succeeds and rules.has_record(file) and changes.comments == CommentChanges {} {
    rules.count(result) == rules.count(file)
      and result[..file.size - 128] == file[..file.size - 128]
  }

  // A new record comes after a mark, and is blank but for what was asked for and the artwork's
  // size.
  claim if succeeds and not rules.has_record(file) {
    result[file.size] == 0x1a
      and rules.stated_size(result) == (if file.size <= 0xffff_ffff { file.size } else { 0 })
      and (changes.comments != CommentChanges {} or rules.count(result) == 0)
      and (every offset in 7..90 {
        is_asked_for(changes.credits, offset) or rules.record_byte(result, offset) == ' '
      })
      and every offset in 94..128 { offset == 104 or rules.record_byte(result, offset) == 0 }
  }

  var edited = with_record(file)
  set_credits(edit edited, changes.credits)
  if changes.comments != CommentChanges {} { change_comments(edit edited, changes.comments) }
  edited
}

pub type Repair = count(u8) | count_and_size(u8) | trim_padding

// The damage is what the file would have with the count that was asked for.
pub type RepairError = no_record | not_padded | bad_count(Damage) | bad_with_own_size(Damage)

pub fn repair(file: [u8], wanted: Repair) -> List<u8> {
  claim succeeds == match wanted {
    :count(count) => rules.has_record(file) and not rules.is_bad_count(file, count)
    :count_and_size(count) => rules.has_record(file) and not rules.is_bad_with_own_size(file, count)
    :trim_padding => rules.is_padded(file)
  }

  claim if succeeds and wanted != :trim_padding { rules.keeps_artwork(file, result) }
  claim if succeeds and wanted is :count(count) {
    result == file[..file.size - 24] + [count] + file[file.size - 23..]
      and not rules.is_damaged(result)
  }

  claim if succeeds and wanted is :count_and_size(count) {
    size = rules.size_before(file, count)
    rules.count(result) == count
      and rules.stated_size(result) == (if size <= 0xffff_ffff { size } else { 0 })
      and not rules.is_damaged(result)
      and result.size == file.size
      and every at in 0..file.size {
        offset = at - (file.size - 128)
        90 <= offset < 94 or offset == 104 or result[at] == file[at]
      }
  }

  claim if succeeds and wanted == :trim_padding {
    file.starts_with(result) and rules.is_last_padding_start(file, result.size)
  }

  match wanted {
    :count(count) => repair_count(file, count)
    :count_and_size(count) => repair_count_and_size(file, count)
    :trim_padding => trim_padding(file)
  }
}

// Stores a comment count that the user chose, if it fits the file. Only that byte changes, so a
// repair can be corrected by another.
fn repair_count(file: [u8], count: u8) -> List<u8> {
  if layout.find_record(file) is none { fail RepairError.no_record }
  if layout.check_count(file, count) is some(damage) { fail RepairError.bad_count(damage) }

  var repaired = copy file
  repaired[file.size - record_size + layout.count_offset] = count
  repaired
}

// Takes the user's word on where the artwork ends, whatever the old size says.
fn repair_count_and_size(file: [u8], count: u8) -> List<u8> {
  if layout.find_record(file) is none { fail RepairError.no_record }
  size = layout.size_for_count(file, count) catch damage {
    fail RepairError.bad_with_own_size(damage)
  }

  var repaired = copy file
  record_start = file.size - record_size
  repaired.store_le32(record_start + layout.file_size_offset, size)
  repaired[record_start + layout.count_offset] = count
  if layout.check_count(repaired, count) is some(damage) {
    fail RepairError.bad_with_own_size(damage)
  }

  repaired
}

fn trim_padding(file: [u8]) -> List<u8> {
  start = layout.find_padding(file) else fail RepairError.not_padded
  copy file[..start]
}

pub data NoRecord {}

// Removes the record, its comments and the end-of-file mark before them.
pub fn strip(file: [u8]) -> List<u8> {
  claim succeeds
    == (rules.has_record(file) and not rules.is_damaged(file) and not rules.hides_comments(file))
  claim (fails NoRecord) == not (rules.has_sauce_id(file) or rules.is_padded(file))
  claim if succeeds { result == file[..rules.unmarked_size(file)] }

  if layout.find_record(file) is none { fail NoRecord {} }
  refuse_hidden_comments(file)
  copy layout.artwork(file)
}

// What strip keeps as artwork, though it may not be the original's.
pub type Leftover = older_record | counted_mark | comment_block

// This is for a file that strip accepts.
pub fn leftovers(file: [u8]) -> List<Leftover> {
  require file.size >= record_size
  claim if succeeds and rules.has_record(file) {
    left = file[..rules.unmarked_size(file)]
    result.has(:older_record) == (rules.has_sauce_id(left) or rules.is_padded(left))
      and result.has(:counted_mark)
        == (left.ends_with("\u{1a}") and rules.stated_size(file) == rules.artwork_size(file))
      and result.has(:comment_block) == rules.ends_like_comments(left)
  }

  artwork = layout.artwork(file)

  // find_record fails for a record that's padded or of an unknown version, and those count too.
  has_older_record = (layout.find_record(artwork) is not none) catch _ { true }

  var found = List<Leftover>()
  if has_older_record { found.push(:older_record) }
  if layout.size_counts_mark(file) { found.push(:counted_mark) }
  if layout.ends_with_comment_block(artwork) { found.push(:comment_block) }
  found
}

fn refuse_hidden_comments(file: [u8]) {
  require file.size >= record_size

  counts = layout.hidden_counts(file)
  if not counts.is_empty() { fail HiddenComments { counts } }
}

fn with_record(file: [u8]) -> List<u8> {
  if layout.find_record(file) is not none { return copy file }

  // The mark is added even if the last byte looks like one, since that byte is the artwork's.
  concat([file, [layout.end_of_file_mark], layout.blank_record(file.size)])
}

// The record is found from the file's end, so this is safe whatever the comment count says.
fn set_credits(edit file: List<u8>, credits: [Credit]) {
  require file.size >= record_size
  claim file.size == (old file).size
  claim holds_credits(file, credits)
  claim every at in 0..file.size {
    is_asked_for(credits, at - (file.size - 128)) or file[at] == (old file)[at]
  }

  for credit in credits {
    start = file.size - record_size + credit.field.offset
    file[start..start + credit.field.width].copy_from(credit.bytes)
  }
}

// This cuts the file where the artwork ends, so it fails if the comment count is damaged or may be
// hiding comments.
fn change_comments(edit file: List<u8>, changes: CommentChanges) {
  require file.size >= record_size

  refuse_hidden_comments(file)

  parts = layout.split(file)
  body_size = parts.body.size
  stored_count = layout.comment_count(file)
  lines = changed_lines(parts.comment_lines, changes)
  count = u8.of(lines.size / line_size) else fail CommentError.too_many(lines.size / line_size)

  var record = copy file[file.size - record_size..]
  record[layout.count_offset] = count

  file.truncate(body_size)
  if count > 0 { file.extend(layout.comment_marker) }
  file.extend(lines)
  file.extend(record)

  // With a stale file size, the new comments can look like artwork, and the next edit would call
  // that damage.
  if layout.check_count(file, count) is not none { fail CommentError.stale_size(stored_count) }
}

fn changed_lines(stored: [u8], changes: CommentChanges) -> List<u8> {
  require stored.size % line_size == 0
  claim succeeds == has_valid_numbers(stored, changes)
  claim if succeeds { holds_comments(stored, result, changes) }

  var lines = if changes.clear { List<u8>() } else { copy stored }
  for correction in changes.corrections {
    number = correction.number
    if not 1 <= number <= lines.size / line_size { fail CommentError.no_such_comment(number) }
    lines[(number - 1) * line_size..number * line_size].copy_from(correction.line)
  }

  for line in changes.additions { lines.extend(line) }
  lines
}

// The rest of this file is the terms that the claims above use.

spec fn is_asked_for(credits: [Credit], offset: Int) -> Bool {
  any credit in credits { rules.covers(credit.field, offset) }
}

// Each credit is stored whole, unless a later one is for the same field.
spec fn holds_credits(file: [u8], credits: [Credit]) -> Bool {
  every index, credit in credits {
    rules.holds_field(file, credit.field, credit.bytes)
      or any later in index + 1..credits.size { credits[later].field == credit.field }
  }
}

spec fn kept_count(stored: [u8], changes: CommentChanges) -> Int {
  if changes.clear { 0 } else { stored.size / 64 }
}

spec fn has_valid_numbers(stored: [u8], changes: CommentChanges) -> Bool {
  every correction in changes.corrections { 1 <= correction.number <= kept_count(stored, changes) }
}

// Each correction is stored whole, unless a later one is for the same line. Other lines stay.
spec fn holds_corrections(before: [u8], after: [u8], kept: Int, corrections: [Correction]) -> Bool {
  are_stored = every index, correction in corrections {
    rules.holds_line(after, correction.number, correction.line)
      or any later in index + 1..corrections.size { corrections[later].number == correction.number }
  }

  are_stored and every at in 0..64 * kept {
    after.get(at) == before.get(at)
      or any correction in corrections { correction.number == at / 64 + 1 }
  }
}

spec fn holds_comments(before: [u8], after: [u8], changes: CommentChanges) -> Bool {
  kept = kept_count(before, changes)
  after.size == 64 * (kept + changes.additions.size)
    and holds_corrections(before, after, kept, changes.corrections)
    and every index, line in changes.additions { rules.holds_line(after, kept + index + 1, line) }
}

spec fn can_apply(file: [u8], changes: Changes) -> Bool {
  if rules.has_other_version(file) or rules.is_padded(file) { return false }
  if changes.comments == CommentChanges {} { return true }

  stored = rules.comments(file)
  not rules.is_damaged(file)
    and not rules.hides_comments(file)
    and has_valid_numbers(stored, changes.comments)
    and kept_count(stored, changes.comments) + changes.comments.additions.size <= 255
}
