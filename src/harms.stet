// What must never happen to a user's file.
import ./edits { Changes, CommentChanges, CommentError, HiddenComments, Repair }
import ./fields
import ./layout { Field }
import ./options { SetOptions }
import ./revisions
import ./rules
import ./sheet { Cells }

// The claims in edits.stet take the program's word for which counts are damaged. These start from
// the true artwork, and let the count be anything.

// The file is this artwork, any end-of-file mark and comments, and a record that has its size.
spec fn wraps(file: [u8], artwork: [u8]) -> Bool {
  if file.size < artwork.size + 128 { return false }

  between = file[artwork.size..file.size - 128]
  record = file[file.size - 128..]
  file.starts_with(artwork)
    and (between.is_empty() or between.starts_with("\u{1a}") or between.starts_with("COMNT"))
    and record.starts_with("SAUCE00")
    and record.le32(90) is some(size)
    and size == artwork.size
}

// A first edit makes a file that wraps its artwork, and a later edit or repair keeps it so. The
// next three proofs therefore cover any run of edits and repairs. They leave out a repair of the
// size, which is the user's word on where the artwork ends.

pub proof fn first_edit_wraps_artwork(artwork: [u8], changes: Changes) {
  require artwork.size <= 0xffff_ffff
  require artwork.size < 128 or not artwork[artwork.size - 128..].starts_with("SAUCE")
  claim if edits.apply(artwork, changes) returns edited { wraps(edited, artwork) }
}

pub proof fn no_edit_costs_artwork(file: [u8], artwork: [u8], changes: Changes) {
  require wraps(file, artwork)
  claim if edits.apply(file, changes) returns edited { wraps(edited, artwork) }
}

pub proof fn no_repair_costs_artwork(file: [u8], artwork: [u8], wanted: Repair) {
  require wraps(file, artwork), wanted is not :count_and_size(_)
  claim if edits.repair(file, wanted) returns repaired { wraps(repaired, artwork) }
}

// Old tools often wrote a wrong size, so these let that be wrong too, and rely on the mark.

// The file is this artwork, an end-of-file mark, any comments and a record. The size may be
// anything that doesn't back up a corrupt count. Such a file could just as well be a good one.
spec fn marks_end_of(file: [u8], artwork: [u8]) -> Bool {
  if file.size < artwork.size + 129 { return false }

  comments = file[artwork.size + 1..file.size - 128]
  record = file[file.size - 128..]
  file.starts_with(artwork)
    and file[artwork.size] == 0x1a
    and (comments.is_empty() or comments.starts_with("COMNT"))
    and record.starts_with("SAUCE00")
    and record.le32(90) is some(size)
    and not points_at_marker(artwork, Int(size))
}

// A size of 0 usually means that none was stored, so it needs a mark to point at.
spec fn points_at_marker(artwork: [u8], size: Int) -> Bool {
  0 <= size < artwork.size
    and (artwork[size..].starts_with("\u{1a}COMNT")
      or (size > 0 and artwork[size..].starts_with("COMNT")))
}

proof fn count_stops_short_of_mark(file: [u8], artwork: [u8]) {
  require marks_end_of(file, artwork)
  claim rules.artwork_size(file) > artwork.size

  start = rules.artwork_size(file)
  if start + 5 <= artwork.size < file.size - 129 {
    prove appears_at(file[start + 5..file.size - 128], "\u{1a}COMNT", artwork.size - start - 5)
  }
}

pub proof fn no_edit_costs_marked_artwork(file: [u8], artwork: [u8], changes: Changes) {
  require marks_end_of(file, artwork)
  claim if edits.apply(file, changes) returns edited { marks_end_of(edited, artwork) }

  count_stops_short_of_mark(file, artwork)
  if edits.apply(file, changes) returns edited {
    prove rules.stated_size(edited) == rules.stated_size(file)
    prove edited.starts_with(artwork)
    prove edited[artwork.size] == 0x1a
  }
}

pub proof fn no_repair_costs_marked_artwork(file: [u8], artwork: [u8], wanted: Repair) {
  require marks_end_of(file, artwork), wanted is not :count_and_size(_)
  claim if edits.repair(file, wanted) returns repaired { marks_end_of(repaired, artwork) }
}

// The opposite harm: a file whose size and count are both right is called damaged, or an edit is
// refused over its size or over comments that it doesn't have.
pub proof fn good_file_is_accepted(file: [u8], artwork: [u8], changes: Changes) {
  require wraps(file, artwork), has_true_count(file, artwork)

  // With neither artwork nor a mark, a right size of 0 can't be told from one that wasn't stored.
  require not artwork.is_empty() or file[0] == 0x1a
  claim layout.split(file) succeeds
  claim not (edits.apply(file, changes) fails CommentError.stale_size(_))
  claim not (edits.apply(file, changes) fails HiddenComments)
}

// Whatever the size and the count were, a repair of both with the true count makes such a file.
pub proof fn true_count_makes_good_file(file: [u8], artwork: [u8], count: u8) {
  require rules.has_record(file), file.starts_with(artwork), has_lines(file, artwork, count)
  require artwork.size <= 0xffff_ffff

  // With no mark, there has to be some artwork, and its last byte mustn't pass for one.
  require file[artwork.size] == 0x1a or (artwork.last() is some(last) and last != 0x1a)
  claim edits.repair(file, :count_and_size(count)) returns repaired
    and wraps(repaired, artwork)
    and has_true_count(repaired, artwork)
}

spec fn has_true_count(file: [u8], artwork: [u8]) -> Bool {
  has_lines(file, artwork, rules.record_byte(file, 104))
}

// There are this many comments, and they come straight after the artwork or its mark.
spec fn has_lines(file: [u8], artwork: [u8], count: Int) -> Bool {
  if file.size < artwork.size + 128 { return false }

  between = file[artwork.size..file.size - 128]
  block = if between.starts_with("\u{1a}") { between[1..] } else { between }
  if count == 0 {
    block.is_empty()
  } else {
    block.starts_with("COMNT") and block.size == 5 + 64 * count
  }
}

// The file has real comments and a right size, but its count is 0. No edit takes them out of a
// repair's reach, or claims to have changed the comments.
pub proof fn no_edit_buries_comments(file: [u8], artwork: [u8], count: u8, changes: Changes) {
  require wraps(file, artwork), has_lines(file, artwork, count), count > 0, rules.count(file) == 0
  require not artwork.is_empty() or file[0] == 0x1a
  claim if edits.apply(file, changes) returns edited {
    changes.comments == CommentChanges {} and has_lines(edited, artwork, count)
  }
}

// The file is what a transfer made of the original, which ends with a record. If the last 128 bytes
// start with SAUCE and two digits, they can't be told from a record.
spec fn pads(file: [u8], original: [u8]) -> Bool {
  rules.has_record(original)
    and file.starts_with(original)
    and 1 <= file.size - original.size <= 1024
    and (every at in original.size..file.size { file[at] is 0x1a | 0 | '\r' | '\n' })
    and not (file[file.size - 128..].starts_with("SAUCE")
      and file[file.size - 123] is '0'..='9'
      and file[file.size - 122] is '0'..='9')
}

pub proof fn padded_file_gets_no_second_record(file: [u8], original: [u8], changes: Changes) {
  require pads(file, original)
  require file.size <= Size.max_items()  // No list is longer.
  claim edits.apply(file, changes) fails

  prove rules.is_padding_start(file, original.size)
}

// The original comes back, unless its record holds a second SAUCE00. Even then, none of it is lost.
pub proof fn trimming_removes_only_padding(file: [u8], original: [u8]) {
  require pads(file, original)
  require file.size <= Size.max_items()
  claim edits.repair(file, :trim_padding) returns trimmed
    and trimmed.starts_with(original)
    and (trimmed == original or original[original.size - 127..].contains("SAUCE00"))

  prove rules.is_padding_start(file, original.size)

  if edits.repair(file, :trim_padding) returns trimmed and trimmed.size > original.size {
    prove appears_at(original[original.size - 127..], "SAUCE00", trimmed.size - original.size - 1)
  }
}

// Whatever the file, a repair leaves it ending with a record, and keeps all that's before that.
pub proof fn repair_keeps_all_before_record(file: [u8], wanted: Repair) {
  claim if edits.repair(file, wanted) returns repaired {
    rules.has_record(repaired)
      and file.starts_with(repaired[..repaired.size - 128])
      and (repaired.size == file.size or pads(file, repaired))
  }
}

// Whatever the original holds, and whatever it was first tagged with, it comes back.
pub proof fn strip_undoes_first_edit(original: [u8], changes: Changes) {
  require not rules.has_record(original)
  claim if edits.apply(original, changes) returns tagged {
    edits.strip(tagged) returns stripped and stripped == original
  }
}

pub proof fn strip_costs_no_artwork(file: [u8], artwork: [u8]) {
  require wraps(file, artwork)
  claim if edits.strip(file) returns stripped { stripped.starts_with(artwork) }
}

pub proof fn strip_costs_no_marked_artwork(file: [u8], artwork: [u8]) {
  require marks_end_of(file, artwork)
  claim if edits.strip(file) returns stripped { stripped.starts_with(artwork) }

  count_stops_short_of_mark(file, artwork)
}

// A file whose size and count are both right is never refused, and keeps none of its metadata.
pub proof fn strip_leaves_just_artwork(file: [u8], artwork: [u8]) {
  require wraps(file, artwork), has_true_count(file, artwork)
  require not artwork.is_empty() or file[0] == 0x1a
  claim edits.strip(file) returns stripped and stripped == artwork
}

// The row's export left out the file's comments. Whatever has become of the file since, and
// whatever the row says, any comments that it has stay as they are.
pub proof fn no_row_costs_unseen_comments(file: [u8], cells: Cells) {
  require cells.status is some(:damaged | :hidden_comments | :padded)
  require rules.count(file) > 0 or rules.hides_comments(file)
  claim if revisions.revise(file, cells) returns some(revision) {
    after = revision.contents
    after.size == file.size
      and after[..file.size - 128] == file[..file.size - 128]
      and rules.count(after) == rules.count(file)
  }
}

// From the options to the edited bytes, no text is cut, dropped or put in another's place.
pub proof fn typed_text_is_stored(file: [u8], wanted: SetOptions) {
  claim if wanted.changes() returns changes {
    if edits.apply(file, changes) returns edited {
      has_typed_credits(file, edited, wanted) and has_typed_comments(file, edited, wanted)
    }
  }
}

spec fn field_bytes(file: [u8], field: Field) -> [u8] {
  (start, end) = rules.span(field)
  if file.size < 128 { [] } else { file[file.size - 128 + start..file.size - 128 + end] }
}

// Each field has the text that was typed for it, or else what it had.
spec fn has_typed_credits(before: [u8], after: [u8], wanted: SetOptions) -> Bool {
  every field: Field {
    stored = field_bytes(after, field)
    match options.typed_text(wanted, field) {
      some(text) => options.spells_credit(stored, field, text)
      none => not rules.has_record(before) or stored == field_bytes(before, field)
    }
  }
}

spec fn line_spells(lines: [u8], number: Int, text: Str) -> Bool {
  1 <= number
    and 64 * number <= lines.size
    and fields.spells(lines[64 * (number - 1)..64 * number], text)
}

// The old lines come first, unless they're cleared or replaced, and then the added ones in order.
spec fn has_typed_comments(before: [u8], after: [u8], wanted: SetOptions) -> Bool {
  (old_lines, lines) = (rules.comments(before), rules.comments(after))
  kept = if wanted.clear_comments { 0 } else { old_lines.size / 64 }
  lines.size == 64 * (kept + wanted.add_comment.size)
    and (every replacement in wanted.replace_comment {
      line_spells(lines, replacement.0, replacement.1)
    })
    and (every index, text in wanted.add_comment { line_spells(lines, kept + index + 1, text) })
    and every at in 0..64 * kept {
      lines.get(at) == old_lines.get(at)
        or any replacement in wanted.replace_comment { replacement.0 == at / 64 + 1 }
    }
}
