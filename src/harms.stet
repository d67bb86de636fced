// What must never happen to a user's file. The claims in edits.stet take the program's word for
// which counts are damaged. These start from the true artwork, and let the count be anything.
import ./edits { Changes, CommentError }
import ./layout

// The file is this artwork, any end-of-file mark and comments, and a record that has its size.
spec fn wraps(file: [u8], artwork: [u8]) -> Bool {
  if file.size < artwork.size + 128 { return false }

  between = file[artwork.size..file.size - 128]
  record = file[file.size - 128..]
  file.starts_with(artwork)
    and (between.is_empty() or between.starts_with("\u{1a}") or between.starts_with("COMNT"))
    and record.starts_with("SAUCE00")
    and record.le32(90) is some(size)
    and size == artwork.size
}

// Each of these three ends where the last two start, so they cover any run of edits and repairs.

pub proof fn first_edit_wraps_artwork(artwork: [u8], changes: Changes) {
  require artwork.size <= 0xffff_ffff
  require artwork.size < 128 or not artwork[artwork.size - 128..].starts_with("SAUCE")
  claim if edits.apply(artwork, changes) returns edited { wraps(edited, artwork) }
}

pub proof fn no_edit_costs_artwork(file: [u8], artwork: [u8], changes: Changes) {
  require wraps(file, artwork)
  claim if edits.apply(file, changes) returns edited { wraps(edited, artwork) }
}

pub proof fn no_repair_costs_artwork(file: [u8], artwork: [u8], count: u8) {
  require wraps(file, artwork)
  claim if edits.repair(file, count) returns repaired { wraps(repaired, artwork) }
}

// The opposite harm: a file whose size and count are both right is called damaged, or an edit is
// refused over its size.
pub proof fn good_file_is_accepted(file: [u8], artwork: [u8], changes: Changes) {
  require wraps(file, artwork), has_true_count(file, artwork)
  claim layout.split(file) succeeds
  claim not (edits.apply(file, changes) fails CommentError.stale_size)
}

// The comments are as many as the record says, and come straight after the artwork or its mark.
spec fn has_true_count(file: [u8], artwork: [u8]) -> Bool {
  if file.size < artwork.size + 128 { return false }

  between = file[artwork.size..file.size - 128]
  block = if between.starts_with("\u{1a}") { between[1..] } else { between }
  count = Int(file[file.size - 24])
  if count == 0 {
    block.is_empty()
  } else {
    block.starts_with("COMNT") and block.size == 5 + 64 * count
  }
}
