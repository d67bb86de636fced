// Builds files for the tests, straight from the published layout and with none of the program's
// code.

pub const art = "\u{1b}[1;33mHello\r\n"

// The fields that the program has to carry through. No two neighbors are alike, so a shift shows.
const type_fields: [u8] = [1, 2, 80, 0, 25, 0, 0xfe, 0xff, 0x1a, 7]
const flags_and_font = "\u{13}IBM VGA\u{0}left over\u{0}\u{0}\u{0}\u{0}\u{0}"

pub data Sample {
  version: Text = "00",
  title: Text = "Dragon",
  author: Text = "Ann",
  group: Text = "ACiD",
  date: Text = "19960229",
  file_size: u32 = 14,
  count: u8 = 0,
}

pub fn Sample.record(self) -> List<u8> {
  concat([
    "SAUCE{@version}{@title.pad_end(35)}{@author.pad_end(20)}{@group.pad_end(20)}{@date.pad_end(8)}",
    @file_size.le_bytes(),
    type_fields,
    [@count],
    flags_and_font,
  ])
}

// The artwork, an end-of-file mark, these comments and the record, whatever its count says.
pub fn Sample.file(self, comments: [Str] = []) -> List<u8> {
  concat([art, "\u{1a}", comment_block(comments), @record()])
}

pub fn comment_block(comments: [Str]) -> Text {
  if comments.is_empty() { "" } else { "COMNT" + comments.map(line => line.pad_end(64)).join("") }
}

// An old file with 17 bytes of artwork and one comment, whatever its size and count say.
pub fn lair(file_size: u32 = 17, count: u8 = 1) -> List<u8> {
  concat([
    "Here be dragons\r\n\u{1a}{comment_block(["Drawn for the Lair"])}",
    Sample { file_size }.record()[..94],
    [1, 1, 80, 0, 25, 0, 0, 0, 0, 0, count],
    [0; 23],
  ])
}

// A file of each status, with texts that are awkward for a spreadsheet or for `set`.
pub fn pack() -> List<(Text, List<u8>)> {
  odd = Sample { title: "I \u{3} ANSI\u{0}junk", author: "007", date: "96-02-29", count: 1 }
  [
    ("a.ans", Sample { count: 2 }.file(["-= greets =-", "I \u{3} you, \"all\""])),
    ("odd.ans", odd.file([""])),
    ("plain.txt", concat(["Just text\r\n"])),
    ("bad.ans", Sample { count: 9 }.file(["Lost"])),
    ("zero.ans", Sample {}.file(["Hidden"])),
    ("pad.ans", concat([Sample { title: "'Tis" }.file(), [0x1a; 40]])),
    ("new.ans", Sample { version: "01" }.file()),
  ]
}

// Artwork is drawn from these, so that it often looks like metadata. If it ends with a marker and a
// row, a count of 1 lands on that marker.
pub table Piece | text: Str {
  marker        | "COMNT"
  id            | "SAUCE00"
  mark          | "\u{1a}"
  zero          | "\u{0}"
  row           | "###############################################################"
}

pub table Word | text: Str {
  blank        | ""
  name         | "Wyrm"
  marker       | "COMNT"
  id           | "SAUCE00"
}

pub type Words = List<Word> where it.size <= 5

expect art.size == 14
expect Sample {}.record().size == 128
