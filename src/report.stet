// What the command tells its user about a file.
import ./cp437
import ./edits { CommentError, Leftover }
import ./fields { Misfit }
import ./layout { Damage, Field, Padded, UnknownVersion }
import ./revisions { BadCell, Difference, Place }
import ./sheet { BadSheet, Outside, Row, RowProblem }

// Lists a record's credits, with a line for each.
pub fn credits(record: [u8]) -> List<Text> {
  Field.all.map(field => row(field.name, field_text(field, record)))
}

pub fn comments(lines: [u8]) -> List<Text> {
  var rows = List<Text>()
  for index, line in lines.chunks(layout.line_size).list() {
    rows.push(row("comment {index + 1}", fields.read_text(line)))
  }

  rows
}

fn row(label: Str, text: Str) -> Text { "{label.pad_end(13)}{text}".trim_end() }

fn field_text(field: Field, record: [u8]) -> Text {
  stored = field.bytes_in(record)
  text = fields.read_credit(field, stored)
  is_bad_date = field == :date and not text.is_empty() and fields.read_date(stored) is none
  if is_bad_date { "{text} (not a valid date)" } else { text }
}

pub fn unknown_version(problem: UnknownVersion) -> Text {
  "the record has version \"{cp437.decode(problem.version)}\", and only 00 is understood"
}

pub fn padded(found: Padded) -> Text {
  amount = if found.padding_size == 1 { "1 byte" } else { "{found.padding_size} bytes" }
  "the record is followed by {amount} of padding, which `sauce repair FILE --trim-padding` removes"
}

pub fn damage(found: Damage) -> Text {
  place = match found.problem {
    :outside_file => "outside the file"
    :no_marker => "to a spot without the COMNT marker"
    :inside_artwork => "to a COMNT that the record's file size puts inside the artwork"
    :before_mark => "to a COMNT that comes before the artwork's end-of-file mark"
  }

  "a comment count of {found.count} points {place}"
}

// Says how to overrule the damage, if the count does reach a marker.
pub fn overruling(found: Damage) -> Text? {
  match found.problem {
    :outside_file | :no_marker => none
    :inside_artwork | :before_mark => "the lines after that COMNT could be artwork. If you're sure that they're comments, run {fix_size_command(found.count)}"
  }
}

fn fix_size_command(count: u8) -> Text { "`sauce repair FILE --comment-count {count} --fix-size`" }

// Finishes a sentence that starts with an option's name.
pub fn misfit(problem: Misfit) -> Text {
  match problem {
    :too_long(size, width) => "has {size} characters, and only {width} fit"
    :no_such_character(char) => {
      "has {character_name(char)}, which isn't a printable character of code page 437"
    }
    :not_a_date => "has to be a real date, such as 1996-02-29"
  }
}

fn character_name(char: Char) -> Text {
  code = "U+{Int(char).hex(4).upper_ascii()}"
  if char.is_unsafe_to_print() { code } else { "{char} ({code})" }
}

pub fn comment_error(problem: CommentError) -> Text {
  match problem {
    :no_such_comment(number) => "there's no comment {number}"
    :too_many(count) => "that makes {count} comments, and only {u8.max_value()} fit"
    :stale_size(count) => "the record's file size is wrong, and would make these comments look like artwork. {fix_size_command(count)} corrects it"
  }
}

// Lists the ways to repair a file, given the counts that would reach a marker.
pub fn repairs(counts: [u8]) -> List<Text> {
  var lines = counts.map(count_repair)
  lines.push("`sauce repair FILE --comment-count 0` treats everything before the record as artwork")
  lines
}

// Lists the ways to settle whether a count of 0 hides comments. A plain repair to 0 wouldn't.
pub fn hidden_comment_repairs(counts: [u8]) -> List<Text> {
  var lines = counts.map(count_repair)
  lines.push("{fix_size_command(0)} keeps everything before the record as artwork")
  lines
}

fn count_repair(count: u8) -> Text {
  "`sauce repair FILE --comment-count {count}` reads {Int(count).with_noun("line", "lines")} after a COMNT as comments"
}

pub fn uncounted_comments(count: u8) -> Text {
  "note: the comment count is 0, but a count of {count} would reach a COMNT marker"
}

pub table leftover(found: Leftover) -> Str {
  :older_record  => "the file still has an older record"
  :counted_mark  => "a last 0x1A stayed, since the record's file size counted it as artwork"
  :comment_block => "the file ends with COMNT and whole lines, which may be old comments"
}

pub fn bad_sheet(problem: BadSheet) -> Text {
  match problem {
    :not_utf8 => "the sheet isn't UTF-8"
    :empty => "the sheet is empty"
    :bad_quoting(number, kind) => "row {number}: {kind.message()}"
    :unknown_column(name) => "the header has an unknown column, \"{name}\""
    :repeated_column(name) => "the header repeats the column \"{name}\""
    :no_file_column => "the header has no \"file\" column"
  }
}

pub fn row_subject(sheet_row: Row) -> Text {
  number = "row {sheet_row.number}"
  if sheet_row.name.is_empty() { number } else { "{number}: {sheet_row.name}" }
}

pub fn row_problem(problem: RowProblem) -> Text {
  match problem {
    :no_name => "the row names no file"
    :cell_count(found, expected) => {
      "the row has {found.with_noun("cell", "cells")}, and the header has {expected}"
    }
    :same_file(number) => "row {number} is for the same file"
    :unseen_comments => "the file has comments that this row's export left out, so export again"
  }
}

pub fn outside(way: Outside) -> Text {
  match way {
    :by_name => "the name is absolute or has \"..\", so it could lead outside the current folder"
    // The library fails in the same way for such a link and for a folder that can't be entered.
    :by_link => "a link leads outside the current folder, or access is denied"
  }
}

pub const link_leads_outside =
  "a symbolic link leads outside the current folder, so name the link's target"

pub fn bad_cell(cell: BadCell) -> Text { "{place_name(cell.place)} {misfit(cell.misfit)}" }

pub fn difference(found: Difference) -> Text {
  "{place_name(found.place)}: {quoted_or_none(found.before)} -> {quoted_or_none(found.after)}"
}

fn place_name(place: Place) -> Text {
  match place {
    :credit(field) => field.name
    :comment(number) => "comment {number}"
  }
}

fn quoted_or_none(text: Text?) -> Text {
  if text is some(shown) { "\"{shown}\"" } else { "none" }
}
