// The wording of all that the commands tell their user, apart from a sheet's rows and the help.
import printf
import ./cp437
import ./edits { CommentError, HiddenComments, Leftover, RepairError }
import ./fields { Misfit }
import ./layout { Damage, Field, UnknownVersion }
import ./links { Outside }
import ./listing { Listing }
import ./options { BadOption }
import ./revisions { Difference, Place, RevisionError }
import ./sheet { BadRow, BadSheet }

// Lines for standard output.

pub fn file_name(name: Str) -> Text { printf.replace_control_chars(name) }

// Passes `print` a file's name, and then a line for each credit and comment.
pub fn listing(name: Str, listed: Listing, print: fn(Str)) {
  print(file_name(name))
  record = listed.record else return print("  no SAUCE record")

  for field in Field.all { print(row(field.name, field_text(field, record))) }
  for index, text in listed.comments() { print(row("comment {index + 1}", text)) }
}

fn row(label: Str, text: Str) -> Text { "  {label.pad_end(13)}{text}".trim_end() }

fn field_text(field: Field, record: [u8]) -> Text {
  stored = field.bytes_in(record)
  text = fields.read_credit(field, stored)
  is_bad_date = field == :date and not text.is_empty() and fields.read_date(stored) is none
  if is_bad_date { "{text} (not a valid date)" } else { text }
}

pub fn difference(shown_name: Str, found: Difference) -> Text {
  (before, after) = (quoted_or_none(found.before), quoted_or_none(found.after))
  "{shown_name}: {place_name(found.place)}: {before} -> {after}"
}

fn place_name(place: Place) -> Text {
  match place {
    :credit(field) => field.name
    :comment(number) => "comment {number}"
  }
}

fn quoted_or_none(text: Text?) -> Text {
  if text is some(shown) { "\"{shown}\"" } else { "none" }
}

pub fn total(changed: Int, unchanged: Int) -> Text { "{changed} changed, {unchanged} unchanged" }

// Messages for standard error.

// Each piece of advice gets a line of its own, after the text.
pub data Message { text: Text, advice: List<Text> = [] }

pub fn Message.new(take text: Text) -> Message { Message { text } }

// What a message is about: a file that the command line names, or a sheet's row.
pub type Subject = file(name: Str) | row(number: Size, name: Str)

pub fn Subject.name(self) -> Text {
  match self {
    :file(name) => name
    :row(number, "") => "row {number}"
    :row(number, name) => "row {number}: {name}"
  }
}

pub fn not_changed(reason: Message) -> Message {
  Message { text: "not changed: {reason.text}", advice: reason.advice }
}

pub fn maybe_saved() -> Message {
  Message("the file may have changed, so look at it with `sauce show FILE` before trying again")
}

pub fn outside(way: Outside) -> Message {
  match way {
    :row_name =>
      Message("the name is absolute or has \"..\", so it could lead outside the current folder")
    // The library fails in the same way for such a link and for a folder that can't be entered.
    :row_link => Message("a link leads outside the current folder, or access is denied")
    :typed_link => not_changed(
      Message("a symbolic link leads outside the current folder, so name the link's target")
    )
  }
}

// Messages about a record.

pub fn no_record() -> Message { Message("there's no SAUCE record") }

pub fn unknown_version(found: UnknownVersion) -> Message {
  Message("the record has version \"{cp437.decode(found.version)}\", and only 00 is understood")
}

pub fn padded(padding_size: Size) -> Message {
  amount = if padding_size == 1 { "1 byte" } else { "{padding_size} bytes" }
  Message(
    "the record is followed by {amount} of padding, which `sauce repair FILE --trim-padding` removes"
  )
}

pub fn leftover(found: Leftover) -> Message { Message("stripped, but {leftover_text(found)}") }

table leftover_text(found: Leftover) -> Str {
  :older_record  => "the file still has an older record"
  :counted_mark  => "a last 0x1A stayed, since the record's file size counted it as artwork"
  :comment_block => "the file ends with COMNT and whole lines, which may be old comments"
}

// Messages about a comment count or a repair.

// Lists the ways to repair the file, given the counts that would fit it.
pub fn damaged(found: Damage, counts: [u8]) -> Message {
  var advice = overruling(found) + counts.map(count_repair)
  advice.push(
    "`sauce repair FILE --comment-count 0` treats everything before the record as artwork"
  )
  Message { text: "damaged: {damage(found)}", advice }
}

pub fn unknown_end(found: Damage) -> Message {
  Message { text: "{damage(found)}, so the artwork's end is unknown", advice: overruling(found) }
}

pub fn saved_but_damaged(found: Damage) -> Message {
  Message { text: "saved, but still damaged: {damage(found)}", advice: overruling(found) }
}

pub fn still_damaged(found: Damage) -> Message {
  Message { text: "still damaged: {damage(found)}", advice: overruling(found) }
}

pub fn repair_error(problem: RepairError) -> Message {
  match problem {
    :no_record => Message("there's no SAUCE record to repair")
    :not_padded => Message("there's no padded SAUCE record to trim")
    :bad_count(found) => Message { text: damage(found), advice: overruling(found) }
    :bad_with_own_size(found) => Message("even with --fix-size, {damage(found)}")
  }
}

fn damage(found: Damage) -> Text {
  place = match found.problem {
    :outside_file => "outside the file"
    :no_marker => "to a spot without the COMNT marker"
    :inside_artwork => "to a COMNT that the record's file size puts inside the artwork"
    :before_mark => "to a COMNT that comes before the artwork's end-of-file mark"
  }

  "a comment count of {found.count} points {place}"
}

// Says how to overrule the damage, if the count does reach a marker.
fn overruling(found: Damage) -> List<Text> {
  match found.problem {
    :outside_file | :no_marker => []
    :inside_artwork | :before_mark => [
      "the lines after that COMNT could be artwork. If you're sure that they're comments, run {fix_size_command(found.count)}",
    ]
  }
}

pub fn hidden_comments_note(count: u8) -> Message {
  Message("note: the comment count is 0, but a count of {count} would reach a COMNT marker")
}

// Lists the ways to settle whether a count of 0 hides comments. A plain repair to 0 wouldn't.
pub fn hidden_comments(found: HiddenComments) -> Message {
  var advice = found.counts.map(count_repair)
  advice.push("{fix_size_command(0)} keeps everything before the record as artwork")
  Message { text: "the comment count is 0, but there seem to be comments", advice }
}

fn count_repair(count: u8) -> Text {
  "`sauce repair FILE --comment-count {count}` reads {Int(count).with_noun("line", "lines")} after a COMNT as comments"
}

fn fix_size_command(count: u8) -> Text { "`sauce repair FILE --comment-count {count} --fix-size`" }

// Messages about what an option or a cell asks for.

pub fn nothing_asked() -> Message { Message("no change was asked for") }

pub fn bad_option(option: BadOption) -> Message { Message("{option.name} {misfit(option.misfit)}") }

pub fn revision_error(problem: RevisionError) -> Message {
  Message(match problem {
    :bad_cell(place, why) => "{place_name(place)} {misfit(why)}"
    :unseen_comments => "the file has comments that this row's export left out, so export again"
  })
}

// Finishes a sentence that starts with an option's or a cell's name.
fn misfit(problem: Misfit) -> Text {
  match problem {
    :too_long(size, width) => "has {size} characters, and only {width} fit"
    :no_such_character(char) => {
      "has {character_name(char)}, which isn't a printable character of code page 437"
    }
    :not_a_date => "has to be a real date, such as 1996-02-29"
  }
}

fn character_name(char: Char) -> Text {
  code = "U+{Int(char).hex(4).upper_ascii()}"
  if char.is_unsafe_to_print() { code } else { "{char} ({code})" }
}

pub fn comment_error(problem: CommentError) -> Message {
  Message(match problem {
    :no_such_comment(number) => "there's no comment {number}"
    :too_many(count) => "that makes {count} comments, and only {u8.max_value()} fit"
    :stale_size(count) => "the record's file size is wrong, and would make these comments look like artwork. {fix_size_command(count)} corrects it"
  })
}

// Messages about a sheet.

pub fn name_not_utf8() -> Message { Message("the name isn't UTF-8, so a sheet can't hold it") }

pub fn bad_sheet(problem: BadSheet) -> Message {
  Message(match problem {
    :not_utf8 => "the sheet isn't UTF-8"
    :empty => "the sheet is empty"
    :bad_quoting(number, kind) => "row {number}: {kind.message()}"
    :unknown_column(name) => "the header has an unknown column, \"{name}\""
    :repeated_column(name) => "the header repeats the column \"{name}\""
    :no_file_column => "the header has no \"file\" column"
  })
}

pub fn bad_row(problem: BadRow) -> Message {
  Message(match problem {
    :no_name => "the row names no file"
    :cell_count(found, expected) => {
      "the row has {found.with_noun("cell", "cells")}, and the header has {expected}"
    }
  })
}

pub fn same_file(earlier_row: Size) -> Message { Message("row {earlier_row} is for the same file") }
