// What a sheet's row asks of its file, and what that changes.
import ./edits { Changes, CommentChanges, Credit, Line }
import ./fields { Misfit }
import ./layout { Damage, Field }
import ./listing { Listing }
import ./options
import ./rules
import ./sheet { Cells }

// Comments are numbered from 1.
pub type Place = credit(Field) | comment(number: Int)

// Why a row's cells are refused, besides the reasons for which any edit is.
pub type RevisionError = bad_cell(Place, Misfit) | unseen_comments

// A text is none if there's no such comment.
pub data Difference { place: Place, before: Text?, after: Text? }

// What the user is told of a revision. The damage is what the file still has afterward.
pub data Summary { differences: List<Difference>, damage: Damage? = none }

pub data Revision { contents: List<u8>, summary: Summary }

// Works out the file's new contents, or returns none if the cells ask for nothing.
pub fn revise(file: [u8], cells: Cells) -> Revision? {
  // It's an edit like set's, so all that's proved of those holds for it.
  claim if succeeds and result is some(revision) {
    asked_changes(Listing.of(file), cells) returns asked
      and edits.apply(file, asked) returns edited
      and revision.contents == edited
  }

  claim if succeeds and result is some(revision) {
    rules.keeps_artwork(file, revision.contents) and rules.has_one_record(file, revision.contents)
  }

  claim if succeeds and result is some(revision) {
    (before, after) = (Listing.of(file), Listing.of(revision.contents))
    revision.summary.differences
      == credit_differences(before, after)
        + comment_differences(before.comments(), after.comments())
  }

  listed = Listing.of(file)
  changes = asked_changes(listed, cells)
  if changes == Changes {} { return none }

  contents = edits.apply(file, changes)
  summary = Summary {
    differences: differences(listed, Listing.of(contents)),
    damage: layout.find_damage(contents),
  }

  Revision { contents, summary }
}

// Whatever a file holds, the texts that export gives it are neither stored nor refused.
pub proof fn untouched_cells_ask_for_nothing(file: [u8], cells: Cells) {
  require every field: Field {
    cells.credit(field) is none or cells.credit(field) == Listing.of(file).credit(field)
  }

  require cells.comments is none or cells.comments == Listing.of(file).comments_cell()
  claim revise(file, cells) returns revision and revision is none
}

fn asked_changes(listed: Listing, cells: Cells) -> Changes {
  claim if (cells.comments is none or cells.comments == listed.comments_cell())
      and (every field: Field {
        cells.credit(field) is none or cells.credit(field) == listed.credit(field)
      }) {
    succeeds and result == Changes {}
  }

  // A credit only changes if its own cell differs, and then it gets all of that cell's text.
  claim if succeeds {
    every each in result.credits {
      cells.credit(each.field) is some(text)
        and text != listed.credit(each.field)
        and options.spells_credit(each.bytes, each.field, trimmed(text))
    }
  }

  claim if succeeds {
    if cells.comments is some(text) {
      asked_comments(listed, text, cells.left_out_comments()) returns asked
        and result.comments == asked
    } else {
      result.comments == CommentChanges {}
    }
  }

  claim if succeeds and cells.left_out_comments() and not listed.lines.is_empty() {
    result.comments == CommentChanges {}
  }

  var credits = List<Credit>()
  for field in Field.all {
    cell = cells.credit(field) else continue
    if asked_credit(field, listed.credit(field), cell) is some(credit) { credits.push(credit) }
  }

  cell = cells.comments else return Changes { credits }
  Changes { credits, comments: asked_comments(listed, cell, cells.left_out_comments()) }
}

fn asked_credit(field: Field, shown: Str, cell: Str) -> Credit? {
  text = trimmed(cell)
  if text == trimmed(shown) { return none }

  bytes = fields.write_credit(field, text) catch misfit {
    fail RevisionError.bad_cell(:credit(field), misfit)
  }

  // The same date in its other form asks for nothing.
  if fields.read_credit(field, bytes) == shown { none } else { Credit { field, bytes } }
}

fn asked_comments(listed: Listing, cell: Str, were_left_out: Bool) -> CommentChanges {
  claim if cell == listed.comments_cell() { succeeds and result == CommentChanges {} }

  claim if were_left_out and succeeds and not listed.lines.is_empty() {
    result == CommentChanges {}
  }

  claim if were_left_out and comment_texts(cell).is_empty() {
    succeeds and result == CommentChanges {}
  }

  // Each of the cell's lines is stored whole, or as an old line that reads the same.
  claim if succeeds and result != CommentChanges {} {
    wanted = comment_texts(cell)
    result.clear
      and result.additions.size == wanted.size
      and every index, line in result.additions {
        fields.spells(line, wanted[index])
          or (listed.lines.has(line) and fields.read_text(line) == wanted[index])
      }
  }

  // Cells are compared, and not lines, since one empty line is exported just as none are.
  texts = comment_texts(cell)
  if texts == comment_texts(listed.comments_cell()) { return CommentChanges {} }

  // Whoever filled in such a row never saw the comments that a repair has since recovered.
  if were_left_out {
    if texts.is_empty() { return CommentChanges {} }
    if not listed.lines.is_empty() { fail RevisionError.unseen_comments }
  }

  old_texts = listed.comments()
  var additions = List<Line>()
  for index, text in texts {
    source = if old_texts.get(index) == text { index } else { old_texts.find(text) }
    additions.push(if source is some(at) { listed.lines[at] } else { new_line(index + 1, text) })
  }

  CommentChanges { clear: true, additions }
}

fn new_line(number: Int, text: Str) -> Line {
  fields.write_text(text, layout.line_size) catch misfit {
    fail RevisionError.bad_cell(:comment(number), misfit)
  }
}

fn comment_texts(cell: Str) -> List<Text> {
  if trimmed(cell).is_empty() { return [] }
  cell.replace("\r\n", "\n").split('\n').map(line => Text(trimmed(line)))
}

fn trimmed(text: Str) -> Str { text.trim_end_chars(" ") }

fn differences(before: Listing, after: Listing) -> List<Difference> {
  credit_differences(before, after) + comment_differences(before.comments(), after.comments())
}

// This and the next list each text that reads differently, and no other.
fn credit_differences(before: Listing, after: Listing) -> List<Difference> {
  claim every each in result {
    each.place is :credit(field)
      and each.before == before.credit(field)
      and each.after == after.credit(field)
      and each.before != each.after
  }

  claim every field: Field {
    before.credit(field) == after.credit(field)
      or any each in result { each.place == :credit(field) }
  }

  var found = List<Difference>()
  for field in Field.all {
    (was, now) = (before.credit(field), after.credit(field))
    if was != now {
      found.push(Difference { place: :credit(field), before: was, after: now })
    }
  }

  found
}

fn comment_differences(before: [Text], after: [Text]) -> List<Difference> {
  claim every each in result {
    each.place is :comment(number)
      and number >= 1
      and each.before == before.get(number - 1)
      and each.after == after.get(number - 1)
      and each.before != each.after
  }

  claim every at in 0..max(before.size, after.size) {
    before.get(at) == after.get(at)
      or any each in result { each.place is :comment(number) and number == at + 1 }
  }

  var found = List<Difference>()
  for index in 0..max(before.size, after.size) {
    (was, now) = (before.get(index), after.get(index))
    if was != now {
      found.push(Difference { place: :comment(index + 1), before: was, after: now })
    }
  }

  found
}
