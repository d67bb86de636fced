// The options of the commands that edit, and the changes that they ask for.
import cli
import ./edits { Changes, CommentChanges, Correction, Credit, Line }
import ./fields { Misfit }
import ./layout { Field }

pub data SetOptions {
  title: Text?,                        // up to 35 characters
  author: Text?,                       // up to 20 characters
  group: Text?,                        // up to 20 characters
  date: Text?,                         // as YYYY-MM-DD
  clear_comments: Bool,                // remove the old comments
  replace_comment: List<(Int, Text)>,  // rewrite comment line N, counting from 1
  add_comment: List<Text>,             // add a comment line of up to 64 characters
} where has_distinct_numbers(replace_comment), "--replace-comment names one line twice"

pub SetOptions is cli.Cli {
  date as "--date DATE", replace_comment as "--replace-comment N TEXT"
}

fn has_distinct_numbers(replacements: [(Int, Text)]) -> Bool {
  Set.of(replacements.map(replacement => replacement.0)).size == replacements.size
}

pub data RepairOptions {
  comment_count: u8,  // the true number of comment lines. 0 treats all before the record as artwork
}

pub RepairOptions is cli.Cli

pub data BadOption { name: Text, misfit: Misfit }

pub fn SetOptions.changes(self) -> Changes {
  var credits = List<Credit>()
  if @title is some(text) { credits.push(credit(:title, text)) }
  if @author is some(text) { credits.push(credit(:author, text)) }
  if @group is some(text) { credits.push(credit(:group, text)) }
  if @date is some(text) { credits.push(credit(:date, text)) }

  comments = CommentChanges {
    clear: @clear_comments,
    corrections: @replace_comment.map(((number, text)) => {
      Correction { number, line: comment_line("--replace-comment", text) }
    }),
    additions: @add_comment.map(text => comment_line("--add-comment", text)),
  }

  Changes { credits, comments }
}

fn comment_line(option_name: Str, text: Str) -> Line {
  fields.write_text(text, layout.line_size) catch misfit {
    fail BadOption { name: option_name, misfit }
  }
}

fn credit(field: Field, text: Str) -> Credit {
  bytes = {
    if field == :date { fields.write_date(text) } else { fields.write_text(text, field.width) }
  } catch misfit {
    fail BadOption { name: "--{field.name}", misfit }
  }

  Credit { field, bytes }
}
