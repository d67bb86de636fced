// The options of the commands that edit, and the changes that they ask for.
import cli
import ./edits { Changes, CommentChanges, Correction, Credit, Line, Repair }
import ./fields { Misfit }
import ./layout { Field }

pub data SetOptions {
  title: Text?,                        // up to 35 characters
  author: Text?,                       // up to 20 characters
  group: Text?,                        // up to 20 characters
  date: Text?,                         // as YYYY-MM-DD
  clear_comments: Bool,                // remove the old comments
  replace_comment: List<(Int, Text)>,  // rewrite comment line N, counting from 1
  add_comment: List<Text>,             // add a comment line of up to 64 characters
}
  where has_distinct_numbers(replace_comment), "--replace-comment names one line twice",
    not replace_comment.any(replacement => is_set_option(replacement.1)),
    "--replace-comment needs its text before the next option"

pub SetOptions is cli.Cli {
  date as "--date DATE", replace_comment as "--replace-comment N TEXT"
}

fn has_distinct_numbers(replacements: [(Int, Text)]) -> Bool {
  Set.of(replacements.map(replacement => replacement.0)).size == replacements.size
}

const set_option_names: List<Text> = [
  "--title", "--author", "--group", "--date", "--clear-comments", "--replace-comment",
  "--add-comment", "--help", "-h",
]

// The parser takes whatever follows a replacement's number as its text, even if that was left out.
// Comments often start with dashes, so only a real option is refused.
fn is_set_option(text: Str) -> Bool { set_option_names.has(text.cut('=').0) }

pub data RepairOptions {
  // the true number of comment lines. 0 treats all before the record as artwork
  comment_count: u8?,
  fix_size: Bool,      // store the file size that goes with that count, and ignore the old one
  trim_padding: Bool,  // remove the padding that a transfer left after the record
}
  where not trim_padding or (comment_count is none and not fix_size),
    "--trim-padding can't be used with another option",
    not fix_size or comment_count is not none, "--fix-size needs --comment-count",
    trim_padding or comment_count is not none, "--comment-count or --trim-padding is needed"

pub RepairOptions is cli.Cli

pub fn RepairOptions.repair(self) -> Repair {
  claim match result {
    :count(count) => @comment_count == count and not @fix_size and not @trim_padding
    :count_and_size(count) => @comment_count == count and @fix_size and not @trim_padding
    :trim_padding => @comment_count is none and not @fix_size and @trim_padding
  }

  count = @comment_count else return :trim_padding
  if @fix_size { :count_and_size(count) } else { :count(count) }
}

pub data ImportOptions {
  dry_run: Bool,  // print the changes, and save none
}

pub ImportOptions is cli.Cli

pub data BadOption { name: Text, misfit: Misfit }

pub fn SetOptions.changes(self) -> Changes {
  claim if succeeds { asks_for(self, result) }
  claim succeeds == fits(self)

  var credits = List<Credit>()
  if @title is some(text) { credits.push(credit(:title, text)) }
  if @author is some(text) { credits.push(credit(:author, text)) }
  if @group is some(text) { credits.push(credit(:group, text)) }
  if @date is some(text) { credits.push(credit(:date, text)) }

  comments = CommentChanges {
    clear: @clear_comments,
    corrections: @replace_comment.map(((number, text)) => {
      Correction { number, line: comment_line("--replace-comment", text) }
    }),
    additions: @add_comment.map(text => comment_line("--add-comment", text)),
  }

  Changes { credits, comments }
}

fn comment_line(option_name: Str, text: Str) -> Line {
  fields.write_text(text, layout.line_size) catch misfit {
    fail BadOption { name: option_name, misfit }
  }
}

fn credit(field: Field, text: Str) -> Credit {
  bytes = fields.write_credit(field, text) catch misfit {
    fail BadOption { name: "--{field.name}", misfit }
  }

  Credit { field, bytes }
}

// The rest of this file is the terms that the claims above use.

pub spec fn typed_text(options: SetOptions, field: Field) -> Text? {
  match field {
    :title => options.title
    :author => options.author
    :group => options.group
    :date => options.date
  }
}

pub spec fn spells_credit(bytes: [u8], field: Field, text: Str) -> Bool {
  if field == :date { fields.spells_date(bytes, text) } else { fields.spells(bytes, text) }
}

// There's a change for each text that was typed, with its own field or line, and no other change.
pub spec fn asks_for(options: SetOptions, changes: Changes) -> Bool {
  comments = changes.comments
  (every field: Field {
    typed_text(options, field) is none or any each in changes.credits { each.field == field }
  })
    and (every each in changes.credits {
      typed_text(options, each.field) is some(text) and spells_credit(each.bytes, each.field, text)
    })
    and comments.clear == options.clear_comments
    and comments.corrections.size == options.replace_comment.size
    and (every index, correction in comments.corrections {
      (number, text) = options.replace_comment[index]
      correction.number == number and fields.spells(correction.line, text)
    })
    and comments.additions.size == options.add_comment.size
    and every index, line in comments.additions { fields.spells(line, options.add_comment[index]) }
}

spec fn fits(options: SetOptions) -> Bool {
  (if options.title is some(text) { fields.can_spell(text, 35) } else { true })
    and (if options.author is some(text) { fields.can_spell(text, 20) } else { true })
    and (if options.group is some(text) { fields.can_spell(text, 20) } else { true })
    and (if options.date is some(text) { fields.is_date(text) } else { true })
    and (every replacement in options.replace_comment { fields.can_spell(replacement.1, 64) })
    and every text in options.add_comment { fields.can_spell(text, 64) }
}
