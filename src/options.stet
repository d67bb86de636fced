// The options of `sauce set`, and the changes that they ask for.
import cli
import ./edits { Changes, Credit }
import ./fields { Misfit }
import ./layout { Field }

pub data SetOptions {
  title: Text?,   // up to 35 characters
  author: Text?,  // up to 20 characters
  group: Text?,   // up to 20 characters
  date: Text?,    // as YYYY-MM-DD
}

pub SetOptions is cli.Cli { date as "--date DATE" }

pub data BadOption { name: Text, misfit: Misfit }

pub fn SetOptions.changes(self) -> Changes {
  var credits = List<Credit>()
  if @title is some(text) { credits.push(credit(:title, text)) }
  if @author is some(text) { credits.push(credit(:author, text)) }
  if @group is some(text) { credits.push(credit(:group, text)) }
  if @date is some(text) { credits.push(credit(:date, text)) }
  Changes { credits }
}

fn credit(field: Field, text: Str) -> Credit {
  bytes = {
    if field == :date { fields.write_date(text) } else { fields.write_text(text, field.width) }
  } catch misfit {
    fail BadOption { name: "--{field.name}", misfit }
  }

  Credit { field, bytes }
}
