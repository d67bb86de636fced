// `sauce set` changes a file's credits and comments, and adds a record if it has none.
import cli
import io
import ../edits { Changes }
import ../layout
import ../links
import ../options { SetOptions }
import ../outcomes { Refusal, attempt, tell }
import ../report { Subject }
import ../rules
import ../saving { save_edit }

pub fn run(file: cli.File, wanted: SetOptions) -> u8 {
  claim io.update.calls.size <= 1
  claim before io.update(path, _, _, _) { path == file.path() }
  claim before edits.apply(_, asked) { options.asks_for(wanted, asked) }
  claim (result == 0) == (io.update returned _)

  subject = Subject.file(file.text())
  attempt(subject, () => {
    changes = wanted.changes() catch option { fail Refusal { reason: report.bad_option(option) } }
    if changes == Changes {} { fail Refusal { reason: report.nothing_asked() } }

    damage = save_edit(links.path_to_edit(file), before => {
      claim if succeeds { result.0 == edits.apply(before, changes) }
      claim if succeeds { (result.1 is not none) == rules.is_damaged(before) }

      edited = edits.apply(before, changes)
      (edited, layout.find_damage(edited))
    })

    if damage is some(found) { tell(subject, report.saved_but_damaged(found)) }
  })
}
