// `sauce strip` takes the SAUCE off a file, and warns of what it may have left behind.
import cli
import io
import ../edits { NoRecord }
import ../links
import ../outcomes { Refusal, attempt, tell }
import ../report { Subject }
import ../saving { save_edit }

pub fn run(file: cli.File) -> u8 {
  claim io.update.calls.size <= 1
  claim before io.update(path, _, _, _) { path == file.path() }
  claim (result == 0) == (io.update returned _)

  subject = Subject.file(file.text())
  attempt(subject, () => {
    leftovers = save_edit(links.path_to_edit(file), before => {
      claim if succeeds {
        result.0 == edits.strip(before) and result.1 == edits.leftovers(before)
      }

      (edits.strip(before), edits.leftovers(before))
    }) catch NoRecord {
      fail Refusal { reason: report.no_record() }
    }

    for found in leftovers { tell(subject, report.leftover(found)) }
  })
}
