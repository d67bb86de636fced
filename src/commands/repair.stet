// `sauce repair` corrects a comment count or a size, or removes padding.
import cli
import io
import ../edits { RepairError }
import ../links
import ../options { RepairOptions }
import ../outcomes { Refusal, attempt }
import ../report
import ../saving { save_edit }

pub fn run(file: cli.File, wanted: RepairOptions) -> u8 {
  claim io.update.calls.size <= 1
  claim before io.update(path, _, _, _) { path == file.path() }
  claim (result == 0) == (io.update returned _)

  attempt(:file(file.text()), () => {
    save_edit(links.path_to_edit(file), before => {
      claim if succeeds { result.0 == edits.repair(before, wanted.repair()) }

      (edits.repair(before, wanted.repair()), ())
    }) catch RepairError(problem) {
      fail Refusal { reason: report.repair_error(problem) }
    }
  })
}
