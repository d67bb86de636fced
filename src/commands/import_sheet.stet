// `sauce import` applies a sheet to the files that it names, unless any of its rows is refused.
import cli
import file_details
import io
import ../links
import ../options { ImportOptions }
import ../outcomes {
  Refusal, attempt, complain, complain_of_file, exit_bad_command, exit_file_error, tell,
}
import ../report { Subject }
import ../revisions { Revision, RevisionError, Summary }
import ../saving { save_edit }
import ../sheet { BadSheet, Row }

pub fn run(file: cli.File, wanted: ImportOptions) -> u8 {
  claim before import_rows(given, is_dry_run) {
    is_dry_run == wanted.dry_run and any sheet.read_rows(_) returned all { given == all }
  }

  subject = Subject.file(file.text())
  rows = sheet.read_rows(io.read(file.path())) catch e {
    return match e {
      io.Error(error) => complain_of_file(subject, error)
      BadSheet(problem) => complain(exit_bad_command, subject, report.bad_sheet(problem))
    }
  }

  import_rows(rows, wanted.dry_run)
}

fn import_rows(rows: [Row], is_dry_run: Bool) -> u8 {
  claim if is_dry_run { io.update never called }

  // Every path that's saved is one that the library confined to the current folder.
  claim before io.update(path, _, _, _) {
    any file_details.resolve_inside(folder, _, _) returned inside {
      folder.bytes == ".".bytes and inside == path
    }
  }

  // Nothing is saved or printed until every row has passed its check.
  claim before io.update(_, _, _, _) {
    every each in rows { check_row(row: each) returned _ }
  }

  claim if check_row failed _ {
    result != 0 and io.update never called and Console.print never called
  }

  // Only a row that asks for something is saved, and a failed save is the last.
  claim before save_row(saved) {
    check_row(row: saved) returned some(_) and save_row never failed
  }

  claim if save_row failed _ { result == 3 }

  var exit_code: u8 = 0, row_numbers = Map<FileId, Size>(), previews = List<Summary?>()
  for index, row in rows {
    invariant if check_row failed _ { exit_code != 0 }
    invariant if exit_code == 0 {
      previews.size == index and every at in 0..index {
        any check_row(checked, _) returned preview {
          checked == rows[at] and preview == previews[at]
        }
      }
    }

    code = attempt(subject_of(row), () => previews.push(check_row(row, edit row_numbers)))
    exit_code = max(exit_code, code)
  }

  if exit_code != 0 { return exit_code }

  var changed_count = 0
  for index, row in rows {
    invariant save_row never failed

    var summary = previews[index]
    if not is_dry_run {
      code = attempt(subject_of(row), () => {
        if summary is none { sync_row(row) } else { summary = save_row(row) }
      })

      if code != 0 { return exit_file_error }
    }

    print_summary(row, summary else continue)
    changed_count += 1
  }

  Console.print(report.total(changed_count, rows.size - changed_count))
  0
}

// This is the same for all of a file's names.
data FileId { device: Int, inode: Int }

// Works out what a row would change, and notes it as its file's row.
fn check_row(row: Row, edit row_numbers: Map<FileId, Size>) -> Summary? {
  claim never uses files except [files.read]
  claim if succeeds {
    row.problem is none and any io.read(_, _) returned bytes {
      revisions.revise(bytes, row.cells) returns revision and result == revision?.summary
    }
  }

  if row.problem is some(problem) { fail Refusal { reason: report.bad_row(problem) } }

  path = links.path_for_row(row.name)
  stat = io.stat(path) else fail io.error(path, :missing)

  // Reading a pipe or a device might never end.
  if stat.kind is not :file | :folder { fail io.error(path, :not_file) }
  contents = io.read(path)

  id = FileId { device: stat.device, inode: stat.inode }
  if row_numbers.get(id) is some(earlier) { fail Refusal { reason: report.same_file(earlier) } }
  row_numbers[id] = row.number
  revise_row(contents, row)?.summary
}

// The file may have changed since the check, so this works the row out again.
fn save_row(row: Row) -> Summary? {
  save_edit(links.path_for_row(row.name), before => {
    claim if succeeds {
      revisions.revise(before, row.cells) returns answer
        and result.1 == answer?.summary
        and if answer is some(saved) { result.0 == saved.contents } else { result.0 == before }
    }

    revision = revise_row(before, row) else return (copy before, none)
    (revision.contents, revision.summary)
  })
}

// An earlier import may have stopped after it replaced this file and before that reached the disk.
fn sync_row(row: Row) { io.sync_parent(links.path_for_row(row.name)) }

// Works out a row's edit, or says why its cells are refused.
fn revise_row(contents: [u8], row: Row) -> Revision? {
  revisions.revise(contents, row.cells) catch RevisionError(problem) {
    fail Refusal { reason: report.revision_error(problem) }
  }
}

fn print_summary(row: Row, summary: Summary) {
  name = report.file_name(row.name)
  for difference in summary.differences { Console.print(report.difference(name, difference)) }
  if summary.damage is some(found) { tell(subject_of(row), report.still_damaged(found)) }
}

fn subject_of(row: Row) -> Subject { :row(row.number, row.name) }
