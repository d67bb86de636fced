// The sauce command.
import cli
import file_details
import io
import system
import ./edits { Changes, NoRecord, RepairError }
import ./layout { Damage, Padded, UnknownVersion }
import ./links
import ./listing { Listing }
import ./options { ImportOptions, RepairOptions, SetOptions }
import ./outcomes {
  Refusal, attempt, complain, complain_of_file, exit_bad_command, exit_code_of, exit_file_error,
  tell,
}
import ./report { Subject }
import ./revisions { Revision, RevisionError, Summary }
import ./rules
import ./saving { save_edit }
import ./sheet { BadSheet, Row }

// Shows and corrects the SAUCE credits of text art, and never changes the artwork.
type Command =
  | show(files: Files)  // print each file's credits and comments
  | set(file: cli.File, SetOptions)  // change a file's credits, and add a record if it has none
  | repair(file: cli.File, RepairOptions)  // correct a comment count or size, or remove padding
  | strip(file: cli.File)  // remove a file's record, comments and end-of-file mark
  | export(files: Files)  // print the files' credits and comments as CSV, for a spreadsheet
  | import(sheet: cli.File, ImportOptions)  // apply such a sheet, unless any of its rows is refused

type Files = List<cli.File> where it.size > 0

Command is cli.Cli

// Files are only written by io.update, which replaces one in a single step and takes turns with
// other runs.
claim never uses files except [files.read, io.update, io.sync_parent]
claim never uses io.update except [save_edit]
claim never uses save_edit except [set, repair, strip, save_row]
claim never uses save_row except [import_rows]

// An edit gets the file and the options that were typed.
claim before set(file, wanted) {
  any cli.read<Command>(_, _, _, _, _) returned command { command == :set(file, wanted) }
}

claim before repair(file, wanted) {
  any cli.read<Command>(_, _, _, _, _) returned command { command == :repair(file, wanted) }
}

claim before strip(file) {
  any cli.read<Command>(_, _, _, _, _) returned command { command == :strip(file) }
}

claim before import_sheet(file, wanted) {
  any cli.read<Command>(_, _, _, _, _) returned command { command == :import(file, wanted) }
}

fn show(file: cli.File) -> u8 {
  claim never uses files except [files.read]
  claim every io.read(path, _) returned bytes {
    path == file.path() and result == if rules.is_bad_file(bytes) { 1 } else { 0 }
  }

  claim every io.read(_, _) returned bytes {
    (report.uncounted_comments called) == rules.hides_comments(bytes)
  }

  subject = Subject.file(file.text())
  contents = io.read(file.path()) catch e { return complain_of_file(subject, e) }
  listed = Listing.of(contents)
  if listed.condition is not :unknown_version(_) {
    for line in report.listing(file.text(), listed) { Console.print(line) }
  }

  match listed.condition {
    :ok | :no_record => {}
    :damaged(found) => tell(subject, report.damaged(found, layout.counts_with_marker(contents)))
    :hidden_comments(counts) => for count in counts {
      tell(subject, report.uncounted_comments(count))
    }
    :padded(padding_size) => tell(subject, report.padded(padding_size))
    :unknown_version(found) => tell(subject, report.unknown_version(found))
  }

  exit_code_of(listed.status())
}

// Carries on past a bad file, and returns the highest exit code.
fn show_all(files: [cli.File]) -> u8 {
  var exit_code: u8 = 0
  for file in files { exit_code = max(exit_code, show(file)) }
  exit_code
}

fn set(file: cli.File, wanted: SetOptions) -> u8 {
  claim io.update.calls.size <= 1
  claim before io.update(path, _, _, _) { path == file.path() }
  claim before edits.apply(_, asked) { options.asks_for(wanted, asked) }
  claim (result == 0) == (io.update returned _)

  subject = Subject.file(file.text())
  attempt(subject, () => {
    changes = wanted.changes() catch option { fail Refusal { reason: report.bad_option(option) } }
    if changes == Changes {} { fail Refusal { reason: report.nothing_asked() } }

    damage = save_edit(links.path_to_edit(file), before => {
      claim if succeeds { result.0 == edits.apply(before, changes) }
      claim if succeeds { (result.1 is not none) == rules.is_damaged(before) }

      edited = edits.apply(before, changes)
      found = layout.find_damage(edited)
      (edited, found)
    })

    if damage is some(found) { tell(subject, report.saved_but_damaged(found)) }
  })
}

fn repair(file: cli.File, wanted: RepairOptions) -> u8 {
  claim io.update.calls.size <= 1
  claim before io.update(path, _, _, _) { path == file.path() }
  claim (result == 0) == (io.update returned _)

  attempt(:file(file.text()), () => {
    save_edit(links.path_to_edit(file), before => {
      claim if succeeds { result.0 == edits.repair(before, wanted.repair()) }

      (edits.repair(before, wanted.repair()), ())
    }) catch RepairError(problem) {
      fail Refusal { reason: report.repair_error(problem) }
    }
  })
}

fn strip(file: cli.File) -> u8 {
  claim io.update.calls.size <= 1
  claim before io.update(path, _, _, _) { path == file.path() }
  claim (result == 0) == (io.update returned _)

  subject = Subject.file(file.text())
  attempt(subject, () => {
    leftovers = save_edit(links.path_to_edit(file), before => {
      claim if succeeds {
        result.0 == edits.strip(before) and result.1 == edits.leftovers(before)
      }

      (edits.strip(before), edits.leftovers(before))
    }) catch NoRecord {
      fail Refusal { reason: report.no_record() }
    }

    for found in leftovers { tell(subject, report.leftover(found)) }
  })
}

fn export_file(file: cli.File) -> u8 {
  claim never uses files except [files.read]
  claim every io.read(path, _) returned bytes {
    path == file.path() and result == if rules.is_bad_file(bytes) { 1 } else { 0 }
  }

  subject = Subject.file(file.text())
  name = system.raw_name_bytes(file.text()).into_text()
    else return complain(exit_file_error, subject, report.name_not_utf8())

  listed = Listing.of(io.read(file.path()) catch e { return complain_of_file(subject, e) })
  Console.print(sheet.row(name, listed))
  exit_code_of(listed.status())
}

// Carries on past a bad file, and returns the highest exit code.
fn export_all(files: [cli.File]) -> u8 {
  Console.print(sheet.header())
  var exit_code: u8 = 0
  for file in files { exit_code = max(exit_code, export_file(file)) }
  exit_code
}

fn subject_of(row: Row) -> Subject { :row(row.number, row.name) }

// Works out a row's edit, or says why its cells are refused.
fn revise_row(contents: [u8], row: Row) -> Revision? {
  revisions.revise(contents, row.cells) catch RevisionError(problem) {
    fail Refusal { reason: report.revision_error(problem) }
  }
}

// This is the same for all of a file's names.
data FileId { device: Int, inode: Int }

// Works out what a row would change, and notes it as its file's row.
fn check_row(row: Row, edit row_numbers: Map<FileId, Size>) -> Summary? {
  claim never uses files except [files.read]
  claim if succeeds {
    row.problem is none and any io.read(_, _) returned bytes {
      revisions.revise(bytes, row.cells) returns revision and result == revision?.summary
    }
  }

  if row.problem is some(problem) { fail Refusal { reason: report.bad_row(problem) } }

  path = links.path_for_row(row.name)
  stat = io.stat(path) else fail io.error(path, :missing)

  // Reading a pipe or a device might never end.
  if stat.kind is not :file | :folder { fail io.error(path, :not_file) }
  contents = io.read(path)

  id = FileId { device: stat.device, inode: stat.inode }
  if row_numbers.get(id) is some(earlier) { fail Refusal { reason: report.same_file(earlier) } }
  row_numbers[id] = row.number
  revise_row(contents, row)?.summary
}

// The file may have changed since the check, so this works the row out again.
fn save_row(row: Row) -> Summary? {
  save_edit(links.path_for_row(row.name), before => {
    claim if succeeds {
      revisions.revise(before, row.cells) returns answer
        and result.1 == answer?.summary
        and if answer is some(saved) { result.0 == saved.contents } else { result.0 == before }
    }

    revision = revise_row(before, row) else return (copy before, none)
    (revision.contents, revision.summary)
  })
}

// An earlier import may have stopped after it replaced this file and before that reached the disk.
fn sync_row(row: Row) { io.sync_parent(links.path_for_row(row.name)) }

fn import_rows(rows: [Row], is_dry_run: Bool) -> u8 {
  claim if is_dry_run { io.update never called }

  // Every path that's saved is one that the library confined to the current folder.
  claim before io.update(path, _, _, _) {
    any file_details.resolve_inside(folder, _, _) returned inside {
      folder.bytes == ".".bytes and inside == path
    }
  }

  // Nothing is saved or printed until every row has passed its check.
  claim before io.update(_, _, _, _) {
    every each in rows { check_row(row: each) returned _ }
  }

  claim if check_row failed _ {
    result != 0 and io.update never called and Console.print never called
  }

  // Only a row that asks for something is saved, and a failed save is the last.
  claim before save_row(saved) {
    check_row(row: saved) returned some(_) and save_row never failed
  }

  claim if save_row failed _ { result == 3 }

  var exit_code: u8 = 0, row_numbers = Map<FileId, Size>(), previews = List<Summary?>()
  for index, row in rows {
    invariant if check_row failed _ { exit_code != 0 }
    invariant if exit_code == 0 {
      previews.size == index and every at in 0..index {
        any check_row(checked, _) returned preview {
          checked == rows[at] and preview == previews[at]
        }
      }
    }

    code = attempt(subject_of(row), () => previews.push(check_row(row, edit row_numbers)))
    exit_code = max(exit_code, code)
  }

  if exit_code != 0 { return exit_code }

  var changed_count = 0
  for index, row in rows {
    invariant save_row never failed

    var summary = previews[index]
    if not is_dry_run {
      code = attempt(subject_of(row), () => {
        if summary is none { sync_row(row) } else { summary = save_row(row) }
      })

      if code != 0 { return exit_file_error }
    }

    print_summary(row, summary else continue)
    changed_count += 1
  }

  Console.print(report.total(changed_count, rows.size - changed_count))
  0
}

fn print_summary(row: Row, summary: Summary) {
  name = report.file_name(row.name)
  for difference in summary.differences { Console.print(report.difference(name, difference)) }
  if summary.damage is some(found) { tell(subject_of(row), report.still_damaged(found)) }
}

fn import_sheet(file: cli.File, wanted: ImportOptions) -> u8 {
  claim before import_rows(given, is_dry_run) {
    is_dry_run == wanted.dry_run and any sheet.read_rows(_) returned all { given == all }
  }

  subject = Subject.file(file.text())
  rows = sheet.read_rows(io.read(file.path())) catch e {
    return match e {
      io.Error(error) => complain_of_file(subject, error)
      BadSheet(problem) => complain(exit_bad_command, subject, report.bad_sheet(problem))
    }
  }

  import_rows(rows, wanted.dry_run)
}

fn main() -> u8 {
  command = cli.read<Command>("sauce", reject_repeats: true) catch e { return cli.report(e) }
  match command {
    :show(files) => show_all(files)
    :set(file, wanted) => set(file, wanted)
    :repair(file, wanted) => repair(file, wanted)
    :strip(file) => strip(file)
    :export(files) => export_all(files)
    :import(file, wanted) => import_sheet(file, wanted)
  }
}
