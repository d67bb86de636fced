// The sauce command. This is the only module that reads or writes a file, or prints.
import cli
import file_details
import io
import system
import ./edits { Changes, CommentError, HiddenComments, NoRecord, NotPadded }
import ./layout { Damage, Padded, UnknownVersion }
import ./links { Route }
import ./listing { Listing }
import ./options { BadOption, ImportOptions, RepairOptions, SetOptions }
import ./report { Message }
import ./revisions { BadCell, Summary }
import ./rules
import ./sheet { BadSheet, Outside, Row, RowProblem }

// Shows and corrects the SAUCE credits of text art, and never changes the artwork.
type Command =
  | show(files: Files)  // print each file's credits and comments
  | set(file: cli.File, SetOptions)  // change a file's credits, and add a record if it has none
  | repair(file: cli.File, RepairOptions)  // correct a comment count or size, or remove padding
  | strip(file: cli.File)  // remove a file's record, comments and end-of-file mark
  | export(files: Files)  // print the files' credits and comments as CSV, for a spreadsheet
  | import(sheet: cli.File, ImportOptions)  // apply such a sheet, unless any of its rows is refused

type Files = List<cli.File> where it.size > 0

Command is cli.Cli

// Files are only written by io.update, which replaces one in a single step and takes turns with
// other runs.
claim never uses files except [files.read, io.update, io.sync_parent]
claim never uses io.update except [save_edit]
claim never uses save_edit except [set, repair, strip, save_row]
claim never uses save_row except [import_rows]

// An edit gets the file and the options that were typed.
claim before set(file, wanted) {
  any cli.read<Command>(_, _, _, _, _) returned command { command == :set(file, wanted) }
}

claim before repair(file, wanted) {
  any cli.read<Command>(_, _, _, _, _) returned command { command == :repair(file, wanted) }
}

claim before strip(file) {
  any cli.read<Command>(_, _, _, _, _) returned command { command == :strip(file) }
}

claim before import_sheet(file, wanted) {
  any cli.read<Command>(_, _, _, _, _) returned command { command == :import(file, wanted) }
}

const exit_damaged: u8 = 1
const exit_bad_command: u8 = 2  // cli.report returns this too.
const exit_file_error: u8 = 3

// Prints a message on standard error. The subject names the file that it's about.
fn tell(subject: Str, message: Message) {
  tell_line(subject, message.text)
  for line in message.advice { tell_line(subject, line) }
}

fn tell_line(subject: Str, line: Str) {
  Log.line("sauce: {system.unquoted_line("{subject}: {line}")}")
}

fn complain(exit_code: u8, subject: Str, message: Message) -> u8 {
  tell(subject, message)
  exit_code
}

fn report_file_error(error: io.Error) -> u8 {
  io.report(exit_file_error, "sauce: {system.unquoted_line(error.unquoted())}")
}

// A save failed, but perhaps only after it had replaced the file.
data MaybeSaved { error: io.Error }

fn report_maybe_saved(subject: Str, failure: MaybeSaved) -> u8 {
  exit_code = report_file_error(io.Error { ..failure.error, path: subject })
  tell(subject, report.maybe_saved())
  exit_code
}

// Saves the bytes that `work` makes of a file's, and returns what it found out along with them.
fn save_edit<T: Owned + Copy + Equal, E>(
  path: Path,
  work: readonly fn([u8]) -> (List<u8>, T) fails E,
) -> T {
  var findings: T? = none
  io.update(path, contents => {
    claim if succeeds {
      contents is some(before)
        and work(before) returns answer
        and result == answer.0
        and findings == answer.1
    }

    findings = none  // This runs again if the file changes meanwhile.
    (edited, found) = work(contents else fail io.error(path, :missing))
    findings = found
    edited
  }) catch io.Error(error) {
    // The library gives this reason for any failure that may have come after the replacement.
    if findings is not none and error.reason == :other { fail MaybeSaved { error } }
    fail error
  }

  findings else panic("a file was saved without being edited")
}

fn show(file: cli.File) -> u8 {
  claim never uses files except [files.read]
  claim every io.read(path, _) returned bytes {
    is_bad = rules.is_damaged(bytes) or rules.has_other_version(bytes) or rules.is_padded(bytes)
    path == file.path() and result == if is_bad { 1 } else { 0 }
  }

  claim every io.read(_, _) returned bytes {
    (report.uncounted_comments called) == rules.hides_comments(bytes)
  }

  contents = io.read(file.path()) catch e { return report_file_error(e) }
  found = layout.find_record(contents) catch e {
    return match e {
      UnknownVersion(problem) =>
        complain(exit_damaged, file.text(), report.unknown_version(problem))
      Padded(padded) => {
        print_name(file)
        print_rows(report.credits(padded.record))
        complain(exit_damaged, file.text(), report.padded(padded))
      }
    }
  }

  print_name(file)
  record = found else {
    Console.print(report.no_record_row)
    return 0
  }

  print_rows(report.credits(record))
  parts = layout.split(contents) catch Damage(damage) {
    counts = layout.counts_with_marker(contents)
    return complain(exit_damaged, file.text(), report.damaged(damage, counts))
  }

  print_rows(report.comments(parts.comment_lines))
  for count in layout.hidden_counts(contents) {
    tell(file.text(), report.uncounted_comments(count))
  }

  0
}

fn print_name(file: cli.File) { Console.print(report.file_name(file.text())) }

fn print_rows(rows: [Text]) {
  for row in rows { Console.print(row) }
}

// Carries on past a bad file, and returns the highest exit code.
fn show_all(files: [cli.File]) -> u8 {
  var exit_code: u8 = 0
  for file in files { exit_code = max(exit_code, show(file)) }
  exit_code
}

fn refuse(exit_code: u8, subject: Str, reason: Message) -> u8 {
  complain(exit_code, subject, report.not_changed(reason))
}

// Runs an edit, says why if it's refused, and returns the exit code.
fn attempt_edit(
  subject: Str,
  work: fn() fails io.Error | MaybeSaved | UnknownVersion | Padded | Damage | HiddenComments | CommentError | NoRecord | BadCell | RowProblem | Outside | LinkLeadsOutside,
) -> u8 fails io.Error {
  work() catch e {
    return match e {
      io.Error(error) => fail error
      MaybeSaved(failure) => report_maybe_saved(subject, failure)
      UnknownVersion(problem) => refuse(exit_damaged, subject, report.unknown_version(problem))
      Padded(padded) => refuse(exit_damaged, subject, report.padded(padded))
      Damage(found) => refuse(exit_damaged, subject, report.unknown_end(found))
      HiddenComments(found) => refuse(exit_damaged, subject, report.hidden_comments(found))
      CommentError(problem) => refuse(exit_bad_command, subject, report.comment_error(problem))
      NoRecord(_) => refuse(exit_bad_command, subject, report.no_record())
      BadCell(cell) => refuse(exit_bad_command, subject, report.bad_cell(cell))
      RowProblem(problem) => refuse(exit_bad_command, subject, report.row_problem(problem))
      Outside(way) => complain(exit_file_error, subject, report.outside(way))
      LinkLeadsOutside(_) => refuse(exit_file_error, subject, report.link_leads_outside())
    }
  }

  0
}

// The limits don't let a save follow a link in the current folder to a file outside it.
data LinkLeadsOutside {}

fn path_to_edit(file: cli.File) -> Path {
  route = Route.of(file.text())
  if route.has_inner_link and route.ends_outside { fail LinkLeadsOutside {} }

  // This fails quietly for a link that leads nowhere, where a save would print advice too.
  if route.link_count > 0 { _ = io.real_path(file.path()) }
  file.path()
}

fn set(file: cli.File, wanted: SetOptions) -> u8 {
  claim io.update.calls.size <= 1
  claim before io.update(path, _, _, _) { path == file.path() }
  claim before edits.apply(_, asked) { options.asks_for(wanted, asked) }
  claim (result == 0) == (io.update returned _)

  changes = wanted.changes() catch BadOption(e) {
    return refuse(exit_bad_command, file.text(), report.bad_option(e))
  }

  if changes == Changes {} {
    return refuse(exit_bad_command, file.text(), report.nothing_asked())
  }

  var damage: Damage? = none
  exit_code = attempt_edit(file.text(), () => damage = save_edit(path_to_edit(file), before => {
    claim if succeeds { result.0 == edits.apply(before, changes) }
    claim if succeeds { (result.1 is not none) == rules.is_damaged(before) }

    edited = edits.apply(before, changes)
    found = layout.check_count(edited, layout.comment_count(edited))
    (edited, found)
  })) catch e {
    return report_file_error(e)
  }

  if exit_code == 0 and damage is some(found) { tell(file.text(), report.saved_but_damaged(found)) }

  exit_code
}

fn repair(file: cli.File, wanted: RepairOptions) -> u8 {
  claim io.update.calls.size <= 1
  claim before io.update(path, _, _, _) { path == file.path() }
  claim (result == 0) == (io.update returned _)

  save_edit(path_to_edit(file), before => {
    claim if succeeds { result.0 == edits.repair(before, wanted.repair()) }

    (edits.repair(before, wanted.repair()), ())
  }) catch e {
    return match e {
      io.Error(error) => report_file_error(error)
      MaybeSaved(failure) => report_maybe_saved(file.text(), failure)
      LinkLeadsOutside(_) => refuse(exit_file_error, file.text(), report.link_leads_outside())
      UnknownVersion(problem) => refuse(exit_damaged, file.text(), report.unknown_version(problem))
      Padded(padded) => refuse(exit_damaged, file.text(), report.padded(padded))
      Damage(found) if wanted.fix_size =>
        refuse(exit_bad_command, file.text(), report.bad_with_own_size(found))
      Damage(found) => refuse(exit_bad_command, file.text(), report.bad_count(found))
      NoRecord(_) => refuse(exit_bad_command, file.text(), report.no_record_to_repair())
      NotPadded(_) => refuse(exit_bad_command, file.text(), report.not_padded())
    }
  }

  0
}

fn strip(file: cli.File) -> u8 {
  claim io.update.calls.size <= 1
  claim before io.update(path, _, _, _) { path == file.path() }
  claim (result == 0) == (io.update returned _)

  attempt_edit(file.text(), () => {
    leftovers = save_edit(path_to_edit(file), before => {
      claim if succeeds {
        result.0 == edits.strip(before) and result.1 == edits.leftovers(before)
      }

      (edits.strip(before), edits.leftovers(before))
    })

    for found in leftovers { tell(file.text(), report.leftover(found)) }
  }) catch e {
    report_file_error(e)
  }
}

fn export_file(file: cli.File) -> u8 {
  claim never uses files except [files.read]
  claim every io.read(path, _) returned bytes {
    is_bad = rules.is_damaged(bytes) or rules.has_other_version(bytes) or rules.is_padded(bytes)
    path == file.path() and result == if is_bad { 1 } else { 0 }
  }

  name = system.raw_name_bytes(file.text()).into_text()
    else return complain(exit_file_error, file.text(), report.name_not_utf8())
  listed = Listing.of(io.read(file.path()) catch e { return report_file_error(e) })
  Console.print(sheet.row(name, listed))
  if listed.status.is_bad { exit_damaged } else { 0 }
}

// Carries on past a bad file, and returns the highest exit code.
fn export_all(files: [cli.File]) -> u8 {
  Console.print(sheet.header())
  var exit_code: u8 = 0
  for file in files { exit_code = max(exit_code, export_file(file)) }
  exit_code
}

// Finds a row's file in the current folder. The path has no links in it, and can't be led out of
// the folder by one that's made later.
fn path_of(row: Row) -> Path {
  if row.name.starts_with("/") or row.name.split('/').has("..") { fail Outside.by_name }

  name = system.decode_file_name(row.name)
  if Route.of(name).has_left { fail Outside.by_link }
  file_details.resolve_inside(".", name, :follow) catch io.Error { reason: :denied, .. } {
    fail Outside.by_link
  }
}

// Runs a row's check or its save, says why if that fails, and returns the exit code.
fn attempt_row(
  row: Row,
  work: fn() fails io.Error | MaybeSaved | UnknownVersion | Padded | Damage | HiddenComments | CommentError | BadCell | RowProblem | Outside,
) -> u8 {
  subject = report.row_subject(row)
  attempt_edit(subject, work) catch e { report_file_error(io.Error { ..e, path: subject }) }
}

// This is the same for all of a file's names.
data FileId { device: Int, inode: Int }

// Works out what a row would change, and notes it as its file's row.
fn check_row(row: Row, edit row_numbers: Map<FileId, Size>) -> Summary? {
  claim never uses files except [files.read]
  claim if succeeds {
    row.problem is none and any io.read(_, _) returned bytes {
      revisions.revise(bytes, row.cells) returns revision and result == revision?.summary
    }
  }

  if row.problem is some(problem) { fail problem }

  path = path_of(row)
  stat = io.stat(path) else fail io.error(path, :missing)

  // Reading a pipe or a device might never end.
  if stat.kind is not :file | :folder { fail io.error(path, :not_file) }
  contents = io.read(path)

  id = FileId { device: stat.device, inode: stat.inode }
  if row_numbers.get(id) is some(earlier) { fail RowProblem.same_file(earlier) }
  row_numbers[id] = row.number
  revisions.revise(contents, row.cells)?.summary
}

// The file may have changed since the check, so this works the row out again.
fn save_row(row: Row) -> Summary? {
  save_edit(path_of(row), before => {
    claim if succeeds {
      revisions.revise(before, row.cells) returns answer
        and result.1 == answer?.summary
        and if answer is some(saved) { result.0 == saved.contents } else { result.0 == before }
    }

    revision = revisions.revise(before, row.cells) else return (copy before, none)
    (revision.contents, revision.summary)
  })
}

// An earlier import may have stopped after it replaced this file and before that reached the disk.
fn sync_row(row: Row) { io.sync_parent(path_of(row)) }

fn import_rows(rows: [Row], is_dry_run: Bool) -> u8 {
  claim if is_dry_run { io.update never called }

  // Every path that's saved is one that the library confined to the current folder.
  claim before io.update(path, _, _, _) {
    any file_details.resolve_inside(folder, _, _) returned inside {
      folder.bytes == ".".bytes and inside == path
    }
  }

  // Nothing is saved or printed until every row has passed its check.
  claim before io.update(_, _, _, _) {
    every each in rows { check_row(row: each) returned _ }
  }

  claim if check_row failed _ {
    result != 0 and io.update never called and Console.print never called
  }

  // Only a row that asks for something is saved, and a failed save is the last.
  claim before save_row(saved) {
    check_row(row: saved) returned some(_) and save_row never failed
  }

  claim if save_row failed _ { result == 3 }

  var exit_code: u8 = 0, row_numbers = Map<FileId, Size>(), previews = List<Summary?>()
  for index, row in rows {
    invariant if check_row failed _ { exit_code != 0 }
    invariant if exit_code == 0 {
      previews.size == index and every at in 0..index {
        any check_row(checked, _) returned preview {
          checked == rows[at] and preview == previews[at]
        }
      }
    }

    code = attempt_row(row, () => previews.push(check_row(row, edit row_numbers)))
    exit_code = max(exit_code, code)
  }

  if exit_code != 0 { return exit_code }

  var changed_count = 0
  for index, row in rows {
    invariant save_row never failed

    var summary = previews[index]
    if not is_dry_run {
      code = attempt_row(row, () => {
        if summary is none { sync_row(row) } else { summary = save_row(row) }
      })

      if code != 0 { return exit_file_error }
    }

    print_summary(row, summary else continue)
    changed_count += 1
  }

  Console.print(report.total(changed_count, rows.size - changed_count))
  0
}

fn print_summary(row: Row, summary: Summary) {
  name = report.file_name(row.name)
  for difference in summary.differences { Console.print(report.difference(name, difference)) }
  if summary.damage is some(found) { tell(report.row_subject(row), report.still_damaged(found)) }
}

fn import_sheet(file: cli.File, wanted: ImportOptions) -> u8 {
  claim before import_rows(given, is_dry_run) {
    is_dry_run == wanted.dry_run and any sheet.read_rows(_) returned all { given == all }
  }

  rows = sheet.read_rows(io.read(file.path())) catch e {
    return match e {
      io.Error(error) => report_file_error(error)
      BadSheet(problem) => complain(exit_bad_command, file.text(), report.bad_sheet(problem))
    }
  }

  import_rows(rows, wanted.dry_run)
}

fn main() -> u8 {
  command = cli.read<Command>("sauce", reject_repeats: true) catch e { return cli.report(e) }
  match command {
    :show(files) => show_all(files)
    :set(file, wanted) => set(file, wanted)
    :repair(file, wanted) => repair(file, wanted)
    :strip(file) => strip(file)
    :export(files) => export_all(files)
    :import(file, wanted) => import_sheet(file, wanted)
  }
}
