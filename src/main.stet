// The sauce command.
import cli
import io
import system
import ./commands/import_sheet
import ./edits { Changes, NoRecord, RepairError }
import ./layout
import ./links
import ./listing { Listing }
import ./options { ImportOptions, RepairOptions, SetOptions }
import ./outcomes {
  Refusal, attempt, complain, complain_of_file, exit_code_of, exit_file_error, tell,
}
import ./report { Subject }
import ./rules
import ./saving { save_edit }
import ./sheet

// Shows and corrects the SAUCE credits of text art, and never changes the artwork.
type Command =
  | show(files: Files)  // print each file's credits and comments
  | set(file: cli.File, SetOptions)  // change a file's credits, and add a record if it has none
  | repair(file: cli.File, RepairOptions)  // correct a comment count or size, or remove padding
  | strip(file: cli.File)  // remove a file's record, comments and end-of-file mark
  | export(files: Files)  // print the files' credits and comments as CSV, for a spreadsheet
  | import(sheet: cli.File, ImportOptions)  // apply such a sheet, unless any of its rows is refused

type Files = List<cli.File> where it.size > 0

Command is cli.Cli

// Files are only written by io.update, which replaces one in a single step and takes turns with
// other runs.
claim never uses files except [files.read, io.update, io.sync_parent]
claim never uses io.update except [save_edit]
claim never uses save_edit except [set, repair, strip, import_sheet.save_row]
claim never uses import_sheet.save_row except [import_sheet.import_rows]

// An edit gets the file and the options that were typed.
claim before set(file, wanted) {
  any cli.read<Command>(_, _, _, _, _) returned command { command == :set(file, wanted) }
}

claim before repair(file, wanted) {
  any cli.read<Command>(_, _, _, _, _) returned command { command == :repair(file, wanted) }
}

claim before strip(file) {
  any cli.read<Command>(_, _, _, _, _) returned command { command == :strip(file) }
}

claim before import_sheet.run(file, wanted) {
  any cli.read<Command>(_, _, _, _, _) returned command { command == :import(file, wanted) }
}

fn show(file: cli.File) -> u8 {
  claim never uses files except [files.read]
  claim every io.read(path, _) returned bytes {
    path == file.path() and result == if rules.is_bad_file(bytes) { 1 } else { 0 }
  }

  claim every io.read(_, _) returned bytes {
    (report.uncounted_comments called) == rules.hides_comments(bytes)
  }

  subject = Subject.file(file.text())
  contents = io.read(file.path()) catch e { return complain_of_file(subject, e) }
  listed = Listing.of(contents)
  if listed.condition is not :unknown_version(_) {
    for line in report.listing(file.text(), listed) { Console.print(line) }
  }

  match listed.condition {
    :ok | :no_record => {}
    :damaged(found) => tell(subject, report.damaged(found, layout.counts_with_marker(contents)))
    :hidden_comments(counts) => for count in counts {
      tell(subject, report.uncounted_comments(count))
    }
    :padded(padding_size) => tell(subject, report.padded(padding_size))
    :unknown_version(found) => tell(subject, report.unknown_version(found))
  }

  exit_code_of(listed.status())
}

// Carries on past a bad file, and returns the highest exit code.
fn show_all(files: [cli.File]) -> u8 {
  var exit_code: u8 = 0
  for file in files { exit_code = max(exit_code, show(file)) }
  exit_code
}

fn set(file: cli.File, wanted: SetOptions) -> u8 {
  claim io.update.calls.size <= 1
  claim before io.update(path, _, _, _) { path == file.path() }
  claim before edits.apply(_, asked) { options.asks_for(wanted, asked) }
  claim (result == 0) == (io.update returned _)

  subject = Subject.file(file.text())
  attempt(subject, () => {
    changes = wanted.changes() catch option { fail Refusal { reason: report.bad_option(option) } }
    if changes == Changes {} { fail Refusal { reason: report.nothing_asked() } }

    damage = save_edit(links.path_to_edit(file), before => {
      claim if succeeds { result.0 == edits.apply(before, changes) }
      claim if succeeds { (result.1 is not none) == rules.is_damaged(before) }

      edited = edits.apply(before, changes)
      found = layout.find_damage(edited)
      (edited, found)
    })

    if damage is some(found) { tell(subject, report.saved_but_damaged(found)) }
  })
}

fn repair(file: cli.File, wanted: RepairOptions) -> u8 {
  claim io.update.calls.size <= 1
  claim before io.update(path, _, _, _) { path == file.path() }
  claim (result == 0) == (io.update returned _)

  attempt(:file(file.text()), () => {
    save_edit(links.path_to_edit(file), before => {
      claim if succeeds { result.0 == edits.repair(before, wanted.repair()) }

      (edits.repair(before, wanted.repair()), ())
    }) catch RepairError(problem) {
      fail Refusal { reason: report.repair_error(problem) }
    }
  })
}

fn strip(file: cli.File) -> u8 {
  claim io.update.calls.size <= 1
  claim before io.update(path, _, _, _) { path == file.path() }
  claim (result == 0) == (io.update returned _)

  subject = Subject.file(file.text())
  attempt(subject, () => {
    leftovers = save_edit(links.path_to_edit(file), before => {
      claim if succeeds {
        result.0 == edits.strip(before) and result.1 == edits.leftovers(before)
      }

      (edits.strip(before), edits.leftovers(before))
    }) catch NoRecord {
      fail Refusal { reason: report.no_record() }
    }

    for found in leftovers { tell(subject, report.leftover(found)) }
  })
}

fn export_file(file: cli.File) -> u8 {
  claim never uses files except [files.read]
  claim every io.read(path, _) returned bytes {
    path == file.path() and result == if rules.is_bad_file(bytes) { 1 } else { 0 }
  }

  subject = Subject.file(file.text())
  name = system.raw_name_bytes(file.text()).into_text()
    else return complain(exit_file_error, subject, report.name_not_utf8())

  listed = Listing.of(io.read(file.path()) catch e { return complain_of_file(subject, e) })
  Console.print(sheet.row(name, listed))
  exit_code_of(listed.status())
}

// Carries on past a bad file, and returns the highest exit code.
fn export_all(files: [cli.File]) -> u8 {
  Console.print(sheet.header())
  var exit_code: u8 = 0
  for file in files { exit_code = max(exit_code, export_file(file)) }
  exit_code
}

fn main() -> u8 {
  command = cli.read<Command>("sauce", reject_repeats: true) catch e { return cli.report(e) }
  match command {
    :show(files) => show_all(files)
    :set(file, wanted) => set(file, wanted)
    :repair(file, wanted) => repair(file, wanted)
    :strip(file) => strip(file)
    :export(files) => export_all(files)
    :import(file, wanted) => import_sheet.run(file, wanted)
  }
}
