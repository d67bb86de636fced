// The command line, and the rules that hold for the whole program. Each command is in commands/.
import cli
import io
import ./commands/export_sheet
import ./commands/import_sheet
import ./commands/repair
import ./commands/set
import ./commands/show
import ./commands/strip
import ./options { ImportOptions, RepairOptions, SetOptions }
import ./saving { save_edit }

// Shows and corrects the SAUCE credits of text art, and never changes the artwork.
type Command =
  | show(files: Files)  // print each file's credits and comments
  | set(file: cli.File, SetOptions)  // change a file's credits, and add a record if it has none
  | repair(file: cli.File, RepairOptions)  // correct a comment count or size, or remove padding
  | strip(file: cli.File)  // remove a file's record, comments and end-of-file mark
  | export(files: Files)  // print the files' credits and comments as CSV, for a spreadsheet
  | import(sheet: cli.File, ImportOptions)  // apply such a sheet, unless any of its rows is refused

type Files = List<cli.File> where it.size > 0

Command is cli.Cli

// Files are only written by io.update, which replaces one in a single step and takes turns with
// other runs.
claim never uses files except [files.read, io.update, io.sync_parent]
claim never uses io.update except [save_edit]
claim never uses save_edit except [set.run, repair.run, strip.run, import_sheet.save_row]
claim never uses import_sheet.save_row except [import_sheet.import_rows]

// An edit gets the file and the options that were typed.
claim before set.run(file, wanted) {
  any cli.read<Command>(_, _, _, _, _) returned command { command == :set(file, wanted) }
}

claim before repair.run(file, wanted) {
  any cli.read<Command>(_, _, _, _, _) returned command { command == :repair(file, wanted) }
}

claim before strip.run(file) {
  any cli.read<Command>(_, _, _, _, _) returned command { command == :strip(file) }
}

claim before import_sheet.run(file, wanted) {
  any cli.read<Command>(_, _, _, _, _) returned command { command == :import(file, wanted) }
}

fn main() -> u8 {
  command = cli.read<Command>("sauce", reject_repeats: true) catch e { return cli.report(e) }
  match command {
    :show(files) => show.run(files)
    :set(file, wanted) => set.run(file, wanted)
    :repair(file, wanted) => repair.run(file, wanted)
    :strip(file) => strip.run(file)
    :export(files) => export_sheet.run(files)
    :import(file, wanted) => import_sheet.run(file, wanted)
  }
}
