// `sauce export` prints a sheet, with a row for each file.
import cli
import io
import system
import ../listing { Listing }
import ../outcomes { complain, complain_of_file, exit_code_of, exit_file_error }
import ../report { Subject }
import ../rules
import ../sheet

// Carries on past a bad file, and returns the highest exit code.
pub fn run(files: [cli.File]) -> u8 {
  Console.print(sheet.header())
  var exit_code: u8 = 0
  for file in files { exit_code = max(exit_code, export_file(file)) }
  exit_code
}

fn export_file(file: cli.File) -> u8 {
  claim never uses files except [files.read]
  claim every io.read(path, _) returned bytes {
    path == file.path() and result == if rules.is_bad_file(bytes) { 1 } else { 0 }
  }

  subject = Subject.file(file.text())
  name = system.raw_name_bytes(file.text()).into_text()
    else return complain(exit_file_error, subject, report.name_not_utf8())

  listed = Listing.of(io.read(file.path()) catch e { return complain_of_file(subject, e) })
  Console.print(sheet.row(name, listed))
  exit_code_of(listed.status())
}
