// `sauce show` prints files' credits and comments, and says what's wrong with them.
import cli
import io
import ../layout
import ../listing { Listing }
import ../outcomes { complain_of_file, exit_code_of, tell }
import ../report { Subject }
import ../rules

// Carries on past a bad file, and returns the highest exit code.
pub fn run(files: [cli.File]) -> u8 {
  var exit_code: u8 = 0
  for file in files { exit_code = max(exit_code, show_file(file)) }
  exit_code
}

fn show_file(file: cli.File) -> u8 {
  claim never uses files except [files.read]
  claim every io.read(path, _) returned bytes {
    path == file.path() and result == if rules.is_bad_file(bytes) { 1 } else { 0 }
  }

  claim every io.read(_, _) returned bytes {
    (report.hidden_comments_note called) == rules.hides_comments(bytes)
  }

  subject = Subject.file(file.text())
  contents = io.read(file.path()) catch e { return complain_of_file(subject, e) }
  listed = Listing.of(contents)
  if listed.condition is not :unknown_version(_) {
    report.listing(file.text(), listed, line => Console.print(line))
  }

  match listed.condition {
    :ok | :no_record => {}
    :damaged(found) => tell(subject, report.damaged(found, layout.fitting_counts(contents)))
    :hidden_comments(counts) => for count in counts {
      tell(subject, report.hidden_comments_note(count))
    }
    :padded(padding_size) => tell(subject, report.padded(padding_size))
    :unknown_version(found) => tell(subject, report.unknown_version(found))
  }

  exit_code_of(listed.status())
}
