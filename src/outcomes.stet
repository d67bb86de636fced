// How a command ends: what goes to standard error, and the exit code.
import io
import system
import ./edits { CommentError, HiddenComments }
import ./layout { Damage, Padded, UnknownVersion }
import ./links { Outside }
import ./listing { Status }
import ./report { Message, Subject }
import ./saving { MaybeSaved }

const exit_damaged: u8 = 1
pub const exit_bad_command: u8 = 2  // cli.report returns this too.
pub const exit_file_error: u8 = 3

// The exit code for a file that was only read.
pub fn exit_code_of(status: Status) -> u8 {
  if status.is_bad { exit_damaged } else { 0 }
}

// A command refuses what it was asked for, for a reason that the other commands don't have.
pub data Refusal { reason: Message }

// Runs an edit, says why if it fails, and returns the exit code. The commands share these failures,
// and each turns its own into a Refusal.
pub fn attempt(
  subject: Subject,
  work: fn() fails io.Error | MaybeSaved | Outside | UnknownVersion | Padded | Damage | HiddenComments | CommentError | Refusal,
) -> u8 {
  work() catch e {
    return match e {
      io.Error(error) => complain_of_file(subject, error)
      MaybeSaved(failure) => {
        log(renamed(failure.error, subject).unquoted())
        complain(exit_file_error, subject, report.maybe_saved())
      }
      Outside(way) => complain(exit_file_error, subject, report.outside(way))
      UnknownVersion(found) => refuse(exit_damaged, subject, report.unknown_version(found))
      Padded(found) => refuse(exit_damaged, subject, report.padded(found.padding_size))
      Damage(found) => refuse(exit_damaged, subject, report.unknown_end(found))
      HiddenComments(found) => refuse(exit_damaged, subject, report.hidden_comments(found))
      CommentError(problem) => refuse(exit_bad_command, subject, report.comment_error(problem))
      Refusal(refusal) => refuse(exit_bad_command, subject, refusal.reason)
    }
  }

  0
}

fn refuse(exit_code: u8, subject: Subject, reason: Message) -> u8 {
  complain(exit_code, subject, report.not_changed(reason))
}

pub fn complain(exit_code: u8, subject: Subject, message: Message) -> u8 {
  tell(subject, message)
  exit_code
}

pub fn tell(subject: Subject, message: Message) {
  name = subject.name()
  log("{name}: {message.text}")
  for line in message.advice { log("{name}: {line}") }
}

// The error names its own path, which does for a name that was typed. A row needs its number too.
pub fn complain_of_file(subject: Subject, error: io.Error) -> u8 {
  log(if subject is :row(_, _) { renamed(error, subject).unquoted() } else { error.unquoted() })
  exit_file_error
}

fn renamed(error: io.Error, subject: Subject) -> io.Error {
  io.Error { ..error, path: subject.name() }
}

fn log(line: Str) { Log.line("sauce: {system.unquoted_line(line)}") }
