// The one way to change a file on the disk.
import io

// A save failed, but perhaps only after it had replaced the file.
pub data MaybeSaved { error: io.Error }

// Saves the bytes that `work` makes of a file's, and returns what it found out along with them.
pub fn save_edit<T: Owned + Copy + Equal, E>(
  path: Path,
  work: readonly fn([u8]) -> (List<u8>, T) fails E,
) -> T {
  var findings: T? = none
  io.update(path, contents => {
    claim if succeeds {
      contents is some(before)
        and work(before) returns answer
        and result == answer.0
        and findings == answer.1
    }

    findings = none  // This runs again if the file changes meanwhile.
    (edited, found) = work(contents else fail io.error(path, :missing))
    findings = found
    edited
  }) catch io.Error(error) {
    // The library gives this reason for any failure that may have come after the replacement.
    if findings is not none and error.reason == :other { fail MaybeSaved { error } }
    fail error
  }

  findings else panic("a file was saved without being edited")
}
