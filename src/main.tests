// Helpers that run the real main on a simulated machine. Each command's tests are beside it in
// commands/, and saving.tests has those of failing disks and of commands at the same time.
import server/scenarios { CommandResult, read_file_bytes, run_command, write_file }
import ./samples { pack }

// Runs a test's commands on a machine that has no files.
pub fn with_no_files(scene: fn()) { scenarios.run(main, autostart: false, scene) }

// Runs a test's commands on a machine that has one file, a.ans.
pub fn with_file(contents: [u8], scene: fn()) {
  scenarios.run(main, autostart: false, files: [("a.ans", contents)], scene)
}

// Runs a test's commands on a machine that has the sample pack.
pub fn with_pack(scene: fn()) {
  with_no_files(() => {
    for (name, contents) in pack() { write_file(name, contents) }
    scene()
  })
}

// What a.ans holds now.
pub fn saved() -> List<u8> { read_file_bytes("a.ans") else panic("a.ans is gone") }

// The command has to fail in just this way, and leave a.ans as it was.
pub fn expect_refused(command: Str, exit_code: Int, reason: Str) {
  before = saved()
  expect run_command(command)
    == CommandResult { exit_code, stderr: "sauce: a.ans: not changed: {reason}\n" }
  expect saved() == before
}

// What show prints for a.ans if it has the default Sample's credits.
pub const shown_credits = """
  a.ans
    title        Dragon
    author       Ann
    group        ACiD
    date         1996-02-29

  """

pub const padding_advice = "of padding, which `sauce repair FILE --trim-padding` removes"

pub const sheet_header = "\u{feff}file,status,title,author,group,date,comments\n"
