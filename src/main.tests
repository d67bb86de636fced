// These tests run the real main on a simulated machine.
import server/scenarios {
  CommandResult, check_all_or_nothing, check_concurrent, read_file_bytes, run_command, write_file,
}
import ./samples { Sample, art, lair, pack }

// Runs a test's commands on a machine that has no files.
pub fn with_no_files(scene: fn()) { scenarios.run(main, autostart: false, scene) }

// Runs a test's commands on a machine that has one file, a.ans.
pub fn with_file(contents: [u8], scene: fn()) {
  scenarios.run(main, autostart: false, files: [("a.ans", contents)], scene)
}

// Runs a test's commands on a machine that has the sample pack.
pub fn with_pack(scene: fn()) {
  with_no_files(() => {
    for (name, contents) in pack() { write_file(name, contents) }
    scene()
  })
}

// What a.ans holds now.
pub fn saved() -> List<u8> { read_file_bytes("a.ans") else panic("a.ans is gone") }

// The command has to fail in just this way, and leave a.ans as it was.
pub fn expect_refused(command: Str, exit_code: Int, reason: Str) {
  before = saved()
  expect run_command(command)
    == CommandResult { exit_code, stderr: "sauce: a.ans: not changed: {reason}\n" }
  expect saved() == before
}

// What show prints for a.ans if it has the default Sample's credits.
pub const shown_credits = """
  a.ans
    title        Dragon
    author       Ann
    group        ACiD
    date         1996-02-29

  """

pub const padding_advice = "of padding, which `sauce repair FILE --trim-padding` removes"

pub const sheet_header = "\u{feff}file,status,title,author,group,date,comments\n"

table Concurrent | arguments: Str {
  show           | "show a.ans"
  title          | "set a.ans --title Wyrm"
  comment        | "set a.ans --add-comment More"
  repair         | "repair a.ans --comment-count 1"
}

test "two commands at once act as if one ran after the other" with scenarios {
  set_time_limit(120s)
  contents = each(concat([art]), Sample { count: 9 }.file(["First"]))
  (first, second) = (each(Concurrent.all), each(Concurrent.all))
  with_file(contents, () => check_concurrent(first.arguments, second.arguments))
}

test "a trim takes turns with another command" with scenarios {
  trim = "repair a.ans --trim-padding"
  other = each(trim, Concurrent.comment.arguments)
  with_file(concat([lair(), [0x1a; 41]]), () => check_concurrent(trim, other))
}

test "whatever fails, set leaves the old file or the new one" with scenarios {
  with_file(each(concat([art]), Sample { count: 2 }.file(["First", "Second"])), () => {
    check_all_or_nothing("set a.ans --title Wyrm --clear-comments --add-comment Only")
  })
}

test "whatever fails, repair leaves the old file or the new one" with scenarios {
  with_file(Sample { count: 9 }.file(["First"]), () => {
    check_all_or_nothing("repair a.ans --comment-count 1 {each("", "--fix-size")}")
  })
}

test "whatever fails, a trim leaves the old file or the new one" with scenarios {
  with_file(concat([lair(), [0x1a; 41]]), () => check_all_or_nothing("repair a.ans --trim-padding"))
}

test "a full disk is reported, and leaves the file as it was" with scenarios {
  contents = Sample { count: 0 }.file(["First"])
  command = each("set a.ans --title Wyrm", "repair a.ans --comment-count 1")
  with_file(contents, () => {
    scenarios.main_host().edit_disk((edit disk) => disk.free_bytes = 0)
    expect run_command(command)
      == CommandResult { exit_code: 3, stderr: "sauce: a.ans: the disk is full\n" }
    expect saved() == contents
  })
}

test "strip takes turns with another command" with scenarios {
  other = each("strip a.ans", Concurrent.show.arguments, Concurrent.comment.arguments)
  with_file(lair(), () => check_concurrent("strip a.ans", other))
}

test "whatever fails, strip leaves the old file or the new one" with scenarios {
  with_file(lair(), () => check_all_or_nothing("strip a.ans"))
}

test "whatever fails, import leaves the old file or the new one" with scenarios {
  with_file(Sample { count: 2 }.file(["First", "Second"]), () => {
    write_file("pack.csv", "file,title,comments\na.ans,Wyrm,Second\n")
    check_all_or_nothing("import pack.csv")
  })
}

// Each of these changes lair(), once pack.csv holds `retitling`.
table Saving | arguments: Str                   | subject: Str {
  set        | "set a.ans --add-comment x"      | "a.ans"
  repair     | "repair a.ans --comment-count 0" | "a.ans"
  strip      | "strip a.ans"                    | "a.ans"
  sheet      | "import pack.csv"                | "row 2: a.ans"
}

const retitling = "file,title\na.ans,Wyrm\n"

const changed_warning =
  "the file may have changed, so look at it with `sauce show FILE` before trying again"

test "a save that fails after it replaced the file says so" with scenarios {
  command = each(Saving.all)
  with_file(lair(), () => {
    write_file("pack.csv", retitling)

    // The new file's sync works, and its folder's fails.
    scenarios.main_host().edit_disk((edit disk) => disk.syncs_before_failure = 1)
    expect run_command(command.arguments) == CommandResult {
      exit_code: 3,
      stderr: """
        sauce: {command.subject}: the system reported an error
        sauce: {command.subject}: {changed_warning}

        """,
    }

    expect saved() != lair()
  })
}

// Runs a command with just one of its calls to the disk failing, counting from 0.
fn run_with_failing_call(command: Saving, call: Int) -> CommandResult {
  write_file("pack.csv", retitling)
  host = scenarios.main_host()
  host.edit_disk((edit disk) => disk.failing_calls = [call])
  outcome = run_command(command.arguments)
  has_failed = host.edit_disk((edit disk) => replace(edit disk.failing_calls, []).is_empty())
  expect call < last_call or not has_failed
  outcome
}

const last_call = 60  // No command makes this many.

test "whichever call fails, a file only changes with exit code 0 or a warning" with scenarios {
  command = each(Saving.all)
  with_file(
    lair(),
    () => for call in 0..=last_call {
      write_file("a.ans", lair())
      outcome = run_with_failing_call(command, call)
      if outcome.exit_code == 0 {
        expect saved() != lair() and outcome.stderr == ""
      } else {
        expect outcome.exit_code == 3
        expect saved() == lair() or outcome.stderr.contains(changed_warning)
      }
    },
  )
}

test "whichever call fails, a missing file gets no such warning" with scenarios {
  command = each(Saving.all)
  with_no_files(() => {
    for call in 0..=last_call {
      outcome = run_with_failing_call(command, call)
      expect outcome.exit_code == 3 and not outcome.stderr.contains("may have changed")
    }
  })
}

test "an import takes turns with another command" with scenarios {
  command = "import pack.csv"
  other = each(command, Concurrent.title.arguments, Concurrent.comment.arguments)
  (first, second) = each((command, other), (other, command))
  with_file(Sample {}.file(), () => {
    write_file("pack.csv", "file,title,author\na.ans,Dragon,Bob\n")
    check_concurrent(first, second)
  })
}
