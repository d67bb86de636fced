import server/scenarios {
  CommandResult, check_all_or_nothing, check_concurrent, run_command, write_file,
}
import ./main { saved, with_file, with_no_files }
import ./samples { Sample, art, lair }

table Concurrent | arguments: Str {
  show           | "show a.ans"
  title          | "set a.ans --title Wyrm"
  comment        | "set a.ans --add-comment More"
  repair         | "repair a.ans --comment-count 1"
}

// Each of these changes lair(), once pack.csv holds `retitling`.
table Saving | arguments: Str                   | subject: Str {
  set        | "set a.ans --add-comment x"      | "a.ans"
  repair     | "repair a.ans --comment-count 0" | "a.ans"
  strip      | "strip a.ans"                    | "a.ans"
  sheet      | "import pack.csv"                | "row 2: a.ans"
}

const retitling = "file,title\na.ans,Wyrm\n"

const changed_warning =
  "the file may have changed, so look at it with `sauce show FILE` before trying again"

const last_call = 60  // No command makes this many.

// Runs a command with just one of its calls to the disk failing, counting from 0.
fn run_with_failing_call(command: Saving, call: Int) -> CommandResult {
  write_file("pack.csv", retitling)
  host = scenarios.main_host()
  host.edit_disk((edit disk) => disk.failing_calls = [call])
  outcome = run_command(command.arguments)
  has_failed = host.edit_disk((edit disk) => replace(edit disk.failing_calls, []).is_empty())
  expect call < last_call or not has_failed
  outcome
}

// Commands at the same time.

test "two commands at once act as if one ran after the other" with scenarios {
  set_time_limit(120s)
  contents = each(concat([art]), Sample { count: 9 }.file(["First"]))
  (first, second) = (each(Concurrent.all), each(Concurrent.all))
  with_file(contents, () => check_concurrent(first.arguments, second.arguments))
}

test "a trim takes turns with another command" with scenarios {
  trim = "repair a.ans --trim-padding"
  other = each(trim, Concurrent.comment.arguments)
  with_file(concat([lair(), [0x1a; 41]]), () => check_concurrent(trim, other))
}

test "strip takes turns with another command" with scenarios {
  other = each("strip a.ans", Concurrent.show.arguments, Concurrent.comment.arguments)
  with_file(lair(), () => check_concurrent("strip a.ans", other))
}

test "an import takes turns with another command" with scenarios {
  command = "import pack.csv"
  other = each(command, Concurrent.title.arguments, Concurrent.comment.arguments)
  (first, second) = each((command, other), (other, command))
  with_file(Sample {}.file(), () => {
    write_file("pack.csv", "file,title,author\na.ans,Dragon,Bob\n")
    check_concurrent(first, second)
  })
}

// Kills, power cuts and failing disks.

test "whatever fails, set leaves the old file or the new one" with scenarios {
  with_file(each(concat([art]), Sample { count: 2 }.file(["First", "Second"])), () => {
    check_all_or_nothing("set a.ans --title Wyrm --clear-comments --add-comment Only")
  })
}

test "whatever fails, repair leaves the old file or the new one" with scenarios {
  with_file(Sample { count: 9 }.file(["First"]), () => {
    check_all_or_nothing("repair a.ans --comment-count 1 {each("", "--fix-size")}")
  })
}

test "whatever fails, a trim leaves the old file or the new one" with scenarios {
  with_file(concat([lair(), [0x1a; 41]]), () => check_all_or_nothing("repair a.ans --trim-padding"))
}

test "whatever fails, strip leaves the old file or the new one" with scenarios {
  with_file(lair(), () => check_all_or_nothing("strip a.ans"))
}

test "whatever fails, import leaves the old file or the new one" with scenarios {
  with_file(Sample { count: 2 }.file(["First", "Second"]), () => {
    write_file("pack.csv", "file,title,comments\na.ans,Wyrm,Second\n")
    check_all_or_nothing("import pack.csv")
  })
}

// What a failed save says.

test "a full disk is reported, and leaves the file as it was" with scenarios {
  contents = Sample { count: 0 }.file(["First"])
  command = each("set a.ans --title Wyrm", "repair a.ans --comment-count 1")
  with_file(contents, () => {
    scenarios.main_host().edit_disk((edit disk) => disk.free_bytes = 0)
    expect run_command(command)
      == CommandResult { exit_code: 3, stderr: "sauce: a.ans: the disk is full\n" }
    expect saved() == contents
  })
}

test "a save that fails after it replaced the file warns that the file may have changed"
    with scenarios {
  command = each(Saving.all)
  with_file(lair(), () => {
    write_file("pack.csv", retitling)

    // The new file's sync works, and its folder's fails.
    scenarios.main_host().edit_disk((edit disk) => disk.syncs_before_failure = 1)
    expect run_command(command.arguments) == CommandResult {
      exit_code: 3,
      stderr: """
        sauce: {command.subject}: the system reported an error
        sauce: {command.subject}: {changed_warning}

        """,
    }

    expect saved() != lair()
  })
}

test "whichever call fails, a file only changes with exit code 0 or a warning" with scenarios {
  command = each(Saving.all)
  with_file(
    lair(),
    () => for call in 0..=last_call {
      write_file("a.ans", lair())
      outcome = run_with_failing_call(command, call)
      if outcome.exit_code == 0 {
        expect saved() != lair() and outcome.stderr == ""
      } else {
        expect outcome.exit_code == 3
        expect saved() == lair() or outcome.stderr.contains(changed_warning)
      }
    },
  )
}

test "whichever call fails, there's no warning that a missing file may have changed"
    with scenarios {
  command = each(Saving.all)
  with_no_files(() => {
    for call in 0..=last_call {
      outcome = run_with_failing_call(command, call)
      expect outcome.exit_code == 3 and not outcome.stderr.contains("may have changed")
    }
  })
}
