// These tests run the real main on a simulated machine.
import server/scenarios { CommandResult, run_command, write_file }
import ./samples { Sample, art }

// Runs a test's commands on a machine that has one file, a.ans.
fn with_file(contents: [u8], scene: fn()) {
  scenarios.run(main, autostart: false, files: [("a.ans", contents)], scene)
}

const shown_credits = """
  a.ans
    title        Dragon
    author       Ann
    group        ACiD
    date         1996-02-29

  """

test "show prints the credits" with scenarios {
  with_file(Sample {}.file(), () => {
    expect run_command("show a.ans") == CommandResult { stdout: shown_credits }
  })
}

test "show reads a file that's only a record" with scenarios {
  with_file(Sample {}.record(), () => {
    expect run_command("show a.ans") == CommandResult { stdout: shown_credits }
  })
}

test "show prints blank fields, control codes and a bad date plainly" with scenarios {
  with_file(Sample { title: "\u{1b}[2J", author: "", date: "96/02/29" }.file(), () => {
    expect run_command("show a.ans").stdout == """
      a.ans
        title        ␛[2J
        author
        group        ACiD
        date         96/02/29 (not a valid date)

      """
  })
}

test "a record has to be whole and at the very end" with scenarios {
  record = Sample {}.record()
  contents = each(concat([""]), concat([art]), concat([record[..127]]), concat([record, "\n"]))
  with_file(contents, () => {
    expect run_command("show a.ans") == CommandResult { stdout: "a.ans\n  no SAUCE record\n" }
  })
}

test "show doesn't interpret another version's record" with scenarios {
  with_file(Sample { version: "01" }.file(), () => {
    expect run_command("show a.ans") == CommandResult {
      exit_code: 1,
      stderr: "sauce: a.ans: the record has version \"01\", and only 00 is understood\n",
    }
  })
}

test "show carries on past a file that it can't read" with scenarios {
  with_file(Sample {}.file(), () => {
    write_file("b.ans", art)
    expect run_command("show a.ans lost.ans b.ans") == CommandResult {
      exit_code: 3,
      stdout: "{shown_credits}b.ans\n  no SAUCE record\n",
      stderr: "sauce: lost.ans: no such file or folder\n",
    }
  })
}

test "show prints the comments" with scenarios {
  with_file(Sample { count: 3 }.file(["First", "", " Third"]), () => {
    expect run_command("show a.ans") == CommandResult {
      stdout: "{shown_credits}  comment 1    First\n  comment 2\n  comment 3     Third\n",
    }
  })
}

test "show reports a damaged count, and still prints the credits" with scenarios {
  (count, place) = each((1, "to a spot without the COMNT marker"), (200, "outside the file"))
  with_file(Sample { count: u8(count) }.file(["First", "Second"]), () => {
    expect run_command("show a.ans") == CommandResult {
      exit_code: 1,
      stdout: shown_credits,
      stderr: "sauce: a.ans: damaged: a comment count of {count} points {place}\n",
    }
  })
}
