import server/scenarios { CommandResult, run_command, write_file }
import ../main { padding_advice, shown_credits, with_file, with_pack }
import ../samples { Sample, art, lair }

// What's printed.

test "show prints the credits" with scenarios {
  with_file(Sample {}.file(), () => {
    expect run_command("show a.ans") == CommandResult { stdout: shown_credits }
  })
}

test "show reads a file that's only a record" with scenarios {
  with_file(Sample {}.record(), () => {
    expect run_command("show a.ans") == CommandResult { stdout: shown_credits }
  })
}

test "show prints the comments" with scenarios {
  with_file(Sample { count: 3 }.file(["First", "", " Third"]), () => {
    expect run_command("show a.ans") == CommandResult {
      stdout: "{shown_credits}  comment 1    First\n  comment 2\n  comment 3     Third\n",
    }
  })
}

test "show prints blank fields, control codes and a bad date plainly" with scenarios {
  with_file(Sample { title: "\u{1b}[2J", author: "", date: "96/02/29" }.file(), () => {
    expect run_command("show a.ans").stdout == """
      a.ans
        title        ␛[2J
        author
        group        ACiD
        date         96/02/29 (not a valid date)

      """
  })
}

test "show only finds a record that's whole, and has nothing but padding after it" with scenarios {
  record = Sample {}.record()
  contents = each(concat([""]), concat([art]), concat([record[..127]]), concat([record, " \n"]))
  with_file(contents, () => {
    expect run_command("show a.ans") == CommandResult { stdout: "a.ans\n  no SAUCE record\n" }
  })
}

test "a file's name can't send commands to the terminal" with scenarios {
  with_file(art, () => {
    write_file("b\u{1b}[2J.ans", Sample { count: 9 }.file())
    shown = run_command("show 'b\u{1b}[2J.ans' 'lost\u{1b}[2J.ans'")
    expect shown.stdout.contains("Dragon") and shown.stderr.contains("damaged")
    expect not (shown.stdout + shown.stderr).contains("\u{1b}")
  })
}

// Files that have something wrong.

test "show reports a damaged count, and still prints the credits" with scenarios {
  (count, place) = each((1, "to a spot without the COMNT marker"), (200, "outside the file"))
  with_file(Sample { count: u8(count) }.file(["First", "Second"]), () => {
    expect run_command("show a.ans") == CommandResult {
      exit_code: 1,
      stdout: shown_credits,
      stderr: """
        sauce: a.ans: damaged: a comment count of {count} points {place}
        sauce: a.ans: `sauce repair FILE --comment-count 2` reads 2 lines after a COMNT as comments
        sauce: a.ans: `sauce repair FILE --comment-count 0` treats everything before the record as artwork

        """,
    }
  })
}

test "show points out comments that a count of 0 may be hiding" with scenarios {
  with_file(Sample { count: 0 }.file(["First"]), () => {
    expect run_command("show a.ans") == CommandResult {
      stdout: shown_credits,
      stderr: "sauce: a.ans: note: the comment count is 0, but a count of 1 would reach a COMNT marker\n",
    }
  })
}

test "show prints a padded file's credits, without its comments" with scenarios {
  (padding, amount) = each(("\n", "1 byte"), ("\r\n\u{0}\u{1a}", "4 bytes"))
  with_file(concat([lair(count: u8(each(0, 1, 9))), padding]), () => {
    expect run_command("show a.ans") == CommandResult {
      exit_code: 1,
      stdout: shown_credits,
      stderr: "sauce: a.ans: the record is followed by {amount} {padding_advice}\n",
    }
  })
}

test "show doesn't interpret another version's record" with scenarios {
  with_file(Sample { version: "01" }.file(), () => {
    expect run_command("show a.ans") == CommandResult {
      exit_code: 1,
      stderr: "sauce: a.ans: the record has version \"01\", and only 00 is understood\n",
    }
  })
}

test "show copes with any damaged byte" (position: u16, byte: u8) with scenarios {
  var contents = Sample { count: 1 }.file(["First"])
  contents[Int(position) % contents.size] = byte
  with_file(contents, () => {
    shown = run_command("show a.ans")
    expect shown.exit_code == 0 or shown.exit_code == 1
    expect (shown.stdout + shown.stderr).char_list()
      .all(c => c == '\n' or not c.is_unsafe_to_print())
  })
}

// Several files.

test "show carries on past a file that it can't read" with scenarios {
  with_file(Sample {}.file(), () => {
    write_file("b.ans", art)
    expect run_command("show a.ans lost.ans b.ans") == CommandResult {
      exit_code: 3,
      stdout: "{shown_credits}b.ans\n  no SAUCE record\n",
      stderr: "sauce: lost.ans: no such file or folder\n",
    }
  })
}

test "show exits with the highest code, wherever that file comes" with scenarios {
  with_file(Sample { count: 9 }.file(), () => {
    write_file("b.ans", art)
    expect run_command(each("show a.ans b.ans", "show b.ans a.ans")).exit_code == 1
    expect run_command(each("show a.ans lost.ans", "show lost.ans a.ans")).exit_code == 3
  })
}

test "show prints what it can of a file of each status" with scenarios {
  with_pack(() => {
    expect run_command("show bad.ans zero.ans gone.ans pad.ans new.ans plain.txt")
      == CommandResult {
        exit_code: 3,
        stdout: shown_credits.replace("a.ans", "bad.ans")
          + shown_credits.replace("a.ans", "zero.ans")
          + shown_credits.replace("a.ans", "pad.ans").replace("Dragon", "'Tis")
          + "plain.txt\n  no SAUCE record\n",
        stderr: """
          sauce: bad.ans: damaged: a comment count of 9 points outside the file
          sauce: bad.ans: `sauce repair FILE --comment-count 1` reads 1 line after a COMNT as comments
          sauce: bad.ans: `sauce repair FILE --comment-count 0` treats everything before the record as artwork
          sauce: zero.ans: note: the comment count is 0, but a count of 1 would reach a COMNT marker
          sauce: gone.ans: no such file or folder
          sauce: pad.ans: the record is followed by 40 bytes {padding_advice}
          sauce: new.ans: the record has version "01", and only 00 is understood

          """,
      }
  })
}
