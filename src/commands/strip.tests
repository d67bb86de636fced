import server/scenarios { CommandResult, read_file_bytes, run_command, write_file }
import ../main { expect_refused, saved, sheet_header, with_file }
import ../samples { Piece, Sample, Words, art, comment_block, lair }

const record_warning = "sauce: a.ans: stripped, but the file still has an older record\n"

const mark_warning = "sauce: a.ans: stripped, but a last 0x1A stayed, since the record's file size counted it as artwork\n"

const comments_warning = "sauce: a.ans: stripped, but the file ends with COMNT and whole lines, which may be old comments\n"

// The warnings that are due for a.ans, now that strip has removed this many bytes before its
// comments or its record.
fn warnings_due(removed_size: Int) -> Text {
  left = saved()
  var warnings = ""
  if not run_command("show a.ans").stdout.contains("no SAUCE record") { warnings += record_warning }
  if left.ends_with("\u{1a}") and removed_size == 0 { warnings += mark_warning }
  for lines in 1..=255 {
    block = left.last_items(5 + 64 * lines)
    if block.size == 5 + 64 * lines and block.starts_with("COMNT") {
      return warnings + comments_warning
    }
  }

  warnings
}

// What's removed.

test "strip takes the SAUCE off a file, once" with scenarios {
  description = "ACiD pack 02/96\r\n"
  with_file(Sample { count: 2 }.file(["-= greets =-", "For The Lair"]), () => {
    write_file("bare.ans", concat([art, Sample {}.record()]))
    write_file("FILE_ID.DIZ", description)
    expect run_command("set FILE_ID.DIZ --title Oops --add-comment 'Wrong file'")
      == CommandResult {}

    var stdout: Text = sheet_header
    for (name, original) in [("FILE_ID.DIZ", description), ("a.ans", art), ("bare.ans", art)] {
      expect run_command("strip {name}") == CommandResult {}
      expect read_file_bytes(name) == original.bytes
      stdout += "{name},no record,,,,,\n"
    }

    expect run_command("export FILE_ID.DIZ a.ans bare.ans") == CommandResult { stdout }
    expect_refused("strip a.ans", 2, "there's no SAUCE record")
  })
}

test "strip removes one mark and one record at most, and may leave nothing" with scenarios {
  older = Sample {}.file()
  (artwork, mark) = each(
    (concat([""]), ""),
    (concat([""]), "\u{1a}"),
    (concat([art]), ""),
    (concat([art, "\u{1a}"]), "\u{1a}"),
    (older, ""),
    (older, "\u{1a}"),
  )

  comments = List.filled(each(0, 1, 255), "Real"[..])
  sample = Sample { file_size: u32(each(artwork.size, 0, 50_000)), count: u8(comments.size) }
  with_file(concat([artwork, mark, comment_block(comments), sample.record()]), () => {
    stderr = if artwork == older { record_warning } else { "" }
    expect run_command("strip a.ans") == CommandResult { stderr }
    expect saved() == artwork
  })
}

test "strip keeps a 0x1A that the size counts as artwork, unless that's repaired" with scenarios {
  comments = List.filled(each(0, 1), "Real"[..])
  contents = Sample { file_size: 15, count: u8(comments.size) }.file(comments)
  with_file(contents, () => {
    expect run_command("strip a.ans") == CommandResult { stderr: mark_warning }
    expect saved() == "{art}\u{1a}".bytes

    write_file("a.ans", contents)
    expect run_command("repair a.ans --comment-count {comments.size} --fix-size")
      == CommandResult {}
    expect run_command("strip a.ans") == CommandResult {}
    expect saved() == art.bytes
  })
}

test "strip gives back the file that set first tagged" (pieces: List<Piece>, words: Words)
    with scenarios {
  original = pieces.map(piece => piece.text).join("")
  additions = words.map(word => "--add-comment '{word.text}'").join(" ")
  with_file(original, () => {
    is_untagged = run_command("show a.ans").stdout.contains("no SAUCE record")
    if not is_untagged { return }

    expect run_command("set a.ans --title Oops {additions}") == CommandResult {}
    outcome = run_command("strip a.ans")
    expect outcome == CommandResult { stderr: warnings_due(removed_size: 1) }
    expect saved() == original.bytes
  })
}

// Warnings.

test "strip warns of what it leaves behind" with scenarios {
  commented = "{art}\u{1a}{comment_block(["hi"])}"
  (left, mark, file_size, stderr) = each(
    (Sample { title: "Old", count: 9 }.file(), "\u{1a}", 0, record_warning),
    (Sample { version: "01" }.file(), "\u{1a}", 0, record_warning),
    (concat([lair(), "\r\n"]), "\u{1a}", 0, record_warning),
    (concat([art, "\u{1a}"]), "", 15, mark_warning),
    (concat([commented]), "", 84, comments_warning),
    (concat([comment_block([""; 255])]), "\u{1a}", 16_325, comments_warning),
    (concat([comment_block([""; 256])]), "\u{1a}", 0, ""),
    (concat([art, "COMNT"]), "\u{1a}", 0, ""),
  )

  with_file(concat([left, mark, Sample { file_size: u32(file_size) }.record()]), () => {
    expect run_command("strip a.ans") == CommandResult { stderr }
    expect saved() == left
  })
}

test "whatever comes before the record, strip gives just the warnings that are due" with scenarios {
  set_time_limit(120s)
  parts = [
    concat([""]),
    concat(["\u{1a}"]),
    concat(["COMNT"]),
    concat(["#".repeat(63)]),
    concat([comment_block(["Old"])]),
    Sample {}.record(),
    concat([Sample {}.record()[..127], "\u{1a}"]),
  ]

  start = each(parts) + each(parts)
  with_file(
    art,
    () => for part in parts {
      front = start + part
      for file_size in [front.size, max(front.size - 1, 0)] {
        write_file("a.ans", concat([
          front,
          comment_block(["New"]),
          Sample { file_size: u32(file_size), count: 1 }.record(),
        ]))
        outcome = run_command("strip a.ans")
        expect outcome == CommandResult { stderr: warnings_due(front.size - saved().size) }
      }
    },
  )
}

test "what strip leaves is read afresh, so an older record becomes the file's" with scenarios {
  older = Sample { title: "Old", count: 9 }.file()
  with_file(concat([older, "\u{1a}", Sample { file_size: 0 }.record()]), () => {
    write_file("mark.ans", Sample { file_size: 15 }.file())
    expect run_command("strip a.ans") == CommandResult { stderr: record_warning }
    expect run_command("strip mark.ans")
      == CommandResult { stderr: mark_warning.replace("a.ans", "mark.ans") }

    expect run_command("export a.ans mark.ans") == CommandResult {
      exit_code: 1,
      stdout: "{sheet_header}a.ans,damaged,Old,Ann,ACiD,'1996-02-29,\nmark.ans,no record,,,,,\n",
    }
  })
}

// Refusals.

test "strip doesn't guess where the artwork ends if the count is damaged" with scenarios {
  with_file(Sample { count: 9 }.file(["One", "Two"]), () => {
    expect_refused(
      "strip a.ans",
      1,
      "a comment count of 9 points outside the file, so the artwork's end is unknown",
    )
  })
}

test "strip refuses a doubtful file just as a comment edit does" with scenarios {
  contents = each(
    lair(count: 9),
    lair(count: 0),
    lair(file_size: 87),
    Sample { count: 1 }.file(["First", "Second"]),
    Sample { file_size: 0, count: 1 }.file(["\u{1a}COMNT"]),
    Sample { version: "01" }.file(),
    concat([lair(), [0x1a; 41]]),
  )

  with_file(contents, () => {
    refusal = run_command("strip a.ans")
    expect refusal.exit_code == 1 and saved() == contents
    expect refusal == run_command("set a.ans --clear-comments")
  })
}

test "strip takes one file that exists, and no options" with scenarios {
  with_file(lair(), () => {
    for arguments in ["", "a.ans a.ans", "a.ans --dry-run"] {
      expect run_command("strip {arguments}").exit_code == 2
    }

    expect run_command("strip lost.ans")
      == CommandResult { exit_code: 3, stderr: "sauce: lost.ans: no such file or folder\n" }
    expect saved() == lair() and read_file_bytes("lost.ans") is none
  })
}
