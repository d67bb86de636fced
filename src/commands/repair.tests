import server/scenarios { CommandResult, read_file_bytes, run_command }
import ../main { expect_refused, padding_advice, saved, sheet_header, shown_credits, with_file }
import ../samples { Sample, art, comment_block, lair }

const shown_lair = "{shown_credits}  comment 1    Drawn for the Lair\n"

// The line that follows each report of a damaged count that reaches a marker.
fn overruling(count: Int) -> Text {
  "sauce: a.ans: the lines after that COMNT could be artwork. If you're sure that they're comments, run `sauce repair FILE --comment-count {count} --fix-size`"
}

// The commands that a message advises for a.ans, in its order.
fn advised_commands(message: Str) -> List<Text> {
  message.split('`')
    .filter_map(part => part.strip_prefix("sauce "))
    .map(command => command.replace("FILE", "a.ans"))
}

// What can be repaired.

test "repair takes just one kind of repair" with scenarios {
  (flags, reason) = each(
    ("", "--comment-count or --trim-padding is needed"),
    ("--trim-padding --comment-count 1", "--trim-padding can't be used with another option"),
    ("--trim-padding --fix-size", "--trim-padding can't be used with another option"),
    ("--fix-size", "--fix-size needs --comment-count"),
  )

  contents = each(lair(), concat([lair(), "\n"]))
  with_file(contents, () => {
    expect run_command("repair a.ans {flags}")
      == CommandResult { exit_code: 2, stderr: "sauce: {reason} (see --help)\n" }
    expect saved() == contents
  })
}

test "repair needs a record" with scenarios {
  with_file(art, () => {
    expect_refused(
      "repair a.ans --comment-count 0 {each("", "--fix-size")}",
      2,
      "there's no SAUCE record to repair",
    )
  })
}

test "repair leaves another version's record alone, and doesn't create a file" with scenarios {
  with_file(Sample { version: "01", count: 9 }.file(), () => {
    reason = "the record has version \"01\", and only 00 is understood"
    expect_refused("repair a.ans --comment-count 0 {each("", "--fix-size")}", 1, reason)
    expect run_command("repair lost.ans --comment-count 0")
      == CommandResult { exit_code: 3, stderr: "sauce: lost.ans: no such file or folder\n" }
    expect read_file_bytes("lost.ans") is none
  })
}

// The comment count.

test "repair restores the true count, and refuses one that misses the marker" with scenarios {
  comments = ["First", "Second"]
  with_file(Sample { count: u8(each(0, 1, 2, 200)) }.file(comments), () => {
    no_marker = "a comment count of 1 points to a spot without the COMNT marker"
    expect_refused("repair a.ans --comment-count 1", 2, no_marker)
    expect_refused(
      "repair a.ans --comment-count 3",
      2,
      "a comment count of 3 points outside the file",
    )
    expect run_command("repair a.ans --comment-count 258").exit_code == 2

    expect run_command("repair a.ans --comment-count 2") == CommandResult {}
    expect saved() == Sample { count: 2 }.file(comments)
  })
}

test "a repair to 0 keeps the doubtful bytes, even through later edits" with scenarios {
  body = "{art}\u{1a}COMNTcut short"
  with_file(concat([body, Sample { count: 1 }.record()]), () => {
    expect run_command("repair a.ans --comment-count 0") == CommandResult {}
    expect run_command("set a.ans --add-comment New") == CommandResult {}
    expect saved() == concat([body, comment_block(["New"]), Sample { count: 1 }.record()])
  })
}

test "a count that lands in the artwork is reported, and a plain repair can't bring it back"
    with scenarios {
  artwork = "{art}COMNT{"#".repeat(64)}"
  sample = Sample { file_size: u32(artwork.size), count: 1 }
  damage =
    "a comment count of 1 points to a COMNT that the record's file size puts inside the artwork"
  with_file(concat([artwork, sample.record()]), () => {
    expect run_command("show a.ans") == CommandResult {
      exit_code: 1,
      stdout: shown_credits,
      stderr: """
        sauce: a.ans: damaged: {damage}
        {overruling(1)}
        sauce: a.ans: `sauce repair FILE --comment-count 0` treats everything before the record as artwork

        """,
    }

    expect_refused(
      "set a.ans --clear-comments",
      1,
      "{damage}, so the artwork's end is unknown\n{overruling(1)}",
    )
    expect run_command("set a.ans --title Dragon") == CommandResult {
      stderr: "sauce: a.ans: saved, but still damaged: {damage}\n{overruling(1)}\n",
    }

    expect run_command("repair a.ans --comment-count 0") == CommandResult {}
    expect_refused("repair a.ans --comment-count 1", 2, "{damage}\n{overruling(1)}")
    expect run_command("set a.ans --add-comment New") == CommandResult {}
    expect saved() == concat([artwork, comment_block(["New"]), sample.record()])
  })
}

test "a count that steps over the artwork's mark is reported, and can be repaired" with scenarios {
  body = "{art}COMNT{"#".repeat(58)}\u{1a}"
  sample = Sample { file_size: 0, count: 2 }
  damage = "a comment count of 2 points to a COMNT that comes before the artwork's end-of-file mark"
  with_file(concat([body, comment_block(["Real"]), sample.record()]), () => {
    expect_refused(
      "set a.ans --clear-comments",
      1,
      "{damage}, so the artwork's end is unknown\n{overruling(2)}",
    )
    expect run_command("repair a.ans --comment-count 1") == CommandResult {}
    expect_refused("repair a.ans --comment-count 2", 2, "{damage}\n{overruling(2)}")
    expect run_command("set a.ans --clear-comments") == CommandResult {}
    expect saved() == concat([body, Sample { ..sample, count: 0 }.record()])
  })
}

// The file size.

test "comments that the size counts as artwork can be unlocked" with scenarios {
  with_file(lair(file_size: 87), () => {
    expect run_command("show a.ans").exit_code == 1
    expect run_command("repair a.ans --comment-count 1").exit_code == 2

    expect run_command("repair a.ans --comment-count 1 --fix-size") == CommandResult {}
    expect saved() == lair()
    expect run_command("show a.ans") == CommandResult { stdout: shown_lair }
  })
}

test "a repaired size counts all before the comments but one end-of-file mark" with scenarios {
  (body, file_size) =
    each(("", 0), ("\u{1a}", 0), ("Art", 3), ("Art\u{1a}", 3), ("Art\u{1a}\u{1a}", 4))
  count = each(0, 2)
  front = body + comment_block(List.filled(count, "Real"[..]))
  with_file(concat([front, Sample { file_size: 0xdead_beef, count: 9 }.record()]), () => {
    expect run_command("repair a.ans --comment-count {count} --fix-size") == CommandResult {}
    expect saved()
      == concat([front, Sample { file_size: u32(file_size), count: u8(count) }.record()])
  })
}

test "a repair of the size is refused if the file would still be damaged" with scenarios {
  (count, place) = each(
    (1, "to a spot without the COMNT marker"),
    (2, "to a COMNT that comes before the artwork's end-of-file mark"),
    (3, "outside the file"),
  )

  // Nothing comes before the comments, so their size of 0 can't vouch for the mark in them.
  with_file(concat([comment_block(["First", "\u{1a}COMNT"]), Sample {}.record()]), () => {
    expect_refused(
      "repair a.ans --comment-count {count} --fix-size",
      2,
      "even with --fix-size, a comment count of {count} points {place}",
    )
  })
}

// The sizes point at every byte of the artwork, the old comments and the new one.
test "whatever the size, a comment can be added, if need be after the repair that's advised"
    with scenarios {
  set_time_limit(120s)
  (body, comments) = each(
    ("{art}\u{1a}", List<Str>()),
    ("{art}\u{1a}", List.filled(1, "First"[..])),
    ("{art}", List.filled(1, "\u{1a}COMNT"[..])),
  )

  var sample = Sample { file_size: u32(each(0..=150)), count: u8(comments.size) }
  with_file(concat([body, comment_block(comments), sample.record()]), () => {
    attempt = run_command("set a.ans --add-comment COMNT")
    if attempt.exit_code != 0 {
      advised = advised_commands(attempt.stderr)
      expect advised.size == 1
      expect run_command(advised[0]) == CommandResult {}
      expect run_command("set a.ans --add-comment COMNT") == CommandResult {}
      sample.file_size = u32(art.size)
    }

    sample.count += 1
    expect saved() == concat([body, comment_block(comments + ["COMNT"]), sample.record()])
  })
}

// Hidden comments.

test "hidden comments can be kept as artwork" with scenarios {
  with_file(lair(count: 0), () => {
    expect run_command("repair a.ans --comment-count 0 --fix-size") == CommandResult {}
    expect run_command("show a.ans") == CommandResult { stdout: shown_credits }
    expect run_command("set a.ans --add-comment Hi") == CommandResult {}

    (body, record) = (lair()[..87], lair(file_size: 87)[87..])
    expect saved() == concat([body, comment_block(["Hi"]), record])
  })
}

test "each repair that's advised for hidden comments lets them be edited" with scenarios {
  comments = ["First", "COMNT".pad_start(64), "Third"]
  (choice, kept_size) = each((0, 15 + 2 * 64), (1, 15), (2, 15 + 5 + 3 * 64))
  contents = Sample { file_size: u32(each(14, 0, 5000)) }.file(comments)
  with_file(contents, () => {
    advised = advised_commands(run_command("set a.ans --clear-comments").stderr)
    expect advised.size == 3
    expect run_command(advised[choice]) == CommandResult {}
    expect run_command("set a.ans --add-comment New") == CommandResult {}
    expect saved().starts_with(contents[..kept_size])
    expect run_command("show a.ans").stdout.ends_with("comment {[2, 4, 1][choice]}    New\n")
  })
}

// Padding.

test "a padded file doesn't get a second record" with scenarios {
  command = each(
    "set a.ans --title Wyrm",
    "set a.ans --add-comment Hi",
    "repair a.ans --comment-count 1",
    "repair a.ans --comment-count 1 --fix-size",
  )
  with_file(concat([lair(), [0x1a; 41]]), () => {
    expect_refused(command, 1, "the record is followed by 41 bytes {padding_advice}")
  })
}

test "trimming the padding gives the file back" with scenarios {
  with_file(concat([lair(), [0x1a; 41]]), () => {
    expect run_command("repair a.ans --trim-padding") == CommandResult {}
    expect saved() == lair()
    expect run_command("show a.ans") == CommandResult { stdout: shown_lair }
  })
}

test "a record titled HOT SAUCE is padded like any other" with scenarios {
  original = Sample { title: "HOT SAUCE" }.file()
  with_file(concat([original, [0x1a; 11]]), () => {
    expect run_command("show a.ans") == CommandResult {
      exit_code: 1,
      stdout: shown_credits.replace("Dragon", "HOT SAUCE"),
      stderr: "sauce: a.ans: the record is followed by 11 bytes {padding_advice}\n",
    }

    expect run_command("repair a.ans --trim-padding") == CommandResult {}
    expect saved() == original
    expect run_command("export a.ans")
      == CommandResult { stdout: "{sheet_header}a.ans,ok,HOT SAUCE,Ann,ACiD,'1996-02-29,\n" }
  })
}

test "trimming leaves a damaged count for the next repair" with scenarios {
  with_file(concat([lair(count: 9), "\r\n"]), () => {
    expect run_command("repair a.ans --trim-padding") == CommandResult {}
    expect saved() == lair(count: 9)
  })
}

test "only a padded file is trimmed" with scenarios {
  contents = each(
    lair(),
    concat([art, [0x1a; 200]]),
    concat([lair(), [0x1a; 1025]]),
    Sample { version: "01" }.file(),
  )

  with_file(contents, () => {
    expect_refused("repair a.ans --trim-padding", 2, "there's no padded SAUCE record to trim")
  })
}
