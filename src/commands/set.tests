import server/scenarios { CommandResult, read_file_bytes, run_command }
import ../main { expect_refused, saved, with_file }
import ../samples { Piece, Sample, Word, art, comment_block, lair }

fn stale_size_reason(count: Int) -> Text {
  "the record's file size is wrong, and would make these comments look like artwork. `sauce repair FILE --comment-count {count} --fix-size` corrects it"
}

type Number = Int where 0 <= it <= 4

type Step = title(Word) | add(Word) | replace(Number, Word) | clear

// Credits.

test "set changes only the fields that it's given" with scenarios {
  with_file(Sample { count: 1 }.file(["First"]), () => {
    expect run_command("set a.ans --title Wyrm --date 1997-01-02") == CommandResult {}
    var sample = Sample { title: "Wyrm", date: "19970102", count: 1 }
    expect saved() == sample.file(["First"])

    expect run_command("set a.ans --author 'Bo B' --group '' --date ''") == CommandResult {}
    expect saved() == Sample { ..sample, author: "Bo B", group: "", date: "" }.file(["First"])
  })
}

test "set adds one record to a file that has none, however often it runs" with scenarios {
  artwork = each("", art, "ends with a mark\u{1a}")
  with_file(artwork, () => {
    expect run_command("set a.ans --title One") == CommandResult {}
    expect run_command("set a.ans --title Two") == CommandResult {}
    expect saved() == concat([
      "{artwork}\u{1a}SAUCE00{"Two".pad_end(35 + 20 + 20 + 8)}",
      u32(artwork.size).le_bytes(),
      [0; 34],
    ])
  })
}

test "text may fill its field, and one more character is refused" with scenarios {
  (name, width) = each(("title", 35), ("author", 20), ("group", 20))
  text = "é".repeat(width)
  with_file(Sample {}.file(), () => {
    expect_refused(
      "set a.ans --date 20000101 --{name} {text}x",
      2,
      "--{name} has {width + 1} characters, and only {width} fit",
    )

    expect run_command("set a.ans --{name} {text}") == CommandResult {}
    expect run_command("show a.ans").stdout.contains("{name.pad_end(13)}{text}\n")
  })
}

test "set refuses what it can't store" with scenarios {
  unprintable = "which isn't a printable character of code page 437"
  with_file(art, () => {
    expect_refused("set a.ans --author Søren", 2, "--author has ø (U+00F8), {unprintable}")
    expect_refused("set a.ans --title 'a\nb'", 2, "--title has U+000A, {unprintable}")
    expect_refused(
      "set a.ans --date 1997-02-29",
      2,
      "--date has to be a real date, such as 1996-02-29",
    )
    expect_refused("set a.ans", 2, "no change was asked for")
  })
}

test "set doesn't create a missing file" with scenarios {
  with_file(art, () => {
    expect run_command("set lost.ans --title X")
      == CommandResult { exit_code: 3, stderr: "sauce: lost.ans: no such file or folder\n" }
    expect read_file_bytes("lost.ans") is none
  })
}

// Comments.

test "comments can be added, replaced and cleared" with scenarios {
  with_file(Sample {}.file(), () => {
    expect run_command("set a.ans --add-comment One --add-comment Two") == CommandResult {}
    expect saved() == Sample { count: 2 }.file(["One", "Two"])

    expect run_command("set a.ans --add-comment '' --replace-comment 1 -=1=-") == CommandResult {}
    expect saved() == Sample { count: 3 }.file(["-=1=-", "Two", ""])

    expect run_command("set a.ans --add-comment Only --clear-comments") == CommandResult {}
    expect saved() == Sample { count: 1 }.file(["Only"])

    expect run_command("set a.ans --clear-comments") == CommandResult {}
    expect saved() == Sample {}.file()
  })
}

test "one set can give every option, in any order" with scenarios {
  groups = [
    "--add-comment Four --add-comment Five",
    "--replace-comment 3 Trois --replace-comment 1 Un",
    "--date 20000229 --group G",
    "--author A --title T",
  ]

  first = each(0..4)
  with_file(Sample { count: 3 }.file(["One", "Two", "Three"]), () => {
    expect run_command("set a.ans {groups[first..].join(" ")} {groups[..first].join(" ")}")
      == CommandResult {}
    sample = Sample { title: "T", author: "A", group: "G", date: "20000229", count: 5 }
    expect saved() == sample.file(["Un", "Two", "Trois", "Four", "Five"])
  })
}

test "a line that's cleared or added in the same command can't be replaced" with scenarios {
  with_file(Sample { count: 1 }.file(["One"]), () => {
    expect_refused("set a.ans --replace-comment 1 x --clear-comments", 2, "there's no comment 1")
    expect_refused("set a.ans --add-comment Two --replace-comment 2 x", 2, "there's no comment 2")
  })
}

test "replacing a comment line keeps the bytes of the others" with scenarios {
  odd = "Old\u{0}junk\u{1b}"
  with_file(Sample { count: 2 }.file([odd, "Two"]), () => {
    expect run_command("set a.ans --replace-comment 2 Deux") == CommandResult {}
    expect saved() == Sample { count: 2 }.file([odd, "Deux"])
  })
}

test "a comment that doesn't fit is refused" with scenarios {
  full = "x".repeat(64)
  with_file(Sample { count: 254 }.file([""; 254]), () => {
    too_long = "has 65 characters, and only 64 fit"
    expect_refused("set a.ans --add-comment {full}x", 2, "--add-comment {too_long}")
    expect_refused("set a.ans --replace-comment 1 {full}x", 2, "--replace-comment {too_long}")
    expect_refused("set a.ans --replace-comment 0 x", 2, "there's no comment 0")
    expect_refused("set a.ans --replace-comment 255 x", 2, "there's no comment 255")

    expect run_command("set a.ans --add-comment {full}") == CommandResult {}
    expect run_command("show a.ans").stdout.ends_with("  comment 255  {full}\n")
    expect_refused("set a.ans --add-comment x", 2, "that makes 256 comments, and only 255 fit")
  })
}

test "artwork that ends like a comment block can be given its first comment" with scenarios {
  artwork = "{each("", art)}COMNT{"#".repeat(each(63, 64))}"
  with_file(artwork, () => {
    expect run_command("set a.ans --add-comment One") == CommandResult {}
    expect run_command("set a.ans --clear-comments") == CommandResult {}
    expect run_command("set a.ans --add-comment Two") == CommandResult {}
    expect saved().starts_with("{artwork}\u{1a}{comment_block(["Two"])}SAUCE00")
  })
}

// The command line.

test "a second title is refused, and doesn't replace the first" with scenarios {
  with_file(art, () => {
    expect run_command("set a.ans --title One --title Two").exit_code == 2
    expect saved() == art.bytes
  })
}

test "two texts for one comment line are refused, so neither is dropped" with scenarios {
  contents = Sample { count: 1 }.file(["First"])
  with_file(contents, () => {
    expect run_command("set a.ans --replace-comment 1 One --replace-comment 1 Two")
      == CommandResult {
        exit_code: 2,
        stderr: "sauce: --replace-comment names one line twice (see --help)\n",
      }

    expect saved() == contents
  })
}

test "a replacement whose text was left out doesn't take the next option for it" with scenarios {
  contents = Sample { count: 1 }.file(["First"])
  with_file(contents, () => {
    expect run_command("set a.ans --replace-comment 1 --title=Wyrm") == CommandResult {
      exit_code: 2,
      stderr: "sauce: --replace-comment needs its text before the next option (see --help)\n",
    }

    expect saved() == contents
  })
}

test "a replacement that isn't one of set's options may start with dashes" with scenarios {
  text = each("--", "-- Ann --", "--Ann", "--titles", "-hi-", "--title goes here")
  with_file(Sample { count: 1 }.file(["First"]), () => {
    expect run_command("set a.ans --replace-comment 1 '{text}'") == CommandResult {}
    expect saved() == Sample { count: 1 }.file([text])
  })
}

// The options come from the help, so this covers any that are added later.
test "no option is ever taken for the missing value of another" with scenarios {
  contents = Sample { count: 1 }.file(["First"])
  with_file(contents, () => {
    var unfinished = List<Text>(), following = List<Text>()
    for line in run_command("set --help").stdout.lines() {
      if not line.trim().starts_with("-") { continue }
      usage = line.trim().cut_text("  ").0.replace(",", "")
      names = usage.words().filter(word => word.starts_with("-"))
      value_count = usage.words().count() - names.size
      for name in names {
        following.push(name)
        if value_count == 0 { continue }
        following.push("{name}=1")
        unfinished.push(name + " 1".repeat(value_count - 1))
      }
    }

    expect unfinished.has("--replace-comment 1") and following.has("-h")
    for first in unfinished {
      for second in following {
        expect run_command("set a.ans {first} {second}").exit_code == 2
        expect saved() == contents
      }
    }
  })
}

// Files that have something wrong.

test "set leaves another version's record alone" with scenarios {
  with_file(Sample { version: "01" }.file(), () => {
    expect_refused(
      "set a.ans --title X",
      1,
      "the record has version \"01\", and only 00 is understood",
    )
  })
}

test "the credits of a damaged file can be corrected, with a warning" with scenarios {
  with_file(Sample { count: 9 }.file(["First"]), () => {
    expect run_command("set a.ans --title Wyrm") == CommandResult {
      stderr: "sauce: a.ans: saved, but still damaged: a comment count of 9 points outside the file\n",
    }

    expect saved() == Sample { title: "Wyrm", count: 9 }.file(["First"])
  })
}

test "a damaged count refuses every comment edit, and the rest of that command" with scenarios {
  (count, place) = each((1, "to a spot without the COMNT marker"), (200, "outside the file"))
  option = each("--add-comment x", "--replace-comment 1 x", "--clear-comments")
  with_file(Sample { count: u8(count) }.file(["First", "Second"]), () => {
    expect_refused(
      "set a.ans --title Wyrm {option}",
      1,
      "a comment count of {count} points {place}, so the artwork's end is unknown",
    )
  })
}

test "the credits can be set beside hidden comments" with scenarios {
  with_file(Sample {}.file(["First"]), () => {
    expect run_command("set a.ans --title Wyrm") == CommandResult {}
    expect saved() == Sample { title: "Wyrm" }.file(["First"])
  })
}

test "a comment edit doesn't bury comments behind a count of 0" with scenarios {
  option = each("--add-comment Hi", "--clear-comments", "--replace-comment 1 Hi")
  with_file(lair(count: 0), () => {
    expect run_command("set a.ans --title Wyrm {option}") == CommandResult {
      exit_code: 1,
      stderr: """
        sauce: a.ans: not changed: the comment count is 0, but there seem to be comments
        sauce: a.ans: `sauce repair FILE --comment-count 1` reads 1 line after a COMNT as comments
        sauce: a.ans: `sauce repair FILE --comment-count 0 --fix-size` keeps everything before the record as artwork

        """,
    }

    expect saved() == lair(count: 0)
  })
}

test "a comment edit is refused over a count of 0 just when show has a note" with scenarios {
  file_size = u32(each(0, 14, 15, 30, 83, 84, 5000))
  line = each("First", "\u{1a}".pad_start(64))
  with_file(Sample { file_size }.file([line]), () => {
    has_note = run_command("show a.ans").stderr.contains("note:")
    expect run_command("set a.ans --clear-comments").exit_code == if has_note { 1 } else { 0 }
  })
}

test "a comment edit that would leave the file looking damaged is refused" with scenarios {
  // The comment block starts at 15, so its first line runs from 20 to 84.
  (file_size, text) = each((u32(84), "One"), (u32(20), "COMNT"))
  with_file(Sample { file_size }.file(), () => {
    expect_refused("set a.ans --title Wyrm --add-comment {text}", 2, stale_size_reason(0))

    expect run_command("set a.ans --add-comment '' --add-comment {text}") == CommandResult {}
    expect saved() == Sample { file_size, count: 2 }.file(["", text])
    expect run_command("show a.ans").exit_code == 0
  })
}

test "a comment edit that would put a marker after a mark in an old comment is refused"
    with scenarios {
  with_file(Sample { file_size: 0, count: 2 }.file(["\u{1a}".pad_start(64), "Two"]), () => {
    expect_refused("set a.ans --replace-comment 2 COMNT", 2, stale_size_reason(2))
    expect run_command("set a.ans --replace-comment 2 Deux") == CommandResult {}
  })
}

// Any artwork, edits and count.

test "a run of set's edits matches a simple model" (pieces: List<Piece>, steps: List<Step>)
    with scenarios {
  artwork = pieces.map(piece => piece.text).join("")
  var sample = Sample { file_size: u32(artwork.size) }, comments = List<Str>()
  with_file(concat([artwork, "\u{1a}", sample.record()]), () => {
    for step in steps {
      var exit_code = 0
      option = match step {
        :title(word) => {
          sample.title = word.text
          "--title '{word.text}'"
        }
        :add(word) => {
          if comments.size < 255 { comments.push(word.text) } else { exit_code = 2 }
          "--add-comment '{word.text}'"
        }
        :replace(number, word) => {
          if 1 <= number <= comments.size {
            comments[number - 1] = word.text
          } else {
            exit_code = 2
          }

          "--replace-comment {number} '{word.text}'"
        }
        :clear => {
          comments.clear()
          "--clear-comments"
        }
      }

      sample.count = u8(comments.size)
      expect run_command("set a.ans {option}").exit_code == exit_code
      expect saved() == concat([artwork, "\u{1a}", comment_block(comments), sample.record()])
    }
  })
}

test "no corrupt count costs any artwork" (pieces: List<Piece>, count: Number) with scenarios {
  artwork = pieces.map(piece => piece.text).join("")
  record = Sample { file_size: u32(artwork.size), count: u8(count) }.record()
  with_file(concat([artwork, "\u{1a}", record]), () => {
    expect run_command("set a.ans --clear-comments").exit_code == if count == 0 { 0 } else { 1 }
    expect saved() == concat([artwork, "\u{1a}", record])
  })
}

// For each thing that can follow the artwork, one of these sizes has a count land on its COMNT.
test "no corrupt count costs any artwork, whatever follows the artwork" with scenarios {
  artwork = "{art}COMNT{"#".repeat(each(58, 59, 63, 64, 128))}"
  body = artwork + each("", "\u{1a}")
  comments = List.filled(each(0, 1), "Real"[..])
  count = each(1, 2, 3)
  sample = Sample { file_size: u32(artwork.size), count: u8(count) }
  contents = concat([body, comment_block(comments), sample.record()])
  with_file(contents, () => {
    is_right = count == comments.size
    expect run_command("set a.ans --clear-comments").exit_code == if is_right { 0 } else { 1 }
    expect saved()
      == if is_right { concat([body, Sample { ..sample, count: 0 }.record()]) } else { contents }
  })
}

// The count lands on the artwork's COMNT, and the size is no help. But the end-of-file mark is
// there.
test "a corrupt count costs no marked artwork when the file size is wrong too" with scenarios {
  comments = List.filled(each(0, 1), "Real"[..])
  artwork = "{each(art, "")}COMNT{"#".repeat(if comments.is_empty() { 63 } else { 58 })}"
  sample = Sample { file_size: u32(each(0, 30, 5000)), count: u8(comments.size + 1) }
  contents = concat([artwork, "\u{1a}", comment_block(comments), sample.record()])
  with_file(contents, () => {
    option = each("--clear-comments", "--replace-comment 1 x", "--add-comment x")
    expect run_command("set a.ans {option}").exit_code == 1
    expect saved() == contents
  })
}
