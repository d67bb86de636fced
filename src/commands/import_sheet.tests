import sim
import server/scenarios { CommandResult, read_file_bytes, run_command, write_file }
import ../main { saved, sheet_header, with_file, with_pack }
import ../samples { Sample, Word, Words, art, lair, pack }
import ./export_sheet { exported_pack }

fn run_import(text: [u8], flags: Str = "") -> CommandResult {
  write_file("pack.csv", text)
  run_command("import pack.csv {flags}")
}

fn changed_names() -> List<Text> {
  pack().filter(((name, contents)) => read_file_bytes(name) != contents).map(((name, _)) => name)
}

// The import and its preview have to fail in just this way, and leave the pack as it was.
fn expect_import_refused(text: [u8], exit_code: Int, messages: [Str]) {
  stderr = messages.map(message => "sauce: {message}\n").join("")
  for flags in ["--dry-run", ""] {
    expect run_import(text, flags) == CommandResult { exit_code, stderr }
    expect changed_names().is_empty()
  }
}

fn disk_change_count() -> Int {
  scenarios.main_host().edit_disk((edit disk) => disk.changes_tried)
}

fn plant_link(is_folder: Bool) {
  if is_folder {
    io.remove_tree("sub")
    file_details.make_symlink("../tmp", "sub")
  } else {
    io.remove("sub/job.sh")
    file_details.make_symlink("../../tmp/job.sh", "sub/job.sh")
  }
}

const corrected_pack = """
  title,file,date,comments
  "Wyrm ░▒▓",a.ans,19960229,"I ␃ you, ""all""
  '96 remix
  -= greets =-"
  I ␃ ANSI  ,odd.ans,'96-02-29,
  ,,,
  '1911,plain.txt,1994-01-01,
  Dragon,bad.ans,,

  """

const corrections = CommandResult {
  stdout: """
    a.ans: title: "Dragon" -> "Wyrm ░▒▓"
    a.ans: comment 1: "-= greets =-" -> "I ␃ you, "all""
    a.ans: comment 2: "I ␃ you, "all"" -> "'96 remix"
    a.ans: comment 3: none -> "-= greets =-"
    plain.txt: title: "" -> "1911"
    plain.txt: date: "" -> "1994-01-01"
    bad.ans: date: "1996-02-29" -> ""
    3 changed, 1 unchanged

    """,
  stderr: "sauce: row 6: bad.ans: still damaged: a comment count of 9 points outside the file\n",
}

const outside_reason =
  "the name is absolute or has \"..\", so it could lead outside the current folder"

// Stored texts are drawn from these, which a sheet or `set` treats specially.
table Awkward | byte: u8 {
  letter      | 'a'
  digit       | '1'
  dash        | '-'
  apostrophe  | '\''
  quote       | '"'
  comma       | ','
  space       | ' '
  zero        | 0
  cr          | '\r'
  lf          | '\n'
  mark        | 0x1a
  hard_space  | 0xff
}

// What's changed.

test "importing an untouched export changes nothing" with scenarios {
  with_pack(() => {
    expect run_import(exported_pack.replace("\n", each("\n", "\r\n")))
      == CommandResult { stdout: "0 changed, 7 unchanged\n" }
    expect changed_names().is_empty()
  })
}

test "importing an untouched export changes nothing, whatever the files hold" (
  pieces: List<Awkward>,
  noise: List<(u8, u8)>,
) with scenarios {
  with_pack(() => {
    var files = pack()
    for edit file in files {
      edit contents = file.1

      // From the file's end, these are the starts of two comments and of the four credits.
      for distance in [256, 192, 121, 86, 66, 46].filter(each => each <= contents.size) {
        start = contents.size - distance
        for index, piece in pieces.first_items(8) { contents[start + index] = piece.byte }
      }

      for (distance, byte) in noise {
        contents[contents.size - 1 - Int(distance) % contents.size] = byte
      }

      write_file(file.0, contents)
    }

    exported = run_command("export {files.map(file => file.0).join(" ")}").stdout
    expect run_import(exported) == CommandResult { stdout: "0 changed, 7 unchanged\n" }
    for (name, contents) in files { expect read_file_bytes(name) == contents }
  })
}

test "import previews a corrected sheet, and then applies it" with scenarios {
  text = corrected_pack.replace("\n", "\r\n")
  with_pack(() => {
    expect run_import(text, "--dry-run") == corrections
    expect changed_names().is_empty()

    expect run_import(text) == corrections
    expect changed_names() == ["a.ans", "plain.txt", "bad.ans"]
    expect run_command("show a.ans plain.txt") == CommandResult {
      stdout: """
        a.ans
          title        Wyrm ░▒▓
          author       Ann
          group        ACiD
          date         1996-02-29
          comment 1    I ␃ you, "all"
          comment 2    '96 remix
          comment 3    -= greets =-
        plain.txt
          title        1911
          author
          group
          date         1994-01-01

        """,
    }

    expect run_import(text) == CommandResult { stdout: "0 changed, 4 unchanged\n" }
  })
}

test "an import and its preview match a simple model" (
  title: Word,
  old_words: Words,
  new_words: Words,
) with scenarios {
  // Each old line has its own junk, which shows whose bytes a new line got.
  old_lines = List.filled_by(old_words.size, at => "{old_words[at].text}\u{0}{at}")
  before = Sample { title: "Wyrm", count: u8(old_lines.size) }.file(old_lines.map(line => line[..]))
  cell = new_words.map(word => word.text).join("\n")
  is_same = cell == old_words.map(word => word.text).join("\n")
  words: List<Word> = if is_same { old_words } else if cell == "" { [] } else { new_words }

  var lines = List<Str>(), stdout = ""
  if title != :name { stdout += "a.ans: title: \"Wyrm\" -> \"{title.text}\"\n" }
  for at in 0..5 {
    was = old_words.get(at).map(word => "\"{word.text}\"") else "none"
    now = words.get(at).map(word => "\"{word.text}\"") else "none"
    if was != now { stdout += "a.ans: comment {at + 1}: {was} -> {now}\n" }

    word = words.get(at) else continue
    source = if was == now { at } else { old_words.find(word) }
    lines.push(if source is some(kept) { old_lines[kept] } else { word.text })
  }

  stdout += if stdout == "" { "0 changed, 1 unchanged\n" } else { "1 changed, 0 unchanged\n" }
  text = "file,title,comments\na.ans,{title.text},\"{cell}\"\n"
  with_file(before, () => {
    expect run_import(text, "--dry-run") == CommandResult { stdout } and saved() == before
    expect run_import(text) == CommandResult { stdout }
    expect saved() == Sample { title: title.text, count: u8(lines.size) }.file(lines)
  })
}

test "a cell is stored or refused just as set's option is" with scenarios {
  (name, contents) = each(pack())
  (column, text, options) = each(
    ("title", "Wyrm", "--title"),
    ("group", "€", "--group"),
    ("date", "19940101", "--date"),
    ("comments", "Greets", "--clear-comments --add-comment"),
  )

  with_pack(() => {
    write_file("twin", contents)
    expect run_import("file,{column}\n{name},{text}\n").exit_code
      == run_command("set twin {options} {text}").exit_code
    expect read_file_bytes(name) == read_file_bytes("twin")
  })
}

test "import finds a file by the name that export gave it, and prints that safely" with scenarios {
  (name, shown) = each(
    ("1,\r\n2.ans ", "1,\u{fffd}\u{fffd}2.ans "),
    ("'Tis.ans", "'Tis.ans"),
    ("sub/..a.ans", "sub/..a.ans"),
  )

  with_file(art, () => {
    write_file(name, Sample {}.file())
    exported = run_command("export \"{name}\"").stdout
    expect run_import(exported.replace("Dragon", "Wyrm")) == CommandResult {
      stdout: "{shown}: title: \"Dragon\" -> \"Wyrm\"\n1 changed, 0 unchanged\n",
    }

    expect read_file_bytes(name) == Sample { title: "Wyrm" }.file()
  })
}

test "a preview or a refused import doesn't write at all" with scenarios {
  (text, flags) = each((corrected_pack, "--dry-run"), ("file,title\na.ans,X\npad.ans,X\n", ""))
  with_pack(() => {
    write_file("pack.csv", text)
    count = disk_change_count()
    _ = run_command("import pack.csv {flags}")
    expect disk_change_count() == count
  })
}

test "import doesn't write a file with nothing asked, and its disk needn't allow that"
    with scenarios {
  with_pack(() => {
    host = scenarios.main_host()
    write_file("pack.csv", exported_pack)
    host.edit_disk((edit disk) => {
      disk.free_bytes = 0
      disk.can_sync_folders = false
    })

    entries = host.run_function(() => io.list(".") catch e { panic("{e}") })
    expect run_command("import pack.csv") == CommandResult { stdout: "0 changed, 7 unchanged\n" }
    expect host.run_function(() => io.list(".") catch e { panic("{e}") }) == entries
  })
}

// A row's status.

test "a sheet keeps the comments that a repair has recovered since its export" with scenarios {
  with_pack(() => {
    write_file("pad.ans", concat([lair(), [0x1a; 40]]))
    exported = run_command("export bad.ans zero.ans pad.ans").stdout
    for repair in [
      "bad.ans --comment-count 1",
      "zero.ans --comment-count 1",
      "pad.ans --trim-padding",
    ] {
      expect run_command("repair {repair}") == CommandResult {}
    }

    for flags in ["--dry-run", ""] {
      expect run_import(exported.replace("damaged,Dragon", "damaged,Wyrm"), flags)
        == CommandResult {
          stdout: "bad.ans: title: \"Dragon\" -> \"Wyrm\"\n1 changed, 2 unchanged\n",
        }
    }

    expect read_file_bytes("bad.ans") == Sample { title: "Wyrm", count: 1 }.file(["Lost"])
    expect read_file_bytes("zero.ans") == Sample { count: 1 }.file(["Hidden"])
    expect read_file_bytes("pad.ans") == lair()
  })
}

test "a row whose export left out its file's comments can't change them" with scenarios {
  status = each("damaged", "hidden comments", "padded")
  name = each("a.ans", "odd.ans")  // The second has one comment, which is empty.
  text = "file,status,comments\nplain.txt,damaged,Found\n{name},{status},Found\n"
  with_pack(() => expect_import_refused(text, 2, [
    "row 3: {name}: not changed: the file has comments that this row's export left out, so export again",
  ]))
}

test "a damaged row may give a file its first comments, and an ok row may remove a file's"
    with scenarios {
  with_file(lair(), () => {
    write_file("none.ans", Sample {}.file())
    write_file("pad.ans", Sample { count: 1 }.file(["hi"]))
    text = "file,status,comments\nnone.ans,damaged,Found\na.ans,ok,\npad.ans,padded,hi\n"
    expect run_import(text) == CommandResult {
      stdout: """
        none.ans: comment 1: none -> "Found"
        a.ans: comment 1: "Drawn for the Lair" -> none
        2 changed, 1 unchanged

        """,
    }

    expect run_import(text) == CommandResult { stdout: "0 changed, 3 unchanged\n" }
  })
}

test "an unknown version's old row blanks the file once that's mended" with scenarios {
  contents = Sample { count: 2 }.file(["One", "Two"])
  with_file(contents, () => {
    expect run_import("{sheet_header}a.ans,unknown version,,,,,\n", "--dry-run") == CommandResult {
      stdout: """
        a.ans: title: "Dragon" -> ""
        a.ans: author: "Ann" -> ""
        a.ans: group: "ACiD" -> ""
        a.ans: date: "1996-02-29" -> ""
        a.ans: comment 1: "One" -> none
        a.ans: comment 2: "Two" -> none
        1 changed, 0 unchanged

        """,
    }

    expect saved() == contents
  })
}

// Refusals.

test "a bad sheet is refused" with scenarios {
  (text, message) = each(
    (concat([""]), "pack.csv: the sheet is empty"),
    (concat(["file,title\na.ans,Caf", [0x82]]), "pack.csv: the sheet isn't UTF-8"),
    (concat(["file,title\na.ans,Wyrm\n\"odd.ans,\n"]), "pack.csv: row 3: a quote isn't closed"),
    (concat(["file,font\n"]), "pack.csv: the header has an unknown column, \"font\""),
    (concat(["file,date,date\n"]), "pack.csv: the header repeats the column \"date\""),
    (concat(["title\nWyrm\n"]), "pack.csv: the header has no \"file\" column"),
  )

  with_pack(() => expect_import_refused(text, 2, [message]))
}

test "a sheet that can't be read is reported" with scenarios {
  with_pack(() => {
    expect run_command("import gone.csv")
      == CommandResult { exit_code: 3, stderr: "sauce: gone.csv: no such file or folder\n" }
  })
}

test "if any row is refused, each is reported and no file changes" with scenarios {
  text = "file,author,comments\na.ans,Bob,\nodd.ans,{"x".repeat(21)},\nbad.ans,Ann,Found\n"
  with_pack(() => expect_import_refused(text, 2, [
    "row 3: odd.ans: not changed: author has 21 characters, and only 20 fit",
    "row 4: bad.ans: not changed: a comment count of 9 points outside the file, so the artwork's end is unknown",
  ]))
}

test "one bad row stops the rows before and after it" with scenarios {
  (line, exit_code, message) = each(
    (",Wyrm", 2, "not changed: the row names no file"),
    ("odd.ans", 2, "odd.ans: not changed: the row has 1 cell, and the header has 2"),
    ("gone.ans,", 3, "gone.ans: no such file or folder"),
    (".,", 3, ".: it's a folder"),
    (
      "new.ans,Wyrm",
      1,
      "new.ans: not changed: the record has version \"01\", and only 00 is understood",
    ),
  )

  text = "file,title\na.ans,Wyrm\n{line}\nplain.txt,Wyrm\n"
  with_pack(() => expect_import_refused(text, exit_code, ["row 3: {message}"]))
}

test "import exits with the highest code, wherever that row comes" with scenarios {
  lines = ["a.ans,Wyrm", "pad.ans,Wyrm", "odd.ans,€", "gone.ans,Wyrm"]
  high = each(1..4)
  low = each(0..high)
  (first, second) = each((low, high), (high, low))
  with_pack(() => {
    expect run_import("file,title\n{lines[first]}\n{lines[second]}\n").exit_code == high
    expect changed_names().is_empty()
  })
}

test "two rows for one file are refused, however its name is spelled" with scenarios {
  name = each("a.ans", "./a.ans", ".//a.ans", "././a.ans")
  with_pack(() => {
    expect_import_refused("file,title\na.ans,Wyrm\n{name},Dragon\n", 2, [
      "row 3: {name}: not changed: row 2 is for the same file",
    ])
  })
}

// The current folder.

test "a row whose name is absolute or has .. is refused, even if it asks for nothing"
    with scenarios {
  name = each("../job.sh", "gone/../../job.sh", "..", "/tmp/a.ans", "sub/../a.ans", "/here/a.ans")
  text = each("file,title\nodd.ans,Wyrm\n{name},Hi\n", "file\nodd.ans\n{name}\n")
  with_pack(() => {
    for path in ["/job.sh", "/tmp/a.ans", "sub/b.ans"] { write_file(path, art) }
    expect_import_refused(text, 3, ["row 3: {name}: {outside_reason}"])
    expect read_file_bytes("/job.sh") == art.bytes and read_file_bytes("/tmp/a.ans") == art.bytes
  })
}

test "a sheet reaches into a subfolder, wherever the sheet itself is" with scenarios {
  contents = Sample { count: 2 }.file(["-= greets =-", "For The Lair"])
  sheet_name = each("in.csv", "../in.csv", "/tmp/in.csv")
  with_file(art, () => {
    write_file("pack/a.ans", contents)
    expect run_import("file,title\npack/a.ans,Wyrm\n../job.sh,Hi\n")
      == CommandResult { exit_code: 3, stderr: "sauce: row 3: ../job.sh: {outside_reason}\n" }
    expect read_file_bytes("pack/a.ans") == contents

    write_file(sheet_name, "file,title\n./pack/a.ans,Wyrm\n")
    expect run_command("import {sheet_name}") == CommandResult {
      stdout: "./pack/a.ans: title: \"Dragon\" -> \"Wyrm\"\n1 changed, 0 unchanged\n",
    }
  })
}

test "a link that's planted during an import doesn't lead it outside" with scenarios {
  is_folder = each(false, true)
  with_file(art, () => {
    host = scenarios.main_host()
    write_file("/tmp/job.sh", art)
    write_file("pack.csv", "file,title\nsub/job.sh,Hi\n")
    var exit_codes = Set<Int>()
    for operation in 1..=60 {
      host.run_function(() => io.remove_tree("sub") catch e { panic("{e}") })
      write_file("sub/job.sh", art)
      (outcome, _) = sim.pause_at_file_operation(
        operation,
        1m,
        () => run_command("import pack.csv"),
        _ => host.run_function(() => plant_link(is_folder) catch e { panic("{e}") }),
      )

      exit_codes.add(outcome.exit_code)
      expect read_file_bytes("/tmp/job.sh") == art.bytes
    }

    // The link came in time to be refused, or too late to matter.
    expect exit_codes.keys() == [3, 0]
  })
}

// An import that's interrupted.

test "a failed save stops the import, and running it again finishes the job" with scenarios {
  text = "file,title\na.ans,One\nlarge.ans,Two\nodd.ans,Three\n"
  large = concat([art.repeat(10_000)])
  with_pack(() => {
    write_file("large.ans", large)
    scenarios.main_host().edit_disk((edit disk) => disk.free_bytes = 50_000)
    expect run_import(text) == CommandResult {
      exit_code: 3,
      stdout: "a.ans: title: \"Dragon\" -> \"One\"\n",
      stderr: "sauce: row 3: large.ans: the disk is full\n",
    }

    expect changed_names() == ["a.ans"] and read_file_bytes("large.ans") == large

    scenarios.main_host().edit_disk((edit disk) => disk.free_bytes = 500_000)
    expect run_import(text) == CommandResult {
      stdout: """
        large.ans: title: "" -> "Two"
        odd.ans: title: "I ␃ ANSI" -> "Three"
        2 changed, 1 unchanged

        """,
    }

    expect changed_names() == ["a.ans", "odd.ans"]
  })
}

test "whatever fails, only saved changes are printed, and a second import finishes" with scenarios {
  (before, after) = (Sample {}.file(), Sample { title: "Wyrm" }.file())
  with_file(before, () => {
    write_file("b.ans", before)
    write_file("pack.csv", "file,title\na.ans,Wyrm\nb.ans,Wyrm\n")
    printed = simulate(() => run_command("import pack.csv")).stdout
    for name in ["a.ans", "b.ans"] {
      contents = read_file_bytes(name)
      expect contents == after or (contents == before and not printed.contains(name))
    }

    expect run_command("import pack.csv").exit_code == 0
    expect saved() == after and read_file_bytes("b.ans") == after
  })
}

test "a file that's padded after its row's check gets no second record" with scenarios {
  padded = concat([Sample {}.file(), "\n"])
  with_file(art, () => {
    write_file("pack.csv", "file,title\na.ans,Wyrm\n")
    var exit_codes = Set<Int>()
    for operation in 1..=40 {
      write_file("a.ans", Sample {}.file())
      (outcome, _) = sim.pause_at_file_operation(
        operation,
        1m,
        () => run_command("import pack.csv"),
        _ => write_file("a.ans", padded),
      )

      exit_codes.add(outcome.exit_code)
      if outcome.exit_code == 0 {
        expect saved() == padded or saved() == Sample { title: "Wyrm" }.file()
      } else {
        expect saved() == padded and outcome.stdout == ""
      }
    }

    // The padding came before the check, before the save, or too late to matter.
    expect exit_codes.keys() == [1, 3, 0]
  })
}
