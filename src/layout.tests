import ./samples { Sample, art, comment_block }

test "only the true count finds the comments" {
  count = u8(each(1..256))
  file = Sample { count }.file(["First", "Second"])
  match count {
    1 => expect split(file) fails Damage { count: 1, problem: :no_marker }
    2 => {
      expect split(file).body == "{art}\u{1a}".bytes
      expect split(file).comment_lines == comment_block(["First", "Second"]).bytes[5..]
    }
    else => expect split(file) fails Damage { problem: :outside_file, .. }
  }
}

test "comments may start at the file's first byte, but not before it" {
  file = concat([comment_block(["First"]), Sample { count: 1 }.record()])
  expect split(file).body.is_empty()
  expect split(file[1..]) fails Damage { problem: :outside_file, .. }
}

test "a count of 0 leaves everything before the record alone" {
  file = Sample { count: 0 }.file(["First"])
  expect split(file).body == file[..file.size - 128]
}

test "a count that lands on COMNT in the artwork is damage" {
  drawing = "{art}COMNT{"#".repeat(63)}"
  file = concat([drawing, "\u{1a}", Sample { count: 1, file_size: u32(drawing.size) }.record()])
  expect split(file) fails Damage { count: 1, problem: :inside_artwork }
}

test "a count that lands on COMNT in unmarked artwork is damage" {
  drawing = "{each(art, "{art}\u{1a}")}COMNT{"#".repeat(64)}"
  file = concat([drawing, Sample { count: 1, file_size: u32(drawing.size) }.record()])
  expect split(file) fails Damage { count: 1, problem: :inside_artwork }
}

test "a count that lands on COMNT in the artwork is damage if no mark precedes the real comments" {
  drawing = "{art}COMNT{"#".repeat(59)}"
  record = Sample { count: 2, file_size: u32(drawing.size) }.record()
  file = concat([drawing, comment_block(["First"]), record])
  expect split(file) fails Damage { count: 2, problem: :inside_artwork }
  expect fitting_counts(file) == [1]
}

test "a count that steps over the artwork's end-of-file mark is damage, whatever the size" {
  drawing = "{art}COMNT{"#".repeat(58)}\u{1a}"
  record = Sample { count: 2, file_size: u32(each(0, 13, 30, 5000)) }.record()
  file = concat([drawing, comment_block(["First"]), record])
  expect split(file) fails Damage { count: 2, problem: :before_mark }
  expect fitting_counts(file) == [1]
}

test "a right size lets comments hold what looks like the artwork's end" {
  body = each(art, "{art}\u{1a}", "\u{1a}")
  file_size = u32(body.trim_suffix("\u{1a}").size)
  line = each("\u{1a}".pad_start(64), "\u{1a}COMNT")
  file = concat([body, comment_block([line]), Sample { count: 1, file_size }.record()])
  expect split(file).body == body.bytes
}

test "a mark in a comment is just text, unless it's last or COMNT follows it" {
  file = Sample { count: 1, file_size: 0 }.file(["This way \u{1a} COMNT"])
  expect split(file).body == "{art}\u{1a}".bytes
}

test "a wrong file size alone isn't damage, unless it makes artwork of all the comments" {
  file_size = each(0..220)
  file = Sample { count: 1, file_size: u32(file_size) }.file(["First"])
  if file_size == file.size - 128 {
    // These very bytes could be artwork with a right size and a wrong count.
    expect split(file) fails Damage { count: 1, problem: :inside_artwork }
  } else {
    expect split(file).body == "{art}\u{1a}".bytes
  }
}

expect blank_record(0xffff_ffff).le32(90) == 0xffff_ffff
expect blank_record(0x1_0000_0001).le32(90) == 0

test "every count that fits is suggested" {
  file = Sample { count: 9 }.file(["First", "COMNT".pad_start(64), "Third"])
  expect fitting_counts(file) == [1, 3]
}

expect fitting_counts(Sample {}.file([""; 255])) == [255]

test "padding is 1 to 1,024 bytes, and the record's own zeros aren't part of it" {
  original = each(Sample {}.record(), Sample { count: 1 }.file(["First"]))
  size = each(0, 1, 127, 128, 129, 1024, 1025)
  file = original + List.filled(size, u8(each(0x1a, 0, 13, 10)))
  expect find_padding(file) == if 1 <= size <= 1024 { original.size } else { none }
}

test "a byte after the record that isn't padding makes the record artwork" {
  byte = u8(each(0..256))
  file = concat([Sample {}.file(), each("", "\n"), [byte], each("", "\n")])
  expect (find_record(file) fails Padded { .. }) == [0x1a, 0, 13, 10].has(byte)
}

expect find_record(concat([Sample { version: "01" }.file(), "\n"])) is none

test "if a padded record fits in several places, the last is taken" {
  original = Sample { title: "SAUCE00" }.file()
  expect find_padding(concat([original, [0x1a; 6]])) == original.size
  expect find_padding(concat([original, [0x1a; 7]])) is none  // The last 128 bytes are a record.
  expect find_padding(concat([original, [0x1a; 8]])) == original.size + 7
}

test "a title's SAUCE only rules out padding if two digits follow" {
  (title, is_padded) = each(
    ("SAUCE", true),
    ("SAUCE0", true),
    ("SAUCE 0", true),
    ("SAUCE/9", true),
    ("SAUCE0:", true),
    ("SAUCE01", false),
    ("SAUCE90", false),
  )

  offset = each(0, 4, 28)
  original = Sample { title: " ".repeat(offset) + title }.file()
  file = original + List.filled(7 + offset, u8(0x1a))
  expect if is_padded {
    find_record(file) fails Padded { .. }
  } else {
    find_record(file) fails UnknownVersion { .. }
  }

  expect find_padding(file) == if is_padded { original.size } else { none }
}

// A version that isn't two digits is still unknown, if the file isn't padded.
expect find_record(Sample { version: each("  ", "0x") }.file()) fails UnknownVersion { .. }
