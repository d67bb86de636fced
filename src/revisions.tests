import ./edits { CommentError, HiddenComments }
import ./layout { Damage, Padded, UnknownVersion }
import ./samples { Sample, art }

fn revised(file: [u8], cells: Cells) -> List<u8> {
  (revise(file, cells) else panic("the cells ask for nothing")).contents
}

test "a cell that says what's there asks for nothing, even if set would refuse it" {
  file = concat([Sample { title: "I \u{3}\u{0}junk" }.file(), each("", "\n")])
  date = each("1996-02-29", "19960229", "19960229 ")
  expect revise(file, Cells { title: each("I ␃", "I ␃  "), date, comments: each("", " ") }) is none
}

expect revise(Sample { date: "19970229" }.file(), Cells { date: "19970229" }) is none
expect revise(Sample { count: 1 }.file([""]), Cells { comments: "" }) is none
expect revise(Sample { count: 2 }.file(["\u{3}", ""]), Cells { comments: "␃ \r\n " }) is none
expect revise(art, Cells { title: "", date: " ", comments: "" }) is none

test "only the cells that differ are stored" {
  sample = Sample { title: "Old\u{0}junk", date: "96-02-29", count: 1 }
  cells = Cells { title: "Old", author: " Bo".pad_end(30), group: "", date: "96-02-29" }
  expect revise(sample.file(["One"]), cells) == Revision {
    contents: Sample { ..sample, author: " Bo", group: "" }.file(["One"]),
    summary: Summary {
      differences: [
        Difference { place: :credit(:author), before: "Ann", after: " Bo" },
        Difference { place: :credit(:group), before: "ACiD", after: "" },
      ],
    },
  }
}

test "a line keeps the bytes of the old one with its number, or else of the first like it" {
  (a, b, c) = ("\u{3}\u{0}a", "\u{3}\u{0}b", "\u{3}\u{0}c")
  expect revised(Sample { count: 3 }.file([a, b, c]), Cells { comments: "New\n␃\n␃\n␃" })
    == Sample { count: 4 }.file(["New", b, c, a])
}

test "comment lines can be inserted, deleted and removed" {
  (cell, lines): (Str, List<Str>) = each(
    ("One\nNew\nTwo", ["One", "New", "Two"]),
    ("Two  ", ["Two"]),
    ("One\r\nTwo\r\n", ["One", "Two", ""]),
    ("\n", ["", ""]),
    ("  ", []),
    ("", []),
  )

  expect revised(Sample { count: 2 }.file(["One", "Two"]), Cells { comments: cell })
    == Sample { count: u8(lines.size) }.file(lines)
}

test "each comment number that reads differently is listed" {
  file = Sample { count: 3 }.file(["One", "Two", ""])
  expect revise(file, Cells { comments: "One\nDeux" })?.summary.differences == [
    Difference { place: :comment(2), before: "Two", after: "Deux" },
    Difference { place: :comment(3), before: "", after: none },
  ]
}

test "a cell that differs has to follow set's rules for text" {
  file = Sample { title: "I \u{3}", count: 1 }.file(["\u{3}"])
  expect revise(file, Cells { title: "We ␃" }) fails RevisionError.bad_cell(
    :credit(:title),
    :no_such_character('␃'),
  )

  expect revise(file, Cells { date: "1997-02-29" }) fails RevisionError.bad_cell(
    :credit(:date),
    :not_a_date,
  )

  expect revise(file, Cells { comments: "␃\n{"x".repeat(65)}" }) fails RevisionError.bad_cell(
    :comment(2),
    :too_long(65, 64),
  )

  expect revise(file, Cells { comments: "a\rb" }) fails RevisionError.bad_cell(
    :comment(1),
    :no_such_character('\r'),
  )

  expect revise(file, Cells { comments: "\n".repeat(254) }) succeeds
  expect revise(file, Cells { comments: "\n".repeat(255) }) fails CommentError.too_many(256)
}

test "a cell that differs is refused for any file that set would refuse" {
  comment = Cells { status: each(none, :damaged), comments: "One" }
  expect revise(Sample { count: 9 }.file(["One"]), comment) fails Damage { .. }
  expect revise(Sample {}.file(["One"]), comment) fails HiddenComments { .. }
  expect revise(Sample { file_size: 84 }.file(), comment) fails CommentError.stale_size(0)
  expect revise(concat([Sample {}.file(), "\n"]), Cells { title: "" }) fails Padded { .. }
  expect revise(Sample { version: "01" }.file(), Cells { title: "X" }) fails UnknownVersion { .. }
}

test "a row whose export left out the comments may only leave or repeat them" {
  status: listing.Status = each(:damaged, :hidden_comments, :padded)
  file = Sample { count: 2 }.file(["One", "Two"])
  expect revise(file, Cells { status, comments: each("", "  ", "One \r\nTwo") }) is none

  comments = each("One", "One\nTwo\nThree", "\n", "€")
  expect revise(file, Cells { status, title: "Wyrm", comments }) fails RevisionError.unseen_comments
}

test "a status is ignored unless it says that the comments were left out" {
  status: listing.Status? = each(none, :ok, :no_record, :unknown_version)
  expect revised(Sample { count: 1 }.file(["One"]), Cells { status, comments: "" })
    == Sample {}.file()
}
