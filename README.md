# sauce

Shows and corrects the SAUCE 00.5 credits of bulletin board era files, and never changes the artwork.

Build it with `stet build -o tmp/sauce`, and put that program on your PATH.

    sauce set dragon.ans --title 'Dragon ░▒▓' --author Ann --group ACiD --date 1996-02-29
    sauce set dragon.ans --add-comment 'Drawn for the Lair BBS' --add-comment='-= greets =-'
    sauce set dragon.ans --replace-comment 1 'Drawn for The Lair'
    sauce show dragon.ans

That prints:

    dragon.ans
      title        Dragon ░▒▓
      author       Ann
      group        ACiD
      date         1996-02-29
      comment 1    Drawn for The Lair
      comment 2    -= greets =-

`show` takes any number of files. `set` edits one in place, and adds a record if it has none. Empty text blanks a field, and `--clear-comments` removes the comments. Join text that starts with a dash to its option by `=`, except for `--replace-comment`, which takes it as it is.

A title holds 35 characters, an author or a group 20, and each of up to 255 comment lines 64. Text is stored in code page 437. If it's too long, or has a character that can't be stored, the whole command is refused.

## Taking the SAUCE off
    sauce strip FILE_ID.DIZ

That removes the record, its comments and the one end-of-file mark (0x1A) just before them, if there is one. If `set` gave the file its first record, you get the original back, byte for byte. A file with no record is refused with code 2.

Like a comment edit, `strip` is refused with code 1 if the count is damaged or hides comments, or the record is padded or has an unknown version. If the record's file size counts that last 0x1A as artwork, it stays. If you know that it's a mark, repair the size with `--fix-size` first.

If `strip` may have left something behind, it still exits with 0, but warns on standard error of each of these:
- What's left has an older record, even one that's damaged, padded or of an unknown version.
- A last 0x1A stayed because the record's file size counted it.
- What's left ends with COMNT and 1 to 255 whole 64-byte lines, which may be old comments.

## A whole pack through a spreadsheet
List the pack, correct the list in a spreadsheet, save it as UTF-8 CSV, preview it and apply it:

    sauce export *.ans > pack.csv
    sauce import pack.csv --dry-run
    sauce import pack.csv

Both imports print each change and a total of files, but `--dry-run` writes nothing:

    a.ans: title: "Dragon" -> "Wyrm"
    a.ans: comment 2: none -> "Greets"
    1 changed, 3 unchanged

The columns are `file,status,title,author,group,date,comments`. The status is `ok`, `no record`, `damaged`, `hidden comments`, `padded` or `unknown version`. The texts are those that `show` prints, with all the comment lines in one cell. A cell that starts with a digit or one of `=+-@'` gets a `'` in front, so that a spreadsheet leaves it alone, and `import` drops that again. `export` exits as `show` does. A file that's unreadable, or whose name isn't UTF-8, gets a message, no row and code 3.

When you import:
- Columns come in any order, and only `file` is needed. Empty rows are ignored, and a missing column changes nothing.
- A cell that says what `export` would print now asks for nothing, even if `set` would refuse that text or file. Trailing spaces are ignored, and a valid date may be YYYY-MM-DD or CCYYMMDD.
- Any other cell is stored by `set`'s rules. An empty one blanks the field or removes the comments.
- If a row's status is `damaged`, `hidden comments` or `padded`, its export left the comments out, so an empty comments cell asks for nothing. If the file now shows comments, as after a repair, a cell that would change them is refused with code 2, and you have to export again. Any other status is ignored.
- A changed comments cell gives all the lines. A line that reads like an old one keeps that one's bytes: the one with its number if that matches, or else the first.
- Names start from the current folder, and have to stay inside it. Subfolders, `./a.ans` and symbolic links that stay inside work, even if the link is absolute or has `..`. A name that's absolute or has `..` is always refused, and so is a link that leaves the folder, even if it comes back. Such a row gives code 3, even if it asks for nothing. So export from the pack's folder, or one above it, with relative names.

Every row is checked before anything is saved. If any is refused, no file changes, each bad row's number, file and reason go to standard error, and the exit code is the highest of the rows'. These give code 2: a sheet that's empty or isn't UTF-8, broken quoting, an unknown or repeated column, no `file` column, a row with no name or the wrong number of cells, and two rows for one file.

If a save fails, the import stops with code 3, having printed only the saved changes. Run it again to finish the job.

## A damaged comment count
If the count points outside the file, to a spot without the COMNT marker, or to a COMNT that the record's file size or the end-of-file mark puts inside the artwork, `show` says so and lists the counts that would fit. You can still set the title, author, group and date, but comment edits are refused until you choose a count:

    sauce repair dragon.ans --comment-count 2

That changes only the count's byte, and refuses a count that would itself be damaged. A count of 0 always fits, and keeps everything before the record as artwork, though comment edits stay refused while another count fits too (see below). Look at the comments with `show` afterward, since a later comment edit treats those lines as comments.

## A wrong file size
A wrong size can make real comments look like artwork, as when an old tool counted them in it. The artwork comes first, so the count is called damaged, or a comment edit is refused. If you know where the comments start, overrule that:

    sauce repair dragon.ans --comment-count 1 --fix-size

That ignores the old size, and stores the count and the size that goes with it: the number of bytes before the comments, or before the record if the count is 0, less one if the last of them is 0x1A. From 4 GiB up it's 0. It changes no other byte, and is refused if the file would still be damaged.

`--fix-size` is your word on where the artwork ends. If those lines are really artwork, a later comment edit changes or removes them.

## Comments behind a count of 0
If the count is 0 but another count would fit, `show` prints a note, and comment edits are refused, since they would leave those comments behind or bury them. You can still set the credits. Either repair to that count, or keep those bytes as artwork:

    sauce repair dragon.ans --comment-count 0 --fix-size

From 4 GiB up, that can't keep them as artwork, since the size is stored as 0. Comment edits then stay refused until you repair to the count that fits.

## A padded record
A transfer such as XMODEM can leave padding after the record. A file is padded if its last 128 bytes don't start with SAUCE and two digits, but it ends with a SAUCE00 record and then 1 to 1,024 bytes that are each 0x1A, zero, CR or LF. If the record fits in several places, it's the last. `show` prints a padded file's credits without its comments, and `set`, `strip` and count repairs are refused until you remove the padding:

    sauce repair dragon.ans --trim-padding

That removes just the padding, and takes no other option. Anything else, such as a record that's cut short or has other bytes or more padding after it, counts as artwork, so `set` adds a new record after it.

A record's own text that spells SAUCE and two digits, just where a record could start, can't be told from a record. So a file titled `SAUCE00 demo` with 7 bytes of padding isn't called padded, and shows garbled credits. With more padding, trimming leaves 7 bytes of it. One titled `SAUCE01 demo` with just 7 has an unknown version.

## A failed save
A failed save gives code 3, and leaves the old file or the new one, whole. If the disk fails just after the file is replaced, it's the new one. So whenever that's possible, `set`, `repair`, `strip` and `import` say that the file "may have changed". Look at it with `show` before you try again, or you could add a comment twice or strip an older record too.

## What it can access
`sauce` may read any file, but can only change those that its command line names, wherever they are, and those in the current folder. `show`, `export` and the name of the sheet itself follow any symbolic link. `set`, `repair` and `strip` refuse one that leads from inside the current folder to outside it. That gives code 3, so name the link's target instead.

## Exit codes
| Exit code | Meaning |
|-|-|
| 0 | Done. That includes showing a file with no record, and setting the credits of a damaged one. |
| 1 | The file's count is damaged, its record is padded or has an unknown version, or a comment edit or `strip` would bury comments. Nothing was changed. |
| 2 | The command or the sheet is wrong, or asks for something that doesn't fit. Nothing was changed. |
| 3 | A file couldn't be read or saved, or a sheet's row or an edit's link leads outside the current folder. |
| 101 | The output couldn't be written, or `sauce` has a bug. |

## What's proved, and what's tested
Here a *mark* is the end-of-file mark, 0x1A. The *size* is the file size in the record, and it's *right* if it's the artwork's own length, which has to be under 4 GiB. A *good file* has a right size, a right count, and some artwork or a mark.

Proved of the bytes that `set` and `repair` work out, for every file:
- All that comes before the comments is kept byte for byte. If the count is 0 or damaged, that's all before the record, and if there's no record, it's the whole file.
- If the size is right, no run of edits and repairs without `--fix-size` costs any artwork, whatever the count says. The artwork has to be followed by a mark, the comments or the record. A record that `sauce` adds to artwork under 4 GiB has the right size.
- That holds with a wrong size too, if the artwork is followed by a mark and then the comments or the record. The exception is a size that points at the letters COMNT in the artwork, or at a 0x1A just before them.
- After the artwork come one record and the comments that it counts. A record is only added to a file that has none, and is blank but for the size and what you typed.
- Comment edits are refused if the count is damaged, or if it's 0 and another count would fit. So if an otherwise good file has comments behind a count of 0, they're never buried.
- A good file is never called damaged, or refused over its size or over hidden comments.
- No edit turns an undamaged file into a damaged one. That's checked on every comment edit, which is refused if a wrong size would make the new comments look like artwork.
- Otherwise an edit is only refused for text that doesn't fit, a bad date, an unknown version, padding, a line number that doesn't exist or more than 255 comments.
- Each option's text is stored whole, in its own field or line, and none is dropped. The other comment lines and the rest of the record, including the type-specific fields and the font, keep their bytes.
- A padded file never gets a second record. It can always be trimmed, which removes only padding, and no other file can.
- No repair changes a byte before the record. A count repair changes only the count, and with `--fix-size` the size, and leaves the file undamaged.
- `--fix-size` stores the size given under "A wrong file size", whatever the old one was. With the true count and artwork under 4 GiB, that makes a good file, unless there's no mark and the artwork is empty or itself ends with 0x1A.

Proved of the bytes that `strip` works out, for every file:
- If `set` gave a file its first record, stripping it straight afterward gives back the original, whatever it holds and however large it is.
- It removes just the record, its comments and one 0x1A before them. That byte stays if the size counts it.
- It's refused if there's no version 00 record at the file's very end, or the count is damaged or hides comments, and never otherwise.
- It costs no artwork, whatever the count says, if the size is right or there's a mark, on the same terms as an edit. Of a good file, it leaves exactly the artwork.
- It finds each of the three things to warn of just when it applies. Printing the warnings is only tested.

Proved of a sheet's row, for every file:
- Its edit is worked out as `set`'s is, so all that's said above about the artwork and the single record holds for it.
- Cells that hold the file's present texts ask for nothing, and aren't refused. A `'` that `export` adds is dropped again.
- A credit or the comments only change if their own cell differs. What's stored is then the cell's whole text, or for a comment an old line that reads the same.
- If its status is `damaged`, `hidden comments` or `padded`, any comments that the file has keep their bytes, even hidden ones.
- Its list of changes has exactly the credits and comment lines that read differently afterward, each with its old and new text.

Proved of the commands:
- `set`, `repair` and `strip` save just the bytes above, in one save of the file that you named, and report success exactly when that save succeeded.
- `import` saves nothing in a dry run, or until every row has passed its check. If a row fails that check, it prints no change and reports failure. It only saves rows that ask for something, each with the bytes that its cells give, and stops with code 3 at a failed save.
- No sheet may change a file outside the current folder. The proved part is that `import` only saves to paths that Stet's library has found to be inside it. That those can't lead outside, even by a link that's made during the import, is only tested.
- Nothing else writes a file.
- Once they've read a file, `show` and `export` give it code 1 if its count is damaged, it's padded or its version is unknown, and otherwise 0. `export` works out the right status, and `show` has a note for exactly the files whose comment edits are refused over hidden comments.

Where the proofs stop:
- A sheet is compared with the files as they are now, so an older sheet undoes later edits. Only a row's status protects comments that a repair has since recovered, so keep that column, or export again after a `set` or a repair.
- If a corrupt count lands on the letters COMNT in the artwork, and the size is wrong too, the mark is the only clue. If it's missing, or the size agrees with the corrupt count, a comment edit or `strip` takes the rest of the artwork for comments. A good file can have the very same bytes.
- If artwork ends with a 0x1A of its own and has no mark, only a right size protects that byte. With a wrong size, or after `--fix-size`, `strip` removes it.
- `--fix-size` takes your word on where the artwork ends. After it, the promises are about the artwork that you named.
- If a count of 0 hides comments and the size counts them too, the file has the same bytes as a good one. There's no note, and they're artwork, which `strip` leaves, until you repair the count with `--fix-size`.
- A record that's cut short, or is followed by anything but padding, counts as artwork. Such a file does get a second record.
- The proofs start once the command line or the sheet has been parsed, and end where Stet's library saves the file. They don't cover running out of memory.
- They take the code page's table as given. It's tested against the published one, for every character.

Only tested:
- Parsing the command line, refusing a `set` that asks for nothing, and which dates exist.
- Reading a file's texts, writing and reading CSV, recognizing a row's status, splitting a cell into lines, dropping trailing spaces, and which old comment line is kept.
- Finding the file that a row names, refusing one outside the current folder, and noticing two rows for one file.
- Which links each command follows.
- That `import` saves every changed cell, that its preview matches what it then does, and that a second import finishes an interrupted one.
- All that's printed, including the counts and repairs that messages suggest, and the program's final exit code.
- That a failed save which changed the file says that it may have. That's tested with each call to the disk failing in turn.
- That a save happens completely or not at all. That's tested with simulated kills, power cuts, disk failures and two commands at once. On a disk with no journal, such as FAT or exFAT, a power cut during a save can lose the file.
