# sauce

Text art from dial-up bulletin boards often carries its credits in SAUCE, a 128-byte record at the very end of the file. The record holds a title, an author, a group and a date. Comment lines may come just before it, after the marker COMNT, and the record says how many there are. An end-of-file mark, the byte 0x1A, usually separates all this from the artwork.

`sauce` is a command for archivists that shows and corrects those credits, in SAUCE version 00.5. It's built to leave the artwork as it is, byte for byte. If a damaged record leaves the artwork's end in doubt, it tells you, and refuses any edit that would have to guess.

## Showing and correcting credits
Build the program with `stet build -o tmp/sauce`, and put it on your PATH. Then try this in an empty folder:

    printf 'Here be dragons\r\n' > dragon.ans
    sauce set dragon.ans --title 'Dragon ░▒▓' --author Ann --group ACiD --date 1996-02-29
    sauce set dragon.ans --add-comment 'Drawn for the Lair BBS' --add-comment='-= greets =-'
    sauce set dragon.ans --replace-comment 1 'Drawn for The Lair'
    sauce show dragon.ans

That prints:

    dragon.ans
      title        Dragon ░▒▓
      author       Ann
      group        ACiD
      date         1996-02-29
      comment 1    Drawn for The Lair
      comment 2    -= greets =-

`show` takes any number of files. `set` edits one in place, and adds a record if it has none. Empty text blanks a field, and `--clear-comments` removes the comments. Join text that starts with a dash to its option by `=`, except for `--replace-comment`, which takes it as it is.

A title holds 35 characters, and an author or a group holds 20. There can be 255 comment lines of 64 characters each. Text is stored in code page 437, the IBM PC's character set. If a text is too long, or has a character that can't be stored, the whole command is refused.

## Correcting a whole pack in a spreadsheet
Export the files as a sheet, correct it in a spreadsheet and save it as UTF-8 CSV. Then preview it, and apply it:

    sauce export *.ans > pack.csv
    sauce import pack.csv --dry-run
    sauce import pack.csv

Both imports print each change and a total of files, but `--dry-run` writes nothing:

    dragon.ans: author: "Ann" -> "Anne"
    1 changed, 0 unchanged

The columns are `file,status,title,author,group,date,comments`, with all the comment lines in one cell. They may come in any order, and you can leave out any but `file`. A cell that you don't touch changes nothing, an empty one blanks its field or removes the comments, and any other is stored by `set`'s rules. `export` puts a `'` before a cell that starts with a digit or one of `=+-@'`, so that a spreadsheet leaves it alone, and `import` drops that again.

Every row is checked before anything is saved. If any is refused, no file changes, and you're told each bad row's number, file and reason. If a save fails, the import stops, having printed only the saved changes. Run it again to finish the job.

- **Export from the pack's folder, or one above it, with relative names.** A row's name starts from the current folder, and has to stay inside it.
- **Preview someone else's sheet first.** A sheet can tag any file inside the current folder, even a script or the sheet itself.
- **Export again after any other edit.** A sheet is compared with the files as they are now, so an older sheet undoes later edits.
- **Keep the status column.** It says `ok`, `no record`, `damaged`, `hidden comments`, `padded` or `unknown version`. A `damaged`, `hidden comments` or `padded` row is exported without its comments, so it can't remove or change any that a repair has since recovered. No other status protects anything. If a file of an unknown version is mended, its old row blanks its credits and comments, so export again.

## Taking the SAUCE off
    sauce strip dragon.ans

That removes the record, its comments and the one end-of-file mark just before them, if there is one. If `set` gave the file its first record, you get the original back. A file with no record is refused with code 2. One that's damaged, padded or of an unknown version, or has hidden comments, is refused with code 1.

It warns you, but still exits with 0, in each of these cases:
- What's left has an older record, even one that's damaged, padded or of an unknown version.
- A last 0x1A stayed, because the record's file size counted it as artwork. To have that removed, repair the size before you strip.
- What's left ends with COMNT and 1 to 255 whole lines, which may be old comments.

## Repairing a file
`show` says what's wrong with a file, and suggests the repairs that would fit. A record whose version isn't 00 is neither interpreted nor edited.

### A damaged comment count
A count is damaged if it points outside the file, to a spot without the COMNT marker, or to a COMNT that seems to be part of the artwork. You can still set the title, author, group and date, but comment edits are refused until you choose a count that fits:

    sauce repair dragon.ans --comment-count 2

That changes only the count. A count of 0 always fits, and keeps everything before the record as artwork. Look at the comments with `show` afterward, since a later edit treats those lines as comments.

### A wrong file size
The record also holds the artwork's size, which old tools often got wrong. A wrong size can make real comments look like artwork, and then the count is called damaged or a comment edit is refused. If you know where the comments start, overrule the size:

    sauce repair dragon.ans --comment-count 2 --fix-size

That stores the count, and the size that goes with it. It's your word on where the artwork ends, so if those lines are really artwork, a later comment edit changes or removes them.

### Hidden comments
If the count is 0 but another count would fit, `show` prints a note. You can still set the credits, but comment edits are refused, since they would bury those comments. Either repair to that count, or keep those bytes as artwork:

    sauce repair dragon.ans --comment-count 0 --fix-size

### A padded record
A transfer such as XMODEM can leave padding after the record: 1 to 1,024 bytes that are each 0x1A, zero, CR or LF. `show` then prints the credits without the comments, and every other edit is refused until you remove the padding:

    sauce repair dragon.ans --trim-padding

A record that's cut short, or has anything else after it, counts as artwork, so `set` adds a new record after it.

## When a command fails
Messages and warnings go to standard error.

| Exit code | Meaning |
|-|-|
| 0 | It's done. That includes showing a file with no record, and setting the credits of a damaged one. |
| 1 | The file's count is damaged, its record is padded or has an unknown version, or an edit would bury hidden comments. Nothing was changed. |
| 2 | The command or the sheet is wrong, or asks for something that doesn't fit. Nothing was changed. |
| 3 | A file couldn't be read or saved, or a sheet's row or an edit's link leads outside the current folder. |
| 101 | The output couldn't be written, or `sauce` has a bug. |
| 102 | Memory ran out. Every command reads whole files, even `show` and `export`. |

A failed save leaves the old file or the new one, whole. If it could be the new one, you're told that the file "may have changed". Look at it with `show` before you try again, or you could add a comment twice or strip an older record too.

`sauce` may read any file, but it can only change those that its command line names and those in the current folder. It won't edit through a symbolic link that leads from inside that folder to outside it, so name the link's target instead.

[NOTES.md](NOTES.md) has the finer rules.

## What's proved, and what's only tested
`stet prove` checks the proved statements for every possible file. `stet test --scripts` tries the rest on examples. The proofs start once the command line or the sheet has been parsed, and end where Stet's library saves the file. They don't cover running out of memory.

### Proved
**Your artwork is kept.** `set` keeps every byte before the comments, or before the record if the count is 0 or damaged, or the whole file if it has no record. Even with a corrupt count, no run of edits costs any artwork, and nor does `strip`, so long as you don't use `--fix-size` and either of these holds:
- The record has the artwork's true size, and the artwork is followed by an end-of-file mark, the comments or the record. A record that `sauce` adds to artwork under 4 GiB is like that.
- The artwork is followed by an end-of-file mark and then the comments or the record, and the size doesn't point at a COMNT in the artwork, or at a 0x1A just before one.

**Nothing is guessed.** Comment edits and `strip` are refused if the count is damaged or hides comments. A file with the true size and count, and some artwork or an end-of-file mark, is never refused for those reasons or over its size. `set` never leaves a sound file damaged. That's checked on every comment edit, which is refused if a wrong size would make the new comments look like artwork.

**Good edits go through.** Beyond that, `set`'s changes are only refused for text that doesn't fit, a bad date, an unknown version, padding, a line that doesn't exist or more than 255 comments.

**Records don't stack up.** A record is only added to a file that has none, and never to a padded one.

**Text is never cut.** Each text is stored whole in its own field or line, or the edit is refused. The other lines and fields keep their bytes, including the type-specific fields and the font.

**A repair does only its job.** A count repair changes just the count, and with `--fix-size` the size, and leaves the file undamaged. A padded file can always be trimmed, which removes only padding.

**`strip` undoes a first `set`.** Run straight afterward, it gives back the original. It never removes more than the record, its comments and one 0x1A, and it finds each thing to warn of just when that applies.

**A row is an edit like `set`'s,** so the same promises hold for it. A credit or the comments only change if their own cell differs from the file's text. A `damaged`, `hidden comments` or `padded` row changes no comment that the file has. A row's list of changes has exactly the texts that read differently afterward.

**Only those edits are saved.** `set`, `repair` and `strip` save just the file that you named, and report success exactly when that save succeeded. `import` saves nothing in a dry run or until every row has passed its check, and only saves to paths that Stet's library has found to be inside the current folder. Nothing else writes a file.

**A bad file is noticed.** Once they've read a file, `show` and `export` give it code 1 exactly if it's damaged, padded or of an unknown version.

### Where the proofs stop
A file's bytes don't always show where its artwork ends:
- If a corrupt count lands on a COMNT in the artwork, and the size is wrong too, the end-of-file mark is the only clue. If that's missing, or the size agrees with the corrupt count, a comment edit or `strip` takes the rest of the artwork for comments.
- If artwork ends with a 0x1A of its own and has no mark, only a true size protects that byte. With a wrong size, or after `--fix-size`, `strip` removes it.
- If a count of 0 hides comments and the size counts them too, there's no note. They're artwork until you repair the count with `--fix-size`.

After `--fix-size`, the promises are about the artwork that you named. A record that counts as artwork, such as one that's cut short, does get a second one after it.

### Only tested
- Parsing the command line, refusing a `set` that asks for nothing, the code page's table and which dates exist are only tested.
- So are reading a file's texts, writing and reading CSV, recognizing a row's status, splitting a cell into lines, dropping trailing spaces, and which old comment line is kept.
- Finding a row's file, noticing two rows for one file and following links are only tested. That includes a link that's made during an import to lead it outside.
- It's only tested that `import` saves every changed cell, that its preview matches what it then does, and that a second import finishes an interrupted one.
- All that's printed is only tested, including the warnings and the suggested repairs, and so is the program's final exit code.
- That a save happens completely or not at all is tested with simulated kills, power cuts, disk failures and two commands at once. On a disk with no journal, such as FAT or exFAT, a power cut during a save can lose the file.

## Finding your way in the code
Each command is in src/commands/, with its tests beside it. The commands work out new bytes in src/edits.stet, save them through src/saving.stet, and report failures through src/outcomes.stet in the words of src/report.stet. The claims use the terms in src/rules.stet, which deliberately shares no code with the program, and src/harms.stet says what must never happen to a file. The scripts in test/ try the built program on real files.
