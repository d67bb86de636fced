# Notes

## Open questions about the spec
There are none.

## Rules that must always hold
1. No edit changes, moves or drops a byte of my artwork. With `--fix-size`, I say where it ends. No repair changes a byte before the record, and trimming removes only padding.
2. If the comment count is damaged, I'm told. Any edit that would have to guess where the artwork ends, or would bury comments that `show` has noted, is refused.
3. However often I edit a file, it never gets an extra record, even if it's padded. Only `strip` removes one.
4. What I type is stored whole, or refused. It's never cut.
5. Whatever I didn't ask to change stays byte for byte, including the type-specific fields and the font. So importing an untouched export changes no file, whatever the files hold.
6. An edit happens completely or not at all, even if it's refused, the disk fails or another edit runs beside it. If a failed save changed my file, I'm told that it may have.
7. A sound file is still sound after an edit, and a count repair makes a file sound. But `strip` may uncover an older record that isn't, and then I'm warned.
8. If `set` gave a file its first record, `strip` gives me back the original, byte for byte.
9. If any row of a sheet is refused, no file changes.
10. The preview lists exactly what the import changes.
11. No sheet changes a file outside the current folder.
12. A row whose status is `damaged`, `hidden comments` or `padded` never removes or replaces a comment.

## Other rules
### Records and padding
- Only the last 128 bytes, or the last before any padding, can be the record. An older record further up counts as artwork, until `strip` uncovers it.
- A new record comes after a new end-of-file mark, even if the artwork ends with one. It has the data type "none", blank text and the artwork's size, or 0 from 4 GiB up. An existing record never gets a missing mark, and only `--fix-size` corrects its size.
- A file isn't padded if its last 128 bytes start with SAUCE and two digits. Otherwise its record is the last SAUCE00 one that only padding follows, even if padding stands in for its missing bytes. If it isn't padded, SAUCE and anything but 00 is an unknown version.
- So a record's own text can pass for a record. A file titled `SAUCE00 demo` with 7 bytes of padding shows garbled credits, and with more padding, trimming leaves 7 bytes of it. One titled `SAUCE01 demo` with just 7 has an unknown version.
- `--trim-padding` takes no other option, and refuses any file that isn't padded with code 2. It doesn't look at the count, so a trimmed file may still need a count repair.

### Counts and sizes
- A count that reaches a COMNT is damaged in just two cases. Each report of them names `--fix-size`, and warns that the lines could be artwork.
  - The record's file size points past that marker, at something that can follow artwork: an end-of-file mark, another COMNT or the record itself.
  - The supposed comments hold an end-of-file mark, as their last byte or just before a COMNT, and the size doesn't say that the artwork ends where they start. A size of 0 only says so if it points at a mark.
- A comment edit whose new lines would fall under those cases is refused with code 2, and the message names the `--fix-size` repair that keeps the present count. A count repair that would leave the file damaged is refused with code 2 as well.
- `--fix-size` stores the number of bytes before the comments, or before the record if the count is 0, less one if the last of them is 0x1A. From 4 GiB up it stores 0, so there it can't keep hidden comments as artwork. Nor can it overrule the second case there, or if the comments start the file.
- A count of 0 is never damage, so `show` exits with 0 when it notes hidden comments. A refusal over them names every count that would fit. A plain repair to 0 doesn't lift it.

### `show` and `set`
- `show` ends a text at its first zero byte, drops trailing spaces, and prints control codes as pictures such as ␛. Control codes can't be typed into a field.
- `show` and `export` carry on past a bad file. They exit with the highest of the files' codes, and `import` with the highest of its refused rows'.
- One `set` clears comments first, then replaces lines, and then adds lines, whatever the order of its options. It's refused if it asks for nothing, gives two texts for one field or line, or replaces a line that doesn't exist.
- `--replace-comment` refuses a text that's one of `set`'s own options, such as `--help` or `--title=X`, since its real text was probably left out.
- A date is typed as YYYY-MM-DD or CCYYMMDD, and the day has to exist. A stored date that isn't valid is shown as it is and marked, and isn't damage.

### Saving
- An edit needs about three times the file's size in memory, and replaces the file with a new one. That changes its modification time, and leaves other hard links with the old bytes. If it's killed, it may leave a hidden copy beside the file, which the next edit removes.
- An edit keeps the file's permissions, but it clears the setuid, setgid and sticky bits, and undoes a chmod that's made while it runs.
- "May have changed" follows any "the system reported an error" once the new bytes were being saved, even if the file turns out the same. A full disk, a denial or a failure to read the file at first leaves it as it was, and gets no such warning.
- A pack isn't saved in one step. A failed save ends the import with code 3 and no total, and `--dry-run` can't foresee one. A file that "may have changed" isn't among the printed changes.
- `import` syncs the folder of a file with nothing asked, so that a second run makes an interrupted save last. If the disk fails there, that's a failed save.
- If a file changes between its row's check and its save, the row is worked out again, and what's printed is what was saved. If the row would then be refused, that's a failed save.

### A sheet's rows and cells
- `export` gives the texts that `show` prints. A file that's unreadable, or whose name isn't UTF-8, gets a message, no row and code 3.
- A sheet that's empty or isn't UTF-8, broken quoting, an unknown or repeated column and a missing `file` column each give code 2 before any row is checked. A sheet with only a header changes nothing and exits with 0.
- Empty rows are ignored. A row with no name or the wrong number of cells is refused with code 2. A row's number is the one that a spreadsheet shows, so it counts empty rows, even above the header, and not the line breaks in a cell.
- Column names and statuses have to match exactly, but trailing spaces are ignored in a status, a credit and a comment line.
- A cell that says what `export` would print now asks for nothing, even if `set` would refuse that text or file. So does the same date in its other form.
- A changed comments cell gives all the lines, and if it ends with a line break, the last is empty. A line that reads like an old one keeps that one's bytes: the one with its number if that matches, or else the first.
- In a row under rule 12, an empty comments cell asks for nothing, and one that would change the file's comments is refused with code 2. It may give a file its first comments.
- A file whose only comment is empty exports an empty cell, so it takes `set --clear-comments` to remove that. It counts as a comment for rule 12.
- `set`, `import` and its preview warn of each file that they change and that's still damaged.

### Names and links
- `show`, `export` and the name of the sheet itself follow any symbolic link.
- `export` prints a file's name exactly, even if it has control codes. `import` takes it exactly too, with any trailing spaces or CRLF, and prints it as `show` does.
- A row may name a subfolder, `./a.ans` or a symbolic link that stays inside the current folder, even if the link is absolute or has `..`. A name that's absolute or has `..` is refused, and so is a link that leaves the folder, even if it comes back.
- A row behind a folder that I may not enter gets the same message as one whose link leads outside. So does every row if the current folder is `/`, `/dev` or in `/proc`.
- Even a row that asks for nothing gives code 3 if it leads outside or its file isn't readable. A folder, a pipe or a device isn't.
- Two names are one file if they lead to the same one, by a symbolic or a hard link too. The later row is refused with code 2.
