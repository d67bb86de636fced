# Notes

## Open questions about the spec
None.

## Rules that must always hold
1. No edit changes, moves or drops a byte of my artwork. With `--fix-size`, I say where it ends.
2. If the comment count is damaged, I'm told, and any edit that would have to guess where the artwork ends is refused.
3. However often I edit a file, it never gets an extra record, even if it's padded.
4. What I type is stored whole, or refused. It's never cut.
5. Whatever I didn't ask to change stays byte for byte, including the type-specific fields and the font.
6. An edit happens completely or not at all, even if it's refused, the disk fails or another edit runs beside it.
7. If my file was sound before an edit, it's sound after it. But `strip` may uncover an older record that isn't, and then I'm warned.
8. No repair changes a byte before the record. A count repair leaves the file sound, and trimming removes only padding.
9. Neither a comment edit nor `strip` ever buries comments that `show` has noted.
10. Importing an untouched export changes no file, whatever the files hold.
11. If any row of a sheet is refused, no file changes.
12. The preview lists exactly what the import changes.
13. If `set` gave a file its first record, `strip` gives me back the original, byte for byte.
14. No sheet changes a file outside the current folder.
15. Only `strip` removes a record.
16. A row whose status is `damaged`, `hidden comments` or `padded` never removes or replaces a comment.
17. If a failed save changed my file, I'm told that it may have.

## Other rules
- Only the last 128 bytes, or the last before any padding, can be the record. An older record further up counts as artwork.
- A new record comes after a new end-of-file mark, even if the artwork ends with one. It has the data type "none", blank text and the artwork's size, or 0 from 4 GiB up. An existing record's file size is only corrected by `--fix-size`, and a missing mark is never added.
- A file whose last 128 bytes start with SAUCE and a version other than 00 is neither interpreted nor edited, unless it's padded.
- `--trim-padding` doesn't look at the count, so a trimmed file may still need a count repair. A file with an unknown version isn't padded, so trimming it is refused with exit code 2.
- A record that was cut short and then padded to at least its full length counts as whole, with padding for its missing bytes.
- A count that reaches a COMNT is damaged in two cases. Any other wrong file size isn't damage, because old tools often wrote one.
  - The record's file size points past that marker, at something that can follow artwork: an end-of-file mark (0x1A), another COMNT or the record itself.
  - The supposed comments hold an end-of-file mark, as their last byte or just before a COMNT, and the size doesn't say that the artwork ends where they start. A size of 0 only says so if it points at a mark. So `--fix-size` can't overrule this if the comments start the file, or from 4 GiB up.
- Each report of those two cases names `--fix-size`, and warns that the lines could be artwork. `--fix-size` on a padded file is refused with exit code 1, like any count repair.
- A count of 0 is never damage, so `show` exits with 0 when it notes hidden comments. A comment edit of such a file is refused along with the rest of its command, and the message names every count that would fit.
- A comment edit is refused, with exit code 2, if the record's wrong file size would make the new comments look like artwork. That happens if it points just past their last line or at a COMNT in their text, or if the edit puts a COMNT or the record straight after an end-of-file mark in an old line. The message names the `--fix-size` repair that keeps the present count.
- One `set` clears comments first, then replaces lines, and then adds lines, whatever the order of its options. Giving two texts for one field or line is refused.
- `--replace-comment` refuses a text that's one of `set`'s own options, such as `--help` or `--title=X`, since its real text was probably left out.
- `--date` takes YYYY-MM-DD or CCYYMMDD, and the day has to exist. A stored date that isn't valid is shown as it is and marked, and isn't damage.
- `show` ends a text at its first zero byte, drops trailing spaces, and prints control codes as pictures such as ␛. Control codes can't be typed into a field.
- `show` carries on past a bad file, and exits with the highest code.
- An edit reads the whole file, needs about three times its size in memory, and replaces it with a new one. That keeps its permissions and follows a symbolic link, but changes its modification time and leaves other hard links with the old bytes. If it's killed, it may leave a hidden copy beside the file, which the next edit removes.
- `strip` removes one record a run. If an older one is then at the file's end, that's the file's record.
- `export` prints a file's name exactly, even if it has control codes, so that `import` can find it. `import` takes a name exactly too, with any trailing spaces or CRLF, and prints it as `show` does.
- A row's number is the one that a spreadsheet shows, so it counts skipped rows, even above the header, and not the line breaks in a cell. Column names have to match exactly, and so does a status, but for trailing spaces.
- A sheet with only a header changes nothing and exits with 0. If its encoding, quoting or header is wrong, only that is reported, and no row is checked.
- Two names are one file if they lead to the same one, by a symbolic or a hard link too. The later row is the one that's refused.
- A row's file has to be readable even if the row asks for nothing. A folder, a pipe or a device isn't.
- A row behind a folder that I may not enter gets the same message as one whose link leads outside. So does every row if the current folder is `/`, `/dev` or in `/proc`.
- A comments cell that ends with a line break has an empty last line. A file whose only comment is empty exports an empty cell, so it takes `set --clear-comments` to remove that. It counts as a comment for rule 16.
- `import` warns of each file that it changes and that's still damaged, as `set` does, and so does `--dry-run`.
- Each file is saved whole, but a pack isn't saved in one step. A failed save prints no total, and `--dry-run` can't foresee one. A file that "may have changed" isn't among the printed changes.
- "May have changed" follows any "the system reported an error" once the new bytes were being saved, even if the file turns out the same. A full disk, a denial or a failure to read the file at first leaves it as it was, and gets no such warning.
- `import` syncs the folder of a file with nothing asked, so that a second run makes an interrupted save last. If the disk fails there, that's a failed save.
- If a file changes between its row's check and its save, the row is worked out again, and what's printed is what was saved. If the row would then be refused, that's a failed save.
- A row whose status is `unknown version` is unprotected, like any older row. If its file is mended, that row blanks the credits and comments, so export again.
- A sheet can tag any file inside the current folder, even a script or the sheet itself, so preview someone else's sheet first.
- `show` and `export` read whole files too, and running out of memory exits with 102.
- An edit clears the setuid, setgid and sticky bits, and undoes a chmod that's made while it runs.
