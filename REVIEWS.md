# Reviews

## 2027-01-06, at ba24c17
**No bug found.** The cases for the owner below follow the tickets or the written rules, but could hurt a user.

### What I tried
All of it was on the built program, with real files.
- 6,000 generated files with awkward text, a third of them altered by a wrong count, size or version, padding or a cut. An untouched export changed none. A corrected sheet for the rest matched a separate model byte for byte, and its preview matched too. `strip` left just the artwork of the 1,333 that I tried.
- Odd and 255-byte names, odd dates and options, broken sheets, links, pipes, `export` piped into `import`, stacked records, and text that resembles SAUCE.
- 90 edits at once, a file replaced or removed during an edit, a failed write, and imports that were killed and run again.
- 3,000 imports while a subfolder was swapped with a link that leads outside, and links planted at the hidden copy's name. No outside file changed.
- 40,000 files export in 1 s and import in 25 s. A 4 GiB file is tagged in 10 s and stripped in 11 s, and its checksum comes back.

I didn't try a user without root's rights, or a real power cut.

### For the owner to decide, worst first
1. **Should a sheet delete comments that it never showed?** Export a file that has comments and is `damaged`, `padded` or `hidden comments`. Its comments cell is empty. Repair the file, as its status invites, and import the untouched sheet. The recovered comments are deleted, with exit 0 and a line such as `comment 1: "hi" -> none`, and the sheet has no copy of them. The ticket asks for this, since `status` is ignored and cells are compared with the file as it is now, but rule 10 in NOTES.md reads as if it couldn't happen. An older sheet also undoes a later `set`.
2. **Should a sheet be able to tag any file inside the current folder?** A row for `job.sh` with the comment `; echo hi #` still makes that script run the comment, if the script is inside. A row can tag the sheet itself, which then can't be imported.
3. **Should `--fix-size` shorten a size that was right?** Take binary artwork `41 07 42 1A` with no mark and a size of 4. `--comment-count 0 --fix-size` stores 3, and `strip` then drops the artwork's last byte without a word. With a size of 0, `strip` alone does. README.md called the new size proved right here, though the claim leaves this case out.
4. **Does the accepted limit on a corrupt count stand for `strip` too?** Take the artwork `art`, `COMNT` and 64 more bytes, with no mark, a size of 0 and a corrupt count of 1. `strip` exits 0 and leaves 3 of its 72 bytes. It also cuts marked artwork whose wrong size points at that COMNT.
5. **Should `strip` say when it leaves something behind?** It prints nothing and exits 0, though the checksum won't be the original's, if the size counts the mark (NOTES.md's open question), if it counts comments behind a count of 0, or if an older record is underneath.
6. **Should a sheet with no final line break get a warning?** An export that's cut inside an unquoted last cell imports with exit 0, and shortens `Drawn for the Lair` to `Drawn for`. The change is printed.
7. **Should `set` warn of something that's nearly a record?** It silently adds a second record after one that's a byte short, is followed by a space or 1,025 bytes of padding, or has version 01 and padding. The old credits are then hidden.
8. **Should text that spells SAUCE pass for a record?** A record titled `HOT SAUCE` with just 11 bytes of padding has an "unknown version", and can't be trimmed. One titled `SAUCE00 demo` with 124 is trimmed 7 bytes short, and shows garbled credits with exit 0. If a text's last 128 bytes start with `SAUCE00`, `set --title` writes over 35 of them.
9. **Are these refusals of links all right?** Each gives code 3 and loses nothing. A command-line name behind a link out of the current folder is refused (NOTES.md's open question). So is a row for a link made by `ln -s "$PWD/a.ans" b.ans`, if `$PWD` itself goes through a link, though `set b.ans` works.

## 2027-01-06, second review, at 41ce2e8
**No bug found.** I looked where the review above didn't. Its nine cases for the owner are still open, and there are six more below.

### What I tried
All of it was on the built program, with real files.
- 1,752 runs of `import`, `strip` and `export`, each with an error or a kill injected at one system call. No file was left half written, no run reported a false success, and a second import always finished the job. Imports stopped by INT, TERM and HUP had printed all but the last saved change.
- Every repair that a message suggested for 5,000 generated files, 9,181 in all. None changed a byte before the record. The only ones refused were `--fix-size` on comments that start the file, which NOTES.md names.
- 150 runs of 30 edits to one file, mixing `set` and `import`, with shuffled options, all of code page 437 and up to 255 comments. Each step matched a separate model byte for byte, and `strip` then gave back the original.
- Odd current folders: non-UTF-8, deleted, `/`, `/dev`, `/proc` and in memory. One whose path is over 4,096 bytes is refused with code 3.
- Names such as `~`, `CON`, `a\b` and `'1` through export, import and strip. Rows for dangling and looping links, links through `/proc` or to a sibling folder, and a hard link to an outside file. No outside file changed.
- Owners, ACLs and extended attributes, which are kept. Closed and full outputs, `/dev/stdin` as the file, a limit of 20 open files, and values that resemble options.
- Sheets with bare CRs, semicolons, a 100 MB cell or a million empty rows. Exporting 1,000 files of 255 comments and importing them reversed takes 4 s.

I didn't try a user without root's rights, a real power cut or a real spreadsheet.

### For the owner to decide, worst first
10. **Should a failed save say when the file did change?** If the disk fails at the folder's sync, just after the file is replaced, the command says only "the system reported an error", with code 3. Trying again then repeats the edit: `set --add-comment x` leaves two such lines, and `strip` removes an older record underneath, for good. NOTES.md names this gap only for `import`, where a second run is safe.
11. **Should `show` and `export` read just a file's end?** They read all of it, so exporting a 3 GiB file takes 3 GiB of memory. With only 2 GiB allowed, `export a big a` stops at `big` with "The program ran out of memory" and code 102, and the later rows are missing. README.md says that the proofs don't cover this, but doesn't list that code, and NOTES.md gives the memory only for an edit.
12. **Should a count that's too low be called damaged if the size shows it?** Take marked artwork with a right size, two comments of which the first ends with `COMNT`, and a corrupt count of 1. `show` prints only the second comment, with exit 0 and no note. `strip` exits 0 and leaves the mark, `COMNT` and 59 bytes of comment after the artwork. No artwork is lost.
13. **Does "keeps its permissions" in NOTES.md allow these exceptions?** An edit silently clears the setuid, setgid and sticky bits, so mode 2664 becomes 664. That's the safe way to err. But a `chmod 600` made while a 300 MB file is being edited is silently undone too, and the file is 644 again.
14. **Should a new blank comment line copy hidden text?** Take a file whose second comment is a zero byte and then `secret`, which reads as empty. Import a cell with two blank lines, and `secret` is stored twice, while both are printed as `""`. The ticket's rule on lines that read alike asks for this.
15. **Should a refused link print Stet's advice to programmers?** A row or a name behind a link that leads outside gets a paragraph about editing package.stet, `$MORE_DATA` or `may read anything` before `sauce`'s own message. For a command-line name, that message is just "access is denied", and `show` never suggests naming the link's target.
