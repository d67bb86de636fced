# Reviews

## 2027-01-06, at ba24c17
**No bug found.** The cases for the owner below follow the tickets or the written rules, but could hurt a user.

### What I tried
All of it was on the built program, with real files.
- 6,000 generated files with awkward text, a third of them altered by a wrong count, size or version, padding or a cut. An untouched export changed none. A corrected sheet for the rest matched a separate model byte for byte, and its preview matched too. `strip` left just the artwork of the 1,333 that I tried.
- Odd and 255-byte names, odd dates and options, broken sheets, links, pipes, `export` piped into `import`, stacked records, and text that resembles SAUCE.
- 90 edits at once, a file replaced or removed during an edit, a failed write, and imports that were killed and run again.
- 3,000 imports while a subfolder was swapped with a link that leads outside, and links planted at the hidden copy's name. No outside file changed.
- 40,000 files export in 1 s and import in 25 s. A 4 GiB file is tagged in 10 s and stripped in 11 s, and its checksum comes back.

I didn't try a user without root's rights, or a real power cut.

### For the owner to decide, worst first
1. **Should a sheet delete comments that it never showed?** Export a file that has comments and is `damaged`, `padded` or `hidden comments`. Its comments cell is empty. Repair the file, as its status invites, and import the untouched sheet. The recovered comments are deleted, with exit 0 and a line such as `comment 1: "hi" -> none`, and the sheet has no copy of them. The ticket asks for this, since `status` is ignored and cells are compared with the file as it is now, but rule 10 in NOTES.md reads as if it couldn't happen. An older sheet also undoes a later `set`.
2. **Should a sheet be able to tag any file inside the current folder?** A row for `job.sh` with the comment `; echo hi #` still makes that script run the comment, if the script is inside. A row can tag the sheet itself, which then can't be imported.
3. **Should `--fix-size` shorten a size that was right?** Take binary artwork `41 07 42 1A` with no mark and a size of 4. `--comment-count 0 --fix-size` stores 3, and `strip` then drops the artwork's last byte without a word. With a size of 0, `strip` alone does. README.md called the new size proved right here, though the claim leaves this case out.
4. **Does the accepted limit on a corrupt count stand for `strip` too?** Take the artwork `art`, `COMNT` and 64 more bytes, with no mark, a size of 0 and a corrupt count of 1. `strip` exits 0 and leaves 3 of its 72 bytes. It also cuts marked artwork whose wrong size points at that COMNT.
5. **Should `strip` say when it leaves something behind?** It prints nothing and exits 0, though the checksum won't be the original's, if the size counts the mark (NOTES.md's open question), if it counts comments behind a count of 0, or if an older record is underneath.
6. **Should a sheet with no final line break get a warning?** An export that's cut inside an unquoted last cell imports with exit 0, and shortens `Drawn for the Lair` to `Drawn for`. The change is printed.
7. **Should `set` warn of something that's nearly a record?** It silently adds a second record after one that's a byte short, is followed by a space or 1,025 bytes of padding, or has version 01 and padding. The old credits are then hidden.
8. **Should text that spells SAUCE pass for a record?** A record titled `HOT SAUCE` with just 11 bytes of padding has an "unknown version", and can't be trimmed. One titled `SAUCE00 demo` with 124 is trimmed 7 bytes short, and shows garbled credits with exit 0. If a text's last 128 bytes start with `SAUCE00`, `set --title` writes over 35 of them.
9. **Are these refusals of links all right?** Each gives code 3 and loses nothing. A command-line name behind a link out of the current folder is refused (NOTES.md's open question). So is a row for a link made by `ln -s "$PWD/a.ans" b.ans`, if `$PWD` itself goes through a link, though `set b.ans` works.
