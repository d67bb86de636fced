# Notes

## Open questions about the spec
- **What if a corrupt count lands on the letters COMNT inside the artwork?** The spec only calls a count damaged if it misses the marker. Here it's also damaged if the record's file size points at an end-of-file mark (0x1A) inside the supposed comments, since the artwork then seems to go on past the marker. A wrong file size alone isn't damage, because old tools often wrote one. If the count and the size are both wrong in this way, nothing in the file tells the artwork from comments.

## Rules that must always hold
1. No edit changes, moves or drops a byte of my artwork.
2. If the comment count is damaged, I'm told, and any edit that would have to guess where the artwork ends is refused.
3. However often I edit a file, it never gets an extra record.
4. What I type is stored whole, or refused. It's never cut.
5. Whatever I didn't ask to change stays byte for byte, including the type-specific fields and the font.
6. An edit happens completely or not at all, even if it's refused, the disk fails or another edit runs beside it.

## Other rules
- Only the last 128 bytes can be the record. An older record further up, or one with padding after it, counts as artwork.
