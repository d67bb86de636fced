#!/bin/sh
# Large binary artwork with the most comments, through each kind of edit.
. "$(dirname "$0")/helpers.sh"

size=50000000
head -c $size /dev/urandom > large.original
printf '%128s' '' >> large.original
size=$((size + 128))
cp large.original large.bin
add_most_comments large.bin
cp large.bin large.sound

# A damaged count, and then a wrong size.
count_at=$(($(wc -c < large.bin) - 24))
printf '\007' | dd of=large.bin bs=1 seek=$count_at conv=notrunc 2> /dev/null
expect_exit 1 "$PROGRAM" set large.bin --clear-comments
expect_exit 1 "$PROGRAM" show large.bin
expect_text err '--comment-count 255'
expect_exit 0 "$PROGRAM" repair large.bin --comment-count 255
cmp large.sound large.bin

printf '\377\377\377\377' | dd of=large.bin bs=1 seek=$((count_at - 14)) conv=notrunc 2> /dev/null
expect_exit 0 "$PROGRAM" repair large.bin --comment-count 255 --fix-size
cmp large.sound large.bin

# The most padding that counts.
head -c 1024 /dev/zero >> large.bin
expect_exit 1 "$PROGRAM" set large.bin --title Wyrm
expect_text err '1024 bytes of padding'
expect_exit 0 "$PROGRAM" repair large.bin --trim-padding
cmp large.sound large.bin

# Clearing the comments leaves the artwork, its mark and the record.
expect_exit 0 "$PROGRAM" set large.bin --clear-comments
test "$(wc -c < large.bin)" -eq $((size + 129))
head -c $size large.bin | cmp large.original -

# The same artwork gets its comments back from a sheet.
printf 'file,comments\nlarge.bin,"%s"\n' "$(most_comments)" > large.csv
expect_exit 0 "$PROGRAM" import large.csv
cmp large.sound large.bin

# Stripping it gives the original back, with its permissions and through a link too.
cp large.sound stripped.bin
chmod 640 stripped.bin
ln -s stripped.bin stripped.link
expect_exit 0 "$PROGRAM" strip stripped.link
cmp large.original stripped.bin
ls -l stripped.bin | grep -q '^-rw-r-----'
