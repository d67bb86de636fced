#!/bin/sh
# A large pack with the most comments goes through a sheet.
. "$(dirname "$0")/helpers.sh"

mkdir pack
make_plain pack/uncommented.ans
expect_exit 0 "$PROGRAM" set pack/uncommented.ans --author Ann

# The other files have their artwork cut short, so their records' file size is wrong.
head -c 100000 /dev/urandom > whole.bin
printf '%128s' '' >> whole.bin
add_most_comments whole.bin
head -c 100 whole.bin > small.ans
tail -c $((1 + 5 + 255 * 64 + 128)) whole.bin >> small.ans
for n in $(seq 300); do cp small.ans "pack/$n.ans"; done

"$PROGRAM" export pack/*.ans > pack.csv
ls -il pack > listed
expect_exit 0 "$PROGRAM" import pack.csv
expect_text out '0 changed, 301 unchanged'

sed 's/^0*200$/Greets/' pack.csv > corrected.csv
"$PROGRAM" import corrected.csv --dry-run > preview
ls -il pack | cmp listed -
expect_exit 0 "$PROGRAM" import corrected.csv
expect_text out '300 changed, 1 unchanged'
cmp preview out
"$PROGRAM" export pack/*.ans | cmp corrected.csv -
