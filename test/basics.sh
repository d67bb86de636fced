#!/bin/sh
# Showing and editing a small file.
. "$(dirname "$0")/helpers.sh"

make_plain plain.ans
expect_exit 0 "$PROGRAM" show plain.ans
expect_text out 'no SAUCE record'

expect_exit 3 "$PROGRAM" show missing.ans
expect_text err 'no such file or folder'

expect_exit 2 "$PROGRAM" show
expect_exit 0 "$PROGRAM" --help
expect_text out usage

# A first edit, in code page 437 whatever the terminal's encoding is.
make_plain art.ans
chmod 640 art.ans
expect_exit 0 "$PROGRAM" set art.ans --title 'Café ░▒▓' --date 1996-02-29 --add-comment=-=Hi=-
{
  printf 'Hello\r\n\032COMNT%-64s' -=Hi=-
  printf 'SAUCE00Caf\202 \260\261\262%67s19960229\007' ''
  head -c 13 /dev/zero
  printf '\001'
  head -c 23 /dev/zero
} > expected
cmp expected art.ans
ls -l art.ans | grep -q '^-rw-r-----'

# Bytes that aren't text are refused.
expect_exit 2 "$PROGRAM" set art.ans --title "$(printf 'Caf\202')"
cmp expected art.ans

# A folder is refused.
mkdir pack
expect_exit 3 "$PROGRAM" set pack --author Ann

# Edits at the same time are all kept.
make_plain busy.ans
for n in 1 2 3 4 5 6 7 8; do "$PROGRAM" set busy.ans --add-comment "Run $n" & done
wait
expect_exit 0 "$PROGRAM" show busy.ans
test "$(grep -c Run out)" = 8
