#!/bin/sh
# Tries the built program, $PROGRAM, on real files. It runs in an empty folder.
set -eu

# Runs a command, saves what it prints in the files out and err, and checks its exit code.
expect_exit() {
  expected_code=$1
  shift
  code=0
  "$@" > out 2> err || code=$?
  if [ "$code" != "$expected_code" ]; then
    echo "$*: expected exit code $expected_code, but got $code: $(cat err)"
    exit 1
  fi
}

expect_text() {
  grep -qF -- "$2" "$1" || { echo "expected '$2' in $1, but got: $(cat "$1")"; exit 1; }
}

# Standard error has to be just this message of sauce's.
expect_message() {
  [ "$(cat err)" = "sauce: $1" ] || { echo "expected only '$1', but got: $(cat err)"; exit 1; }
}

printf 'Hello\r\n' > plain.ans
expect_exit 0 "$PROGRAM" show plain.ans
expect_text out 'no SAUCE record'

expect_exit 3 "$PROGRAM" show missing.ans
expect_text err 'no such file or folder'

expect_exit 2 "$PROGRAM" show
expect_exit 0 "$PROGRAM" --help
expect_text out usage

# A first edit, in code page 437 whatever the terminal's encoding is.
cp plain.ans art.ans
chmod 640 art.ans
expect_exit 0 "$PROGRAM" set art.ans --title 'Café ░▒▓' --date 1996-02-29 --add-comment=-=Hi=-
{
  printf 'Hello\r\n\032COMNT%-64s' -=Hi=-
  printf 'SAUCE00Caf\202 \260\261\262%67s19960229\007' ''
  head -c 13 /dev/zero
  printf '\001'
  head -c 23 /dev/zero
} > expected
cmp expected art.ans
ls -l art.ans | grep -q '^-rw-r-----'

# Bytes that aren't text are refused.
expect_exit 2 "$PROGRAM" set art.ans --title "$(printf 'Caf\202')"
cmp expected art.ans

# An edit through a link changes the file that it leads to.
mkdir pack
cp plain.ans pack/linked.ans
ln -s pack/linked.ans link.ans
expect_exit 0 "$PROGRAM" set link.ans --author Ann
test -L link.ans
expect_exit 0 "$PROGRAM" show pack/linked.ans
expect_text out Ann
expect_exit 3 "$PROGRAM" set pack --author Ann

# Edits at the same time are all kept.
cp plain.ans busy.ans
for n in 1 2 3 4 5 6 7 8; do "$PROGRAM" set busy.ans --add-comment "Run $n" & done
wait
expect_exit 0 "$PROGRAM" show busy.ans
test "$(grep -c Run out)" = 8

# Large binary artwork with the most comments, through damage and repair.
size=50000000
head -c $size /dev/urandom > large.original
printf '%128s' '' >> large.original
size=$((size + 128))
cp large.original large.bin
set --
for n in $(seq 255); do set -- "$@" --add-comment "$(printf '%064d' "$n")"; done
expect_exit 0 "$PROGRAM" set large.bin "$@"
cp large.bin large.sound

count_at=$(($(wc -c < large.bin) - 24))
printf '\007' | dd of=large.bin bs=1 seek=$count_at conv=notrunc 2> /dev/null
expect_exit 1 "$PROGRAM" set large.bin --clear-comments
expect_exit 1 "$PROGRAM" show large.bin
expect_text err '--comment-count 255'
expect_exit 0 "$PROGRAM" repair large.bin --comment-count 255
cmp large.sound large.bin

printf '\377\377\377\377' | dd of=large.bin bs=1 seek=$((count_at - 14)) conv=notrunc 2> /dev/null
expect_exit 0 "$PROGRAM" repair large.bin --comment-count 255 --fix-size
cmp large.sound large.bin

# The most padding that counts.
head -c 1024 /dev/zero >> large.bin
expect_exit 1 "$PROGRAM" set large.bin --title Wyrm
expect_text err '1024 bytes of padding'
expect_exit 0 "$PROGRAM" repair large.bin --trim-padding
cmp large.sound large.bin

expect_exit 0 "$PROGRAM" set large.bin --clear-comments
test "$(wc -c < large.bin)" -eq $((size + 129))
head -c $size large.bin | cmp large.original -

# The same artwork gets its comments back from a sheet.
printf 'file,comments\nlarge.bin,"%s"\n' "$(seq -f '%064g' 255)" > large.csv
expect_exit 0 "$PROGRAM" import large.csv
cmp large.sound large.bin

# Stripping it gives the original back, with its permissions and through a link too.
cp large.sound stripped.bin
chmod 640 stripped.bin
ln -s stripped.bin stripped.link
expect_exit 0 "$PROGRAM" strip stripped.link
cmp large.original stripped.bin
ls -l stripped.bin | grep -q '^-rw-r-----'

# A large pack with the most comments goes through a sheet.
head -c 100 large.bin > small.ans
tail -c $((1 + 5 + 255 * 64 + 128)) large.bin >> small.ans
for n in $(seq 300); do cp small.ans "pack/$n.ans"; done
"$PROGRAM" export pack/*.ans > pack.csv
ls -il pack > listed
expect_exit 0 "$PROGRAM" import pack.csv
expect_text out '0 changed, 301 unchanged'

sed 's/^0*200$/Greets/' pack.csv > corrected.csv
"$PROGRAM" import corrected.csv --dry-run > preview
ls -il pack | cmp listed -
expect_exit 0 "$PROGRAM" import corrected.csv
expect_text out '300 changed, 1 unchanged'
cmp preview out
"$PROGRAM" export pack/*.ans | cmp corrected.csv -

# A link is another name for its file, and a pipe isn't waited for.
ln pack/linked.ans hard.ans
mkfifo pipe
printf 'file\npack/linked.ans\nlink.ans\nhard.ans\npipe\n' > links.csv
expect_exit 3 "$PROGRAM" import links.csv
expect_text err 'row 3: link.ans: not changed: row 2 is for the same file'
expect_text err 'row 4: hard.ans: not changed: row 2 is for the same file'
expect_text err "row 5: pipe: it's a pipe"

# Names start from the current folder and not the sheet's. Links that stay inside it are followed.
mkdir -p inside/sub
cd inside
cp ../plain.ans a.ans
ln -s ../a.ans sub/up.ans
ln -s sub folder.link
ln -s "$(pwd -P)/a.ans" absolute.ans
for name in ./a.ans sub/up.ans folder.link/up.ans absolute.ans; do
  printf 'file,title\n%s,%s\n' $name $name > ../sheet.csv
  expect_exit 0 "$PROGRAM" import ../sheet.csv
  expect_text a.ans $name
  expect_exit 0 "$PROGRAM" import ../sheet.csv
  expect_text out '0 changed, 1 unchanged'
done
test -L sub/up.ans

# No row leaves the folder, not even for the sheet, which the limits let the program edit.
cp ../plain.ans ../job.sh
cp a.ans a.before
ln -s ../job.sh job.link
ln -s ../job.link sub/chain.link
ln -s "$(dirname "$PWD")/job.sh" absolute.link
ln -s .. up
ln -s ../gone gone.link
ln -s ../inside/a.ans back.link
for name in ../job.sh "$(dirname "$PWD")/job.sh" job.link sub/chain.link absolute.link up/job.sh \
    up/sheet.csv gone.link back.link; do
  for comment in '; echo hi #' ''; do
    printf 'file,comments\na.ans,Hi\n%s,%s\n' "$name" "$comment" > ../sheet.csv
    expect_exit 3 "$PROGRAM" import ../sheet.csv
    expect_text err "row 3: $name: "
    expect_text err 'outside the current folder'
    test "$(wc -l < err)" -eq 1 || { echo "expected one line, but got: $(cat err)"; exit 1; }
    cmp ../plain.ans ../job.sh
    cmp a.before a.ans
  done
done

# A hard link's name outside keeps the old bytes.
ln ../job.sh hard.sh
printf 'file,title\nhard.sh,Hi\n' > ../sheet.csv
expect_exit 0 "$PROGRAM" import ../sheet.csv
cmp ../plain.ans ../job.sh

# The command line can name a file anywhere.
for name in ../job.sh "$(dirname "$PWD")/job.sh"; do
  expect_exit 0 "$PROGRAM" set "$name" --title Oops
  expect_exit 0 "$PROGRAM" repair "$name" --comment-count 0
  expect_exit 0 "$PROGRAM" show a.ans "$name"
  expect_exit 0 "$PROGRAM" export a.ans "$name"
  expect_text out Oops
  expect_exit 0 "$PROGRAM" strip "$name"
  cmp ../plain.ans ../job.sh
done

# A link out of the current folder is followed to read, and refused in plain words to edit.
link_advice="not changed: a symbolic link leads outside the current folder, so name the link's target"
mkdir ../art
cp ../art.ans ../art/c.ans
ln -s ../art dir
ln -s ../art/c.ans c.link
ln -s "$(dirname "$PWD")/art/c.ans" c.absolute
ln -s ../c.link sub/c.chain
ln -s inside/c.link ../c.through
ln -s inside ../inside.link
for name in dir/c.ans c.link c.absolute sub/c.chain up/art/c.ans dir/../art/c.ans "$PWD/c.link" \
    ../inside/dir/c.ans ../c.through ../inside.link/c.link; do
  for command in show export; do
    expect_exit 0 "$PROGRAM" $command "$name"
    expect_text out Café
    test ! -s err
  done

  for command in 'set --title Wyrm' 'repair --comment-count 0' strip; do
    expect_exit 3 "$PROGRAM" $command "$name"
    expect_message "$name: $link_advice"
    cmp ../art.ans ../art/c.ans
  done
done

expect_exit 3 "$PROGRAM" strip gone.link
expect_message "gone.link: $link_advice"

ln -s gone/a.ans dangling.link
ln -s loop.link loop.link
for name in dangling.link loop.link; do
  expect_exit 3 "$PROGRAM" show $name
  mv err shown
  expect_exit 3 "$PROGRAM" strip $name
  cmp shown err
done

printf 'file,title\na.ans,Linked\n' > ../art/sheet.csv
expect_exit 0 "$PROGRAM" import dir/sheet.csv
expect_text a.ans Linked

# An edit follows any other link: one that ends up inside, or that's outside itself.
ln -s art ../art.link
for name in sub/up.ans absolute.ans back.link up/inside/a.ans ../inside.link/a.ans ../link.ans \
    ../art.link/c.ans sub/../../art/c.ans; do
  expect_exit 0 "$PROGRAM" set "$name" --title "$name"
  expect_text "$name" "$name"
done
