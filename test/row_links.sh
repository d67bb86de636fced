#!/bin/sh
# Which files a sheet's rows can reach, by their names and through links.
. "$(dirname "$0")/helpers.sh"

# A link is another name for its file, and a pipe isn't waited for.
mkdir pack
make_plain pack/linked.ans
ln -s pack/linked.ans link.ans
ln pack/linked.ans hard.ans
mkfifo pipe
printf 'file\npack/linked.ans\nlink.ans\nhard.ans\npipe\n' > links.csv
expect_exit 3 "$PROGRAM" import links.csv
expect_text err 'row 3: link.ans: not changed: row 2 is for the same file'
expect_text err 'row 4: hard.ans: not changed: row 2 is for the same file'
expect_text err "row 5: pipe: it's a pipe"

# Names start from the current folder and not the sheet's. Links that stay inside it are followed.
mkdir -p inside/sub
cd inside
make_plain a.ans
ln -s ../a.ans sub/up.ans
ln -s sub folder.link
ln -s "$(pwd -P)/a.ans" absolute.ans
for name in ./a.ans sub/up.ans folder.link/up.ans absolute.ans; do
  printf 'file,title\n%s,%s\n' $name $name > ../sheet.csv
  expect_exit 0 "$PROGRAM" import ../sheet.csv
  expect_text a.ans $name
  expect_exit 0 "$PROGRAM" import ../sheet.csv
  expect_text out '0 changed, 1 unchanged'
done
test -L sub/up.ans

# No row leaves the folder, not even for the sheet, which the limits let the program edit.
make_plain ../job.sh
cp ../job.sh ../job.before
cp a.ans a.before
ln -s ../job.sh job.link
ln -s ../job.link sub/chain.link
ln -s "$(dirname "$PWD")/job.sh" absolute.link
ln -s .. up
ln -s ../gone gone.link
ln -s ../inside/a.ans back.link
for name in ../job.sh "$(dirname "$PWD")/job.sh" job.link sub/chain.link absolute.link up/job.sh \
    up/sheet.csv gone.link back.link; do
  for comment in '; echo hi #' ''; do
    printf 'file,comments\na.ans,Hi\n%s,%s\n' "$name" "$comment" > ../sheet.csv
    expect_exit 3 "$PROGRAM" import ../sheet.csv
    expect_text err "row 3: $name: "
    expect_text err 'outside the current folder'
    test "$(wc -l < err)" -eq 1 || { echo "expected one line, but got: $(cat err)"; exit 1; }
    cmp ../job.before ../job.sh
    cmp a.before a.ans
  done
done

# A hard link's name outside keeps the old bytes.
ln ../job.sh hard.sh
printf 'file,title\nhard.sh,Hi\n' > ../sheet.csv
expect_exit 0 "$PROGRAM" import ../sheet.csv
cmp ../job.before ../job.sh
