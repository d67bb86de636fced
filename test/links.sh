#!/bin/sh
# Which files the command line can reach, by their names and through links.
. "$(dirname "$0")/helpers.sh"

# An edit through a link changes the file that it leads to.
mkdir pack
make_plain pack/linked.ans
ln -s pack/linked.ans link.ans
expect_exit 0 "$PROGRAM" set link.ans --author Ann
test -L link.ans
expect_exit 0 "$PROGRAM" show pack/linked.ans
expect_text out Ann

# The rest runs in the folder inside, so that there's somewhere outside it.
mkdir -p art inside/sub
cd inside
make_plain a.ans

# The command line can name a file anywhere.
make_plain ../job.sh
cp ../job.sh ../job.before
for name in ../job.sh "$(dirname "$PWD")/job.sh"; do
  expect_exit 0 "$PROGRAM" set "$name" --title Oops
  expect_exit 0 "$PROGRAM" repair "$name" --comment-count 0
  expect_exit 0 "$PROGRAM" show a.ans "$name"
  expect_exit 0 "$PROGRAM" export a.ans "$name"
  expect_text out Oops
  expect_exit 0 "$PROGRAM" strip "$name"
  cmp ../job.before ../job.sh
done

# A link out of the current folder is followed to read, and refused in plain words to edit.
link_advice="not changed: a symbolic link leads outside the current folder, so name the link's target"
make_plain ../art/c.ans
expect_exit 0 "$PROGRAM" set ../art/c.ans --title 'Café ░▒▓' --add-comment Hi
cp ../art/c.ans c.before
ln -s .. up
ln -s ../art dir
ln -s ../art/c.ans c.link
ln -s "$(dirname "$PWD")/art/c.ans" c.absolute
ln -s ../c.link sub/c.chain
ln -s inside/c.link ../c.through
ln -s inside ../inside.link
for name in dir/c.ans c.link c.absolute sub/c.chain up/art/c.ans dir/../art/c.ans "$PWD/c.link" \
    ../inside/dir/c.ans ../c.through ../inside.link/c.link; do
  for command in show export; do
    expect_exit 0 "$PROGRAM" $command "$name"
    expect_text out Café
    test ! -s err
  done

  for command in 'set --title Wyrm' 'repair --comment-count 0' strip; do
    expect_exit 3 "$PROGRAM" $command "$name"
    expect_message "$name: $link_advice"
    cmp c.before ../art/c.ans
  done
done

ln -s ../gone gone.link
expect_exit 3 "$PROGRAM" strip gone.link
expect_message "gone.link: $link_advice"

# An edit through a link that leads nowhere gets show's message.
ln -s gone/a.ans dangling.link
ln -s loop.link loop.link
for name in dangling.link loop.link; do
  expect_exit 3 "$PROGRAM" show $name
  mv err shown
  expect_exit 3 "$PROGRAM" strip $name
  cmp shown err
done

# The sheet itself may be behind a link that leads outside.
printf 'file,title\na.ans,Linked\n' > ../art/sheet.csv
expect_exit 0 "$PROGRAM" import dir/sheet.csv
expect_text a.ans Linked

# An edit follows any other link: one that ends up inside, or that's outside itself.
ln -s ../a.ans sub/up.ans
ln -s "$(pwd -P)/a.ans" absolute.ans
ln -s ../inside/a.ans back.link
ln -s art ../art.link
for name in sub/up.ans absolute.ans back.link up/inside/a.ans ../inside.link/a.ans ../link.ans \
    ../art.link/c.ans sub/../../art/c.ans; do
  expect_exit 0 "$PROGRAM" set "$name" --title "$name"
  expect_text "$name" "$name"
done
