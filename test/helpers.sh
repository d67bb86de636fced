# What the scripts here share. Each tries the built program, $PROGRAM, on real files, and starts in
# an empty folder of its own.
set -eu

# Runs a command, saves what it prints in the files out and err, and checks its exit code.
expect_exit() {
  expected_code=$1
  shift
  code=0
  "$@" > out 2> err || code=$?
  if [ "$code" != "$expected_code" ]; then
    echo "$*: expected exit code $expected_code, but got $code: $(cat err)"
    exit 1
  fi
}

expect_text() {
  grep -qF -- "$2" "$1" || { echo "expected '$2' in $1, but got: $(cat "$1")"; exit 1; }
}

# Standard error has to be just this message of sauce's.
expect_message() {
  [ "$(cat err)" = "sauce: $1" ] || { echo "expected only '$1', but got: $(cat err)"; exit 1; }
}

# Makes a small file with no record.
make_plain() {
  printf 'Hello\r\n' > "$1"
}

# Prints the most comment lines that a file can have, each of them full.
most_comments() {
  seq -f '%064g' 255
}

# Gives a file those comments.
add_most_comments() {
  file=$1
  set --
  for line in $(most_comments); do set -- "$@" --add-comment "$line"; done
  expect_exit 0 "$PROGRAM" set "$file" "$@"
}
