# What the scripts share. It has no #! line, so it isn't run as a test.

# Runs a command, saves what it prints in the files out and err, and checks its exit code.
expect_exit() {
  expected_code=$1
  shift
  code=0
  "$@" > out 2> err || code=$?
  if [ "$code" != "$expected_code" ]; then
    echo "$*: expected exit code $expected_code, but got $code: $(cat err)"
    exit 1
  fi
}

# Takes a file, and some text that has to be in it.
expect_text() {
  grep -qF -- "$2" "$1" || { echo "expected '$2' in $1, but got: $(cat "$1")"; exit 1; }
}

# Takes a count and a pattern, which just that many lines of the file out have to match.
expect_count() {
  count=$(grep -c -- "$2" out || true)
  [ "$count" = "$1" ] || { echo "expected $1 lines that match '$2', but got $count"; exit 1; }
}

# Writes river.json, with 100,000 reaches. Its arguments are the settings that river.awk lists.
write_river() { awk -f "$(dirname "$0")/river.awk" "$@" /dev/null > river.json; }
