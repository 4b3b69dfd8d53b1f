#!/bin/sh
# Tests the output and exit codes of the built program, $PROGRAM. It runs in an empty folder.
set -eu

# Runs a command, saves what it prints in the files out and err, and checks its exit code.
expect_exit() {
  expected_code=$1
  shift
  code=0
  "$@" > out 2> err || code=$?
  if [ "$code" != "$expected_code" ]; then
    echo "$*: expected exit code $expected_code, but got $code: $(cat err)"
    exit 1
  fi
}

expect_line() {
  grep -qE -- "$2" "$1" || { echo "expected '$2' in $1, but it ends: $(tail -n 5 "$1")"; exit 1; }
}

cat > small <<'END'
origin store pages: text ~5kb { "/": "hello" }
handler(path: text) { respond 200, first(pages[path], 4) }
request(path: "/")
END
expect_exit 0 "$PROGRAM" small
expect_line out '^1 +1 +10 +13  200 "hell"$'

sed 's/^origin/central/' small > leak
expect_exit 1 "$PROGRAM" leak
expect_line err '^leak:2:23: .* central-only value$'

expect_exit 2 "$PROGRAM" missing
expect_line err 'no such file or folder'
