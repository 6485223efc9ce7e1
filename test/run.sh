#!/bin/sh
# Runs the built program, $PROGRAM, on real files. It starts in an empty folder.
set -eu

# Runs a command, saves what it prints in the files out and err, and checks its exit code.
expect_exit() {
  expected_code=$1
  shift
  code=0
  "$@" > out 2> err || code=$?
  if [ "$code" != "$expected_code" ]; then
    echo "$*: expected exit code $expected_code, but got $code: $(cat err)"
    exit 1
  fi
}

expect_text() {
  grep -qF -- "$2" "$1" || { echo "expected '$2' in $1, but got: $(cat "$1")"; exit 1; }
}

example=$(dirname "$0")/../example
cp -R "$example/books" books
cp "$example/plan.txt" .

expect_exit 0 "$PROGRAM" plan.txt books --as-of 2026-11-02
diff "$example/sheet.txt" out
diff -r "$example/books" books

# This is the decision that README.md walks through.
entry='decide Anna Berger, 2026-W41 Thu, "Zapfen lackiert"'
expect_exit 0 "$PROGRAM" plan.txt books --as-of 2026-11-02 --to-decide
expect_text out "$entry: ? 8:00"
echo "$entry: Holzverbindungen 5:00 + Oberflächen 3:00" >> plan.txt
expect_exit 0 "$PROGRAM" plan.txt books --as-of 2026-11-02
expect_text out 'Holzverbindungen     21:00'
expect_text out 'Oberflächen          10:30'
expect_text out 'Unclassified          2:30'

# Reading a pipe would never end, and a link could lead anywhere.
mkfifo "books/Anna Berger/pipe.fodt"
ln -s ../../plan.txt "books/Anna Berger/link.fodt"
expect_exit 1 "$PROGRAM" plan.txt books
expect_text out "as of $(date +%Y)-"
expect_text err "pipe.fodt wasn't read"
expect_text err "link.fodt wasn't read"

expect_exit 2 "$PROGRAM" plan.txt missing
expect_text err 'no such file or folder'

expect_exit 0 "$PROGRAM" --help
expect_text out usage
