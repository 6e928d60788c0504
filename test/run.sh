#!/bin/sh
# Tests the output and exit codes of the built program, $PROGRAM. It runs in an empty folder.
set -eu
examples=$(dirname "$0")/../examples

# Runs a command, saves what it prints in the files out and err, and checks its exit code.
expect_exit() {
  expected_code=$1
  shift
  code=0
  "$@" > out 2> err || code=$?
  if [ "$code" != "$expected_code" ]; then
    echo "$*: expected exit code $expected_code, but got $code: $(cat err)"
    exit 1
  fi
}

expect_text() {
  grep -qF -- "$2" "$1" || { echo "expected '$2' in $1, but got: $(cat "$1")"; exit 1; }
}

cp "$examples/drum.txt" drum.txt
expect_exit 0 "$PROGRAM" drum.txt
diff "$examples/drum.out" out

# README.md shows that batch and its table, in its first and third fenced blocks.
readme_block() {
  awk -v wanted="$1" '/^```/ { fences++; next } fences == 2 * wanted - 1' "$examples/../README.md"
}

readme_block 1 | diff drum.txt -
readme_block 3 | diff out -

{ cat drum.txt; echo 'test 21.3 90 76'; } > stray.txt
expect_exit 1 "$PROGRAM" stray.txt
expect_text out 'repeat or remove line 11'

expect_exit 2 "$PROGRAM" missing
expect_text err 'no such file or folder'

# The file is still empty when the program starts.
expect_exit 2 sh -c '{ sleep 1; cat drum.txt; } | tee typed.txt | "$PROGRAM" --gauges typed.txt'
expect_text err overwrite
cmp drum.txt typed.txt

expect_exit 0 sh -c '"$PROGRAM" drum.txt --gauges /dev/stdout | cat'
expect_text out '<title>Overbend gauges</title>'

mkfifo pipe
timeout 60 cat pipe > piped.html &
expect_exit 0 "$PROGRAM" drum.txt --gauges pipe
wait
expect_exit 0 "$PROGRAM" drum.txt --gauges saved.html
cmp saved.html piped.html

if [ -c /dev/full ]; then
  expect_exit 3 sh -c '"$PROGRAM" drum.txt > /dev/full'
  expect_text err 'the output is incomplete'
fi

expect_exit 0 "$PROGRAM" --help
expect_text out usage
