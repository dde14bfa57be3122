#!/bin/sh
# Tests the output and exit codes of the built program, $PROGRAM. It runs in an empty folder.
set -e
set -u

# Runs a command, saves what it prints in the files out and err, and checks its exit code.
expect_exit() {
  expected_code=$1
  shift
  code=0
  "$@" > out 2> err || code=$?
  if [ "$code" != "$expected_code" ]; then
    echo "$*: expected exit code $expected_code, but got $code: $(cat err)"
    exit 1
  fi
}

expect_text() {
  grep -qF -- "$2" "$1" || { echo "expected '$2' in $1, but got: $(cat "$1")"; exit 1; }
}

printf 'labial: p f\nvowel: a\n' > classes
printf 'group,language,sounds\none,A,p a\none,B,f\n' > words
expect_exit 0 "$PROGRAM" align words classes
expect_text out 'B  f  -'

sample=$(dirname "$0")/../sample
expect_exit 1 "$PROGRAM" check "$sample/romance.tsv" "$sample/classes.txt"
expect_text out 'step: possible typing error in Spanish (line 63)'
expect_text out 'fame: possible borrowing in Spanish (line 69)'
expect_text out '2 findings in 24 groups.'

expect_exit 2 "$PROGRAM" align missing classes
expect_text err 'no such file or folder'

to_full_disk() { "$@" > /dev/full; }

for command in check align count; do
  expect_exit 2 to_full_disk "$PROGRAM" $command "$sample/romance.tsv" "$sample/classes.txt"
  expect_text err 'the output is incomplete'
done

expect_exit 0 "$PROGRAM" --help
expect_text out usage
expect_text out '( m u ) p a ( t i )'
