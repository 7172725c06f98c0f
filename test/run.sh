#!/bin/sh
# Tests the output and exit codes of the built program, $PROGRAM. It runs in an empty folder.
set -eu

# Runs a command, saves what it prints in the files out and err, and checks its exit code.
expect_exit() {
  expected_code=$1
  shift
  code=0
  "$@" > out 2> err || code=$?
  if [ "$code" != "$expected_code" ]; then
    echo "$*: expected exit code $expected_code, but got $code: $(cat err)"
    exit 1
  fi
}

expect_text() {
  grep -qF -- "$2" "$1" || { echo "expected '$2' in $1, but got: $(cat "$1")"; exit 1; }
}

printf 'ann begin\nann add 1 parcel 105 open Bakery\nann commit\n' > script
expect_exit 0 "$PROGRAM" run town/db script
expect_text out 'ann commit -> committed'

expect_exit 0 "$PROGRAM" run town/db < script
expect_text out 'refused: the case already exists'

expect_exit 0 "$PROGRAM" list "$PWD/town/db"
echo 'case 1 parcel 105 open Bakery' | diff - out

mkdir here
(cd here && "$PROGRAM" run . < ../script > /dev/null)
expect_exit 0 "$PROGRAM" list here
expect_text out Bakery

to_full_disk() { "$@" > /dev/full; }

printf 'a begin\na add %s parcel 1 open\na commit\n' 1 2 3 > three
expect_exit 101 to_full_disk "$PROGRAM" run untold three
mv err reason
expect_exit 0 "$PROGRAM" list untold
echo 'case 1 parcel 1 open' | diff - out
expect_text reason 'caselock: stopped because output was lost'

umask 022
expect_exit 0 "$PROGRAM" run private script
chmod 600 private/cases.log
printf 'half of a secret' >> private/cases.log
expect_exit 0 "$PROGRAM" list private
ls -l private/cases.dropped.1 > out
expect_text out -rw-------

expect_exit 2 "$PROGRAM" run town/db missing
expect_exit 3 "$PROGRAM" list missing

expect_exit 2 "$PROGRAM" run mistyped < town
expect_text err "\"standard input\": it's a folder"
expect_exit 2 "$PROGRAM" run mistyped /dev/stdin < town
[ ! -e mistyped ] || { echo 'a refused script left a folder behind'; exit 1; }

expect_exit 0 "$PROGRAM" --help
expect_text out usage
