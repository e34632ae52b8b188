#!/bin/sh
# Tests the output and exit codes of the built program, $PROGRAM. It runs in an empty folder.
set -eu

# Runs a command, saves what it prints in the files out and err, and checks its exit code.
expect_exit() {
  expected_code=$1
  shift
  code=0
  "$@" > out 2> err || code=$?
  if [ "$code" != "$expected_code" ]; then
    echo "$*: expected exit code $expected_code, but got $code: $(cat err)"
    exit 1
  fi
}

expect_text() {
  grep -qF -- "$2" "$1" || { echo "expected '$2' in $1, but got: $(cat "$1")"; exit 1; }
}

examples=$(dirname "$0")/../examples

# Draws an example, and checks its advantage and the load on one anchor.
expect_sheet() {
  expect_exit 0 "$PROGRAM" "$examples/$1.rig" -o sheet.svg
  expect_text sheet.svg ">Advantage $2<"
  expect_text sheet.svg ">load $3<"
  expect_text sheet.svg 'assumes parallel ropes and no friction. It gives no safe working load.'

  # The same rig always gives the same sheet.
  expect_exit 0 "$PROGRAM" < "$examples/$1.rig"
  cmp out sheet.svg
}

expect_sheet change-of-direction '1 : 1' '2 P'
expect_sheet luff-tackle '3 : 1' '2 P'
expect_sheet spanish-burton '4 : 1' '5 P'
expect_sheet tackle-on-tackle '6 : 1' '4 P'
expect_sheet tree-to-tree '2 : 1' '3 P'
expect_text sheet.svg '>at 8.0 m<'
expect_text sheet.svg '>The log is still 2.5 m short.<'
expect_sheet overrun '3 : 1' '2 P'
expect_text sheet.svg '>The overrun takes the log 0.5 m past its mark.<'

expect_exit 0 "$PROGRAM" "$examples/luff-tackle.rig" --text
expect_text out 'big oak: 2 P'

expect_exit 1 "$PROGRAM" "$examples/no-choker.rig" -o refused.svg
expect_text err "block 'runner' can't balance"
[ ! -e refused.svg ]

# A rig on standard input is as safe from --out as one that's named.
cp "$examples/luff-tackle.rig" mine.rig
expect_exit 2 "$PROGRAM" -o mine.rig < mine.rig
cmp mine.rig "$examples/luff-tackle.rig"

# So is any other rig, even through a link.
ln -s mine.rig link.svg
expect_exit 2 "$PROGRAM" "$examples/spanish-burton.rig" -o link.svg
expect_text err '--out would overwrite a rig'
cmp mine.rig "$examples/luff-tackle.rig"

# A pipe or a device is written to, and never read.
"$PROGRAM" mine.rig > luff.svg
mkfifo pipe
timeout 20 cat pipe > piped.svg &
expect_exit 0 timeout 20 "$PROGRAM" mine.rig -o pipe
wait
cmp piped.svg luff.svg
expect_exit 0 timeout 20 "$PROGRAM" mine.rig -o /dev/null
expect_exit 0 "$PROGRAM" mine.rig -o /dev/stdout
cmp out luff.svg
"$PROGRAM" mine.rig -o /dev/stdout >> out
cat luff.svg luff.svg | cmp - out

expect_exit 3 "$PROGRAM" missing
expect_text err 'no such file or folder'

expect_exit 0 "$PROGRAM" --help
expect_text out usage
