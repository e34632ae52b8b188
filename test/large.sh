#!/bin/sh
# Draws rigs far larger than any real one. $PROGRAM is the built program.
set -eu

expect_count() {
  found=$(grep -cF -- "$2" "$1" || true)
  [ "$found" = "$3" ] || { echo "expected $3 of '$2' in $1, but found $found"; exit 1; }
}

# One rope with 100,000 strands on the log.
awk 'BEGIN {
  printf "anchor oak\nrope fall: "
  for (i = 0; i < 50000; i++) printf "oak > log > "
  print "horse"
}' > long.rig
timeout 20 "$PROGRAM" long.rig -o long.svg
expect_count long.svg '>Advantage 100000 : 1<' 1
expect_count long.svg '>fall: 1 P<' 100000
expect_count long.svg '>load 99999 P<' 1

# A thousand blocks, each doubling the pull, so that the advantage is 2 to the power of 1,000.
awk 'BEGIN {
  print "anchor oak\nrope choker: log > b1"
  for (i = 1; i <= 1000; i++) {
    print "block b" i "\nrope r" i ": oak > b" i " > " (i < 1000 ? "b" (i + 1) : "horse")
  }
}' > deep.rig
timeout 20 "$PROGRAM" deep.rig -o deep.svg
expect_count deep.svg '>Advantage 10715086071862673209484250490600018' 1
expect_count deep.svg '24386837205668069376 : 1<' 1
expect_count deep.svg 'class="wheel"' 1000

# The same rig, with three more blocks between two of its runners, two of which can't balance.
sed 's/> b500 > b501$/> b500 > tie/' deep.rig > faulty.rig
cat >> faulty.rig <<'RIG'
block a
block b
block tie
rope x: a > log > oak > b > oak
rope y: tie > a > b > log
rope z: tie > b501
RIG
code=0
timeout 20 "$PROGRAM" faulty.rig -o faulty.svg 2> refusal || code=$?
[ "$code" = 1 ] || { echo "expected exit code 1 for faulty.rig, but got $code"; exit 1; }
expect_count refusal "block 'b' can't balance: rope 'x' would hang slack" 1
