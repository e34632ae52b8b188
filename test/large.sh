#!/bin/sh
# Draws rigs far larger than any real one. $PROGRAM is the built program.
set -eu

expect_count() {
  found=$(grep -cF -- "$2" "$1" || true)
  [ "$found" = "$3" ] || { echo "expected $3 of '$2' in $1, but found $found"; exit 1; }
}

# One rope with 100,000 strands on the log.
awk 'BEGIN {
  printf "anchor oak\nrope fall: "
  for (i = 0; i < 50000; i++) printf "oak > log > "
  print "horse"
}' > long.rig
timeout 20 "$PROGRAM" long.rig -o long.svg
expect_count long.svg '>Advantage 100000 : 1<' 1
expect_count long.svg '>fall: 1 P<' 100000
expect_count long.svg '>load 99999 P<' 1

printf 'at oak: 1000\nat horse: 0.1\n' >> long.rig
timeout 20 "$PROGRAM" long.rig -o long.svg
expect_count long.svg '>horse: 100000000.0 m ahead<' 1
expect_count long.svg '>The pull ends when log meets oak.<' 1
expect_count long.svg '>fall: 99999000.1 m<' 1

printf 'haul 999.9\noverrun 1000\n' >> long.rig
timeout 20 "$PROGRAM" long.rig -o long.svg
expect_count long.svg '>horse: 99991000.0 m ahead<' 1
expect_count long.svg '>The overrun takes the log 0.0 m past its mark.<' 1

sed 's/^haul .*/haul 1000/' long.rig > jammed.rig
timeout 20 "$PROGRAM" jammed.rig -o long.svg
expect_count long.svg '>The rig runs out while the horse still has 1000.0 m to walk.<' 1

# So long a rig is safe from --out too.
cp long.rig kept.rig
code=0
timeout 20 "$PROGRAM" long.rig -o kept.rig 2> refusal || code=$?
[ "$code" = 2 ] || { echo "expected exit code 2 for -o kept.rig, but got $code"; exit 1; }
cmp long.rig kept.rig

# A thousand blocks, each doubling the pull, so that the advantage is 2 to the power of 1,000.
awk 'BEGIN {
  print "anchor oak\nrope choker: log > b1"
  for (i = 1; i <= 1000; i++) {
    print "block b" i "\nrope r" i ": oak > b" i " > " (i < 1000 ? "b" (i + 1) : "horse")
  }
}' > deep.rig
timeout 20 "$PROGRAM" deep.rig -o deep.svg
expect_count deep.svg '>Advantage 10715086071862673209484250490600018' 1
expect_count deep.svg '24386837205668069376 : 1<' 1
expect_count deep.svg 'class="wheel"' 1000

# The last block moves 2 to the power of 999 times as far as the log, so the log hardly stirs.
awk '{ print } $1 == "block" { print "at " $2 ": " substr($2, 2) / 10 }' deep.rig > paced.rig
printf 'at oak: 1000\nat horse: 200\nhaul 8\n' >> paced.rig
timeout 20 "$PROGRAM" paced.rig -o paced.svg
expect_count paced.svg '>log: 0.0 m ahead<' 1
expect_count paced.svg '>b1000: 900.0 m ahead<' 1
expect_count paced.svg '>horse: 1800.0 m ahead<' 1
expect_count paced.svg '>The pull ends when b1000 meets oak.<' 1
expect_count paced.svg '>The log is still 8.0 m short.<' 1

echo 'overrun 1000' >> paced.rig
timeout 20 "$PROGRAM" paced.rig -o overrun.svg
cmp paced.svg overrun.svg

# The deep rig, with three more blocks between two of its runners, two of which can't balance.
sed 's/> b500 > b501$/> b500 > tie/' deep.rig > faulty.rig
cat >> faulty.rig <<'RIG'
block a
block b
block tie
rope x: a > log > oak > b > oak
rope y: tie > a > b > log
rope z: tie > b501
RIG
code=0
timeout 20 "$PROGRAM" faulty.rig -o faulty.svg 2> refusal || code=$?
[ "$code" = 1 ] || { echo "expected exit code 1 for faulty.rig, but got $code"; exit 1; }
expect_count refusal "block 'b' can't balance: rope 'x' would hang slack" 1
