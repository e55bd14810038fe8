#!/bin/sh
# Takes the built program, $PROGRAM, through a pool's life on a real disk, with files large enough
# to cross windows, tiers and drives. It runs in an empty folder.
set -eu

parity() { "$PROGRAM" pool "$@"; }

expect_failure() {
  code=0
  parity "$@" > log 2>&1 || code=$?
  [ "$code" = 1 ] || { echo "$*: expected exit code 1, but got $code: $(cat log)"; exit 1; }
}

expect_within_capacity() {
  used=$(cat "pool/$1"/* | wc -c)
  [ "$used" -le "$2" ] || { echo "$1 holds $used bytes, which is over $2"; exit 1; }
}

mkdir -p ann/raw "bob & zoë"
for number in 1 2 3 4; do head -c "2500000$number" /dev/urandom > "ann/raw/$number.cr3"; done
: > ann/empty
head -c 120000000 /dev/urandom > "bob & zoë/film.mov"

parity add home/red 130MB > log
parity add home/blue 70MB > log
parity add studio/tower 110MB > log
parity add aunt/pocket 80MB > log
parity put ann > log

# The film doesn't fit in protected space until another drive is added.
expect_failure put "bob & zoë"
parity put "bob & zoë" --allow-unprotected > log
grep -q 'film.mov is unprotected' log
parity add bank/box 60MB > log
grep -q 'bank/box .*film.mov' log
[ "$(parity list | grep -c '^protected')" = 6 ]

for location in home studio aunt bank; do
  rm -rf "pool/$location" out
  expect_failure status
  parity get --to out > log
  diff -r ann out/ann
  diff -r "bob & zoë" "out/bob & zoë"
  parity rebuild > log
  parity check > log
done

# Rot is remembered, even by two checks at once, and is mended in place.
printf rotten | dd of=pool/home/red/blocks bs=1 seek=5000000 conv=notrunc 2> log
blocks=$(ls -i pool/home/red/blocks)
parity check > other_log 2> other_errors &
expect_failure check
wait $! && exit 1
[ ! -s other_errors ]
expect_failure status
grep -q '^home/red .*faulty' log
parity rebuild > log
[ "$(ls -i pool/home/red/blocks)" = "$blocks" ]
parity check > log

expect_within_capacity home/red 130000000
expect_within_capacity home/blue 70000000
expect_within_capacity studio/tower 110000000
expect_within_capacity aunt/pocket 80000000
expect_within_capacity bank/box 60000000

# After a fire, home becomes one large drive. Then that and the parity drive each become two.
rm -r pool/home
parity replace home flat/big 300MB > log
parity replace studio/tower studio/left 50MB studio/right 90MB > log
parity replace flat flat/one 150MB flat/two 150MB > log
rm -r pool/studio/tower pool/flat/big
parity check > log

for location in flat studio aunt bank; do
  rm -r out
  mv "pool/$location" away
  parity get --to out > log
  diff -r ann out/ann
  diff -r "bob & zoë" "out/bob & zoë"
  mv away "pool/$location"
done

expect_within_capacity studio/left 50000000
expect_within_capacity flat/one 150000000
