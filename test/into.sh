#!/bin/sh
# Puts overlapping cards into one folder with the built program, $PROGRAM, on a real disk. It runs
# in an empty folder.
set -eu

parity() { "$PROGRAM" pool "$@"; }

expect_refusal() {
  reason=$1
  shift
  code=0
  parity "$@" > log 2>&1 || code=$?
  [ "$code" = 1 ] && grep -q "$reason" log || { echo "$*: exit code $code: $(cat log)"; exit 1; }
}

mkdir -p card/DCIM/100
head -c 30000001 /dev/urandom > card/DCIM/100/IMG_1.CR3
cp -R card spare
echo dance > spare/DCIM/100/IMG_2.CR3

# There's room for just one copy.
parity add home/red 40MB > log
parity add studio/tower 40MB > log
parity put card/DCIM spare/DCIM --into 2027/ann > log
[ "$(cat log)" = 'Stored 2 files (30.0 MB).' ]

# The same name, size and time don't make it the same photo.
printf 'another camera' | dd of=card/DCIM/100/IMG_1.CR3 bs=1 seek=29999987 conv=notrunc 2> log
touch -r spare/DCIM/100/IMG_1.CR3 card/DCIM/100/IMG_1.CR3
expect_refusal 'they differ' put spare/DCIM card/DCIM --into 2027/ann --replace

# The longest names that are stored can be restored.
echo paid > f
part=$(printf '%0255d' 0)
deep=$(printf '%0199d/' $(seq 20))$(printf '%089d' 0)
for folder in "$part" "$(echo "$part" | LC_ALL=C tr 0 '\377')" "$deep"; do
  expect_refusal 'too long' put f --into "${folder}0"
  parity put f --into "$folder" > log
  parity get "$folder" --to o > log
  cmp f "o/$folder/f"
  rm -r o
done

rm -r pool/home
parity get 2027/ann --to out > log
diff -r spare/DCIM out/2027/ann
