#!/bin/sh
# Tests the output and exit codes of the built program, $PROGRAM. It runs in an empty folder.
set -eu

# Runs a command, saves what it prints in the files out and err, and checks its exit code.
expect_exit() {
  expected_code=$1
  shift
  code=0
  "$@" > out 2> err || code=$?
  if [ "$code" != "$expected_code" ]; then
    echo "$*: expected exit code $expected_code, but got $code: $(cat err)"
    exit 1
  fi
}

expect_text() {
  grep -qF -- "$2" "$1" || { echo "expected '$2' in $1, but got: $(cat "$1")"; exit 1; }
}

mkdir art
printf 'P6 2 1 255\nabcxyz' > art/wall.ppm
expect_exit 0 "$PROGRAM" encode art -o v1
expect_exit 0 "$PROGRAM" decode v1 -o seen
expect_text seen/wall.pam xyz

expect_exit 1 "$PROGRAM" encode missing -o v1
expect_text err 'no such file or folder'

# The artwork folder may be a link, but can't have one inside it.
ln -s art linked
expect_exit 0 "$PROGRAM" encode linked -o v1
ln -s ../seen art/env
expect_exit 1 "$PROGRAM" update linked --old v1 --budget 1kB --floor 30 -o v2 --patch patch
expect_text err '"linked/env" is a link'
[ ! -e v2 ]
[ ! -e patch ]
rm art/env

# A pipe can't be saved to, and isn't waited on.
mkfifo pipe
expect_exit 1 timeout 10 "$PROGRAM" update art --old v1 --budget 1kB --floor 30 -o v2 --patch pipe
expect_text err 'pipe'
[ ! -e v2 ]

# Every output treats each kind of place alike, and at once.
expect_exit 0 "$PROGRAM" update art --old v1 --budget 1kB --floor 30 -o v2 --patch patch
ln -s pipe link_to_pipe
ln -s nothing link_to_nothing
for command in 'encode art -o' 'apply v1 patch -o' \
  'update art --old v1 --budget 1kB --floor 30 --patch patch -o' \
  'update art --old v1 --budget 1kB --floor 30 -o v2 --patch'; do
  for place in pipe link_to_pipe seen /dev/stdout; do
    expect_exit 1 timeout 10 "$PROGRAM" $command $place
  done

  expect_exit 0 timeout 10 "$PROGRAM" $command link_to_nothing
  rm nothing
done

expect_exit 0 "$PROGRAM" encode art -o /dev/null
expect_exit 0 "$PROGRAM" apply v1 patch -o /dev/null

# An update that can't save one output leaves the other alone, and makes no file.
mkdir kept
echo earlier > kept/file
for place in nodir/x pipe link_to_pipe seen /dev/stdout /dev/full /dev/null; do
  for other in kept/file kept/new; do
    for outputs in "-o $place --patch $other" "-o $other --patch $place"; do
      expect_exit 1 timeout 10 "$PROGRAM" update art --old v1 --budget 1kB --floor 30 $outputs
      expect_text err "$place"
      expect_exit 3 timeout 10 "$PROGRAM" update art --old v1 --budget 1 --floor 30 $outputs
      [ "$(ls -A kept) $(cat kept/file)" = 'file earlier' ]
    done
  done
done

# Standard output is refused even if it leads to a file that already holds the very same patch.
cp patch printed
print_patch() {
  "$PROGRAM" update art --old v1 --budget 1kB --floor 30 -o v2 --patch /dev/stdout >> printed
}

expect_exit 1 print_patch
cmp patch printed

expect_exit 0 "$PROGRAM" --help
expect_text out usage
expect_exit 0 "$PROGRAM" update --help
expect_text out 'whether kept, half replaced or encoded afresh'

# At 36 dB the demo has 332 busy blocks, and --allow-busy excuses no others.
python3 "$(dirname "$0")/../demo/paint.py" .
expect_exit 0 "$PROGRAM" encode art1 -o v1
update_demo() { "$PROGRAM" update art2 --old v1 -o v2 --patch patch --floor 36 "$@"; }
expect_exit 4 update_demo --budget 1MB
expect_text err ': 332 blocks'
expect_exit 3 update_demo --budget 12190 --allow-busy
expect_text err 'it needs 12191 bytes'
expect_exit 0 update_demo --budget 12191 --allow-busy
awk '/below the floor/ { total += $(NF - 3) } END { print "shipped " total " below" }' out > total
expect_text total 'shipped 332 below'

# Updates at once all succeed, and leave a build and its patch, whether or not there were any.
mkdir raced
race() { "$PROGRAM" update art2 --old v1 --floor 30 --allow-busy "$@" > /dev/null; }
for round in $(seq 40); do
  if [ $((round % 2)) = 0 ]; then rm raced/*; fi
  race --budget 12kB -o raced/v2 --patch raced/p & first=$!
  race --budget 13kB -o raced/v2 --patch raced/p & second=$!
  race --budget 14kB -o raced/v3 --patch raced/q
  wait $first
  wait $second
  expect_exit 0 "$PROGRAM" apply v1 raced/p -o patched
  cmp patched raced/v2
  [ "$(echo $(ls -A raced))" = 'p q v2 v3' ]
done
