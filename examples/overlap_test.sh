#!/bin/sh
# Runs builds of the demo at the same time, and checks the pack that they leave.
# Usage: overlap_test.sh PROGRAM
set -e

program=$1
samples=$(cd "$(dirname "$0")/assets" && pwd)
work=$(mktemp -d)
trap 'rm -rf "$work"' EXIT
cd "$work"

fail() {
  echo "$scene: $1"
  exit 1
}

start_afresh() {
  scene=$1
  rm -rf assets out clean
  cp -R "$samples" assets
}

# Usage: build_as NAME, which leaves NAME.errors and then NAME.status. It may be refused.
build_as() {
  status=0
  "$program" assets out > "$1.log" 2> "$1.errors" || status=$?
  echo $status > "$1.status"
}

# Usage: has_built NAME. If it hasn't, it has to have said why.
has_built() {
  read -r status < "$1.status"
  if [ "$status" = 0 ]; then return; fi
  [ "$status" = 1 ] && [ -s "$1.errors" ] || fail "a build exited with $status, and no reason"
  return 1
}

expect_right_pack() { cmp -s out/game.pack clean/game.pack || fail "the pack is wrong $1"; }

expect_recovery() {
  "$program" assets out > log || fail 'a build that ran alone failed'
  expect_right_pack 'after a build that ran alone'
}

start_afresh 'two builds at once'
"$program" assets clean > log
for _ in $(seq 200); do
  rm -rf out
  build_as first &
  build_as second
  wait
  built=0
  for name in first second; do
    if has_built $name; then built=1; fi
  done
  [ $built = 1 ] || fail 'both were refused'
  expect_recovery
done
