#!/bin/sh
# Links files to one another between runs of the demo, as a tool that saves disk space would.
# Usage: links_test.sh PROGRAM
set -e

program=$1
samples=$(cd "$(dirname "$0")/assets" && pwd)
work=$(mktemp -d)
trap 'rm -rf "$work"' EXIT
cd "$work"

fail() {
  echo "$scene: $1"
  exit 1
}

start_afresh() {
  scene=$1
  rm -rf assets out
  cp -R "$samples" assets
}

build() { timeout 10 "$program" assets out > log || fail 'the build failed'; }

expect_all_skipped() {
  build
  if grep -v '^skipped' log; then fail "that step wasn't skipped"; fi
}

# Usage: expect_lines FILE LINES...
expect_lines() {
  name=$1
  shift
  printf '%s\n' "$@" | cmp -s - "$name" || fail "$name has the wrong contents"
}

castle='castle: 4 towers, 1 moat'
dragon='dragon: 900 health, breathes fire'
hero='hero: 100 health, carries a sword'

for kind in -f -sf; do
  start_afresh "a cooked copy that's linked to its asset by ln $kind"
  echo 'hero: 1' > assets/hero.txt
  build
  ln $kind "$work/assets/hero.txt" out/cooked/hero
  echo 'hero: shield' >> assets/hero.txt
  build
  expect_lines assets/hero.txt 'hero: 1' 'hero: shield'
  expect_lines out/game.pack "$castle" "$dragon" 'hero: 1' 'hero: shield'
done

start_afresh 'two cooked copies that are linked together'
cp assets/hero.txt assets/dragon.txt
build
ln -f out/cooked/hero out/cooked/dragon
echo 'dragon: new' > assets/dragon.txt
build
expect_lines out/game.pack "$castle" 'dragon: new' "$hero"
expect_all_skipped
