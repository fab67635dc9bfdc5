# What the demo's tests share. Each takes the demo's program as its argument, and runs in a new folder, $work.
set -e

program=$1
samples=$(cd "$(dirname "$0")/assets" && pwd)
work=$(mktemp -d)
trap 'rm -rf "$work"' EXIT
cd "$work"

fail() {
  echo "$scene: $1"
  exit 1
}

# Usage: start_afresh SCENE. Leaves a fresh copy of the sample assets, and no output folder.
start_afresh() {
  scene=$1
  rm -rf assets out clean
  cp -R "$samples" assets
}

# Usage: expect_lines FILE LINES...
expect_lines() {
  name=$1
  shift
  printf '%s\n' "$@" | cmp -s - "$name" || fail "$name has the wrong contents"
}

# The sample assets, once they're cooked.
castle='castle: 4 towers, 1 moat'
dragon='dragon: 900 health, breathes fire'
hero='hero: 100 health, carries a sword'

# Makes tools/sh from standard input. With tools first in PATH, that stands in for the steps' shell. The
# demo starts a step as `sh -c SCRIPT sh SOURCE DRAFT OUTPUT`, and the stand-in gets names for the last three.
make_stand_in_shell() {
  mkdir -p tools
  {
    echo '#!/bin/sh'
    echo 'source=$4 draft=$5 output_folder=$6'
    cat
  } > tools/sh
  chmod +x tools/sh
}
