#!/bin/sh
# Builds the library, and runs the C++ tests against it. It starts in the project's folder.
set -e

work=$(mktemp -d)
trap 'rm -rf "$work"' EXIT
stet build --lib c dispatcher.stet -o "$work"
cc -O2 -c "$work/dispatcher_rt.c" -o "$work/runtime.o"

# Usage: compile SOURCE PROGRAM FLAGS...
compile() {
  source=$1 program=$2
  shift 2
  c++ -std=c++17 -Wall -Wextra -Werror "$@" -Icpp -isystem "$work" "$source" \
    "$work/runtime.o" "$work/libdispatcher.a" -pthread -o "$work/$program"
}

# The sanitizers also fail the test if the wrapper leaks what the library gave it.
compile cpp/tests/interface.cpp interface -fsanitize=address,undefined -fno-sanitize-recover=all
"$work/interface"

compile cpp/tests/scale.cpp scale -O2
"$work/scale" 100000

compile examples/asset_build.cpp asset_build -O1
sh examples/asset_build_test.sh "$work/asset_build"
sh examples/overlap_test.sh "$work/asset_build"
