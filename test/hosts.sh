#!/bin/sh
# Runs the C++ tests against the library.
set -e
. cpp/tests/compile.sh

# The sanitizers also fail the test if the wrapper leaks what the library gave it.
compile cpp/tests/interface.cpp interface -fsanitize=address,undefined -fno-sanitize-recover=all
"$work/interface"

# The README's first program has to print what the README says.
sed -n '/^#include <deque>/,/^}/p' README.md > "$work/first.cpp"
compile "$work/first.cpp" first
"$work/first" > "$work/first.log"
printf 'launch %s\n' 2 1 3 | cmp - "$work/first.log"

sed -n '/^bool try_limits/,/^}/p' README.md > "$work/readme.hpp"
compile cpp/tests/limits.cpp try_limits -O2
"$work/try_limits"

compile cpp/tests/scale.cpp scale -O2
"$work/scale" 100000

compile cpp/tests/rebuild.cpp rebuild -O2
"$work/rebuild"
