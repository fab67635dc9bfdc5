#!/bin/sh
# Builds the demo, and runs its tests.
set -e
. cpp/tests/compile.sh

compile examples/asset_build.cpp asset_build -O1
for script in examples/*_test.sh; do sh "$script" "$work/asset_build"; done
