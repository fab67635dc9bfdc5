# Builds the library in a new folder, $work, for the scripts in test/. They start in the project's folder.
work=$(mktemp -d)
trap 'rm -rf "$work"' EXIT
stet build --lib c dispatcher.stet -o "$work"
cc -O2 -c "$work/dispatcher_rt.c" -o "$work/runtime.o"

# Usage: compile SOURCE PROGRAM FLAGS...
compile() {
  source=$1 program=$2
  shift 2
  c++ -std=c++17 -Wall -Wextra -Werror "$@" -Icpp -isystem "$work" "$source" \
    "$work/runtime.o" "$work/libdispatcher.a" -pthread -o "$work/$program"
}
