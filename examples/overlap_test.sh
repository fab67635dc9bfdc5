#!/bin/sh
# Runs builds of the demo at the same time, or kills one, and checks the pack that they leave.
# Usage: overlap_test.sh PROGRAM
. "$(dirname "$0")/test_helpers.sh"

# Usage: build_as NAME, which leaves NAME.errors and then NAME.status. It may be refused.
build_as() {
  status=0
  "$program" assets out > "$1.log" 2> "$1.errors" || status=$?
  echo $status > "$1.status"
}

# Usage: has_built NAME. If it hasn't, it has to have said why.
has_built() {
  read -r status < "$1.status"
  if [ "$status" = 0 ]; then return; fi
  [ "$status" = 1 ] && [ -s "$1.errors" ] || fail "a build exited with $status, and no reason"
  return 1
}

# Usage: expect_pack_matches_clean WHEN. The folder "clean" has to have been built already.
expect_pack_matches_clean() { cmp -s out/game.pack clean/game.pack || fail "the pack is wrong $1"; }

expect_recovery() {
  "$program" assets out > log || fail 'a build that ran alone failed'
  expect_pack_matches_clean 'after a build that ran alone'
}

start_afresh 'two builds at once'
"$program" assets clean > log
for _ in $(seq 200); do
  rm -rf out
  build_as first &
  build_as second
  wait
  built=0
  for name in first second; do
    if has_built $name; then built=1; fi
  done
  [ $built = 1 ] || fail 'both were refused'
  expect_recovery
done

# Stand-ins for the steps' tools. They count their calls, and stop before or after the one that HOLD
# names, until a second build has ended or has said that it's waiting.
mkdir tools
cat > tools/sh <<'END'
#!/bin/sh
real_path=${PATH#*:}
hold() {
  echo "$DEMO" > held
  for _ in $(seq 1000); do
    if [ -s second.status ] || [ -s second.errors ]; then return; fi
    sleep 0.01
  done
}

call=1
until (set -C; : > "calls/$call") 2> /dev/null; do call=$((call + 1)); done
if [ "$HOLD" = "before-$call" ]; then hold; fi
"$(PATH=$real_path command -v "${0##*/}")" "$@" || exit
if [ "$HOLD" = "after-$call" ]; then hold; fi
END
chmod +x tools/sh
for tool in sed sort cat; do ln -s sh tools/$tool; done

# Usage: start_held_build HOLD. The pipe makes `wait` wait for its steps too, even if it's killed.
start_held_build() {
  rm -rf calls held second.*
  mkdir calls
  HOLD=$1 PATH="$work/tools:$PATH" /bin/sh -c 'DEMO=$$ exec "$0" assets out' "$program" 2>&1 | cat > first.log &
  for _ in $(seq 1000); do
    if [ -s held ]; then return; fi
    sleep 0.01
  done
  fail 'the build never got that far'
}

# Wherever one build has got to, and whether or not it's killed there, a second that exits with 0
# leaves the right pack, and it stays right.
start_afresh 'counting the calls'
mkdir calls
PATH="$work/tools:$PATH" "$program" assets out > log
for call in $(ls calls); do
  for moment in before after; do
    for fate in running killed; do
      start_afresh "a second build, with the first $fate $moment call $call"
      start_held_build "$moment-$call"
      if [ $fate = killed ]; then kill -s KILL "$(cat held)"; fi
      printf 'hero\ndragon\n' > assets/manifest.txt
      echo h > assets/hero.txt
      timeout 5 "$program" assets clean > log || fail 'a build into another folder was held up'

      build_as second
      if has_built second; then expect_pack_matches_clean 'as the second build ends'; fi
      wait
      if has_built second; then expect_pack_matches_clean 'once the first has ended too'; fi
      expect_recovery
    done
  done
done

for signal in TERM KILL; do
  start_afresh "a build that's sent $signal as it packs"
  for n in $(seq 0 299); do
    echo "x$n" > "assets/x$n.txt"
    echo "x$n" >> assets/manifest.txt
  done
  "$program" assets out > log
  seq 100 > assets/castle.txt
  # Packing follows the castle, and takes a while. The pipe only ends when the steps have too.
  /bin/sh -c 'echo $$ > demo; exec "$0" assets out' "$program" 2>&1 | {
    grep -q 'ran cook castle'
    sleep 0.03
    kill -s $signal "$(cat demo)" || echo 'the build ended before it could be killed'
    echo c > assets/castle.txt
    build_as second
    cat > first.log
  }
  "$program" assets clean > log
  expect_recovery
  [ "$(wc -c < out/game.pack)" -eq 1460 ] || fail "the pack isn't 1,460 bytes"
done

# Before there was a lock, two builds could leave these empty files, with receipts that match them.
# The numbers come from the demo's `fingerprint`, a 128-bit FNV-1a that's written as its high and low halves.
start_afresh 'a folder that an older demo spoiled'
mkdir -p out/history
touch out/names out/game.pack
empty='7809847782465536322 7113472399480571277'  # Of no bytes.
scan=13260543030151940824 pack=13260543016311939544  # The steps' ids: the low halves for "scan" and "pack".
# That demo had no version in its sources. Those were a step's script and a newline, and for the scan, then
# the fingerprint of the sample manifest.
scan_sources='8304077022547987801 16663621506045256499'
pack_sources='12081409526157442404 17588230480084640719'
# A history has the duration, the sources, the output, the number of inputs, and each input's step and output.
echo "1 $scan_sources $empty 0" > out/history/$scan
echo "1 $pack_sources $empty 1 $scan $empty" > out/history/$pack
"$program" assets clean > log
expect_recovery
