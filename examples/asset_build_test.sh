#!/bin/sh
# Edits the sample assets between runs of the demo, and checks which steps run.
# Usage: asset_build_test.sh PROGRAM
. "$(dirname "$0")/test_helpers.sh"

# Usage: expect STATUS STEPS, where STEPS lists those that weren't skipped, in alphabetical order.
expect() {
  status=0
  "$program" assets out > log 2> errors || status=$?
  steps=$(sed '/^skipped/d' log | LC_ALL=C sort | paste -s -d , -)
  [ "$status $steps" = "$1 $2" ] || fail "expected '$1 $2', but got '$status $steps' $(cat errors)"
}

all_five='ran cook castle,ran cook dragon,ran cook hero,ran pack,ran scan'

expect_five_skips() {
  expect 0 ''
  [ "$(wc -l < log)" -eq 5 ] || fail "there weren't five steps"
}

start_afresh 'an asset that goes away and comes back'
expect 0 "$all_five"
mv assets/hero.txt away.txt
expect 1 'failed cook hero'
expect_lines out/cooked/hero "$hero"
expect_lines out/game.pack "$castle" "$dragon" "$hero"
mv away.txt assets/hero.txt
expect_five_skips

start_afresh "history that's cut short"
expect 0 "$all_five"
truncate -s 10 out/history/*
expect 0 "$all_five"
expect_lines out/game.pack "$castle" "$dragon" "$hero"
expect_five_skips

start_afresh 'a manifest with an empty line and a repeat, and then with nothing'
printf 'hero\n\ncastle\nhero\n' > assets/manifest.txt
expect 0 'ran cook castle,ran cook hero,ran pack,ran scan'
expect_lines out/game.pack "$castle" "$hero"
: > assets/manifest.txt
expect 0 'ran pack,ran scan'
cmp -s out/game.pack /dev/null || fail "the pack isn't empty"

start_afresh 'a name with a slash'
echo ../hero > assets/manifest.txt
expect 1 'ran scan'
expect_lines errors "an asset's name has a slash: ../hero"
[ ! -e out/game.pack ] || fail 'a pack was made'

start_afresh 'only one argument'
status=0
"$program" assets 2> errors || status=$?
[ $status = 2 ] || fail "it exited with $status"
expect_lines errors 'usage: asset_build ASSETS OUTPUT'

# Users keep their output folders, so the files' names, the steps' names and scripts, and the form of the
# history all have to last. These are the files that the demo wrote for the sample assets while
# `tool_version` was 2. Each row of numbers is a history file's name, and then its contents.
start_afresh 'a folder that an earlier demo made'
mkdir -p out/cooked out/history
printf '%s\n' castle dragon hero > out/names
printf '%s\n' "$castle" "$dragon" "$hero" > out/game.pack
for line in "$castle" "$dragon" "$hero"; do echo "$line" > "out/cooked/${line%%:*}"; done
# With no -r, `read` joins the lines that end in a backslash.
while read id history; do echo "$history" > "out/history/$id"; done <<'END'
13260543030151940824 5 8142188156643089076 14411689281566961643 7676429061052142346 12706288365112885918 0
13431137189867093927 3 16146931321219649600 502328992022077453 10785806367833096501 16258182149714404101 0
13437728660295527132 3 13798880224489161083 13714855469076150802 9086421567824714639 14631139155906916343 0
15339981055281731415 3 16965071527406138887 2958985523159584342 6244451306195341730 13032604190405337057 0
13260543016311939544 4 8036563397847593877 15161381014650082359 13084261142887762262 16119672988739961235 4 \
13260543030151940824 7676429061052142346 12706288365112885918 \
13431137189867093927 10785806367833096501 16258182149714404101 \
13437728660295527132 9086421567824714639 14631139155906916343 \
15339981055281731415 6244451306195341730 13032604190405337057
END
expect_five_skips

start_afresh 'one edit after another'
expect 0 "$all_five"
expect 0 ''

echo '# Only a comment.' >> assets/hero.txt
expect 0 'ran cook hero'

echo 'hero: and a shield' >> assets/hero.txt
expect 0 'ran cook hero,ran pack'

rm out/cooked/castle
expect 0 'ran cook castle'

echo 'damaged' > out/game.pack
expect 0 'ran pack'

echo 'troll' >> assets/manifest.txt
echo 'dragon: can fly' >> assets/dragon.txt
expect 1 'failed cook troll,ran cook dragon,ran scan'

echo 'troll: 50 health' > assets/troll.txt
expect 0 'ran cook troll,ran pack'

"$program" assets clean > log
cmp out/game.pack clean/game.pack
grep -q shield out/game.pack

# The steps' shell. It changes FILE as the step that writes STEP starts, and may undo that as it ends.
make_stand_in_shell <<'END'
case $draft in */out/*/"$STEP") ;; *) exec /bin/sh "$@" ;; esac
if [ -e "$FILE" ]; then cp -p "$FILE" original && echo dragon > "$FILE"; fi
/bin/sh "$@" || exit
# A file's times only move on with the clock's tick.
if [ "$UNDO" = in-the-step ] && [ -e original ]; then sleep 0.02 && cp -p original "$FILE"; fi
END

# Whatever changes during a build, the next one leaves what a clean build would, and the one after
# that runs nothing. Only a step's own output is left alone while it runs, as the README asks.
cp -R assets pristine
stale=0
for start in clean built; do
  for step in names cooked/hero game.pack; do
    for file in assets/manifest.txt assets/hero.txt out/names out/cooked/hero; do
      for undo in never in-the-step after-the-build; do
        if [ "$file" = "out/$step" ]; then continue; fi
        scene="from a $start start, $file changed while $step was made, undone $undo"
        rm -rf assets out clean original
        cp -R pristine assets
        if [ $start = built ]; then "$program" assets out > log; fi
        rm -f "out/$step"
        STEP=$step FILE=$file UNDO=$undo PATH="$work/tools:$PATH" "$program" assets out > log
        if [ $undo = after-the-build ] && [ -e original ]; then cp -p original "$file"; fi

        "$program" assets out > log
        "$program" assets clean > log
        if ! cmp -s out/game.pack clean/game.pack; then
          echo "$scene: the pack is stale"
          stale=1
        fi
        expect 0 ''
      done
    done
  done
done
exit $stale
