#!/bin/sh
# Edits the sample assets between runs of the demo, and checks which steps run.
# Usage: asset_build_test.sh PROGRAM
. "$(dirname "$0")/test_helpers.sh"

# Usage: expect STATUS STEPS, where STEPS lists those that weren't skipped, in alphabetical order.
expect() {
  status=0
  "$program" assets out > log 2> errors || status=$?
  steps=$(sed '/^skipped/d' log | LC_ALL=C sort | paste -s -d , -)
  [ "$status $steps" = "$1 $2" ] || fail "expected '$1 $2', but got '$status $steps' $(cat errors)"
}

start_afresh 'one edit after another'
expect 0 'ran cook castle,ran cook dragon,ran cook hero,ran pack,ran scan'
expect 0 ''

echo '# Only a comment.' >> assets/hero.txt
expect 0 'ran cook hero'

echo 'hero: and a shield' >> assets/hero.txt
expect 0 'ran cook hero,ran pack'

rm out/cooked/castle
expect 0 'ran cook castle'

echo 'damaged' > out/game.pack
expect 0 'ran pack'

echo 'troll' >> assets/manifest.txt
echo 'dragon: can fly' >> assets/dragon.txt
expect 1 'failed cook troll,ran cook dragon,ran scan'

echo 'troll: 50 health' > assets/troll.txt
expect 0 'ran cook troll,ran pack'

"$program" assets clean > log
cmp out/game.pack clean/game.pack
grep -q shield out/game.pack

# The steps' shell. It changes FILE as the step that writes STEP starts, and may undo that as it ends.
make_stand_in_shell <<'END'
case $draft in */out/*/"$STEP") ;; *) exec /bin/sh "$@" ;; esac
if [ -e "$FILE" ]; then cp -p "$FILE" original && echo dragon > "$FILE"; fi
/bin/sh "$@" || exit
# A file's times only move on with the clock's tick.
if [ "$UNDO" = in-the-step ] && [ -e original ]; then sleep 0.02 && cp -p original "$FILE"; fi
END

# Whatever changes during a build, the next one leaves what a clean build would, and the one after
# that runs nothing. Only a step's own output is left alone while it runs, as the README asks.
cp -R assets pristine
stale=0
for start in clean built; do
  for step in names cooked/hero game.pack; do
    for file in assets/manifest.txt assets/hero.txt out/names out/cooked/hero; do
      for undo in never in-the-step after-the-build; do
        if [ "$file" = "out/$step" ]; then continue; fi
        scene="from a $start start, $file changed while $step was made, undone $undo"
        rm -rf assets out clean original
        cp -R pristine assets
        if [ $start = built ]; then "$program" assets out > log; fi
        rm -f "out/$step"
        STEP=$step FILE=$file UNDO=$undo PATH="$work/tools:$PATH" "$program" assets out > log
        if [ $undo = after-the-build ] && [ -e original ]; then cp -p original "$file"; fi

        "$program" assets out > log
        "$program" assets clean > log
        if ! cmp -s out/game.pack clean/game.pack; then
          echo "$scene: the pack is stale"
          stale=1
        fi
        expect 0 ''
      done
    done
  done
done
exit $stale
