#!/bin/sh
# Edits the sample assets between runs of the demo, and checks which steps run.
# Usage: asset_build_test.sh PROGRAM
set -e

program=$1
work=$(mktemp -d)
trap 'rm -rf "$work"' EXIT
cp -R "$(dirname "$0")/assets" "$work/assets"
cd "$work"

# Usage: expect STATUS STEPS, where STEPS lists those that weren't skipped, in alphabetical order.
expect() {
  status=0
  "$program" assets out > log 2> errors || status=$?
  steps=$(sed '/^skipped/d' log | LC_ALL=C sort | paste -s -d , -)
  if [ "$status $steps" != "$1 $2" ]; then
    echo "expected '$1 $2', but got '$status $steps'"
    cat errors
    exit 1
  fi
}

expect 0 'ran cook castle,ran cook dragon,ran cook hero,ran pack,ran scan'
expect 0 ''

echo '# Only a comment.' >> assets/hero.txt
expect 0 'ran cook hero'

echo 'hero: and a shield' >> assets/hero.txt
expect 0 'ran cook hero,ran pack'

rm out/cooked/castle
expect 0 'ran cook castle'

echo 'damaged' > out/game.pack
expect 0 'ran pack'

echo 'troll' >> assets/manifest.txt
echo 'dragon: can fly' >> assets/dragon.txt
expect 1 'failed cook troll,ran cook dragon,ran scan'

echo 'troll: 50 health' > assets/troll.txt
expect 0 'ran cook troll,ran pack'

"$program" assets clean > log
cmp out/game.pack clean/game.pack
grep -q shield out/game.pack

# The steps' shell, which can change a file just as one of them starts.
mkdir tools
cat > tools/sh <<'END'
#!/bin/sh
case $5 in */out/"$STEP") echo dragon > "$FILE" ;; esac
exec /bin/sh "$@"
END
chmod +x tools/sh

# The hero is saved while the build runs, and that edit is undone afterward.
cp assets/hero.txt original
rm out/cooked/hero
STEP=cooked/hero FILE=assets/hero.txt PATH="$work/tools:$PATH" "$program" assets out > log
cp original assets/hero.txt
expect 0 'ran cook hero,ran pack'
cmp out/game.pack clean/game.pack
