#!/bin/sh
# Links files to one another between runs of the demo, as a tool that saves disk space would.
# Usage: links_test.sh PROGRAM
. "$(dirname "$0")/test_helpers.sh"

build() { timeout 10 "$program" assets out > log || fail 'the build failed'; }

expect_all_skipped() {
  build
  if grep -v '^skipped' log; then fail "that step wasn't skipped"; fi
}

for kind in -f -sf; do
  start_afresh "a cooked copy that's linked to its asset by ln $kind"
  echo 'hero: 1' > assets/hero.txt
  build
  ln $kind "$work/assets/hero.txt" out/cooked/hero
  echo 'hero: shield' >> assets/hero.txt
  build
  expect_lines assets/hero.txt 'hero: 1' 'hero: shield'
  expect_lines out/game.pack "$castle" "$dragon" 'hero: 1' 'hero: shield'
done

start_afresh 'two cooked copies that are linked together'
cp assets/hero.txt assets/dragon.txt
build
ln -f out/cooked/hero out/cooked/dragon
echo 'dragon: new' > assets/dragon.txt
build
expect_lines out/game.pack "$castle" 'dragon: new' "$hero"
expect_all_skipped

# In this project the manifest, the names, the assets and their cooked copies are all the same, so a
# link between any two of those leaves every step current.
start_afresh 'building the twins'
rm assets/*
for name in manifest dragon hero; do printf 'dragon\nhero\n' > assets/$name.txt; done
build
mkdir -p twins/other/folder
cp assets/hero.txt twins/other/file
cp -R out/cooked/. twins/other/folder
mkfifo twins/other/pipe
mv assets out twins

start_as_twins() {
  scene=$1
  rm -rf assets out other
  cp -R twins/. .
}

# Usage: edit NAME. The comment makes the file differ from what's made of it.
edit() {
  case $1 in
    manifest) printf '# Just one.\nhero\n' > assets/manifest.txt ;;
    *) printf '# New.\n%s: new\n' "$1" > "assets/$1.txt" ;;
  esac
}

all_but_the_output() { grep -r '' assets other | sort; }

# Works out the pack from the assets, without running the demo.
expect_pack_matches_assets() {
  grep -v '^#' assets/manifest.txt | while read -r name; do grep -v '^#' "assets/$name.txt"; done |
    cmp -s - out/game.pack || fail 'the pack is wrong'
}

# Usage: try_link KIND PLACES TARGET EDIT. Whatever is linked to what, the build succeeds with the right
# pack and changes nothing outside its folder, and the next has nothing to do.
try_link() {
  start_as_twins "ln $1 $3 $2, and an edit of $4"
  for place in $2; do
    rm -r "$place"
    ln "$1" "$work/$3" "$place"
  done
  edit "$4"
  before=$(all_but_the_output)
  build
  [ "$(all_but_the_output)" = "$before" ] || fail 'a file outside the output folder was changed'
  expect_pack_matches_assets
  expect_all_skipped
}

made='out/names out/cooked/dragon out/cooked/hero out/game.pack'
for edited in hero manifest; do
  for places in $made 'out/history/*'; do
    for target in assets/manifest.txt assets/dragon.txt assets/hero.txt other/file $made; do
      if [ $target = "$places" ]; then continue; fi
      for kind in -f -sf; do try_link $kind "$places" $target $edited; done
    done
    for target in other/missing other/folder other/pipe "$places"; do try_link -sf "$places" "$target" $edited; done
  done
  for place in out/cooked out/history; do
    for target in assets other/folder other/missing; do try_link -sf $place $target $edited; done
  done
done

# A link alone makes no step run.
for kind in -f -sf; do
  start_as_twins "ln $kind, and no edit"
  for place in out/names out/cooked/*; do ln $kind "$work/assets/hero.txt" "$place"; done
  expect_all_skipped
done

# A link may also be made after the build has begun. This shell makes one as each step starts.
make_stand_in_shell <<'END'
name=${draft#*/out/*/}  # Drafts are in a folder of their own, under the names that they'll take.
if [ -n "$source" ]; then ln "$KIND" "$source" "$output_folder/$name"; fi
exec /bin/sh "$@"
END
for kind in -f -sf; do
  start_as_twins "ln $kind, from each step's source to its output, as it starts"
  edit manifest
  edit hero
  before=$(all_but_the_output)
  (KIND=$kind PATH="$work/tools:$PATH" && export KIND && build)
  [ "$(all_but_the_output)" = "$before" ] || fail 'a source was changed'
  expect_pack_matches_assets
done

# A source may be the link, so that its contents are kept in the output folder.
start_afresh "an asset that's a link to its cooked copy"
echo 'hero: 1' > assets/hero.txt
build
ln -sf ../out/cooked/hero assets/hero.txt
echo 'hero: shield' >> assets/hero.txt
build
expect_lines out/game.pack "$castle" "$dragon" 'hero: 1' 'hero: shield'
expect_all_skipped
echo '# A comment.' >> assets/hero.txt
"$program" assets out > log 2> errors || true
expect_lines assets/hero.txt 'hero: 1' 'hero: shield' '# A comment.'

start_afresh "an asset that's a link to its cooked copy, which cooking would change"
build
ln -sf ../out/cooked/hero assets/hero.txt
printf '# Mine.\nhero: 1\n' > assets/hero.txt
status=0
"$program" assets out > log 2> errors || status=$?
[ $status = 1 ] || fail "it exited with $status"
expect_lines errors "can't replace $(pwd -P)/out/cooked/hero, since a source leads to it"
expect_lines out/cooked/hero '# Mine.' 'hero: 1'
expect_lines out/game.pack "$castle" "$dragon" "$hero"

# However a source leads into the output folder, it's left alone. The build may have to be refused.
expect_sources_kept() {
  before=$(grep '' assets/*.txt)
  status=0
  "$program" assets out > log 2> errors || status=$?
  [ "$(grep '' assets/*.txt)" = "$before" ] || fail 'a source was changed'
  if [ $status = 0 ]; then
    expect_pack_matches_assets
  else
    [ $status = 1 ] && [ -s errors ] || fail 'no reason was given'
  fi
}

for name in manifest hero; do
  for target in $made $(cd twins && echo out/history/*); do
    for route in straight 'through a link outside' 'to a link outside' 'to a linked folder'; do
      start_as_twins "$name is linked to $target, $route"
      ln -sf "../$target" assets/$name.txt
      case $route in
        through*) ln -s "$work/${target%/*}" other/link && ln -sf "../other/link/${target##*/}" assets/$name.txt ;;
        *outside) ln -sf "$work/other/file" "$target" ;;
        *folder) mv out/cooked out/history other && ln -s ../other/cooked ../other/history out ;;
      esac
      edit dragon
      edit $name
      expect_sources_kept
    done
  done
done

for place in out out/cooked out/history out/.asset_build_drafts; do
  start_as_twins "the assets are kept in $place"
  echo hero.txt >> assets/manifest.txt
  echo 'Cooked, this has the name of a source.' > assets/hero.txt.txt
  sort -o assets/manifest.txt assets/manifest.txt
  mkdir -p $place
  mv assets/* $place
  rmdir assets
  ln -s $place assets
  expect_sources_kept
  if [ $place = out ]; then expect_all_skipped; fi
done
