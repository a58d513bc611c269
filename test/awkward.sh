#!/bin/sh
# Tries the built program, $PROGRAM, on awkward names and on links. It starts in an empty folder.
set -eu

apply() {
  expected=$1
  shift
  code=0
  "$PROGRAM" apply batch.json --returned laptop --originals raw --holding held "$@" > said 2>&1 \
    || code=$?
  [ "$code" = "$expected" ] || { echo "$*: exit code $code, not $expected"; cat said; exit 1; }
}

said() {
  grep -qF -- "$1" said || { echo "expected '$1' in:"; cat said; exit 1; }
}

latin1=$(printf 'caf\351')
two_lines=$(printf 'a\nb\033[2J')
for shoot in "$latin1" "-St Ives" quay; do
  mkdir -p "raw/$shoot" "out/$shoot"
  for name in "$two_lines" z; do
    echo "raw $shoot $name" > "raw/$shoot/$name.CR2"
    echo "preview $shoot $name" > "out/$shoot/$name.jpg"
  done
done

"$PROGRAM" send batch.json --previews out --originals raw
cp -r out laptop
"$PROGRAM" arrive batch.json --received laptop

# A link isn't followed, so the previews behind it can't be ruled out.
mkdir desktop
mv "laptop/quay/$two_lines.jpg" desktop/
ln -s ../desktop laptop/picks
apply 1
said 'unknown      picks'
[ -e "raw/quay/$two_lines.CR2" ]
rm laptop/picks

# A link in the holding tree can't lead an original out of it.
mkdir elsewhere
for day in yesterday today tomorrow; do ln -s ../elsewhere "held/$(date -d $day +%F)"; done
apply 1
said '1 stuck'
[ -z "$(ls -A elsewhere)" ]
rm held/*

# Names that aren't UTF-8 or look like options can be confirmed, and control characters are escaped.
rm -r "laptop/$latin1" "laptop/-St Ives"
apply 1
said "add --confirm-shoot='-St Ives'"
if grep -q "$(printf '\033')" said; then echo 'an escape reached the terminal'; exit 1; fi
apply 0 --confirm-shoot='-St Ives' --confirm-shoot="$latin1"
[ "$(find raw -type f)" = raw/quay/z.CR2 ]
[ "$(cat held/*/"$latin1/$two_lines.CR2")" = "raw $latin1 $two_lines" ]
