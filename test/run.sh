#!/bin/sh
# Runs the built program, $PROGRAM, on a real disk. It starts in an empty folder.
set -eu

# Runs the program, saves what it prints in the file said, and checks its exit code.
cull() {
  expected=$1
  shift
  code=0
  "$PROGRAM" "$@" > said 2>&1 || code=$?
  [ "$code" = "$expected" ] || { echo "$*: exit code $code, not $expected"; cat said; exit 1; }
}

said() {
  grep -qF -- "$1" said || { echo "expected '$1' in:"; cat said; exit 1; }
}

mkdir -p raw/quay out/quay
for n in 1 2 3; do
  echo "raw $n" > raw/quay/$n.CR2
  echo "preview $n" > out/quay/$n.jpg
done

# A pipe is refused, and isn't waited on.
mkfifo out/quay/4.jpg
cull 2 send batch.json --previews out --originals raw
said "quay/4.jpg isn't a regular file"
rm out/quay/4.jpg

cull 0 send batch.json --previews out --originals raw
said 'recorded 3 previews of 3 originals in 1 shoot'

cp -r out laptop
cull 0 arrive batch.json --received laptop
said '3 of 3 previews arrived'

rm laptop/quay/2.jpg
cull 0 apply batch.json --returned laptop --originals raw --holding held
[ "$(echo raw/quay/*)" = 'raw/quay/1.CR2 raw/quay/3.CR2' ]
[ "$(cat held/????-??-??/quay/2.CR2)" = 'raw 2' ]

# The holding tree may be on another disk.
if other_disk=$(mktemp -d -p /dev/shm 2> /dev/null); then
  trap 'rm -rf "$other_disk"' EXIT
  mv held/*/quay/2.CR2 raw/quay/
  before=$(stat -c '%s %y %a' raw/quay/2.CR2)
  cull 0 apply batch.json --returned laptop --originals raw --holding "$other_disk"
  [ ! -e raw/quay/2.CR2 ]
  [ "$(stat -c '%s %y %a' "$other_disk"/*/quay/2.CR2)" = "$before" ]
fi

# A held file that differs only in its last byte isn't a copy, however large it is.
rm -r raw held
mkdir -p raw/quay
for n in 1 2 3; do head -c 2500000 /dev/zero > raw/quay/$n.CR2; done
cull 0 send large.json --previews out --originals raw
cull 0 arrive large.json --received out
for day in yesterday today tomorrow; do
  folder=held/$(date -d $day +%F)/quay
  mkdir -p "$folder"
  { head -c 2499999 /dev/zero; printf x; } > "$folder/2.CR2"
done

cull 1 apply large.json --returned laptop --originals raw --holding held
said 'quay/2.CR2 would replace a file'
for file in held/*/quay/2.CR2; do cp raw/quay/2.CR2 "$file"; done
cull 0 apply large.json --returned laptop --originals raw --holding held
[ ! -e raw/quay/2.CR2 ]
