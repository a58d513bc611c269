#!/bin/sh
# Culls a batch of 20,000 previews with the built program, $PROGRAM. It starts in an empty folder.
set -eu

for shoot in $(seq 100 139); do
  mkdir -p raw/$shoot out/$shoot
  for name in $(seq 1001 1500); do
    echo "raw $shoot $name" > raw/$shoot/$name.CR2
    echo "preview $shoot $name" > out/$shoot/$name.jpg
  done
done

"$PROGRAM" send batch.json --previews out --originals raw
mv out laptop
"$PROGRAM" arrive batch.json --received laptop

# Every picture gains a crop's sidecar while the batch is out.
for file in raw/*/*.CR2; do echo "crop $file" > "${file%.CR2}@square.xmp"; done
list_originals() { find raw -type f -printf '%p %s %T@\n' | sort; }
list_originals > before

rm laptop/*/*3.jpg
mv laptop/100 laptop/done
code=0
"$PROGRAM" apply batch.json --returned laptop --originals raw --holding held > said || code=$?
[ "$code" = 1 ]
grep -qx '18000 kept, 0 undelivered, 2000 waiting, 0 rejected' said
[ -z "$(find held -type f)" ]

code=0
"$PROGRAM" apply batch.json --returned laptop --originals raw --holding held --partial > said \
  || code=$?
[ "$code" = 1 ]
grep -qx '18000 kept, 0 undelivered, 50 waiting, 1950 rejected' said
[ "$(find raw/100 -type f | wc -l)" -eq 1000 ]

"$PROGRAM" apply batch.json --returned laptop --originals raw --holding held --confirm-shoot=100 \
  > said
grep -qx '18000 kept, 0 undelivered, 0 waiting, 2000 rejected' said
[ "$(find held -name '*3.CR2' | wc -l)" -eq 2000 ]
[ "$(find held -name '*3@square.xmp' | wc -l)" -eq 2000 ]
[ "$(find raw -type f ! -name '*3.CR2' | wc -l)" -eq 36000 ]
[ -z "$(find raw -name '*3.CR2')" ]

# All of them go back, and stay until they're released.
shoots=$(seq -f '--shoot=%g' 100 139)
"$PROGRAM" restore batch.json --originals raw --holding held $shoots > said
grep -qx '2000 restored, 18000 in place, 0 stuck' said
list_originals | cmp - before
"$PROGRAM" apply batch.json --returned laptop --originals raw --holding held > said
grep -qx '20000 kept, 0 undelivered, 0 waiting, 0 rejected' said
[ -z "$(find held -type f)" ]
[ "$("$PROGRAM" release batch.json $shoots)" = '20000 released' ]
