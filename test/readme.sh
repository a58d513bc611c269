#!/bin/sh
# Runs README.md's example with the built program, $PROGRAM, and compares all that it prints with
# what's shown there, apart from the date. It starts in an empty folder.
set -eu

# Prints the example's blocks of one kind.
blocks() {
  sed -n '/^## An example/,/^## /p' "$(dirname "$0")/../README.md" \
    | sed -n "/^\`\`\`$1/,/^\`\`\`\$/p" | grep -v '^```'
}

without_dates() { sed -E 's/[0-9]{4}-[0-9]{2}-[0-9]{2}/DATE/'; }

blocks sh > example.sh
blocks text | without_dates > shown

mkdir bin empty
ln -s "$PROGRAM" bin/cull
(PATH="$PWD/bin:$PATH"; cd empty; sh -eu ../example.sh) > said 2>&1 || { cat said; exit 1; }
without_dates < said | diff shown -
