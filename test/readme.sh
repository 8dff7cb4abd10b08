#!/bin/sh
# Runs README.md's example, from its first trip to the end of its later one, as a reader would.
set -eu

readme=$(dirname "$0")/../README.md

# Prints the example's blocks of one kind.
blocks() {
  sed -n '/^### The first trip/,/^## /p' "$readme" | sed -n "/^\`\`\`$1/,/^\`\`\`/p" | grep -v '^```'
}

blocks sh > commands
blocks text > expected
mkdir programs empty
ln -s "$PROGRAM" programs/carry
PATH=$PWD/programs:$PATH
(cd empty && sh -eu ../commands) > printed
diff expected printed
test -f empty/copy/notes
