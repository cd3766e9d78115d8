#!/bin/sh
# Runs README.md's first example as it's shown, with the built program, $PROGRAM. It starts in an
# empty folder.
set -eu
readme=$(dirname "$0")/../README.md

block() { sed -n '/^```'"$1"'$/,/^```$/p' "$readme" | grep -v '^```'; }

mkdir tmp
ln -s "$PROGRAM" tmp/ration
block sh > example.sh
block text > shown
sh example.sh > out
diff shown out
