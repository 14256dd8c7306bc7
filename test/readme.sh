#!/bin/sh
# Runs README.md's examples in order, on a copy of the sample office, and looks for each line of
# output that it shows.
set -eu

project=$(dirname "$0")/..
cp -r "$project/example" .
mkdir out
ln -s "$PROGRAM" out/gather

sed -n 's/^    \$ //p; s/^        --/--/p' "$project/README.md" |
  sed 's|^out/gather|echo y \| &|' > commands
sh -e commands > printed 2>&1 || { cat printed; exit 1; }

sed -n '/^    \$ /d; /^        --/d; s/^    //p' "$project/README.md" | sed "s|…|$(pwd -P)|" > shown
if grep -vxFf printed shown; then
  echo "README.md shows those lines, but they weren't printed"
  exit 1
fi

grep -q proofed out/office/job/viola/notes.ily
