#!/bin/sh
# Gathers a project far larger than a real one: a chain of 2,000 includes that all have the same
# name and folder name, a score with 200,000 references and a graphic of 100 MB.
set -eu

depth=2000
seq 1 $depth | sed 's|.*|office/&/parts|' | xargs mkdir -p
for level in $(seq 1 $depth); do
  printf '\\include "../../%s/parts/notes.ily"\n' $((level + 1)) > "office/$level/parts/notes.ily"
done
echo c4 > "office/$depth/parts/notes.ily"

head -c 100000000 /dev/urandom > office/scan.eps
printf '%s\n' '\include "1/parts/notes.ily"' > office/score.ly
yes 'c4 d e f^\markup \epsfile #X #20 "scan.eps"' | head -n 200000 >> office/score.ly

"$PROGRAM" office/score.ly --to sent --yes > preview
test "$(ls sent | grep -c '^[0-9]*-parts-notes.ily$')" = $depth
test "$(cat sent/$depth-parts-notes.ily)" = c4
test "$(grep -c '"graphics/scan.eps"' sent/score.ly)" = 200000
cmp office/scan.eps sent/graphics/scan.eps

# Every source comes back corrected, and so does the graphic, in its last bytes alone.
cp -r sent back
for source in back/*.ly back/*.ily; do echo '% proofed' >> "$source"; done
{ head -c 99999990 office/scan.eps; echo corrected; } > back/graphics/scan.eps
"$PROGRAM" office/score.ly --sent sent --returned back --to corrections --yes > preview
test "$(grep -c " from " preview)" = $((depth + 2))
for source in score.ly 1/parts/notes.ily $depth/parts/notes.ily; do
  { cat "office/$source"; echo '% proofed'; } | cmp - "corrections/$source"
done
cmp back/graphics/scan.eps corrections/scan.eps
rm -r back corrections

# The whole office goes along with another score, as do 2,000 pages in one folder.
mkdir pages
for page in $(seq 1 $depth); do echo "$page" > "pages/$page.pdf"; done
echo c4 > song.ly
seq 1 $depth | sed 's|.*|attach office/&/parts|' > gather.conf
"$PROGRAM" song.ly --attach office --attach pages -c gather.conf --to enclosed --yes > preview
test "$(grep -c attachments/ enclosed/READ-ME.txt)" = $((2 * depth + 2))
test "$(cat enclosed/attachments/$depth-parts-notes.ily)" = c4
for name in score.ly scan.eps; do cmp "office/$name" "enclosed/attachments/$name"; done
rm -r enclosed

# The graphic is read to its end for fonts.
{ printf '%%!'; cat office/scan.eps; printf '/FontName/Minion-Bold'; } > scan.eps
mv scan.eps office/scan.eps
"$PROGRAM" office/score.ly --to held --yes --incomplete --restrict Minion > preview
test "$(grep -c 'holds the restricted font Minion-Bold' held/READ-ME.txt)" = 200000
test ! -e held/graphics

# A hymnal's 300 scores each reach one folder of 1,000 fonts by a path of their own.
seq 1 300 | sed 's|.*|hymns/&|' | xargs mkdir -p faces
for size in $(seq 1 1000); do echo outlines > "faces/quill$size-20.otf"; done
for hymn in $(seq 1 300); do
  echo '#(ly:font-config-add-directory "../../faces") fonts.music = "quill1"' \
    > "hymns/$hymn/hymn.ly"
done
"$PROGRAM" hymns/*/hymn.ly --allow quill1-20.otf --restrict Minion --to hymnal --yes > preview
test "$(ls hymnal/fonts)" = quill1-20.otf
test "$(ls hymnal | grep -c '^[0-9]*-hymn.ly$')" = 300
