#!/bin/sh
# Tries the built program, $PROGRAM, on a real disk. It runs in an empty folder.
set -eu

# Runs a command, saves what it prints in the files out and err, and checks its exit code.
expect_exit() {
  expected_code=$1
  shift
  code=0
  "$@" > out 2> err || code=$?
  if [ "$code" != "$expected_code" ]; then
    echo "$*: expected exit code $expected_code, but got $code: $(cat err)"
    exit 1
  fi
}

expect_text() {
  grep -qF -- "$2" "$1" || { echo "expected '$2' in $1, but got: $(cat "$1")"; exit 1; }
}

snapshot() { find office -type f -exec cksum {} + | sort; ls -lR office; }

mkdir -p office/job office/house office/art
cat > office/job/score.ly <<'END'
\include "style.ily"
\include "soft.ily"
\include "hard.ily"
END
printf '\\markup \\epsfile #X #20 "%s/office/art/logo.eps"\n' "$PWD" > office/house/style.ily
echo '%!PS' > office/art/logo.eps
echo 'search house' > office/gather.conf
ln -s ../house/style.ily office/job/soft.ily
ln office/house/style.ily office/job/hard.ily
snapshot > before

set -- office/job/score.ly --config office/gather.conf --to sent
expect_exit 0 "$PROGRAM" "$@" --preview
expect_text out '(3 files'
echo n | expect_exit 1 "$PROGRAM" "$@"
test ! -e sent
echo y | expect_exit 0 "$PROGRAM" "$@"
expect_exit 3 "$PROGRAM" "$@" --yes
snapshot | diff before -

test "$(sort -u sent/score.ly)" = '\include "style.ily"'
cmp office/art/logo.eps sent/graphics/logo.eps

# The folder stands alone: moved, and with the office gone, it gathers into a copy of itself.
rm -r office
mv sent moved
expect_exit 0 "$PROGRAM" moved/score.ly --to again --yes
diff -r moved again

# A named pipe isn't a file to wait for.
mkfifo pipe.ily
printf '%s\n' '\include "pipe.ily"' > piped.ly
expect_exit 1 "$PROGRAM" piped.ly --to piped --yes
expect_text out "isn't anywhere in the search order"

# Nor is it one to attach. A name needn't be UTF-8.
mkdir scans
mkfifo scans/pipe
echo one > "$(printf 'scans/\200.pdf')"
echo two > scans/é.pdf
expect_exit 2 "$PROGRAM" moved/score.ly --attach scans/pipe --to enclosed --yes
expect_text err scans/pipe
expect_exit 0 "$PROGRAM" moved/score.ly --attach scans --to enclosed --yes
test "$(grep attachments/ enclosed/READ-ME.txt | xargs)" = 'attachments/_.pdf attachments/é.pdf'
test "$(cat enclosed/attachments/_.pdf)" = one

expect_exit 0 "$PROGRAM" --help
expect_text out usage
expect_text out '--attach PATH'
