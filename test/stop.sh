#!/bin/sh
# Stops the built program while it's saving a GIF that would take many minutes. The old GIF has to
# be as it was, and the next save has to clear away the hidden file that the stopped one left.
set -eu

here=$(dirname "$0")
dusk=$here/../examples/dusk.json
mkdir films

# Small frames are made on all cores, and those of a vast wall are saved a band at a time.
sed 's/"x": 492, "y": 248/"x": 5000, "y": 5000/' "$dusk" > vast.json
for show in "$dusk" vast.json; do
  echo old > films/out.gif
  code=0
  timeout --foreground --preserve-status -s INT 0.5 \
    "$PROGRAM" "$show" --for 876000h --every 100000 --frames 999999 --out films/out.gif || code=$?
  [ "$code" = 130 ] || { echo "$show: expected exit code 130, but got $code"; exit 1; }
  [ "$(cat films/out.gif)" = old ] || { echo "$show: the old GIF was changed"; exit 1; }

  "$PROGRAM" "$show" --for 1s --frames 1 --out films/out.gif > report
  [ "$(ls -A films)" = out.gif ] || { echo "$show: the folder has $(ls -A films)"; exit 1; }
done
