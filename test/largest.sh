#!/bin/sh
# Runs the built program on a long show, on many screens, and on the largest wall.
set -eu

here=$(dirname "$0")
. "$here/helpers.sh"

# In 8 hours there are 216 million lines, so A1's 42 parts per million come to 9,072 of them. Each
# screen has to be within a line of the pulse, with no outage.
"$PROGRAM" "$here/../examples/dusk.json" --for 8h --from 7h --out dusk.gif > out
expect_line '^Run +8:00:00.000, 1,440,000 frames'
expect_line '^Outages +0$'
expect_line '^A1 +\+42 +\+42 +9,072 +0 '
expect_line '^The GIF has 500 frames'
[ "$(grep -cE '^[A-C][1-4] .*/[1-3] +0\.[0-9]+$' out)" = 12 ]

# A hundred rows of a hundred screens.
awk 'BEGIN {
  print "{\"screen\": {\"width\": 8, \"height\": 8, \"blank_lines\": 8}, \"shapes\": [], \"consoles\": ["
  for (i = 0; i < 10000; i++) {
    printf "%s{\"name\": \"n%d\", \"x\": %d, \"y\": %d, ", i ? "," : "", i, i % 100 * 8, int(i / 100) * 8
    printf "\"clock_error_ppm\": %d, \"pixels_per_line\": 5}\n", i - 5000
  }
  print "]}"
}' > many.json
"$PROGRAM" many.json --for 1m --frames 10 --out many.gif > out
expect_line '^Wall +10,000 screens, 800 by 800 '
expect_line '^Scenes +3,000, '
expect_line '^Outages +0$'

# This frame has over four billion pixels.
"$PROGRAM" "$here/shows/largest.json" --for 1s --from 900ms --frames 1 --out largest.gif > out
expect_line '^Wall +2 screens, 65534 by 65534 '
expect_line '^Outages +0$'
expect_line '^The GIF has 1 frame'

# With the most slack and no stretch, the slow screen falls a tenth of a frame behind at each pulse.
# It's lit until it's three tenths behind, which are 21,845 true lines. At four its picture wouldn't fit.
sed 's/"patience"/"slack_lines": 32767, "patience"/; s/65536, "max_stretch": 32766/4294967296, "max_stretch": 0/' \
  "$here/shows/largest.json" > slack.json
"$PROGRAM" slack.json --for 1m > out
expect_line '^slow +-100000 .* 0/0 +21844\.89$'
