#!/bin/sh
# Runs long shows on walls that are very wide or high. A run has about ten times the processor time
# that it needs, and far less than if it added up each scene's work by itself.
set -eu

here=$(dirname "$0")
. "$here/helpers.sh"

# Twelve screens of 720 by 480 in a row.
run_within 10 "$here/shows/row.json" --for 2160h
diff - out <<'END'
Wall     12 screens, 8640 by 480 pixels in all
Run      2160:00:00.000, 388,800,000 frames at 50 Hz
Scenes   385,554,351, and 3,245,649 frames spent waiting for the ready signal
Spread   lit screens started a picture at most 1.00 lines apart (38 us)
Outages  0

Clocks
console  error ppm  learned  lines added     dropped  most/limit  worst skew
c1             +42      +42    8,573,040           0         1/2        0.50
c2             -87      -87            0  17,758,440         1/2        0.50
c3            +130     +130   26,535,600           0         1/2        0.50
c4             -15      -15            0   3,061,800         1/2        0.50
c5            -210     -210            0  42,865,200         1/2        0.50
c6             +66      +66   13,471,920           0         1/2        0.50
c7            +305     +305   62,256,600           0         1/2        0.50
c8             -48      -48            0   9,797,760         1/2        0.50
c9             +19      +19    3,878,280           0         1/2        0.50
c10           -133     -133            0  27,147,960         1/2        0.50
c11           +240     +240   48,988,800           0         1/2        0.50
c12            -60      -60            0  12,247,200         1/2        0.50

Pictures
console    first lit  held the wall  blanked: late  out of step
c1       0:00:00.000              0              0            0
c2       0:00:00.000              0              0            0
c3       0:00:00.000              0              0            0
c4       0:00:00.000              0              0            0
c5       0:00:00.000              0              0            0
c6       0:00:00.000              0              0            0
c7       0:00:00.000              0              0            0
c8       0:00:00.000              0              0            0
c9       0:00:00.000              0              0            0
c10      0:00:00.000              0              0            0
c11      0:00:00.000              0              0            0
c12      0:00:00.000      3,245,649              0            0
END

# The dusk example, with one screen moved along the gallery or down it.
for place in '8032, "y": 0' '32767, "y": 0' '492, "y": 8072' '32767, "y": 32767'; do
  sed "s/\"A4\", \"x\": 492, \"y\": 0/\"A4\", \"x\": $place/" "$here/../examples/dusk.json" > far.json
  run_within 10 far.json --for 720h
  expect_line '^Wall .* (8192|32927|32887) '
done
