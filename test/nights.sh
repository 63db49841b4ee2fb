#!/bin/sh
# Runs long shows with long power cuts. A run has about ten times the processor time that it needs,
# and far less than if it went through the cuts pulse by pulse.
set -eu

here=$(dirname "$0")
. "$here/helpers.sh"

# Takes a show, a number of days and some consoles, and cuts those for the last 14 hours of each day.
with_nights() {
  awk -v days="$2" -v names="$3" 'BEGIN {
    count = split(names, consoles)
    for (day = 0; day < days; day++) for (i = 1; i <= count; i++) {
      printf "%s{\"console\": \"%s\", \"kind\": \"power_cut\", ", (day || i > 1 ? "," : ""), consoles[i]
      printf "\"from\": \"%dh\", \"until\": \"%dh\"}\n", 24 * day + 10, 24 * day + 24
    }
  }' | with_mishaps "$1"
}

with_nights "$here/shows/trio.json" 60 'left middle right' > nights.json
run_within 5 nights.json --for 1440h
diff - out <<'END'
Wall     3 screens, 480 by 120 pixels in all
Run      1440:00:00.000, 259,200,000 frames at 50 Hz
Scenes   240,893,919, and 18,306,081 frames spent waiting for the ready signal
Spread   lit screens started a picture at most 1.00 lines apart (133 us)
Outages  180

Clocks
console  error ppm  learned  lines added    dropped  most/limit  worst skew
left           +80        -    1,296,000          0         1/2        0.50
middle        -250        -            0  4,050,000         1/2        0.50
right          +19        -      307,800          0         1/2        0.50

Pictures
console    first lit  held the wall  blanked: late  out of step    power cut
left     0:00:00.000              0              0            0  151,200,000
middle   0:00:00.000     18,306,081              0            0  151,200,000
right    0:00:00.000              0              0            0  151,200,000

Outages
console    blanked at       back at  cause
left     10:00:00.000  24:00:00.000  power cut
middle   10:00:00.000  24:00:00.000  power cut
right    10:00:00.000  24:00:00.000  power cut
left     34:00:00.000  48:00:00.000  power cut
middle   34:00:00.000  48:00:00.000  power cut
right    34:00:00.000  48:00:00.000  power cut
left     58:00:00.000  72:00:00.000  power cut
middle   58:00:00.000  72:00:00.000  power cut
right    58:00:00.000  72:00:00.000  power cut
left     82:00:00.000  96:00:00.000  power cut
and 170 more
END

# A month with one console dead.
cut='{"console": "left", "kind": "power_cut", "from": "1h", "until": "876000h"}'
echo "$cut" | with_mishaps "$here/shows/trio.json" > dead.json
run_within 5 dead.json --for 720h
diff - out <<'END'
Wall     3 screens, 480 by 120 pixels in all
Run      720:00:00.000, 129,600,000 frames at 50 Hz
Scenes   107,632,447, and 21,967,553 frames spent waiting for the ready signal
Spread   lit screens started a picture at most 1.00 lines apart (133 us)
Outages  1

Clocks
console  error ppm  learned  lines added    dropped  most/limit  worst skew
left           +80        -        2,160          0         1/2        0.50
middle        -250     -250            0  4,860,000         1/2        0.50
right          +19      +19      369,360          0         1/2        0.50

Pictures
console    first lit  held the wall  blanked: late  out of step    power cut
left     0:00:00.000              0              0            0  129,420,000
middle   0:00:00.000     21,967,553              0            0            0
right    0:00:00.000              0              0            0            0

Outages
console   blanked at  back at  cause
left     1:00:00.000  not yet  power cut
END

# Ninety nights of the dusk example have 226,800,000 frames.
with_nights "$here/../examples/dusk.json" 90 'A1 A2 A3 A4 B1 B2 B3 B4 C1 C2 C3 C4' > dusk.json
run_within 15 dusk.json --for 2160h
[ "$(grep -cE '^[A-C][1-4] .* 226,800,000$' out)" = 12 ] || { cat out; exit 1; }
