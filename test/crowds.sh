#!/bin/sh
# Runs walls of very many screens, in each way that the program can go. A run has ten times the
# processor time that it needs, and far less than if its time grew as the square of the screens.
set -eu

here=$(dirname "$0")
. "$here/helpers.sh"

# Writes a wall of this many screens, in rows of 500. A shape sweeps over them, and blanks all that
# it touches.
make_wall() {
  awk -v count="$1" 'BEGIN {
    print "{\"screen\": {\"width\": 4, \"height\": 4, \"blank_lines\": 4}, \"patience\": 0, \"shapes\": ["
    print "{\"form\": \"rectangle\", \"color\": \"#ff0000\", \"x\": 0, \"y\": 0,"
    print "\"width\": 2000, \"height\": 2000, \"speed_x\": 2000}], \"consoles\": ["
    for (i = 0; i < count; i++) {
      printf "%s{\"name\": \"n%d\", \"x\": %d, \"y\": %d, ", i ? "," : "", i, i % 500 * 4, int(i / 500) * 4
      print "\"clock_error_ppm\": 0, \"pixels_per_line\": 2}"
    }
    print "]}"
  }'
}

# Reading a show, and a first frame that's painted.
make_wall 250000 > huge.json
run_within 30 huge.json --for 20ms --out huge.gif
expect_line '^Wall +250,000 screens, 2000 by 2000 '

# Cruising while the screens blank and come back together, with a film and every outage listed.
make_wall 20000 > large.json
run_within 30 large.json --for 1m
expect_line '^Outages +599,600$'
run_within 30 large.json --for 30s --every 50 --outages 999999 --out large.gif
expect_line '^The GIF has 30 frames'

# Cruising while they hold the wall together, and while none of them can ever keep up.
sed 's/"patience": 0/"patience": 1/' large.json > patient.json
run_within 30 patient.json --for 1m
expect_line '^Outages +0$'
sed 's/"pixels_per_line": 2/"pixels_per_line": 1/' large.json > hopeless.json
run_within 30 hopeless.json --for 1m
expect_line '^n19999 +never +0 +3,000 +0$'

# A wall that's too wide for the forecast's narrow lanes.
sed 's/"n0", "x": 0/"n0", "x": 9000/' large.json > wide.json
run_within 30 wide.json --for 30s
expect_line '^Wall +20,000 screens, 9004 by 160 '

# Going pulse by pulse, with beams that can't lock.
sed 's/"clock_error_ppm": 0/"clock_error_ppm": 3000, "max_stretch": 0/' large.json > stiff.json
run_within 30 stiff.json --for 30s
expect_line '^n19999 drifts '
