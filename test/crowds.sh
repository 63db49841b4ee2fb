#!/bin/sh
# Runs the built program on walls of very many screens. Each run has ten times the processor time
# that it needs, and far less than it would take if that grew as the square of the screens.
set -eu

# Writes a wall of this many screens, in rows of 500. A shape sweeps over them, and blanks all that
# it touches.
make_wall() {
  awk -v count="$1" 'BEGIN {
    print "{\"screen\": {\"width\": 4, \"height\": 4, \"blank_lines\": 4}, \"patience\": 0, \"shapes\": ["
    print "{\"form\": \"rectangle\", \"color\": \"#ff0000\", \"x\": 0, \"y\": 0,"
    print "\"width\": 2000, \"height\": 2000, \"speed_x\": 2000}], \"consoles\": ["
    for (i = 0; i < count; i++) {
      printf "%s{\"name\": \"n%d\", \"x\": %d, \"y\": %d, ", i ? "," : "", i, i % 500 * 4, int(i / 500) * 4
      print "\"clock_error_ppm\": 0, \"pixels_per_line\": 2}"
    }
    print "]}"
  }'
}

# Takes a line that the report has to have, and then a show and its options.
expect_quick() {
  line=$1
  shift
  (ulimit -t 30 && exec "$PROGRAM" "$@" > out) || { echo "$*: failed, or took too long"; exit 1; }
  grep -qE -- "$line" out || { echo "$*: expected '$line', but got: $(head -5 out)"; exit 1; }
}

make_wall 250000 > huge.json
expect_quick '^Wall +250,000 screens, 2000 by 2000 ' huge.json --for 20ms

make_wall 20000 > large.json
expect_quick '^Outages +[0-9]{3},[0-9]{3}$' large.json --for 1m
