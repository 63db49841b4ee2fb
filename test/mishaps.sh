#!/bin/sh
# Runs long shows with many mishaps. A run has about ten times the processor time that it needs, and
# far less than if it went pulse by pulse between them.
set -eu

here=$(dirname "$0")

# Writes the dusk example with this many mishaps, one in every so many seconds, each lasting so
# many. They take turns through the kinds and the consoles, and the latest is listed first.
make_show() {
  awk -v count="$1" -v every="$2" -v lasts="$3" 'BEGIN {
    split("power_cut lost_pulse warm_up", kinds)
    print "{\"mishaps\": ["
    for (i = count; i > 0; i--) {
      console = int(i / 3) % 12
      printf "{\"console\": \"%c%d\", ", 65 + int(console / 4), 1 + console % 4
      printf "\"kind\": \"%s\", ", kinds[1 + i % 3]
      if (i % 3 == 2) printf "\"clock_error_ppm\": %d, ", i * 37 % 601 - 300
      printf "\"from\": \"%ds\", \"until\": \"%ds\"}%s\n", i * every, i * every + lasts, (i > 1 ? "," : "")
    }
    print "],"
  }'
  tail -n +2 "$here/../examples/dusk.json"
}

# Takes a line that the report has to have, and then a show and its options.
expect_quick() {
  line=$1
  shift
  (ulimit -t 20 && exec "$PROGRAM" "$@" > out) || { echo "$*: failed, or took too long"; exit 1; }
  grep -qE -- "$line" out || { echo "$*: expected '$line', but got: $(head -40 out)"; exit 1; }
}

# A month with a hundred mishaps of a minute each. Three of them are cuts of A2, which holds the wall.
make_show 100 25000 60 > month.json
expect_quick '^A2 .* 9,000$' month.json --for 720h

# It cruises with slack too.
sed 's/"patience"/"slack_lines": 32767, "patience"/' month.json > slack.json
expect_quick '^A2 .* 9,000$' slack.json --for 720h

# The number of cores makes no difference to the report or the GIF.
for cores in 1 3 4; do
  STET_CORES=$cores "$PROGRAM" month.json --for 72h --outages 1000 --every 125001 --out "film.$cores" > "report.$cores"
  cmp report.1 "report.$cores"
  cmp film.1 "film.$cores"
done

# The time to read them doesn't grow as their square.
make_show 300000 2 1 > crowded.json
expect_quick '^A2 .* 2,500$' crowded.json --for 1h
