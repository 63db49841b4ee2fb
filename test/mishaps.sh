#!/bin/sh
# Runs long shows with many mishaps. A run has about ten times the processor time that it needs, and
# far less than if it went pulse by pulse between them.
set -eu

here=$(dirname "$0")
. "$here/helpers.sh"

# Writes the dusk example with this many mishaps, one in every so many seconds, each lasting so
# many. They take turns through the kinds and the consoles, and the latest is listed first.
make_show() {
  awk -v count="$1" -v every="$2" -v lasts="$3" 'BEGIN {
    split("power_cut lost_pulse warm_up", kinds)
    for (i = count; i > 0; i--) {
      console = int(i / 3) % 12
      printf "{\"console\": \"%c%d\", ", 65 + int(console / 4), 1 + console % 4
      printf "\"kind\": \"%s\", ", kinds[1 + i % 3]
      if (i % 3 == 2) printf "\"clock_error_ppm\": %d, ", i * 37 % 601 - 300
      printf "\"from\": \"%ds\", \"until\": \"%ds\"}%s\n", i * every, i * every + lasts, (i > 1 ? "," : "")
    }
  }' | with_mishaps "$here/../examples/dusk.json"
}

# A month with a hundred mishaps of a minute each. Three of them are cuts of A2, which holds the wall.
make_show 100 25000 60 > month.json
run_within 20 month.json --for 720h
expect_line '^A2 .* 9,000$'

# It cruises with slack too.
sed 's/"patience"/"slack_lines": 32767, "patience"/' month.json > slack.json
run_within 20 slack.json --for 720h
expect_line '^A2 .* 9,000$'

# The number of cores makes no difference to the report or the GIF.
for cores in 1 3 4; do
  STET_CORES=$cores "$PROGRAM" month.json --for 72h --outages 1000 --every 125001 --out "film.$cores" > "report.$cores"
  cmp report.1 "report.$cores"
  cmp film.1 "film.$cores"
done

# The time to read them doesn't grow as their square.
make_show 300000 2 1 > crowded.json
run_within 20 crowded.json --for 1h
expect_line '^A2 .* 2,500$'
