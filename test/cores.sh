#!/bin/sh
# Runs many shows on different numbers of cores. The report and the GIF have to be the same on all.
set -eu

here=$(dirname "$0")

# Takes a show and its options.
compare() {
  for cores in 1 2 3 4 7 16; do
    STET_CORES=$cores "$PROGRAM" "$@" --outages 1000 > "report.$cores"
    STET_CORES=$cores "$PROGRAM" "$@" --outages 1000 --out "film.$cores" > "filmed.$cores"
    for file in report filmed film; do
      cmp "$file.1" "$file.$cores" || { echo "$*: $cores cores differ from one"; exit 1; }
    done
  done
}

# Writes a show whose consoles are close to being late, from a seed, a gap and a number of shapes.
make_show() {
  awk -v seed="$1" -v gap="$2" -v shapes="$3" '
    function below(n) { state = state * 16807 % 2147483647; return int(state / 7) % n }
    BEGIN {
      state = 7919 * seed
      split("rectangle ellipse diamond triangle", forms)
      count = 2 + below(5)
      printf "{\"screen\": {\"width\": 24, \"height\": 20, \"blank_lines\": 10}, "
      printf "\"pulse_hz\": %d, \"patience\": %d, \"consoles\": [\n", 30 + below(50), seed % 4
      usual = (480 + 50 * shapes / count) / 30
      for (i = 0; i < count; i++) {
        printf "%s{\"name\": \"n%d\", \"x\": %d, \"y\": %d, ", i ? "," : "", i, 24 * i + (i ? gap : 0), below(3)
        printf "\"clock_error_ppm\": %d, \"head_start_lines\": %d, ", (100 + below(900)) * (i % 2 ? -1 : 1), below(30)
        printf "\"pixels_per_line\": %d}\n", usual * (95 + below(30)) / 100 / (1 + below(seed % 4 + 1))
      }
      print "], \"shapes\": ["
      for (i = 0; i < shapes; i++) {
        printf "%s{\"form\": \"%s\", \"color\": \"#ff%02x00\", ", i ? "," : "", forms[1 + below(4)], below(200)
        printf "\"x\": %d, \"y\": %d, \"width\": %d, \"height\": %d, ", below(48), below(20), 1 + below(16), 1 + below(16)
        printf "\"speed_x\": %d, \"speed_y\": %d}\n", below(200) - 100, below(40) - 20
      }
      print "]}"
    }' > "$1.json"
}

# Each run is long enough for the other cores to forecast, before the film and after it.
with_outages=0
for seed in 1 2 3 4 5 6 7 8 9 10 11 12; do
  make_show $seed $((seed % 3)) $((3 * seed))
  compare $seed.json --for 30m --from $((seed % 3 * 10))m --frames $((seed * 23))
  grep -qE '^Outages +0$' report.1 || with_outages=$((with_outages + 1))
done
[ $with_outages -ge 6 ] || { echo "only $with_outages of the shows had an outage"; exit 1; }
compare 4.json --for 2h --every 12001

# One show is too wide for the forecast's narrow lanes, and one too crowded to trace.
make_show 13 9000 12
compare 13.json --for 20m --from 10m --frames 30
make_show 14 0 600
compare 14.json --for 20m --from 10m --frames 30

# With no patience, and with a beam that never locks, so that the wall goes pulse by pulse.
sed 's/"patience": 3/"patience": 0/' "$here/../examples/dusk.json" > strict.json
compare strict.json --for 8h --from 4h --frames 150
sed 's/"max_stretch": 1/"max_stretch": 0/' "$here/../examples/dusk.json" > stiff.json
compare stiff.json --for 5m --every 97
