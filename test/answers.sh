#!/bin/sh
# Compares the built program's reports and GIFs with those of the first version, which stepped
# through every frame and encoded every pixel. A change that's only for speed keeps these sums.
set -eu

here=$(dirname "$0")

expect_sum() {
  sum=$(cksum < "$1")
  [ "$sum" = "$2" ] || { echo "$show: expected $1 to have the sum $2, but got $sum"; exit 1; }
}

show=$here/../examples/dusk.json
"$PROGRAM" "$show" --for 1h --from 59m --frames 600 --out film.gif > report
expect_sum report '870796049 2084'
expect_sum film.gif '2372861971 4736892'
"$PROGRAM" "$show" --for 24h > report
expect_sum report '660619280 2091'

# A slack of 1 is the same as none.
show=no_slack.json
sed 's/"patience"/"slack_lines": 1, "patience"/' "$here/../examples/dusk.json" > "$show"
"$PROGRAM" "$show" --for 1h --from 59m --frames 600 --out film.gif > report
expect_sum report '870796049 2084'
expect_sum film.gif '2372861971 4736892'

show=$here/shows/busy.json
"$PROGRAM" "$show" --for 1h --from 59m --frames 600 --out film.gif > report
expect_sum report '563519383 2549'
expect_sum film.gif '1864548764 23127745'
"$PROGRAM" "$show" --for 24h > report
expect_sum report '4258558346 2536'

# One core gives the same answers.
STET_CORES=1 "$PROGRAM" "$show" --for 1h --from 59m --frames 600 --out film.gif > report
expect_sum report '563519383 2549'
expect_sum film.gif '1864548764 23127745'
