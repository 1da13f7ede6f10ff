#!/bin/sh
# Runs the built program, $PROGRAM, on a very large log with 5,000 texts to ignore.
set -eu
. "$(dirname "$0")/helpers.sh"

awk 'BEGIN { print "artist"; for (i = 0; i < 5000; i++) print "Band " i }' > catalog.csv

# Each minute for 28 days has a play, and a promo that names no artist. The bands repeat every 89
# minutes on the first day, which is a breach, and every 5,000 after that.
awk 'BEGIN {
  print "time,credit"
  for (i = 0; i < 28 * 1440; i++) {
    time = sprintf("2027-02-%02d %02d:%02d", 1 + int(i / 1440), int(i / 60) % 24, i % 60)
    band = i < 1440 ? i % 89 : i % 5000
    printf "%s,Band %d\n%s,Promo: SPOT %d live\n", time, band, time, band
  }
}' > log.csv

# Each line is one argument.
IFS='
'
set -- $(awk 'BEGIN { for (i = 0; i < 5000; i++) print "--ignore=Spot " i " Live" }')

# Every play holds the text Band, and has to count all the same.
expect_exit 1 "$PROGRAM" catalog.csv log.csv --ignore=Band "$@"
test "$(head -n 1 out)" = '1,351 separation breaches in 40,320 plays (40,320 rows ignored)'

# The rest is the report of a log that has blank lines in place of the promos.
mv out ignoring_out
sed 's/.*Promo.*//' log.csv > plays.csv
expect_exit 1 "$PROGRAM" catalog.csv plays.csv
sed '1s/$/ (40,320 rows ignored)/' out | cmp - ignoring_out
