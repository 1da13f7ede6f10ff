#!/bin/sh
# Runs the built program, $PROGRAM, on a very large catalog and log, whose answer is known.
set -eu
. "$(dirname "$0")/helpers.sh"

awk 'BEGIN { print "artist"; for (i = 0; i < 100000; i++) print "Band " i }' > catalog.csv

# There's a play each minute for 28 days. The guests repeat every 89 minutes on the first day, which
# is a breach, and every 90 after that. Every 100th credit also has an unknown name.
awk 'BEGIN {
  print "time,credit"
  for (i = 0; i < 28 * 1440; i++) {
    guest = i < 1440 ? i % 89 : 100 + i % 90
    unknown = i % 100 == 0 ? " vs. Bnad " (50000 + i) : ""
    printf "2027-02-%02d %02d:%02d,Band %d feat. Band %d%s\n",
      1 + int(i / 1440), int(i / 60) % 24, i % 60, 1000 + i, guest, unknown
  }
}' > log.csv

expect_exit 1 "$PROGRAM" catalog.csv log.csv
test "$(head -n 1 out)" = '1,351 separation breaches in 40,320 plays'
test "$(grep -c '^1h29m apart: Band [0-9]* (window 1h30m)$' out)" = 1351
grep -qx '404 fragments match no catalog name' out
test "$(grep -c '^"Bnad [0-9]*" (line [0-9]*)$' out)" = 404
test "$(grep -A 1 '^"Bnad 50100"' out | tail -n 1)" = '  maybe Band 50100'

# The same plays give the same report if their dates are in a column of their own.
mv out first_out
sed -e '1s/^/date,/' -e '2,$s/ /,/' log.csv > dated.csv
expect_exit 1 "$PROGRAM" catalog.csv dated.csv
cmp first_out out
test ! -s err
