#!/bin/sh
# Runs the built program, $PROGRAM, on groups that are nested very deeply, or are very large.
set -eu
. "$(dirname "$0")/helpers.sh"

# Each band has the next two as members, one by its alias, so there are countless routes to the last.
# The choir has them all.
awk 'BEGIN {
  print "artist,window,aliases,members"
  for (i = 0; i < 99998; i++) printf "Band %d,60,B%d,Band %d; B%d\n", i, i, i + 1, i + 2
  print "Band 99998,60,B99998,"
  print "Band 99999,2h,B99999,"
  printf "Choir,0,,"
  for (i = 0; i < 100000; i++) printf "B%d;", i
  print ""
}' > catalog.csv

printf 'time,credit\n08:00,Band 0\n08:10,B0\n09:40,Choir\n13:00,Choir\n13:10,Choir\n' > log.csv
cat > expected <<'END'
4 separation breaches in 5 plays
10m apart: Band 0 (window 1h)
1h40m apart: Band 99999 (window 2h, via Band 0 and Choir)
1h30m apart: Band 99999 (window 2h, via Band 0 and Choir)
END

expect_exit 1 "$PROGRAM" catalog.csv log.csv
grep -v -e '^ ' -e '^$' out > lines
head -n 4 lines | diff expected -

# The choir is exempt, so its own breach lists every member.
test "$(tail -n 1 lines | tr ')' '\n' | grep -c ', via Choir$')" = 100000

# One more link makes a cycle of the later half.
echo 'Band 99999,2h,,B50000' >> catalog.csv
expect_exit 2 "$PROGRAM" catalog.csv log.csv
test ! -s out
expect_text err 'line 50002: "Band 50000" is its own member'
