#!/bin/sh
# Tests the output and exit codes of the built program, $PROGRAM. It runs in an empty folder.
set -eu
. "$(dirname "$0")/helpers.sh"

printf 'artist,window\nAna Ruiz,90\nRuiz,90\nDJ Kol,30\n' > catalog.csv
printf 'time,credit\n08:00,Ana Ruiz vs. DJ Kol\n08:10,Ruiz\n08:20,DJ Kol\n' > log.csv
cat > expected <<'END'
1 separation breach in 3 plays

20m apart: DJ Kol (window 30m)
  08:00  Ana Ruiz vs. DJ Kol (line 2)
  08:20  DJ Kol (line 4)
END
expect_exit 1 "$PROGRAM" catalog.csv log.csv
diff expected out

printf 'time,credit\n' > empty.csv
expect_exit 0 "$PROGRAM" catalog.csv empty.csv

# A report that's lost mustn't pass for a verdict, whether or not the log has a breach.
to_full_disk() { "$@" > /dev/full; }
for log in log.csv empty.csv; do
  expect_exit 3 to_full_disk "$PROGRAM" catalog.csv "$log"
  expect_text err 'the report is incomplete'
done

printf 'time,credit\n08:00,Bj\366rk\n' > latin1.csv
expect_exit 2 "$PROGRAM" catalog.csv latin1.csv
expect_text err 'UTF-8'

expect_exit 0 "$PROGRAM" --help
expect_text out usage
expect_text out 'aliases and members'
expect_text out '--ignore TEXT'
expect_text out 'and no artist'
