#!/bin/sh
# Runs the built program, $PROGRAM, on files with very many blank top rows and unused columns.
set -eu
. "$(dirname "$0")/helpers.sh"

# Prints 100,000 blank rows, and then each argument as a row with 100,000 more cells.
export_rows() {
  printf '%s\n' "$@" | awk '
    BEGIN { for (i = 0; i < 100000; i++) print i % 2 ? ";;" : "\"\"; " }
    { printf "%s", $0; for (i = 0; i < 50000; i++) printf "; Notes, or a, b;"; print "" }'
}

export_rows 'artist; "window"' 'Ana;20' > catalog.csv
export_rows 'time; "credit"' '08:00;Ana' '08:10;Ana' > log.csv
cat > expected <<'END'
1 separation breach in 2 plays

10m apart: Ana (window 20m)
  08:00  Ana (line 100002)
  08:10  Ana (line 100003)
END

expect_exit 1 "$PROGRAM" catalog.csv log.csv
diff expected out
