#!/bin/sh
# Runs each example in README.md with the built program, $PROGRAM, and compares what it prints.
set -eu

project=$(dirname "$0")/..
cp -R "$project/examples" .
mkdir out
ln -s "$PROGRAM" out/credit-splitter

# An example is an indented block that starts with "$ ". The rest of the block is what it prints.
awk '
  /^    \$ / { count++; print substr($0, 7) > (count ".command"); in_example = 1; gap = ""; next }
  /^$/ { gap = gap "\n"; next }
  !/^    / { in_example = 0 }
  in_example { print gap substr($0, 5) > (count ".expected"); gap = "" }
' "$project/README.md"

for command in *.command; do
  # A report with a breach exits with 1.
  sh "$command" > printed 2>&1 || test $? = 1
  diff "${command%.command}.expected" printed
done
