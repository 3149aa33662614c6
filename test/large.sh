#!/bin/sh
# Runs the built program on charts that are far longer, wider and deeper than anyone would draw.
set -eu

# Takes a chart, the exit code that it should get, and how many lines should be printed.
check() {
  code=0
  "$PROGRAM" "$1" > out || code=$?
  lines=$(wc -l < out)
  if [ "$code" != "$2" ] || [ "$lines" -ne "$3" ]; then
    echo "$1: expected exit code $2 and $3 lines, but got $code and $lines"
    exit 1
  fi
}

# Draws $1 parallel steps, which share $2 fixtures in turn.
side_by_side() {
  awk -v steps="$1" -v fixtures="$2" '
    function bar(  i) { for (i = 0; i < steps; i++) printf "===================="; print "" }
    function lines(  i) { for (i = 0; i < steps; i++) printf "%-20s", "|"; print "" }
    BEGIN {
      print "0\n|"; bar(); lines()
      for (i = 1; i <= steps; i++) printf "%-20s", i " [f" i % fixtures "]"
      print ""; lines(); bar(); print "|\n" steps + 1
    }'
}

awk 'BEGIN { for (i = 1; i < 200000; i++) print i " Move [hand]\n|"; print i }' > long
check long 0 200002

side_by_side 50000 50000 > wide
check wide 0 100005

# Every pair of 1,000 steps competes.
side_by_side 1000 1 > crowded
check crowded 1 $((2005 + 1000 * 999 / 2))

# Each bar splits the rightmost line again, and one bar joins them all.
awk 'BEGIN {
  print "1\n|"
  for (i = 0; i < 1000; i++) { print lines "==="; lines = lines "| "; print lines "|" }
  gsub(/./, "=", lines); print lines "=\n|\n2"
}' > deep
check deep 0 3004

# One label has 100,000 names, and then one with a million zeros. The last two compete.
awk 'BEGIN {
  bar = "========================"; lines = sprintf("%-23s|", "|")
  print "1\n|\n" bar "\n" lines
  printf "%-23s3 ", "2 [do 100000, jig 1]"
  for (i = 1; i <= 100000; i++) printf "DO「%d」", i
  printf "[jig "; for (i = 0; i < 1000000; i++) printf "0"; print "1]"
  print lines "\n" bar "\n|\n4"
}' > wordy
check wordy 1 11
