#!/bin/sh
# Runs the built program on charts that are far longer, wider and deeper than anyone would draw.
set -eu

# Takes a chart, the exit code that it should get, and how many lines should be printed.
check() {
  code=0
  "$PROGRAM" "$1" > out || code=$?
  lines=$(wc -l < out)
  if [ "$code" != "$2" ] || [ "$lines" -ne "$3" ]; then
    echo "$1: expected exit code $2 and $3 lines, but got $code and $lines"
    exit 1
  fi
}

# Draws $1 parallel steps, which share $2 fixtures in turn.
side_by_side() {
  awk -v steps="$1" -v fixtures="$2" '
    function bar(  i) { for (i = 0; i < steps; i++) printf "===================="; print "" }
    function lines(  i) { for (i = 0; i < steps; i++) printf "%-20s", "|"; print "" }
    BEGIN {
      print "0\n|"; bar(); lines()
      for (i = 1; i <= steps; i++) printf "%-20s", i " [f" i % fixtures "]"
      print ""; lines(); bar(); print "|\n" steps + 1
    }'
}

awk 'BEGIN { for (i = 1; i < 200000; i++) print i " Move [hand]\n|"; print i }' > long
check long 0 200002

side_by_side 50000 50000 > wide
check wide 0 100005

# Every pair of 1,000 steps competes.
side_by_side 1000 1 > crowded
check crowded 1 $((2005 + 1000 * 999 / 2))

# Each bar splits the rightmost line again, and one bar joins them all.
awk 'BEGIN {
  print "1\n|"
  for (i = 0; i < 1000; i++) { print lines "==="; lines = lines "| "; print lines "|" }
  gsub(/./, "=", lines); print lines "=\n|\n2"
}' > deep
check deep 0 3004

# One label has 100,000 names, and then one with a million zeros. The last two compete.
awk 'BEGIN {
  bar = "========================"; lines = sprintf("%-23s|", "|")
  print "1\n|\n" bar "\n" lines
  printf "%-23s3 ", "2 [do 100000, jig 1]"
  for (i = 1; i <= 100000; i++) printf "DO「%d」", i
  printf "[jig "; for (i = 0; i < 1000000; i++) printf "0"; print "1]"
  print lines "\n" bar "\n|\n4"
}' > wordy
check wordy 1 11

# One label has a comment of 300,000 commas, and names with as many zeros, dashes or colons.
awk 'function times(text,  i) { for (i = 0; i < 300000; i++) printf "%s", text }
BEGIN {
  bar = "========================"; lines = sprintf("%-23s|", "|")
  print "1\n|\n" bar "\n" lines
  printf "2 DO[1] [ク, a]        3 DO["; times("0"); printf "1:"; times(",")
  printf "] [ク"; times("ー"); printf "] DO[a,"; times(":"); print "]"
  print lines "\n" bar "\n|\n4"
}' > commented
check commented 1 12

# Draws 50,000 steps, each with an option that jumps $1 steps on, or back.
jumping() {
  awk -v offset="$1" 'BEGIN {
    for (i = 1; i <= 50000; i++) print i " Grip [hand]\n|\n---\n| |\n| > " i + offset "\n|"
    print "0\n|\n" i
  }'
}

jumping -1 > retries
check retries 0 300004
jumping 1 > skips
check skips 0 300004

# One choice has 50,000 options that each jump into the next. The last jumps to $1.
relay() {
  awk -v last="$1" '
    function lines(  i) { for (i = 1; i <= 50000; i++) printf "%-10s", "|"; print "" }
    BEGIN {
      print "0\n|"; for (i = 0; i <= 50000; i++) printf "----------"
      printf "\n%-10s", "|"; lines()
      for (i = 1; i <= 50001; i++) printf "%-10s", i
      print ""; lines()
      for (i = 2; i <= 50000; i++) printf "%-10s", "> " i
      print "> " last
    }'
}

relay END > relayed
check relayed 0 150007
relay 1 > endless
check endless 3 0 2> err
grep -q '^endless:7:1: after this jump' err

# One choice has 50,000 options that each end at a step.
side_by_side 50000 1 | sed -e '3s/=/-/g' -e '5q' > unstopped
check unstopped 3 0 2> err
grep -q '^unstopped:5:1: .*; the step at line 5, column 21 has no line below it either' err

# Draws $1 steps that carry a jig on by dittos, beside one step that names it. Each also names a
# tool, out of $2.
carrying() {
  awk -v steps="$1" -v tools="$2" 'BEGIN {
    print "0\n|\n==========\n|        |\n1 [jig]  2 [jig]\n|        |"
    for (i = 3; i < steps + 3; i++) print "|        " i " [同上, tool " i % tools "]\n|        |"
    print "==========\n|\n" i
  }'
}

carrying 200000 1 > carried
check carried 1 400010
carrying 3000 3000 > piled
check piled 1 6010
