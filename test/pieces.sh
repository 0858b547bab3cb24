#!/bin/sh
# Cuts packets of the largest size to the smallest MTU, which makes a million pieces of each.
set -e

cat > plan.csv <<'END'
class,parent,rate,ceiling,queue
link,,101000,101000,
whole,link,100000,100000,2000000
short,link,1000,1000,1000
shut,link,0,0,
END

# Whole's two packets take 10 ticks each. Short has places for 1,000 pieces in each of 20 ticks, and
# no piece fits under shut's ceiling. So nearly all of the 200 billion pieces are dropped.
awk 'BEGIN {
  print "tick,class,bytes"
  for (i = 0; i < 2; i++) print "0,whole,1000000"
  for (i = 0; i < 100000; i++) print i % 20 ",short,1000000\n" i % 20 ",shut,1000000"
}' > port.csv

"$PROGRAM" --mtu 1 plan.csv port.csv | awk '{ $1 = $1; print }' > report

expect_row() {
  grep -qxF -- "$1" report || { echo "expected the row '$1', but got: $(cat report)"; exit 1; }
}

expect_row 'whole 100000 100000 100000.0 100000 2000000 0'
expect_row 'short 1000 1000 1000.0 1000 20000 0'
expect_row 'whole 2 2 0 0 14.0 9 19 19'
expect_row 'short 100000 0 100000 0 - - - -'
expect_row 'shut 100000 0 0 100000 - - - -'
