#!/bin/sh
# Runs 200,000 packets on 4 ports through 5,000 siblings that have priorities and weights.
set -e

# The even classes have the better priority, and half of those have three times the weight.
awk 'BEGIN {
  print "class,parent,rate,ceiling,priority,weight"
  print "link,,2500000,2500000,,"
  for (i = 0; i < 5000; i++) print "leaf" i ",link,0,5000," i % 2 "," (i % 4 == 0 ? 3 : 1)
}' > plan.csv

for port in 1 2 3 4; do
  awk 'BEGIN {
    print "tick,class,bytes"
    for (i = 0; i < 50000; i++) print "0,leaf" i % 5000 ",1000"
  }' > "port$port.csv"
done

# A tick has room for 2,500 packets. Each class has 5 on its own tokens, which take 10 ticks in all,
# and borrows for 35. So the better priority is done after 35 more ticks, in which it outranks the
# other, and its heavier half, with three quarters of the link, after 23 and a third.
check_report() {
  awk '
    /^[A-Z]/ { section = $1 }
    $1 !~ /^leaf/ { next }
    { i = substr($1, 5) + 0 }
    section == "Packets," && $3 != 40 { wrong++ }
    section == "Packets," && i % 4 == 0 && ($9 < 32 || $9 > 33) { wrong++ }
    section == "Packets," && i % 4 == 2 && $9 != 44 { wrong++ }
    section == "Priorities" { rows++; if ($4 != 35 * (i % 2)) wrong++ }
    END { exit wrong || rows != 5000 }
  ' "$1" || { echo "$1 doesn't follow the priorities and weights"; exit 1; }
}

"$PROGRAM" plan.csv port?.csv > concurrent
check_report concurrent

"$PROGRAM" --repeatable plan.csv port?.csv > first
"$PROGRAM" --repeatable plan.csv port?.csv > second
check_report first
cmp first second
