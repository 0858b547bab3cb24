#!/bin/sh
# Runs 400,000 packets on 8 ports through an overloaded tree of 1,021 classes.
set -e

awk 'BEGIN {
  print "class,parent,rate,ceiling"
  print "link,,1250000,1250000"
  for (group = 0; group < 20; group++) print "group" group ",link,60000,300000"
  for (leaf = 0; leaf < 1000; leaf++) print "leaf" leaf ",group" leaf % 20 ",1000,50000"
}' > plan.csv

for port in 1 2 3 4 5 6 7 8; do
  awk -v port="$port" 'BEGIN {
    srand(port)
    print "tick,class,bytes"
    for (i = 0; i < 50000; i++) print int(i / 250) ",leaf" int(rand() * 1000) "," 64 + int(rand() * 1437)
  }' > "port$port.csv"
done

bytes=$(awk -F, 'FNR > 1 { sum += $3 } END { printf "%d", sum }' port?.csv)

# The queues have room for everything, so the root is charged for every byte.
check_report() {
  awk -v bytes="$bytes" '
    /^Throughput/ { section = "bytes" }
    /^Borrowing/ { section = "" }
    /^Packets/ { section = "packets" }
    section == "bytes" && $1 ~ /^(link|group|leaf)/ && $5 > $3 { above_ceiling++ }
    section == "bytes" && $1 ~ /^leaf/ { leaves += $6 }
    section == "bytes" && $1 ~ /^group/ { groups += $6 }
    section == "bytes" && $1 == "link" { root = $6 }
    section == "packets" && $1 == "link" { sent = $3 }
    END { exit !(root == bytes && groups == bytes && leaves == bytes && sent == 400000 && !above_ceiling) }
  ' "$1" || { echo "$1 doesn't add up to $bytes bytes, or has a peak above a ceiling"; exit 1; }
}

"$PROGRAM" plan.csv port?.csv > concurrent
check_report concurrent

"$PROGRAM" --repeatable plan.csv port?.csv > first
"$PROGRAM" --repeatable plan.csv port?.csv > second
check_report first
cmp first second
