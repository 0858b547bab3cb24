#!/bin/sh
# Runs a million packets on 8 ports through 1,000 classes, which offer a quarter more than the link
# carries. A slow link has the same packets as a fast one, in 125 times as many ticks, with 8,000
# queues backlogged in nearly all of them.
set -e

# Each port offers $1 packets in a tick, and the run is stopped after $2 seconds.
run() {
  awk -v n="$1" 'BEGIN {
    print "class,parent,rate,ceiling"
    print "link,," 5000 * n "," 5000 * n
    for (i = 0; i < 1000; i++) print "c" i ",link," 4 * n ",10000"
  }' > plan.csv

  for port in 1 2 3 4 5 6 7 8; do
    awk -v port="$port" -v n="$1" 'BEGIN {
      srand(port)
      print "tick,class,bytes"
      for (i = 0; i < 125000; i++) print int(i / n) ",c" int(rand() * 1000) "," 64 + int(rand() * 1437)
    }' > "port$port.csv"
  done

  timeout "$2" "$PROGRAM" plan.csv port?.csv > report || { echo "no report within $2 seconds"; exit 1; }
  grep -Eq '^link +1000000 +1000000 ' report || { echo "some packets weren't sent"; exit 1; }
}

# The limit comes from the fast link, so that it suits a slower machine too.
start=$(date +%s)
run 250 600
run 2 $((15 * ($(date +%s) - start + 1)))
