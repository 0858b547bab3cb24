# linkshare

Shows who gets what under a traffic-shaping plan, before you deploy it. It drains several egress
ports concurrently, tick by tick, through one tree of classes in which children borrow their
parents' spare tokens.

    stet build -o tmp/linkshare
    tmp/linkshare --repeatable examples/plan.csv examples/eth0.csv examples/eth1.csv

The ports race for the last tokens of each tick, so two runs can differ a little. With
`--repeatable` they take turns, and the same files always give the same report.

The exit code is 0 for a report, 1 for a mistake in a plan or a trace, 2 for a wrong command line or
a file that can't be read, and 3 if the report can't be written.

## The input
The first file is the plan:

    class,parent,rate,ceiling,queue
    link,,12500,12500,
    office,link,5000,6000,
    voice,office,1000,1000,10
    web,office,4000,6000,10
    backup,office,0,3000,20
    guest,link,1500,9000,4

- `rate` is guaranteed, and `ceiling` is the most that the class may send in any tick, on all the
  ports together. Both are in bytes per tick. Children's rates can't add up to more than their
  parent's.
- `queue` is how many packets of the class may wait on each port. It's optional, and 1000 by default.
  Only a class with no children has queues and packets.

Each other file is one port's trace, with a row for each packet:

    tick,class,bytes
    0,voice,200
    0,voice,200
    0,web,1500

You choose what a tick stands for. If it's 10 ms, then 1 Mbit/s is 1250 bytes per tick. Packets are
sent whole, so make a tick long enough for each ceiling to hold several.

## What a guaranteed rate gives
Each class with no children has a *due* in each tick: its rate, plus what it's owed. Classes first
send within their dues, from their own tokens, and only then spend saved tokens or borrow.

A class that ends a tick with a packet waiting on any port is then owed that tick's due less all
that it sent in the tick, but at least 0 and at most its ceiling. Otherwise, and at the start, it's
owed nothing. All its ports share the one amount. So a class with a rate of 1000 and a packet of
1500 has a due of 2000 in its second tick, which the packet fits.

While some class is owed something, the dues may not all fit under a ceiling, and the queues that
compete get equal bytes. A class that stays within its rate may then wait, and is owed in its turn.

There are two limits:
- Whole packets can leave some of a ceiling unused, so not every due is always met.
- A parent is owed nothing. So the part of its rate that its busy children aren't themselves
  guaranteed can still be lost, when their packets are large and others use up a ceiling above it.

## The report
The run goes on until every queue is empty. The command above prints:

    Throughput, in bytes
    class        rate  ceiling  mean/tick  peak/tick    sent  borrowed
    link        12500    12500     9640.0      12300  144600         0
      office     5000     6000     5440.0       6000   81600         0
        voice    1000     1000      400.0        400    4800         0
        web      4000     6000     4628.6       5400   64800      5300
        backup      0     3000      800.0       3000   12000      9000
      guest      1500     9000     5250.0       6500   63000     36000

    Borrowing
    class   from    bytes
    web     office   5300
    backup  office   9000
    guest   link    36000

    Packets, and their queue delays in ticks
    class       offered  sent  drop:full  drop:size  mean  median  p99  max
    link            134   130          4          0   0.8       0   12   13
      office         80    80          0          0   1.2       0   13   13
        voice        24    24          0          0   0.0       0    0    0
        web          48    48          0          0   0.6       0    2    2
        backup        8     8          0          0   8.6      10   13   13
      guest          54    50          4          0   0.0       0    1    1

    Starved while an ancestor had tokens to spare
    class   spare at  held by ceiling of  ticks  first tick
    backup  link      office                  6           0

- A parent's figures include its descendants'. What it borrowed is what they got from above it.
- `mean/tick` is taken from the class's first arrival to its last departure.
- `drop:full` counts packets that met a full queue, and `drop:size` those that were larger than the
  ceiling of their class or of an ancestor.
- The last table says which ceiling to raise. Here the link had tokens to spare, but the office was
  at its ceiling. NOTES.md says exactly what counts as starving, and how spare tokens are shared.

## What's proved and what's tested
These are proved of the token arithmetic, in src/bucket.stet:
- A bucket's tokens are never negative, and it's never charged more than its ceiling between one
  refill and the next.
- Given the buckets of a class and its ancestors, a packet is charged exactly once to each, or else
  nothing changes. It's refused only if a ceiling lacks room or the buckets that may pay lack tokens.
- Each byte costs exactly one token, which the paying bucket really had. An ancestor pays only what
  the class and the nearer ancestors couldn't.
- Refilling a bucket neither makes up nor loses a token.
- Told whether its class is waiting, a refill works out what it's owed as described above. The
  bucket's own tokens always cover the rest of its due, and the rules above hold whatever it's owed.

These are only tested:
- That the right buckets are charged, as one step, and refilled once for each tick. Concurrent
  charges are checked against some sequential order of a separate model. On generated plans, in many
  orders of the ports, token counts, ceilings and ancestors' charges are checked at every step.
- Finding the classes that are waiting, and that no class goes beyond its due while another could
  still send within its own. A separate model of the dues judges each packet of generated runs.
- That in a tick when nobody is owed anything, a class whose waiting packets fit within its rate
  sends them all.
- That every packet is sent or dropped, and counted once.
- Fair sharing, starvation flags, the report's figures and reading the files.

At run time, it's checked that no tick ends with a packet that its class could still have sent, for
the smallest packet at the front of each class's queues.

Four million packets on 8 ports, through an overloaded tree of 1,021 classes, take about 17 seconds
and 400 MB. Ticks in which no packet is waiting are skipped.
