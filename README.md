# linkshare

linkshare shows a network engineer who gets what under a traffic-shaping plan, before it's deployed.
You give it a tree of traffic classes, in which children borrow their parents' spare tokens, and a
packet trace for each egress port. It drains all the ports through the tree, tick by tick. It then
reports each class's throughput, borrowing, delays and drops, and flags the classes that starved.

## Running it
Build the program, and give it a plan and then one trace for each port:

    stet build -o tmp/linkshare
    tmp/linkshare --repeatable examples/plan.csv examples/eth0.csv examples/eth1.csv

The run goes on until every queue is empty, and prints:

    Throughput, in bytes
    class        rate  ceiling  mean/tick  peak/tick    sent  borrowed
    link        12500    12500     9640.0      12300  144600         0
      office     5000     6000     5440.0       6000   81600         0
        voice    1000     1000      400.0        400    4800         0
        web      4000     6000     4984.6       5400   64800      7000
        backup      0     3000      800.0       3000   12000      9000
      guest      1500     9000     5250.0       6500   63000     36000

    Borrowing
    class   from    bytes
    web     office   7000
    backup  office   9000
    guest   link    36000

    Packets, and their queue delays in ticks
    class       offered  sent  drop:full  drop:size  mean  median  p99  max
    link            134   130          4          0   0.8       0   13   13
      office         80    80          0          0   1.2       0   13   13
        voice        24    24          0          0   0.0       0    0    0
        web          48    48          0          0   0.6       0    2    2
        backup        8     8          0          0   8.6      12   13   13
      guest          54    50          4          0   0.0       0    1    1

    Starved while an ancestor had tokens to spare
    class   spare at  held by ceiling of  ticks  first tick
    web     link      office                  2           0
    backup  link      office                  8           2

- A parent's figures include its descendants'. What it borrowed is what they got from above it.
- `mean/tick` is taken from the class's first arrival to its last departure.
- `drop:full` counts the packets that met a full queue, and `drop:size` those that were larger than
  the ceiling of their class or of an ancestor.
- The last table says which ceilings to raise. Here the link had tokens to spare, but the office was
  at its ceiling.

Ports race for the last tokens of each tick, so two runs can differ a little. With `--repeatable`
they take turns, and the same files always give the same report.

The exit code is 0 for a report, 1 for a mistake in a plan or a trace, 2 for a wrong command line or
a file that can't be read, and 3 if the report can't be written. A closed pipe gives 141.

## Writing a plan and its traces
A plan has a row for each class. This is examples/plan.csv:

    class,parent,rate,ceiling,queue
    link,,12500,12500,
    office,link,5000,6000,
    voice,office,1000,1000,10
    web,office,4000,6000,10
    backup,office,0,3000,20
    guest,link,1500,9000,4

- `rate` is what the class is guaranteed, in bytes per tick. Children's rates can't add up to more
  than their parent's.
- `ceiling` is the most that it may send in any tick, on all the ports together. Its ancestors'
  ceilings apply too, so a very high one can stand for "no limit".
- `queue` is how many of its packets each port can hold. It's optional, and 1000 by default. Only a
  class with no children has queues and packets.

In each tick, classes first get their rates, along with what they're owed from earlier ticks. Then
they spend the tokens that they've saved, and then they borrow. [NOTES.md](NOTES.md) has the exact
rules.

A trace has a row for each packet. This is how examples/eth0.csv begins:

    tick,class,bytes
    0,voice,200
    0,voice,200
    0,web,1500

You choose what a tick stands for. If it's 10 ms, then 1 Mbit/s is 1250 bytes per tick. Packets are
sent whole, so make a tick long enough for each ceiling to hold several.

### Priorities and weights
Two optional columns say who borrows first, and how much. This is examples/ranked.csv:

    class,parent,rate,ceiling,priority,weight
    link,,12500,12500,,
    office,link,2000,12500,,3
    voice,office,1000,1000,,
    web,office,0,12500,0,
    backup,office,0,3000,1,
    guest,link,1500,9000,,1

Here web borrows before backup, and the office borrows three times as much as guest while both have
packets that fit under their ceilings. It runs with the same traces:

    tmp/linkshare examples/ranked.csv examples/eth0.csv examples/eth1.csv

`priority` goes from 0, which is the best and the default, to 7. `weight` goes from 1, the default,
to 1000, and divides what siblings of one priority borrow. The root can have neither. If any row
gives either, they apply to the whole tree, and the report gains a table. Its `outranked` column
counts the ticks in which a better priority kept a class from borrowing.

### Cutting large packets
A capture from a host that leaves segmentation to its network card holds packets that the wire never
sees. `--mtu N`, where N is 1 to 1000000, cuts each larger packet into pieces of N bytes and a last
one with what's left:

    tmp/linkshare --mtu 1500 examples/plan.csv examples/capture.csv

Each piece is treated as a packet, and takes its own place in the queue. Only the table of packets
still counts whole ones. A packet counts as dropped if any of its pieces is, though the others are
still sent and their bytes count.

## Limits that could mislead you
- **A rate isn't always met.** The classes' rates and what they're owed may not all fit under a
  ceiling. One class can then get well below its rate while another borrows, and one that stays
  within its rate can lose packets. Neither is flagged, and the link may be full. Whole packets can
  also leave some of a ceiling unused.
- **Starving isn't always flagged.** It's judged by class, so one port's queue can starve unflagged.
  There's also no flag if other classes borrowed all there was, or had the better priority.
- **With `--mtu`, bytes can flow while packets are lost.** A ceiling that only the last pieces fit
  drops every packet, unflagged. A busy queue can send many bytes but few whole packets, even if
  it's long enough for a packet's pieces. The delays are then of those few.
- **Buckets start full.** Many classes' first fills add up, so priorities and weights may not show
  for hundreds of ticks. A short run can also go above the root's rate, up to its ceiling.
- **`mean/tick` and borrowing include the draining after the traces end.** The link may be nearly
  idle by then, so a class with a long queue can look better served than it was.
- **Without priorities or weights, shares go by queue.** A class on four ports gets four shares.
  Shares don't even out over a run, so where little is spare, they also depend on the size of a
  class's packets and on how crowded its port is.
- **Priorities and weights only compare siblings.** To put a class before its cousins, give its
  parent the better priority.
- **Priorities and weights can leave the link idle.** A lender saves up for the class whose turn it
  is, and lends to nobody else meanwhile. But once a ceiling has no room left for that class's
  packet, smaller ones take the spare tokens, whatever their priority.
- **Idle ports cost time, and so do very deep trees.** Each tick in which a packet arrives or can be
  sent takes time for every port and every class. A packet's cost grows with the square of the
  tree's depth, and can reach about 1 ms at 200 levels. For scale, four million packets on 8 ports
  and 1,021 classes take about 15 seconds and 400 MB. A million packets take as long on a link
  so slow that they need 79,000 ticks.

## What's proved and what's only tested
Each proof is about one operation, such as a charge or a refill, and covers the calls that don't
panic. It trusts what that operation is told, such as a packet's size. The code that puts them
together, and chooses who sends next, is only tested. So it isn't proved that a class gets its rate
or its share.

These are proved:
- An accepted plan is one tree. No rate is above its ceiling, and children's rates never add up to
  more than their parent's.
- A charge counts a packet exactly once for its class and once for each ancestor, or else is refused
  and changes nothing. It's only refused if a ceiling lacks room, the classes that may pay lack
  tokens, or the packet has to fit within a guarantee and doesn't.
- Token counts are never negative, and no class is charged more than its ceiling between two
  refills.
- Each byte costs one token that the payer really had. An ancestor pays only what the class and the
  nearer ancestors couldn't.
- The buckets together earn just the root's rate for each tick. What one has no room for goes to its
  parent, and a token is only lost if the root's bucket is full.
- What a class is owed, and the credit that it gains and spends by weight, are worked out as
  NOTES.md says. So is the limit on that credit. That the limit is given the right siblings, and
  that the excess really comes off, is only tested.
- A packet's pieces add up to its size, and none is larger than the MTU. A queue takes those that
  fit under the ceilings, in order, until it's full.
- Each port counts every packet once, as sent, dropped or still queued, and isn't done while any is
  left.
- For a starving class's packet, the search finds the nearest ancestor that could have paid, and
  just the ceilings that were in the way.

These are only tested:
- The plan and the traces are read as the files say, and each packet reaches its queue in its tick
  and only leaves it by being charged.
- Charges from several ports at once act as if they came in some order.
- Queues send in the order that NOTES.md gives, and rates, ceilings, priorities and weights have the
  effects that it describes.
- Each tick is refilled once, nothing could have happened in a tick that's skipped, and a run ends.
- The report's figures are right, including its lenders and which classes it flags.
- `--repeatable` gives the results of an even race, and pieces fare as if the traces had listed
  them.

Most of those tests use a referee (src/referee.tests), which follows generated runs with queues and
tokens of its own, and works out the whole report for itself. It can't follow a class that has
packets of one size on two ports, so those runs get fewer checks.

The program also checks, as it runs, that no tick leaves a packet that could still have been sent.
If a lender is saving up as the tick ends, that only covers the packets that their classes' own
tokens could pay for.
