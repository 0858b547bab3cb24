# linkshare

Shows who gets what under a traffic-shaping plan, before you deploy it. It drains several egress
ports concurrently, tick by tick, through one tree of classes in which children borrow their
parents' spare tokens.

    stet build -o tmp/linkshare
    tmp/linkshare --repeatable examples/plan.csv examples/eth0.csv examples/eth1.csv

Ports whose queues have had equal shares, or tie on priority and credit, race for the last tokens of
each tick, so two runs can differ a little. With `--repeatable` they take turns, a packet at a time,
as in a race in which no port is held up. The same files then always give the same report.

The exit code is 0 for a report, 1 for a mistake in a plan or a trace, 2 for a wrong command line or
a file that can't be read, and 3 if the report can't be written. A closed pipe gives 141.

## The input
The first file is the plan:

    class,parent,rate,ceiling,queue
    link,,12500,12500,
    office,link,5000,6000,
    voice,office,1000,1000,10
    web,office,4000,6000,10
    backup,office,0,3000,20
    guest,link,1500,9000,4

- `rate` is guaranteed, and `ceiling` is the most that the class may send in any tick, on all the
  ports together. Both are in bytes per tick. Children's rates can't add up to more than their
  parent's. A ceiling that's above an ancestor's acts like that ancestor's, so a very high one can
  stand for "no limit".
- `queue` is how many packets or pieces of the class may wait on each port. It's optional, and 1000
  by default. Only a class with no children has queues and packets.
- `priority` and `weight` are optional columns too, which say who borrows first and how much.

Each other file is one port's trace, with a row for each packet:

    tick,class,bytes
    0,voice,200
    0,voice,200
    0,web,1500

You choose what a tick stands for. If it's 10 ms, then 1 Mbit/s is 1250 bytes per tick. Without
`--mtu`, packets are sent whole, so make a tick long enough for each ceiling to hold several.

## Cutting large packets
A capture from a host that leaves segmentation to its network card holds packets that the wire never
sees. `--mtu N`, where N is 1 to 1000000, cuts each packet that's larger than N as it arrives, into
pieces of N bytes and a last one with what's left. Cutting adds no bytes.

    tmp/linkshare --mtu 1500 plan.csv eth0.csv

Each piece is treated as a packet of its size: it's tested against the ceilings, takes a place in
its queue, and is charged and sent by itself, in order. So a packet may go over several ticks, and
one of 64,240 bytes needs 43 places in its queue at an MTU of 1500.

Only the table of packets still counts the traces' packets. A cut packet's delay runs until its last
piece is sent. If any piece is dropped, the packet counts once as dropped, under `drop:size` if a
piece was too large and otherwise under `drop:full`. Its other pieces are still sent, and their
bytes count. So a class whose queue is too short for a packet's pieces can show bytes sent, but no
packets.

## What a guaranteed rate gives
Each class has a *due* in each tick: its rate, plus what it's owed. A parent's due counts all that's
sent beneath it, and a root with children has none. Packets first go on dues, and only then do
classes spend saved tokens or borrow beyond them.

A packet goes on the nearest due that has room for it, its class's or an ancestor's, as long as the
buckets up to that class can pay. What an ancestor pays counts as borrowed. A parent's due is only
used once no packet can go on the due of one of its descendants. With priorities or weights, a
packet can't go on a parent's due, or borrow, while it's another class's turn.

A class that ends a tick with a packet waiting at or beneath it, on any port, is then owed that
tick's due less all that it sent in the tick, but at least 0 and at most its ceiling, or an
ancestor's if that's lower. Otherwise, and at the start, it's owed nothing. All its ports share the
one amount. So a class with a rate of 1000 and a packet of 1500 has a due of 2000 in its second
tick, which the packet fits.

While some class is owed something, even if it's only a parent, the dues may not all fit under a
ceiling, and the queues that compete get equal bytes. A class that stays within its rate may then
wait, and is owed in its turn.

Whole packets can leave some of a ceiling unused, so not every due is always met.

## Priorities and weights
    class,parent,rate,ceiling,priority,weight
    link,,12500,12500,,
    video,link,0,6000,0,
    gold,link,0,12500,1,8
    bronze,link,0,12500,1,1

Here video borrows first, and gold gets eight times bronze's share of the rest. `priority` is 0 (the
best, and the default) to 7, and `weight` is 1 (the default) to 1000. The root can have neither.

If no row gives either, borrowers get equal bytes by queue, so a class on four ports gets four
shares. If any row does, they apply to the whole tree, for each packet that goes on a parent's due
or borrows. The sibling with the best priority goes first, and those of one priority borrow in
proportion to their weights, on however many ports. Each class has a *credit* that carries over from
tick to tick, so these shares even out over a run.

- Only siblings are compared. A class's priority and weight mean nothing outside its parent, so to
  put it before its cousins, give its parent the better priority.
- A packet waits rather than take another's turn. If a lender's tokens or its due don't yet cover
  the packet of the class whose turn it is, it lends to nobody else, and keeps its tokens for later.
  So the link may be idle while smaller packets wait. That raises no flag.
- Priority can't help a packet that a ceiling has no room left for in the tick. Such a packet holds
  nobody back, so smaller ones take the spare tokens, whatever their priority.
- A packet on its own class's due, or in the step for saved tokens, goes regardless of either.
- A class that was held back, because its packets didn't fit under a ceiling, comes back with a
  limited head start, which is larger where weights differ widely. The limit doesn't depend on how
  long it was held back.

Priority can shut a class out without a flag, so the report then ends with one more table,
"Priorities and weights". Its `outranked` column counts the ticks in which a class was passed over
for a sibling with a better priority, borrowed nothing, and ended with a packet waiting at or
beneath it. A class is only passed over for a packet that's sent, and only if its own could have
been paid for, so the ticks that a lender spends waiting don't count.

## The report
The run goes on until every queue is empty. The command above prints:

    Throughput, in bytes
    class        rate  ceiling  mean/tick  peak/tick    sent  borrowed
    link        12500    12500     9640.0      12300  144600         0
      office     5000     6000     5440.0       6000   81600         0
        voice    1000     1000      400.0        400    4800         0
        web      4000     6000     4984.6       5400   64800      7000
        backup      0     3000      800.0       3000   12000      9000
      guest      1500     9000     5250.0       6500   63000     36000

    Borrowing
    class   from    bytes
    web     office   7000
    backup  office   9000
    guest   link    36000

    Packets, and their queue delays in ticks
    class       offered  sent  drop:full  drop:size  mean  median  p99  max
    link            134   130          4          0   0.8       0   13   13
      office         80    80          0          0   1.2       0   13   13
        voice        24    24          0          0   0.0       0    0    0
        web          48    48          0          0   0.6       0    2    2
        backup        8     8          0          0   8.6      12   13   13
      guest          54    50          4          0   0.0       0    1    1

    Starved while an ancestor had tokens to spare
    class   spare at  held by ceiling of  ticks  first tick
    web     link      office                  2           0
    backup  link      office                  8           2

- A parent's figures include its descendants'. What it borrowed is what they got from above it.
- `mean/tick` is taken from the class's first arrival to its last departure.
- `drop:full` counts packets that met a full queue, and `drop:size` those that were larger than the
  ceiling of their class or of an ancestor.
- The fourth table says which ceilings to raise, with a row for each that was in the way. Here the
  link had tokens to spare, but the office was at its ceiling.
- Without priorities or weights, shares are equal in each step of a tick, to within one of the
  largest packets, but they don't even out over a run. So where little is spare, a class's share
  also depends on its packets' size, and on how crowded its port is. Of five like classes that want
  one spare packet a tick, one that's alone on its port gets half, and four that share a port get an
  eighth each.

NOTES.md says exactly what counts as starving, and how spare tokens are shared.

## What's proved and what's tested
Each proof is about one step, such as a charge or a refill, and covers the calls that don't panic.
It takes on trust what that step is told, such as a packet's size or which classes are waiting. The
code that puts the steps together, and that chooses who sends next, is only tested. So the proofs
don't say that a class gets its rate or its share.

These are proved:
- **Plans.** An accepted plan is one tree, whose root has a rate above 0. No rate is above its
  ceiling, and children's rates never add up to more than their parent's.
- **Paths.** The path that a packet is charged along has its class and each of that class's
  ancestors, once each and nearest first, and no other class.
- **Buckets.** Each starts full, with the plan's ceiling. It holds at most its class's rate plus the
  lowest ceiling of that class and its ancestors. Its tokens are never negative, and it's never
  charged more than its ceiling between one refill and the next.
- **Charges.** A charge counts a packet exactly once in each bucket of its path and in no other, or
  else is refused and changes nothing. It's refused only if a ceiling lacks room, the buckets that
  may pay lack tokens, or the packet has to be within a due and isn't.
- **Borrowing.** Each byte costs exactly one token, which the paying bucket really had. An ancestor
  pays only what the class and the nearer ancestors couldn't.
- **Refills.** A refill reaches each bucket once, and what one has no room for goes to its parent
  and nowhere else. Together the buckets earn just the root's rate for each tick, and a token is
  only lost if the root's bucket is full. Nothing but a refill or a charge changes a bucket.
- **Dues.** What a class is owed is worked out as described above, even across skipped ticks, and
  never lifts a ceiling or makes a token. A class with no children always has the tokens for the
  rest of its due. The search for a due finds the nearest that a packet can go on, if there is one.
- **Credit.** Each class's starts at 0. A class that's chosen gains just enough times for its credit
  to be above 0. Its siblings of the same priority gain with it, in proportion to their weights, and
  no other class does. Just what it borrowed comes off its credit, and is kept as its *last cost*.
  At a tick's end, an idle class loses just its credit above 0, and a waiting one gains none.
- **The limit on credit.** A class's *lead* is its credit divided by its weight. Siblings of one
  priority have a *mark*, which starts at their highest ceiling divided by their largest weight. No
  ceiling counts as higher than an ancestor's. At a tick's end, a waiting class keeps all its credit
  if its lead is no higher than the mark's start. What a higher lead should lose is worked out by
  the steps in NOTES.md, but taking it off is only tested. By those steps, two siblings lose the
  same lead if the gap between them is no more than the lower one's last cost took off its lead. No
  lead stays above the mark's start by more than the last costs of the siblings below it took off
  theirs.
- **Pieces.** A packet's pieces add up to its size, none is larger than the MTU, and all but the
  last are just that size. A queue takes those that fit under the ceilings, in order and at the
  back, until it's full. It only ever charges for the piece at its front. A packet that's no larger
  than the MTU is taken or dropped whole, whatever the MTU is.
- **Packets.** The step that sends a packet or a piece takes it off its queue if it was charged, and
  otherwise leaves it there. That nothing else takes one off is only tested. A packet counts as
  dropped if it loses a piece, and otherwise as sent when its last piece leaves. On each port, each
  packet that has arrived is counted once, as sent, dropped or waiting. The port isn't done until
  its sent and dropped packets add up to its whole trace.
- **Starvation.** For a starving class's packet, the search finds the nearest ancestor that could
  have paid or borrowed for it, if there is one. It also finds every ceiling that has no room for
  the packet and no other, nearest first. The highest of those is just below that ancestor.

These are only tested:
- That valid files are accepted, and that the plan and the traces are what the files say. Generated
  plans, valid or not, are compared with their rows.
- That a charge is one step, even when several ports draw at once. Concurrent charges are checked
  against some sequential order of a separate model.
- That raising a ceiling that's already as high as an ancestor's changes nothing that's sent,
  borrowed or dropped.
- That ports that take turns give the results of a race in which no port is held up.
- That a whole run's results are the same with `--mtu` as without if no packet is larger, and that,
  but for the table of packets, they're the same as if the traces had listed the pieces.
- That a class's head start, in bytes sent, stays within a bound however long it was held back.
- That a refill comes once in each tick that's run, and is told the right number of ticks and the
  classes that are waiting. Also that nothing could have happened in a tick that's skipped, and that
  a run ends.
- That the limit on credit is told the right siblings and leads, and that what a lead should lose
  really comes off the class's credit.
- That each packet reaches its queue in its tick and at its size, with the right limits and MTU, and
  that every piece that leaves a queue was charged. Also which column a dropped packet counts in,
  and who sends next: dues first, and a parent's after its descendants', then saved tokens, then the
  deepest lenders, with equal shares in each step.
- That no class borrows while a sibling with a better priority has a first packet that fits under
  its ceilings, and that siblings borrow in proportion to their weights, whatever their rates and
  whoever lends. Shares are judged by the bytes borrowed, for each two siblings whose packets fit at
  the same moments. Also that neither rule holds back a packet on its own class's due or its saved
  tokens, and that a lender only waits for the class whose turn it is.
- That in a tick when nobody is owed anything, a class with no children whose waiting packets fit
  within its rate sends them all.
- Which classes count as starving, and the report's figures, including its lenders, its flags and
  the outranked ticks.

The last six are judged by a referee (src/referee.tests), which follows generated runs with queues,
dues, tokens and credit of its own, in many orders of the ports. At every step, it accounts for each
token in the tree, and ceilings and ancestors' charges are checked. It then works out the whole
report for itself. It tells a class's ports apart by the sizes of their packets or pieces, so runs
in which they have a size in common get fewer checks: ceilings, ancestors' charges, packet counts
and, if nothing is cut, a limit on the tokens.

At run time, it's checked that no tick ends with a packet that its class could still have sent, for
the smallest packet at the front of each class's queues. That's left out if the tick ends with a
lender waiting for the class whose turn it is.

Four million packets on 8 ports, through an overloaded tree of 1,021 classes, take about 15 seconds
and 400 MB, with or without priorities and weights. With those, 400,000 packets among 5,000 siblings
take about 3 seconds. Stretches in which no packet arrives or can be sent are skipped. Each other
tick takes time for every class and every port, and a little for each queue that could send in it.
So 100,000 ticks with 10,000 classes take about 15 seconds. A million packets on a slow link, with
1,000 classes waiting on 8 ports for 79,000 ticks, take 10 to 20 seconds, against 2 on a fast one.

A packet's cost grows with the square of the tree's depth, which shows at hundreds of levels. It
shows most if the lenders at every level are waiting, when a packet takes about 1 ms at 200 levels.
A piece that's sent takes about as long as a packet, so 200,000 packets of up to 64 KB, cut to 1500
bytes, take about 10 seconds in the tree of 1,021 classes. A packet takes no more memory for being
cut, and its dropped pieces take no time.
