# Reviews

## 2027-01-07, of 56afe84
Two bugs were found, and five gaps are listed for the owner. Neither bug comes from `--mtu`.

What was tried, on the built program:
- Odd files and command lines: a BOM, CRLF, repeated columns, ragged rows, odd numbers and names,
  pipes, a full disk, and the edges of `--mtu`. Each was read rightly or refused clearly.
- 46,000 random runs, with up to 30 classes and 9 ports, racing and in turn, with and without
  `--mtu` and weights, up to the limits on rates, sizes and ticks. None panicked or passed a
  ceiling, the bytes and packets added up, and cut runs matched traces that listed the pieces. In
  10,000 with one queue, that class's figures and flags matched a separate tick-by-tick model.
- About 20,000 busy plans, searched for the worst shares and guarantees.
- Times for wide and deep trees, many ports and slow links.

### Bug 1: weights of 8 to 1 give 2.5 to 1, for siblings that are otherwise alike
    class,parent,rate,ceiling,queue,weight
    link,,12500,12500,,
    office,link,6000,8000,,
    gold,office,2000,8000,10,8
    bronze,office,2000,8000,10,1

One port has this trace:

    awk 'BEGIN { print "tick,class,bytes"
      for (t = 0; t < 1000; t++) for (i = 0; i < 6; i++) print t ",gold,1500\n" t ",bronze,1500" }'

**The right answer** is that gold borrows about 3,107,000 bytes and bronze about 388,000. Both are
always waiting with packets of one size, and the link always has tokens to spare. Rule 12 of
NOTES.md says that while two siblings can both borrow, they do so in proportion to their weights,
with an error that doesn't grow with the run. README.md says that "these shares even out over a
run".

**The program** has gold borrow 2,497,000 and bronze 998,000, with no flag, with or without
`--repeatable`. Over 10,000 ticks it's 24,997,000 and 9,998,000, so the error grows with the run.
With a weight of 1000 for gold it's still 2,500,000 and 995,000. Yet with an office rate of 4000 or
8000, and nothing else changed, it's 3,103,000 and 393,500.

NOTES.md also says that the steps keep their order, which may allow this. If so, the two rules
disagree, and the owner has to say which gives way. See the first gap too.

### Bug 2: a million packets take minutes on a slow link, and seconds on a fast one
    n=2
    awk -v n=$n 'BEGIN { print "class,parent,rate,ceiling"; print "link,," 5000 * n "," 5000 * n
      for (i = 0; i < 1000; i++) print "c" i ",link," 4 * n ",10000" }' > plan.csv
    for p in 1 2 3 4 5 6 7 8; do
      awk -v p=$p -v n=$n 'BEGIN { srand(p); print "tick,class,bytes"
        for (i = 0; i < 125000; i++)
          print int(i / n) ",c" int(rand() * 1000) "," 64 + int(rand() * 1437) }' > port$p.csv
    done
    linkshare plan.csv port?.csv

That's 1,000 subscribers who offer a quarter more than the link carries, which is 80 Mbit/s if a
tick is 1 ms.

**It should take seconds.** With `n=250`, the same packets overload a faster link by as much, and
take 3 seconds. The slow run has only 79,000 ticks, and README.md gives 15 seconds for 100,000 ticks
with ten times the classes. It does say that a tick takes time for every waiting queue, but none of
its figures warns of this.

**The program** took 3 minutes 39 seconds. With 400,000 packets it took 68 seconds against 1.4, and
as long with `--repeatable`.

### Gaps for the owner to decide
README.md or NOTES.md allows each of these, but each could mislead someone who's tuning a plan. The
traffic is for each of 1,000 ticks, unless another number is given.

1. **The worst priority can shut out the best.** The plan has `link` (rate 12500, ceiling 12500),
   `office` (1000, 2000), and beneath it `video` (0, 2000, priority 0, queue 4) and `backup` (0,
   2000, priority 7, queue 40). Video offers one packet of 1500, and backup thirty of 100. Video
   loses 996 of 1,000, and sends nothing until backup stops, while backup borrows 998,000 bytes from
   the link. Video's packet would fit in what each tick has spare. It's flagged, for the office's
   ceiling. Only the last line of NOTES.md warns of this, and README.md doesn't.
2. **A class can lose a quarter of its guarantee to a borrower, unflagged.** Under a link of 12500
   are `video` (rate 2400, queue 10), `web` (5100, queue 60) and `bulk` (5000, queue 10), all with
   ceilings of 12500. On each of four ports, web offers thirty packets of 200, and bulk four of
   1500. Video offers two of 1500, on the first port. It gets 1756 a tick, while web borrows 586,800
   bytes. README.md blames missed dues on a ceiling that's left unused, but this link is 99.6% full.
   The worst plan that the search found gave a class 58% of its rate.
3. **One port of a class can starve, unflagged.** `web` (1000, 2000, queue 40) is alone under a link
   of 12500. It offers one packet of 1500 on one port, and twenty of 100 on another. The first port
   sends nothing until the other is done, and loses 960 of 1,000 packets. The link is 84% idle, and
   the p99 delay is 0. Starving is judged by class, and not by port.
4. **With `--mtu`, a ceiling can drop every packet, unflagged.** `backup` (0, 1400) is alone under a
   link of 12500, and offers one packet of 64,240 in each of 100 ticks, at `--mtu 1500`. Only each
   last piece of 1240 fits, so the class has sent something, and isn't starving. The report shows
   1240 bytes a tick, 100 under `drop:size`, and no ceiling to raise. This bears on the open
   question in NOTES.md.
5. **With `--mtu`, a busy queue sends bytes but almost no packets,** even if it's long enough for a
   packet's pieces. `gold` and `bronze` (0, 12500, queue 100, weights 8 and 1) each offer one packet
   of 64,240 under a link of 12500, at `--mtu 1500`. They send 12.3 MB, but only 4 of 2,000 packets
   count as sent, and the delays are of those 4 alone. README.md only warns of a queue that's too
   short. This too bears on the open question.

### What's called proved
Two slips were planted together in a copy of src/egress.stet, and that file's claims were still
proved. One handed a queue a packet of the wrong size, and the other had a port take a piece off its
queue uncharged. The committed code does neither. README.md now says that both are only tested.

## 2027-01-07, a second review, of db66a4a
One more bug was found, and three more gaps are listed for the owner. They're numbered on from the
review above, whose findings weren't tried again. What's called proved wasn't part of this review.

What was tried, on the built program:
- 6,000 random plans, each run again with its ticks shifted by up to 10^18, with the trace's ticks
  in reverse order, and with an empty port added. Plans without priorities were also run with no
  tick skipped. Each report stayed the same, and the lenders' rows added up to `borrowed`.
- Like classes on 2 to 300 ports, racing and in turn. Neither way favoured a port.
- 4,000 plans with two siblings under the root that differ in weight, priority or number of ports,
  as leaves and as parents, with mixed sizes and with `--mtu`. That found bug 3.
- Head starts after 10 to 10,000 ticks, which stayed bounded, even beside an idle, heavy sibling.
- Files that are cut short, joined together or not UTF-8, names such as `null` and `#a`, control
  characters, and one pipe given twice. Each was read rightly or refused.
- Times for 300 shapes of tree, which were only slow with many waiting queues, as in bug 2. Twenty
  million packets in one class take 24 seconds and 740 MB. Each port costs time in each tick, even
  if it's idle, which README.md doesn't say: 500,000 sparse packets take 1 second on one port, 3 on
  48, and 24 on 500.

### Bug 3: weights of 8 to 1 give 1 to 1, and so do priorities 0 and 7, directly under the root
    class,parent,rate,ceiling,queue,weight
    link,,12000,15000,,
    gold,link,4750,15000,10,8
    bronze,link,4750,15000,10,1

One port has this trace:

    awk 'BEGIN { print "tick,class,bytes"
      for (t = 0; t < 1000; t++) for (i = 0; i < 8; i++) print t ",gold,1500\n" t ",bronze,1500" }'

**The right answer** is that gold borrows about 2,235,000 bytes and bronze about 279,000. README.md
says that siblings of one priority "borrow in proportion to their weights", and that "these shares
even out over a run". None of its exceptions applies: both are always waiting with packets of one
size, each ceiling holds ten, and the 2500 that's spare in each tick is more than a packet.

**The program** has gold borrow 1,275,250 and bronze 1,239,250, with no flag, with or without
`--repeatable`. Over 10,000 ticks it's 12,525,250 and 12,489,250. A weight of 1000 moves just 3000
bytes. With priorities 0 and 7 in place of the weights, it's 1,279,750 and 1,234,750, and bronze is
outranked in only 8 ticks. Yet with both rates at 4700 or 4800, or the ceilings at 13500, the
weights give 8 to 1. Other rates miss too: 5400 each, under a link of 12500 with ceilings of 25000,
gives 1.9 to 1.

This isn't bug 1, since there's only one lender, and so no order of steps. Rule 12 of NOTES.md only
covers moments when both can borrow, and rule 13 lets no packet wait that could go, so together they
may allow this. If so, the owner has to say whether they or README.md give way.

### More gaps for the owner to decide
README.md or NOTES.md allows each of these. The traffic is on one port, for each of 1,000 ticks.

6. **A very high ceiling, written to mean "no limit", turns off priorities, weights and the root's
   rate.** Under a link (rate 12500, ceiling 12500) are `video` (0, 12500, priority 0) and `backup`
   (0, 1000000000, priority 7). Each has a queue of 10, and offers ten packets of 1250. Video sends
   20 of its 10,000 packets, and backup 9,990 without borrowing a byte. There's no flag, and nobody
   is outranked. With backup's ceiling at 12500, which limits it just as much, video sends 9,990 and
   backup 20. With the high ceiling on both, weights of 8 to 1 give equal bytes. And one such class,
   alone under a link (1250, 12500), sends 12500 in every tick, ten times the root's rate. NOTES.md
   says that a bucket starts with its rate plus its ceiling, but only warns of "a short run".
   Ordinary ceilings add up in the same way: 500 busy classes (0, 12500) under the first link, half
   of priority 0 and half of 7, get equal bytes for the first 500 ticks.
7. **A class that stays within its guaranteed rate can lose a fifth of its packets, unflagged.**
   Under a link of 12500, `voice` (1000, 1000, queue 10) offers five packets of 200, as its rate
   allows. Twenty others (550, 12500, queue 3) each offer one of 1500. The rates add up to 12000,
   and nobody borrows. Voice loses 967 of 5,000 packets, and as many if it has priority 0 and the
   others 7. Unlike gap 2, this hurts a class that asks for no more than it's guaranteed. README.md
   only says that such a class "may then wait, and is owed in its turn".
8. **`mean/tick` counts what's sent after the traces end, when the link is otherwise idle.** Under a
   link of 12500, `web` (12000, 12500) offers eight packets of 1500, and `backup` (500, 12500) one,
   both with the default queue. The report gives backup 1333.3 a tick, 926,000 bytes borrowed and no
   drops, and the two means add up to more than the link's ceiling. But if web's trace goes on for
   longer, backup gets 500.0 and borrows nothing. So the figure can come from where a capture was
   stopped, and only the delays hint at it.
