# Notes

These are the rules that must always hold, and then the others that neither SPEC.md nor README.md
gives. A class is *backlogged* if a packet is in a queue at or beneath it, on any port. The other
terms are in italics where they're explained.

## Rules that must always hold
1. Every sent byte is charged exactly once to its class, and once to each of that class's ancestors.
2. Token counts are never negative. No token is spent twice, or comes from anywhere but the plan's
   rates and the buckets' first fill, whatever a class is owed.
3. A class never sends more than its ceiling in any tick, whatever it's owed, and even when several
   ports draw on it at once.
4. A class borrows only tokens that its parent has spare at that moment. That includes what the
   parent can itself borrow, within its own ceiling.
5. Every packet in a trace is either sent or dropped, and is counted once.
6. No packet goes outside all dues while another could still go on one, or on a parent's due while
   another could go on a descendant's. A packet that its source doesn't choose can't go.
7. In a tick when nobody is owed anything, a class with no children whose queued packets fit within
   its rate sends them all.
8. A flag names every ceiling that was in the way, and no other.
9. No class borrows while a sibling with a better priority has a first packet that fits under its
   ceilings.
10. In a plan that gives a priority or a weight, two siblings of one priority that are always
    backlogged, with packets of one size and equal room under their ceilings, borrow in proportion
    to their weights, whatever the rates and whoever lends. So do any two while their packets fit at
    just the same moments, on however many ports, and whatever the others send. The error doesn't
    grow with the run. This is judged by the bytes borrowed, and not by credit.
11. Priority and credit never hold back a packet on its own class's due, or in the step for saved
    tokens. They only leave one unsent at a tick's end if each source that could pay for it waits.
12. A class's head start has a bound that doesn't depend on how long it was held back. But a tick's
    end takes no credit from a backlogged class whose lead is no higher than where the mark starts.
13. Only a packet that's larger than the MTU is cut. Its pieces add up to its size, none is larger
    than the MTU, and they're sent in order.
14. Raising a ceiling that's already as high as an ancestor's changes nothing that's sent, borrowed
    or dropped. So for what a bucket holds, what a class is owed and where the mark starts, a
    ceiling counts as no higher than any ancestor's. The report and its flags go by the plan's own.

## Files and queues
- A plan needs exactly one root, whose rate is above 0. An unknown column in any file is refused.
- Rates and ceilings go up to 10^12, packets from 1 to 10^6 bytes, and ticks from 0 to 10^18.
- A trace may be in any order. Its packets of one tick arrive in the order of their rows, and a cut
  packet's pieces arrive in order, in its place. Each piece is then a packet to every rule here, but
  for rules 5 and 13 and the table of packets.
- Each queue is first in, first out, and a full one drops the packet that's arriving. A packet
  that's larger than one of its ceilings is dropped as it arrives.
- Only the tree limits a port, which has no speed of its own. The ports are concurrent tasks on one
  core, and give way to each other after each packet.

## Tokens and dues
- A bucket holds at most its class's rate plus its ceiling. A class's tokens are never lent until
  its bucket overflows. A parent's bucket gets that overflow, and the part of its rate that it
  hasn't promised to its children.
- A packet may be paid for partly by each of several buckets, nearest first. What an ancestor pays
  counts as borrowed from that ancestor.
- A class's *due* in a tick is its rate, plus what it's owed. A parent's due counts all that's sent
  beneath it, and a root with children has none.
- A class that ends a tick backlogged is *owed* that tick's due less all that it sent in the tick,
  but at least 0 and at most its ceiling. Otherwise, and at the start, it's owed nothing, and so
  nothing for a dropped packet. All its ports share the one amount.
- A packet goes on the nearest due that has room for it, its class's or an ancestor's, as long as
  the buckets up to that class can pay.

## Who sends next
- A tick refills the buckets, then queues all of its arrivals, and then drains the ports. So a queue
  needs room for a whole tick's packets.
- The ports drain in *steps*: first the dues, then saved tokens, and then borrowing, with a step for
  each depth of lender, from the deepest up.
- In each step, queues that compete get equal bytes, whatever their rates, even if their dues don't
  all fit under a ceiling. A packet may leave its queue at most one largest packet ahead of any
  rival that could still send. One that couldn't be sent in that step doesn't count as the largest.
- The queues that have sent the least in a step go next, which at first is all of them. Their order
  is drawn by lot, from a fixed seed: first among the ports, and then among each port's queues.
  Those that have sent nothing are drawn in batches, which start at four for each port, and double.
- A packet on a parent's due competes for equal bytes with the dues of classes outside that parent.
- A queue that's held for a deeper due, or that its source hasn't chosen, is no rival meanwhile. It
  catches up once it may go, though the others may first send what they were already allowed, which
  is at most one largest packet's worth each.

## Priorities and weights
These apply only if some row of the plan gives a priority or a weight, even if it's the default.

### A source's choice
- A packet that's neither on its own class's due nor in the step for saved tokens has a *source*:
  the parent whose due it goes on, or the highest ancestor that the borrowing step lets pay.
- Each class has one *credit* for all its ports, in bytes, at first 0. Its *lead* is its credit
  divided by its weight. Every division here rounds up.
- A source chooses among all the first packets beneath it that fit under their ceilings now, whether
  or not the tokens and its due would cover them. It goes down from the source, and at each level:
  1. Of the children with such a packet at or beneath them, those with the best priority are kept.
     Each of the rest is *passed over* if the source could have paid for such a packet of its own.
  2. While none that's kept has credit above 0, every child of that priority, backlogged or not,
     gains its weight.
  3. The choice goes to a kept child with the highest lead.
- Of the chosen class's queues that the source can pay for, it goes to one that has sent the least
  in this step. That queue competes for equal bytes with those outside the source, by what it has
  sent in the step.
- Where that leaves a tie, up to four of the tied queues are drawn by lot, and their ports race. If
  a queue from outside the source competes too, just those of them that have sent the least race.

### Waits
- If the source can't pay for any packet of the chosen class, it *waits*: nothing goes from it for
  now, and its tokens stay. Higher dues and later steps go ahead. Where classes tie, it only waits
  if it can pay for none of them. A wait raises no flag.
- A wait ends as soon as the choice changes to a class that the source can pay for, as when a
  ceiling no longer has room for the awaited packet. The source then goes before higher dues and
  later steps again. So once it has begun to wait, those may send just one packet at a time, from a
  queue or a source that has sent the least.
- But if a parent's wait for its due ends after an ancestor's due was used in that tick, the parent
  goes after all the other dues, and that ancestor gives way to it. The two dues could otherwise add
  up to more than the ancestor's, and break rule 7.

### Credit
- Credit is only gained, and classes only passed over, on the way to a packet that's really sent.
  What each class borrows for it comes off its credit, which may go below 0. A packet that goes on a
  parent's due, but on its own class's saved tokens, is chosen like any other and costs no credit.
- A class's *last cost* is what came off its credit when it was last chosen for a packet that was
  sent, even if that was nothing. It's 0 at first, and stays while the class is idle. Only the
  classes below a packet's source are chosen for it.
- At a tick's end, a class that isn't backlogged loses any credit above 0. Then this is done for
  each set of siblings with one priority, and nothing else limits credit:
  1. A *mark* starts at their highest ceiling divided by their largest weight, backlogged or not.
  2. Those that are backlogged are taken, lowest lead first. If one's lead is above the mark, it and
     all those after it each lose that excess times their own weight.
  3. Before the next is taken, this one's credit and last cost are added, and divided by its weight.
     If that's above the mark, it's the new mark.

## The report
- A packet's delay runs from its arrival until its last piece is sent, and is 0 if that's in the
  same tick. A dropped packet has none. The median and p99 are by nearest rank.
- A cut packet that lost a piece is under `drop:size` if any piece was too large, and otherwise
  under `drop:full`. `mean/tick` runs to the last piece that was sent, even of such a packet.
- A class *starves* if it ends a tick with a packet unsent, having either sent nothing in it, or
  fallen so far behind its rate that its bucket is about to overflow. A packet is unsent if it's
  first in a queue, or was dropped in that tick for its size. One that met a full queue isn't.
- A starving class is flagged if an ancestor could then have paid or borrowed for such a packet, and
  the flag names the nearest. It has a row for each ceiling below that ancestor that had no room for
  the class's smallest unsent packet, and the tick counts in each. A class's rows go by first tick,
  and then from the class upward.
- A class is outranked in a tick if it was passed over, borrowed nothing, and ended backlogged. So
  the ticks that a source spends waiting don't count.
