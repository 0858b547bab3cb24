# Notes

## Rules that must always hold
1. Every sent byte is charged exactly once to its class, and once to each of that class's ancestors.
2. Token counts are never negative.
3. A class never sends more than its ceiling in any tick, even when several ports draw on it at once.
4. A class borrows only tokens that its parent has spare at that moment.
5. No token is spent twice, or comes from anywhere but the plan's rates and the buckets' first fill.
6. Every packet in a trace is either sent or dropped, and is counted once.
7. No packet goes outside all dues while another could still go on one, or on a parent's due while
   another could go on a descendant's. A packet that its source doesn't choose can't go.
8. In a tick when nobody is owed anything, a class with no children whose waiting packets fit within
   its rate sends them all.
9. What a class is owed never lifts a ceiling or makes a token.
10. A flag names every ceiling that was in the way, and no other.
11. No class borrows while a sibling with a better priority has a first packet that fits under its
    ceilings.
12. In a plan that gives a priority or a weight, two siblings of one priority that are always
    waiting, with packets of one size and equal room under their ceilings, borrow in proportion to
    their weights, whatever the rates and whoever lends. So do any two while their packets fit at
    just the same moments, on however many ports, and whatever the others send. The error doesn't
    grow with the run. This is judged by the bytes borrowed, and not by credit.
13. Priority and credit never hold back a packet on its own class's due, or in the saved step. They
    only leave one unsent at a tick's end if each source that could pay for it is waiting.
14. A class's head start has a bound that doesn't depend on how long it was held back.
15. A packet's pieces add up to its size, none is larger than the MTU, and they're sent in order.
16. `--mtu` changes nothing if no packet is larger than the MTU.
17. A tick's end takes no credit from a waiting class whose lead is no higher than where the mark
    starts.
18. Raising a ceiling that's already as high as an ancestor's changes nothing that's sent, borrowed
    or dropped.

## Other rules that a user would notice
- Only the tree limits a port, which has no speed of its own. The ports are concurrent tasks on one
  core, and give way to each other after each packet.
- What a parent has spare includes what it can itself borrow at that moment, within its own ceiling.
  The report names the ancestor whose tokens were spent.
- A ceiling can't be saved up. A packet that's larger than the ceiling of its class or of an
  ancestor is dropped as it arrives.
- A class *starves* if it ends a tick with a packet unsent, having either sent nothing in it, or
  fallen so far behind its rate that its bucket is about to overflow. It's flagged if an ancestor
  could then have paid for that packet, and so not if others borrowed all there was.
- A tick refills the buckets, then queues all of its arrivals, and then drains the ports. So a queue
  needs room for a whole tick's packets, and a packet that's sent in the tick it arrives has delay 0.
- A bucket holds at most its class's rate plus its ceiling, and starts full. So a short run, or one
  after a pause, can go above the root's rate, up to the root's ceiling.
- For what a bucket holds, and the most that a class is owed, a ceiling counts as no higher than any
  ancestor's. The report's ceiling column, and which ceilings a flag names, go by the plan.
- A class's tokens are never lent until its bucket overflows. A parent's bucket gets that overflow,
  and the part of its rate that it hasn't promised to its children.
- In each tick, packets first go on dues. Then classes spend what they've saved, and then they
  borrow, from the deepest lenders first. A packet may be paid for partly by each of several buckets.
- A dropped packet isn't waiting, so a class is owed nothing for it.
- In each of those steps, queues that compete get equal bytes, whatever their rates. A packet may
  leave its queue at most one largest packet ahead of any rival that could still send. A packet that
  couldn't be sent in that step doesn't count as the largest. A class that's waiting on two ports
  has two queues, and so two shares, except against its siblings where priorities and weights apply.
- The queues that have sent the least in a step go next, which at first is all of them. Their order
  is drawn by lot, from a fixed seed: first among the ports, and then among each port's queues.
  Those that have sent nothing are drawn in batches, which start at four for each port, and double.
- A packet on a parent's due doesn't wait for the dues of classes outside that parent, but competes
  with them for equal bytes. A queue that has to wait for a deeper due isn't a rival meanwhile. It
  joins in once it may, and catches up, though the others may first send what they were already
  allowed, which is at most one largest packet's worth each.
- For starving, a packet is unsent if it's first in a queue, or was dropped in that tick for its
  size. One that met a full queue isn't. The flag names the nearest ancestor that could have paid or
  borrowed for such a packet. It has a row for each ceiling below that ancestor that had no room for
  the class's smallest unsent packet, and the tick counts in each. A class's rows go by first tick,
  and then from the class upward.
- Each queue is first in, first out, and a full one drops the packet that's arriving.
- A trace may be in any order. Its packets of one tick arrive in the order of their rows.
- A plan needs exactly one root, whose rate is above 0. A child's ceiling may be above its parent's,
  but the parent's still applies. An unknown column in either file is refused.
- Rates and ceilings go up to 10^12, packets from 1 to 10^6 bytes, and ticks from 0 to 10^18.
- The median and p99 are by nearest rank. Dropped packets have no delay.

## Cutting packets
- With `--mtu N`, where N is 1 to 10^6, an arriving packet that's larger than N is cut into pieces
  of N bytes, and a last one with what's left, if any. They arrive in order, in their packet's
  place.
- Each piece is then a packet to every rule here, but for rules 6, 15 and 16 and the table of
  packets. So it takes a place in its queue, its own size is what's judged for starving, and a last
  cost is that of one piece.
- The table of packets counts the traces' packets. One is sent once all its pieces are, and its
  delay runs until the last of them.
- `mean/tick` runs to the last piece that was sent, even if its packet counts as dropped.

## Priorities and weights
These apply only if some row of the plan gives a priority or a weight, even if it's the default.
- A packet that's neither on its own class's due nor in the saved step has a *source*: the parent
  whose due it goes on, or the highest ancestor that the borrowing step lets pay.
- Each class has one *credit* for all its ports, in bytes, at first 0. A source chooses among all
  the first packets beneath it that fit under their ceilings now, whether or not the tokens and its
  due would cover them. It goes down from the source, and at each level:
  1. Of the children with such a packet at or beneath them, those with the best priority are kept.
     Each of the rest is *passed over* if the source could have paid for such a packet of its own.
  2. While none that's kept has credit above 0, every child of that priority, waiting or not, gains
     its weight.
  3. The choice goes to a kept child with credit above 0.
- Of several such children, it goes to one with the best *lead*, which is its credit divided by its
  weight. Every division here rounds up. So a class whose large packet has had to wait goes before
  small packets can shut it out again.
- If the source can't pay for any packet of the chosen class, it *waits*: nothing goes from it for
  now, and its tokens stay. Higher dues and later steps go ahead. Where classes tie, it only waits
  if it can pay for none of them. A wait raises no flag.
- A wait ends as soon as the choice changes to a class that it can pay for, as when a ceiling no
  longer has room for the awaited packet. The source then goes before higher dues and later steps
  again. Once a source has begun to wait, those may send just one packet at a time, from a queue or
  a source that has sent the least.
- If a parent's wait for its due ends after an ancestor's due was used in that tick, the parent goes
  after all the other dues, and that ancestor waits for it. Otherwise the two dues could add up to
  more than the ancestor's, and take room from a class that stays within its rate.
- Of the chosen class's queues that it can pay for, it goes to one that has sent the least in this
  step.
- Where that leaves a tie, up to four of the tied queues are drawn by lot, and their ports race. If
  a queue from outside the source competes too, just those of them that have sent the least race.
- The chosen queue competes for equal bytes with those outside its source, by what that queue has
  sent in the step. One that isn't chosen is no rival meanwhile, and catches up once it is.
- Credit is only gained, and classes only passed over, on the way to a packet that's really sent.
  What each class borrows for it comes off its credit, which may go below 0. A packet that goes on a
  parent's due, but on its own class's saved tokens, is chosen like any other and costs no credit.
- A class's *last cost* is what came off its credit when it was last chosen for a packet that was
  sent, even if that was nothing. It's 0 at first, and stays while the class is idle. Only the
  classes below a packet's source are chosen for it.
- At a tick's end, a class with nothing waiting at or beneath it loses any credit above 0. Then this
  is done for each set of siblings with one priority, and nothing else limits credit:
  1. A *mark* starts at their highest ceiling divided by their largest weight, waiting or not. Each
     ceiling counts as no higher than any ancestor's.
  2. Those that are waiting are taken, lowest lead first. If one's lead is above the mark, it and
     all those after it each lose that excess times their own weight.
  3. Before the next is taken, this one's credit and last cost are added, and divided by its weight.
     If that's above the mark, it's the new mark.
