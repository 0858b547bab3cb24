# Notes

## Open questions about the spec
- **Do the ports need threads of their own?** They are concurrent tasks on one core, which give way
  to each other after each packet. Nearly all of a port's work is on the shared tree, so in a trial
  threads were 18 times slower, and the one that started first took 98% of the tokens.
- **Must two runs agree?** Ports race for the last tokens of a tick, so by default the figures can
  differ a little. `--repeatable` isn't in the spec. It's there so that plans can be compared.
- **May a class borrow from above its parent?** Yes. What a parent has spare includes what it can
  itself borrow at that moment, within its own ceiling. The report names the ancestor whose tokens
  were spent.
- **Can a ceiling be saved up?** No, it limits every single tick. Packets are sent whole, so one that
  is larger than the ceiling of its class or of an ancestor is dropped as it arrives.
- **What is starving?** Ending a tick with a packet unsent, having either sent nothing in it, or
  fallen so far behind the guaranteed rate that the bucket is about to overflow. It's flagged if an
  ancestor could then have paid for that packet. A class isn't flagged if others borrowed all there
  was, which can happen in every tick to one with a rate of 0 and large packets.
- **Has a port a speed of its own?** No. The spec gives none, so only the tree limits a port.

## Rules that must always hold
1. Every sent byte is charged exactly once to its class, and once to each of that class's ancestors.
2. Token counts are never negative.
3. A class never sends more than its ceiling in any tick, even when several ports draw on it at once.
4. A class borrows only tokens that its parent has spare at that moment.
5. No token is spent twice, or comes from anywhere but the plan's rates and the buckets' first fill.
6. Every packet in a trace is either sent or dropped, and is counted once.
