// Finds the classes that starved while an ancestor had tokens to spare.
import ./bucket { Bucket, PacketSize }
import ./plan { ClassId }
import ./tree { PathReader }

// `lender` could have paid for a packet, but the ceiling of `blocker`, below it, was in the way.
pub data Cause { lender: ClassId, blocker: ClassId }

pub data Starved { ticks: Int, first_tick: Int }

// The causes are in the order of their first ticks, and then from the class upward.
pub type Starvation { pub readonly by_cause: Map<Cause, Starved> = Map() }

pub fn Starvation.new() -> Starvation { Starvation {} }

// Call this at the end of a tick, with the smallest packet that the class had ready and couldn't
// send.
pub fn Starvation.observe(edit self, path: PathReader, unsent: PacketSize, tick: Int) {
  proved require is_unsendable(path.buckets, unsent)

  lender = find_lender(path.buckets, unsent) else return
  for blocker in find_blockers(path.buckets, unsent) {
    cause = Cause { lender: path.ids[lender], blocker: path.ids[blocker] }
    @by_cause.get_or_insert(cause, Starved { ticks: 0, first_tick: tick }).ticks += 1
  }
}

// Returns the position of each ceiling that has no room for the packet, nearest first.
fn find_blockers(path: [Bucket], size: PacketSize) -> List<Int> {
  claim every at in result { 0 <= at < path.size }
  claim every at, above in path {
    result.has(at) == (above.sent_this_tick + size > above.ceiling)
  }

  claim every i in 1..result.size { result[i - 1] < result[i] }

  var blockers = List<Int>()
  for at, above in path {
    if size > above.room() { blockers.push(at) }
  }

  blockers
}

// One tick below the rate does no harm if the class can keep the tokens and catch up.
fn is_going_without(leaf: Bucket) -> Bool {
  leaf.sent_this_tick == 0 or leaf.tokens + leaf.income > leaf.capacity
}

// If the class at the start of `path` is starving, returns the position of the nearest ancestor
// that could pay for its packet. The class can't send it, so a ceiling is in the way.
fn find_lender(path: [Bucket], size: PacketSize) -> Size? {
  proved require is_unsendable(path, size)
  claim (result is not none)
    == (is_going_without(path[0]) and any at in 1..path.size { could_pay(path, at, size) })
  claim if result is some(at) {
    1 <= at < path.size
      and could_pay(path, at, size)
      and every nearer in 1..at { not could_pay(path, nearer, size) }
  }

  // So the highest ceiling that's in the way is the one just below the lender.
  claim if result is some(at) { path[at - 1].sent_this_tick + size > path[at - 1].ceiling }

  if not is_going_without(path[0]) { return none }
  for at in 1..path.size {
    if bucket.can_send(path[at..], size, path.size - at) { return at }
  }

  none
}

// A ceiling has no room for the packet, or its class can't get the tokens even by borrowing.
pub spec fn is_unsendable(path: [Bucket], size: Int) -> Bool {
  path.is_empty() or not could_pay(path, 0, size)
}

// The class at `at` has the tokens or can borrow them, with room under its ceiling and all
// above.
spec fn could_pay(path: [Bucket], at: Int, size: Int) -> Bool {
  require 0 <= at < path.size

  path[at..].sum(above => above.tokens) >= size
    and every above in path[at..] { above.sent_this_tick + size <= above.ceiling }
}
