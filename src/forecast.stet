// Works out how long packets will wait for tokens, so that the ticks until then can be skipped.
import ./bucket { Bucket, PacketSize }
import ./fronts { Fronts }
import ./plan { Plan }
import ./tree { Buckets }

// Returns in how many ticks a waiting packet can first be sent, if nothing else is sent
// meanwhile, or `limit` if that's sooner.
pub fn ticks_until_sendable(plan: Plan, fronts: Fronts, limit: Int) -> Int {
  require limit >= 1
  claim 1 <= result <= limit
  claim never uses Buckets.set

  buckets = List.filled_by(plan.classes.size, id => Buckets.get(id))

  // Buckets only fill up while nothing is sent, so a packet that can go in one tick can in all the
  // later ones. Most waits are short, so this finds a near bound before it halves the range.
  var bound = 1
  while bound < limit and not can_any_go(plan, buckets, fronts, bound) {
    bound += min(bound, limit - bound)
  }

  1 + (bound - 1).partition_point(skipped => not can_any_go(plan, buckets, fronts, skipped + 1))
}

// Says whether a waiting packet could be sent in the tick that's `elapsed` ticks from now.
fn can_any_go(plan: Plan, now: [Bucket], fronts: Fronts, elapsed: Int) -> Bool {
  later = refilled(plan, copy now, elapsed)
  var tokens = List<Int>()  // Those of each class and its ancestors.
  for id, class in plan.classes {
    tokens.push(later[id].tokens + (class.parent.map(parent => tokens[parent]) else 0))
  }

  // Every ceiling has room for a packet that's in a queue.
  fronts.waiting().any(class => fronts.smallest(class) is some(size) and size <= tokens[class])
}

// Gives copies of the buckets the tokens that `tree.start_tick` would give them.
fn refilled(plan: Plan, take buckets: List<Bucket>, elapsed: Int) -> List<Bucket> {
  var from_children = List<i128>.filled(plan.classes.size, 0)
  for id, class in reverse plan.classes {
    overflow = buckets[id].refill(elapsed, from_children[id], is_waiting: false)
    if class.parent is some(parent) { from_children[parent] += overflow }
  }

  buckets
}
