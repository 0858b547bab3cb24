// Works out how long queued packets will lack tokens, so that the ticks until then can be skipped.
import ./bucket { Bucket }
import ./credit { Credits }
import ./fronts { Fronts }
import ./plan { ClassId, Plan }
import ./ranking
import ./tree { Buckets }

// Returns in how many ticks a queued packet can first be sent, if nothing else is sent meanwhile,
// or `limit` if that's sooner.
pub fn ticks_until_sendable(plan: Plan, fronts: Fronts, credits: Credits, limit: Int) -> Int {
  require limit >= 1
  claim 1 <= result <= limit
  claim never uses Buckets.set

  buckets = List.filled_by(plan.classes.size, id => Buckets.get(id))
  held_back = held_back_classes(plan, fronts, credits)

  // Buckets only fill up while nothing is sent, so a packet that can go in one tick can in all the
  // later ones. Most gaps are short, so this finds a near bound before it halves the range.
  var bound = 1
  while bound < limit and not can_any_go(plan, buckets, fronts, held_back, bound) {
    bound += min(bound, limit - bound)
  }

  1 + (bound - 1).partition_point(skipped => {
    not can_any_go(plan, buckets, fronts, held_back, skipped + 1)
  })
}

// Says for each class whether a backlogged sibling would be chosen before it, so that it can't
// borrow. That stays the same while nothing is sent, as every packet fits and no credit changes.
fn held_back_classes(plan: Plan, fronts: Fronts, credits: Credits) -> List<Bool> {
  if not plan.is_ranked { return List.filled(plan.classes.size, false) }
  var best_child = List<(Int, Int)?>.filled(plan.classes.size, none)
  for id, class in reverse plan.classes {
    parent = class.parent else continue
    if fronts.smallest(id) is none and best_child[id] is none { continue }
    rank = ranking.rank_of(plan, credits, id)
    if best_child[parent] is some(best) and best <= rank { continue }
    best_child[parent] = rank
  }

  List.filled_by(plan.classes.size, id => {
    plan.classes[id].parent is some(parent)
      and best_child[parent] is some(best)
      and best < ranking.rank_of(plan, credits, id)
  })
}

// Says whether a queued packet could be sent in the tick that's `elapsed` ticks from now.
fn can_any_go(plan: Plan, now: [Bucket], fronts: Fronts, held_back: [Bool], elapsed: Int) -> Bool {
  later = refilled(plan, copy now, elapsed)
  var tokens = List<Int>()  // Each class's own, and those that it may borrow.
  for id, class in plan.classes {
    lent = if class.parent is some(parent) and not held_back[id] { tokens[parent] } else { 0 }
    tokens.push(later[id].tokens + lent)
  }

  // Every ceiling has room for a packet that's in a queue.
  fronts.backlogged_leaves()
    .any(class => fronts.smallest(class) is some(size) and size <= tokens[class])
}

// Gives copies of the buckets the tokens that `tree.start_tick` would give them.
fn refilled(plan: Plan, take buckets: List<Bucket>, elapsed: Int) -> List<Bucket> {
  var from_children = List<i128>.filled(plan.classes.size, 0)
  for id, class in reverse plan.classes {
    overflow = buckets[id].refill(elapsed, from_children[id], is_backlogged: false)
    if class.parent is some(parent) { from_children[parent] += overflow }
  }

  buckets
}
