// The buckets that all the ports share. Each function here acts on them atomically.
import ./bucket { Bucket, PacketSize }
import ./plan as plans { Class, ClassId, ClassPath, Plan }

// The first argument is a ClassId, which picks one cell of a list.
pub port Buckets {
  get(class: Int) -> Bucket
  set(class: Int, bucket: Bucket)
}

pub data Terms {
  payers: Size,  // How many classes of the path may pay, starting with the packet's own.
  within_due: Bool = false,  // Whether the packet has to fit the due of the last of those.
}

// Says whether `charge` would accept a packet, if these are the buckets of its path.
pub fn Terms.allow(self, path: [Bucket], size: PacketSize) -> Bool {
  require 1 <= @payers <= path.size

  (not @within_due or path[@payers - 1].is_within_due(size))
    and bucket.can_send(path, size, @payers)
}

// Returns the size of the largest packet that they allow, which is below 1 if there's none.
pub fn Terms.largest(self, path: [Bucket]) -> Int {
  require 1 <= @payers <= path.size
  claim every size: PacketSize { @allow(path, size) == (size <= result) }

  room = path.map(above => above.room()).min() else panic("a path isn't empty")
  largest = min(room, path[..@payers].sum(payer => payer.tokens))
  top = path[@payers - 1]
  if @within_due { min(largest, top.due() - top.sent_this_tick) } else { largest }
}

// Returns the position in `path` of the nearest class on whose due a packet can go now.
pub fn nearest_due(path: [Bucket], size: PacketSize) -> Size? {
  claim (result is not none) == any at in 0..path.size { can_go_on_due(path, at, size) }
  claim if result is some(at) {
    at < path.size
      and can_go_on_due(path, at, size)
      and every nearer in 0..at { not can_go_on_due(path, nearer, size) }
  }

  if not bucket.can_send(path, size, path.size) { return none }
  var tokens = 0
  for at in 0..max(path.size - 1, 1) {
    tokens += path[at].tokens
    if tokens >= size and path[at].is_within_due(size) { return at }
  }

  none
}

// The class at `at` is the packet's own, or an ancestor below the root. Its due and every ceiling
// have room, and the buckets up to its own can pay.
spec fn can_go_on_due(path: [Bucket], at: Int, size: Int) -> Bool {
  require 0 <= at < path.size

  (at == 0 or at < path.size - 1)
    and path[at].sent_this_tick + size <= path[at].rate + path[at].owed
    and path[..at + 1].sum(payer => payer.tokens) >= size
    and every above in path { above.sent_this_tick + size <= above.ceiling }
}

pub locked type Cell { bucket: Bucket }

pub Cell is Buckets {
  fn get(self, _class: Int) -> Bucket {
    claim result == @bucket

    @bucket
  }

  fn set(edit self, _class: Int, bucket: Bucket) {
    claim @bucket == bucket

    @bucket = bucket
  }
}

// Returns a provider of `Buckets`, in which every bucket is full.
pub fn full_buckets(plan: Plan) -> List<Cell> {
  claim result.size == plan.classes.size
  claim every id, class in plan.classes {
    full = result[id].bucket
    full.rate == class.rate
      and full.ceiling == class.ceiling
      and full.lowest_ceiling == class.lowest_ceiling
      and full.income == class.rate - class.promised_to_children
      and full.tokens == full.capacity == class.rate + class.lowest_ceiling
      and full.charged == 0
      and full.owed == 0
  }

  // A rate that's promised down the tree is only earned once.
  claim result.sum(cell => cell.bucket.income) == plan.classes[0].rate

  proof plans.unpromised_rates_add_up(plan)
  plan.classes.map(class => Cell {
    bucket: Bucket.new(class.rate, class.ceiling, class.lowest_ceiling, class.promised_to_children),
  })
}

// Starts the tick that's `elapsed` ticks after the last one. Children are refilled first, so that
// what they have no room for is their parent's to lend in the same tick. `is_backlogged` says for
// each class whether it has a due, and the last tick left a packet in a queue at or beneath it.
pub fn start_tick(plan: Plan, elapsed: Int, is_backlogged: [Bool]) {
  require elapsed >= 1, is_backlogged.size == plan.classes.size
  claim has_refilled_from(0, plan.classes, elapsed, is_backlogged)

  // The tree gains no more than its income, and all of that unless the root's bucket is full.
  claim has_gained_its_income(elapsed)

  atomic Buckets { refill_all(plan, elapsed, is_backlogged) }
}

// This is apart from `start_tick` because an `atomic` block can't hold invariants.
fn refill_all(plan: Plan, elapsed: Int, is_backlogged: [Bool]) {
  require elapsed >= 1, is_backlogged.size == plan.classes.size
  claim has_refilled_from(0, plan.classes, elapsed, is_backlogged)
  claim has_gained_its_income(elapsed)

  var from_children = List<i128>.filled(plan.classes.size, 0)
  for id, class in reverse plan.classes {
    invariant from_children.size == plan.classes.size
    invariant has_refilled_from(id, plan.classes, elapsed, is_backlogged)
    invariant every left in 0..id {
      from_children[left] == overflow_into(left, plan.classes, buckets_read(), elapsed)
    }

    invariant if id > 0 {
      tokens_gained() + from_children[..id].sum() == income(elapsed)
    } else {
      has_gained_its_income(elapsed)
    }

    var refilled = Buckets.get(id)
    overflow = refilled.refill(elapsed, from_children[id], is_backlogged[id])
    Buckets.set(id, refilled)
    if class.parent is some(parent) { from_children[parent] += overflow }
  }
}

// Each class from the last down to `first` was read and written once. It kept all that it had room
// for of its own tokens, its income, and what overflowed from its own children.
spec fn has_refilled_from(
  first: Int,
  classes: [Class],
  elapsed: Int,
  is_backlogged: [Bool],
) -> Bool {
  read = buckets_read()
  written = buckets_written()
  0 <= first
    and is_backlogged.size == classes.size
    and read.size == written.size == classes_read().size == classes.size - first
    and classes_written() == classes_read()
    and every i in 0..read.size {
      id = classes.size - 1 - i
      offered =
        read[i].tokens + read[i].income * elapsed + overflow_into(id, classes, read[..i], elapsed)
      classes_read()[i] == id
        and written[i].tokens == min(offered, read[i].capacity)
        and bucket.is_in_next_tick(read[i], written[i], elapsed, is_backlogged[id])
    }
}

// Adds up what overflows from the children of `parent`. `read` has buckets from before the refill,
// starting with the last class's.
spec fn overflow_into(parent: Int, classes: [Class], read: [Bucket], elapsed: Int) -> Int {
  last = read.last() else return 0
  id = classes.size - read.size
  earlier = read[..read.size - 1]
  offered = last.tokens + last.income * elapsed + overflow_into(id, classes, earlier, elapsed)
  overflow = if classes.get(id)?.parent == parent { max(offered - last.capacity, 0) } else { 0 }
  overflow_into(parent, classes, earlier, elapsed) + overflow
}

spec fn has_gained_its_income(elapsed: Int) -> Bool {
  is_root_full = buckets_written().last() is some(root) and root.tokens == root.capacity
  tokens_gained() == income(elapsed) or (tokens_gained() < income(elapsed) and is_root_full)
}

spec fn tokens_gained() -> Int {
  buckets_written().sum(after => after.tokens) - buckets_read().sum(before => before.tokens)
}

spec fn income(elapsed: Int) -> Int { buckets_read().sum(before => before.income * elapsed) }

// Charges a packet to all the classes of `path`, or to none, as `bucket.charge` does.
pub fn charge(path: ClassPath, size: PacketSize, terms: Terms) -> List<Int>? {
  require 1 <= terms.payers <= path.ids.size

  // It reads each bucket of the path once. Unless it refuses, it writes each once, and no other.
  claim classes_read() == path.ids
  claim classes_written() == if result is none { [] } else { path.ids }
  claim (result is not none)
    == (bucket.can_send(buckets_read(), size, terms.payers)
      and (not terms.within_due or buckets_read()[terms.payers - 1].is_within_due(size)))
  claim (result is not none) == terms.allow(buckets_read(), size)
  claim if result is some(paid) {
    bucket.is_path_charged(buckets_read(), buckets_written(), size, terms.payers, paid)
  }

  ids = path.ids[..]
  atomic Buckets[..ids] {
    var buckets = read_buckets(ids)
    if terms.within_due and not buckets[terms.payers - 1].is_within_due(size) { return none }
    paid = try bucket.charge(edit buckets, size, terms.payers)
    write_buckets(ids, buckets)
    paid
  }
}

pub fn snapshot(path: ClassPath) -> List<Bucket> {
  claim classes_read() == path.ids and buckets_read() == result
  claim never uses Buckets.set

  ids = path.ids[..]
  atomic Buckets[..ids] { read_buckets(ids) }
}

// Reads the paths of many classes, at a moment when nothing is being sent. Moving to a sibling only
// reads one bucket.
pub type PathReader {
  pub readonly ids: List<ClassId> = [],
  pub readonly buckets: List<Bucket> = [],
}

pub fn PathReader.new() -> PathReader { PathReader {} }

pub fn PathReader.move_to(edit self, plan: Plan, class: ClassId) {
  if @ids.size > 1 and plan.classes[class].parent == @ids[1] {
    @ids[0] = class
    @buckets[0] = Buckets.get(class)
  } else {
    path = plan.path(class)
    @buckets = snapshot(path)
    @ids = path.ids
  }
}

// The compiler only sees that an `atomic` block holds each of `ids` if these two are inline, and
// their caller has a local name for the list. Otherwise it searches the list for every bucket,
// which makes a very deep tree several times slower.
inline fn read_buckets(ids: [ClassId]) -> List<Bucket> {
  claim classes_read() == ids and buckets_read() == result and result.size == ids.size

  ids.map(id => Buckets.get(id))
}

inline fn write_buckets(ids: [ClassId], buckets: [Bucket]) {
  require buckets.size == ids.size
  claim classes_written() == ids and buckets_written() == buckets

  for i, id in ids { Buckets.set(id, buckets[i]) }
}

// ## What a function has read and written so far, in order

spec fn classes_read() -> [Int] { Buckets.get.calls.map(call => call.args.class) }
spec fn classes_written() -> [Int] { Buckets.set.calls.map(call => call.args.class) }
spec fn buckets_read() -> [Bucket] { Buckets.get.calls.filter_map(call => call.result) }
spec fn buckets_written() -> [Bucket] { Buckets.set.calls.map(call => call.args.bucket) }
