// The buckets that all the ports share. Each function here acts on them as one step.
import ./bucket { Bucket, PacketSize }
import ./plan { ClassId, ClassPath, Plan }

// The first argument is a ClassId, which picks one cell of a list.
pub port Buckets {
  get(class: Int) -> Bucket
  set(class: Int, bucket: Bucket)
}

pub data Terms {
  payers: Size,  // How many classes of the path may pay, starting with the packet's own.
  within_due: Bool = false,  // Whether the class has to stay within its due in this tick.
}

pub locked type Cell { bucket: Bucket }

pub Cell is Buckets {
  fn get(self, _class: Int) -> Bucket { @bucket }
  fn set(edit self, _class: Int, bucket: Bucket) { @bucket = bucket }
}

// Returns a provider of `Buckets`, in which every bucket is full.
pub fn full_buckets(plan: Plan) -> List<Cell> {
  plan.classes.map(class => Cell {
    bucket: Bucket.new(class.rate, class.ceiling, class.promised_to_children),
  })
}

// Starts the tick that's `elapsed` ticks after the last one. Children are refilled first, so that
// what they have no room for is their parent's to lend in the same tick. `is_waiting` says
// for each class whether the last tick left a packet in one of its queues. Returns whether any
// class is now owed something.
pub fn start_tick(plan: Plan, elapsed: Int, is_waiting: [Bool]) -> Bool {
  var from_children = List<i128>.filled(plan.classes.size, 0), is_anyone_owed = false
  atomic Buckets {
    for id, class in reverse plan.classes {
      var refilled = Buckets.get(id)
      overflow = refilled.refill(elapsed, from_children[id], is_waiting[id])
      Buckets.set(id, refilled)
      if class.parent is some(parent) { from_children[parent] += overflow }
      if refilled.owed > 0 { is_anyone_owed = true }
    }
  }

  is_anyone_owed
}

// Charges a packet to all the classes of `path`, or to none, as `bucket.charge` does.
pub fn charge(path: ClassPath, size: PacketSize, terms: Terms) -> List<Int>? {
  require terms.payers <= path.ids.size

  // It reads each bucket of the path once. Unless it refuses, it writes each once, and no other.
  claim classes_read() == path.ids
  claim classes_written() == if result is none { [] } else { path.ids }
  claim (result is not none)
    == (bucket.can_send(buckets_read(), size, terms.payers)
      and (not terms.within_due or buckets_read()[0].is_within_due(size)))
  claim if result is some(paid) {
    bucket.is_path_charged(buckets_read(), buckets_written(), size, terms.payers, paid)
  }

  atomic Buckets[..path.ids] {
    var buckets = read_buckets(path.ids)
    if terms.within_due and not buckets[0].is_within_due(size) { return none }
    paid = try bucket.charge(edit buckets, size, terms.payers)
    write_buckets(path.ids, buckets)
    paid
  }
}

pub fn snapshot(path: ClassPath) -> List<Bucket> {
  claim classes_read() == path.ids and buckets_read() == result

  atomic Buckets[..path.ids] { read_buckets(path.ids) }
}

fn read_buckets(ids: [ClassId]) -> List<Bucket> {
  claim classes_read() == ids and buckets_read() == result and result.size == ids.size

  ids.map(id => Buckets.get(id))
}

fn write_buckets(ids: [ClassId], buckets: [Bucket]) {
  require buckets.size == ids.size
  claim classes_written() == ids and buckets_written() == buckets

  for i, id in ids { Buckets.set(id, buckets[i]) }
}

// ## What a function has read and written so far, in order

spec fn classes_read() -> [Int] { Buckets.get.calls.map(call => call.args.class) }
spec fn classes_written() -> [Int] { Buckets.set.calls.map(call => call.args.class) }
spec fn buckets_read() -> [Bucket] { Buckets.get.calls.filter_map(call => call.result) }
spec fn buckets_written() -> [Bucket] { Buckets.set.calls.map(call => call.args.bucket) }
