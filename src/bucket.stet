// The token arithmetic. Each class has one bucket, and one token pays for one byte.
//
// A token is only ever in one bucket. A parent earns just the part of its rate that it hasn't
// promised to its children, plus what overflows from their buckets, so all that it holds is spare.

// The upper limits are far beyond any real link, and keep the sums from overflowing.
pub type Rate = Int where 0 <= it <= 1_000_000_000_000  // Bytes in one tick.
pub type PacketSize = Int where 1 <= it <= 1_000_000

pub type Bucket {
  pub readonly rate: Rate,
  pub readonly ceiling: Rate,
  pub readonly lowest_ceiling: Rate,  // Of the class and its ancestors.
  pub readonly income: Rate,          // The tokens that it earns in each tick.
  pub readonly capacity: Int,
  pub readonly tokens: Int,
  pub readonly owed: Rate = 0,  // What the class may make up for in this tick.
  pub readonly sent_this_tick: Int = 0,
  pub readonly peak: Int = 0,     // The most that was sent in any one tick.
  pub readonly charged: Int = 0,  // All the bytes that were ever charged to it.
}
  claim 0 <= @tokens <= @capacity
  claim 0 <= @sent_this_tick <= @peak <= @ceiling
  claim @income <= @rate

  // A ceiling that's above an ancestor's lets a class neither save nor be owed any more.
  claim @owed <= @lowest_ceiling <= @ceiling and @capacity == @rate + @lowest_ceiling

  // A class that earns its whole rate, as one with no children does, never borrows to get its due.
  claim if @income == @rate { @due() - @sent_this_tick <= @tokens }

// Returns a full bucket. It can keep all that the class could send in a tick and still take in a
// tick's rate, so a class that's saving up for a large packet loses nothing meanwhile.
pub fn Bucket.new(
  rate: Rate,
  ceiling: Rate,
  lowest_ceiling: Rate,
  promised_to_children: Rate,
) -> Bucket {
  require promised_to_children <= rate, lowest_ceiling <= ceiling
  claim result.rate == rate
    and result.ceiling == ceiling
    and result.lowest_ceiling == lowest_ceiling
  claim result.income == rate - promised_to_children
  claim result.tokens == result.capacity == lowest_ceiling + rate
  claim result.charged == 0 and result.peak == 0 and result.owed == 0

  capacity = lowest_ceiling + rate
  income = rate - promised_to_children
  Bucket { rate, ceiling, lowest_ceiling, income, capacity, tokens: capacity }
}

// What its ceiling still allows in this tick.
pub fn Bucket.room(self) -> Int { @ceiling - @sent_this_tick }

// What may be sent beneath a class in this tick before any packet goes outside all dues. It only
// decides who goes first, so each packet still needs tokens, and room under every ceiling.
pub fn Bucket.due(self) -> Int { @rate + @owed }

pub fn Bucket.is_within_due(self, size: PacketSize) -> Bool {
  claim result == (@sent_this_tick + size <= @rate + @owed)

  @sent_this_tick + size <= @due()
}

// Starts the tick that's `elapsed` ticks after the last one. It adds that many ticks' income and
// what overflowed from the children, and returns what doesn't fit, for the parent.
// `is_backlogged` says whether the last tick left a packet in a queue at or beneath the class. If
// so, it stayed backlogged in the ticks between, and sent nothing in them.
pub fn Bucket.refill(edit self, elapsed: Int, from_children: i128, is_backlogged: Bool) -> i128 {
  require elapsed >= 1, from_children >= 0

  // No token is made up or lost, and none is passed on while there's room for it.
  claim @tokens + result == old @tokens + @income * elapsed + from_children
  claim result == 0 or (result > 0 and @tokens == @capacity)
  claim is_in_next_tick(old self, self, elapsed, is_backlogged)

  @owed = if is_backlogged {
    missed = i128(max(@due() - @sent_this_tick, 0)) + i128(@rate) * i128(elapsed - 1)
    Int(min(missed, i128(@lowest_ceiling)))
  } else {
    0
  }

  total = i128(@tokens) + i128(@income) * i128(elapsed) + from_children
  @tokens = Int(min(total, i128(@capacity)))
  @sent_this_tick = 0
  total - i128(@tokens)
}

// Says whether a packet can be sent now. `path` has the bucket of its class and then those of all
// its ancestors, nearest first. Only the first `payers` of them may pay for it.
pub fn can_send(path: [Bucket], size: PacketSize, payers: Size) -> Bool {
  require payers <= path.size
  claim result
    == ((every bucket in path { bucket.sent_this_tick + size <= bucket.ceiling })
      and path[..payers].sum(bucket => bucket.tokens) >= size)

  path.all(bucket => size <= bucket.ceiling - bucket.sent_this_tick)
    and path[..payers].sum(bucket => bucket.tokens) >= size
}

// Charges a packet to every bucket of `path`, and returns the tokens that each one paid. If the
// packet can't be sent now, it changes nothing and returns none.
pub fn charge(edit path: List<Bucket>, size: PacketSize, payers: Size) -> List<Int>? {
  require payers <= path.size
  claim (result is not none) == can_send(old path, size, payers)
  claim if result is none { path == old path }
  claim if result is some(paid) { is_path_charged(old path, path, size, payers, paid) }

  if not can_send(path, size, payers) { return none }
  var paid = List<Int>(), unpaid: Int = size
  for i in 0..path.size {
    invariant paid.size == i and path.size == (old path).size

    // The prover can find this one, but it's the heart of the claim.
    invariant every done in 0..i { is_charged((old path)[done], path[done], size, paid[done]) }
    invariant paid.sum() + unpaid == size
    invariant unpaid == max(size - (old path)[..min(i, payers)].sum(bucket => bucket.tokens), 0)

    payment = min(unpaid, path[i].tokens)
    path[i] = path[i].after_charge(size, payment)
    paid.push(payment)
    unpaid -= payment
  }

  paid
}

fn Bucket.after_charge(self, size: PacketSize, payment: Int) -> Bucket {
  require 0 <= payment <= min(size, @tokens), size <= @ceiling - @sent_this_tick

  sent_this_tick = @sent_this_tick + size
  Bucket {
    ..self,
    tokens: @tokens - payment,
    sent_this_tick,
    peak: max(@peak, sent_this_tick),
    charged: @charged + size,
  }
}

// Each bucket was charged, and each byte cost exactly one token. A class only borrowed what neither
// it nor a nearer ancestor had.
pub spec fn is_path_charged(
  before: [Bucket],
  after: [Bucket],
  size: Int,
  payers: Int,
  paid: [Int],
) -> Bool {
  paid.size == after.size == before.size
    and (every i in 0..after.size { is_charged(before[i], after[i], size, paid[i]) })
    and paid.sum() == size
    and every i in 0..after.size {
      if paid[i] > 0 {
        i < payers and every nearer in 0..i { after[nearer].tokens == 0 }
      }
    }
}

// The packet was counted once, and the payment came out of tokens that the bucket really had.
spec fn is_charged(before: Bucket, after: Bucket, size: Int, payment: Int) -> Bool {
  after.charged == before.charged + size
    and after.sent_this_tick == before.sent_this_tick + size
    and after.peak == max(before.peak, after.sent_this_tick)
    and 0 <= payment <= before.tokens
    and after.tokens == before.tokens - payment
    and after.owed == before.owed
    and has_same_settings(before, after)
}

// Nothing has been sent yet. A backlogged class is owed the rest of its due, and its rate for
// each tick that was skipped, up to the lowest ceiling of its path.
pub spec fn is_in_next_tick(
  before: Bucket,
  after: Bucket,
  elapsed: Int,
  is_backlogged: Bool,
) -> Bool {
  rest_of_due = max(before.rate + before.owed - before.sent_this_tick, 0)
  shortfall = rest_of_due + before.rate * (elapsed - 1)
  after.sent_this_tick == 0
    and after.charged == before.charged
    and after.peak == before.peak
    and has_same_settings(before, after)
    and after.owed == if is_backlogged { min(shortfall, after.lowest_ceiling) } else { 0 }
}

spec fn has_same_settings(a: Bucket, b: Bucket) -> Bool {
  a.rate == b.rate
    and a.ceiling == b.ceiling
    and a.lowest_ceiling == b.lowest_ceiling
    and a.income == b.income
    and a.capacity == b.capacity
}
