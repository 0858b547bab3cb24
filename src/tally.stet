// Counts what became of the packets of one queue, or of several together.
import ./plan { ClassId }

pub type Tally {
  pub readonly offered: Int = 0,
  pub readonly dropped_when_full: Int = 0,
  pub readonly dropped_as_too_large: Int = 0,
  pub readonly borrowed: Map<ClassId, Int> = Map(),  // Bytes, by lender.
  sent_by_delay: Map<Int, Int> = Map(),              // Packets, by their delay in ticks.
  first_arrival: Int = Int.max_value(),
  last_departure: Int = Int.min_value(),  // That of any piece.
}

pub type Drop = queue_full | too_large
pub data Delays { mean: F64, median: Int, p99: Int, max: Int }

pub fn Tally.new() -> Tally { Tally {} }

pub fn Tally.count_arrival(edit self, tick: Int) {
  @offered += 1
  @first_arrival = min(@first_arrival, tick)
}

pub fn Tally.count_drop(edit self, drop: Drop) {
  match drop {
    :queue_full => @dropped_when_full += 1
    :too_large => @dropped_as_too_large += 1
  }
}

// Call this when the last piece of a packet is sent, if none of them was dropped.
pub fn Tally.count_departure(edit self, arrival: Int, tick: Int) {
  @sent_by_delay.get_or_insert(tick - arrival, 0) += 1
}

// Call this for each piece that's sent, even if its packet counts as dropped.
pub fn Tally.note_piece(edit self, tick: Int) { @last_departure = max(@last_departure, tick) }

pub fn Tally.count_loan(edit self, lender: ClassId, bytes: Int) {
  @borrowed.get_or_insert(lender, 0) += bytes
}

// Adds the tally of a queue or a child to this one, which is `class`'s. What `class` itself lent
// isn't something that it borrowed.
pub fn Tally.include(edit self, part: Tally, class: ClassId) {
  @offered += part.offered
  @dropped_when_full += part.dropped_when_full
  @dropped_as_too_large += part.dropped_as_too_large
  @first_arrival = min(@first_arrival, part.first_arrival)
  @last_departure = max(@last_departure, part.last_departure)
  for delay, count in part.sent_by_delay { @sent_by_delay.get_or_insert(delay, 0) += count }
  for lender, bytes in part.borrowed {
    if lender != class { @count_loan(lender, bytes) }
  }
}

pub fn Tally.sent(self) -> Int { @sent_by_delay.values().sum() }

// The packets that have been sent or dropped.
pub spec fn Tally.settled(self) -> Int {
  @sent_by_delay.values().sum() + @dropped_when_full + @dropped_as_too_large
}

// The ticks from the first arrival to the last departure, inclusive, or none if nothing was sent.
pub fn Tally.active_ticks(self) -> Int? {
  if @last_departure < @first_arrival { none } else { @last_departure - @first_arrival + 1 }
}

// Returns none if nothing was sent.
pub fn Tally.delays(self) -> Delays? {
  sent = @sent()
  if sent == 0 { return none }
  counts = @sent_by_delay.map((delay, count) => (delay, count)).sorted()
  Delays {
    mean: F64(counts.sum(((delay, count)) => i128(delay) * i128(count))) / F64(sent),
    median: delay_at_rank(counts, sent.ceil_div(2)),
    p99: delay_at_rank(counts, (sent * 99).ceil_div(100)),
    max: delay_at_rank(counts, sent),
  }
}

// The packet with the shortest delay has rank 1.
fn delay_at_rank(counts: [(Int, Int)], rank: Int) -> Int {
  var seen = 0
  for (delay, count) in counts {
    seen += count
    if seen >= rank { return delay }
  }

  panic("the rank is above the number of packets")
}
