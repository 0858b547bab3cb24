// Follows a run as it happens, and judges it by the rules in README.md and NOTES.md. It has queues,
// dues and tokens of its own, and learns just one thing from the run: which packet was sent next.
import ./bucket { Bucket }
import ./plan { ClassId, Plan }
import ./trace { Packet, Trace }
import ./tree { Buckets }

pub shared type Referee {
  plan: Plan,
  ports: List<Trace>,
  port_of_size: Map<Int, Int>,
  queues: Map<(ClassId, Int), Queue> = Map(),  // By class and port.
  tick: Int = -1,
  tokens: List<Int>,
  lost_tokens: Int = 0,  // Those that overflowed from the root.
  owed: List<Int>,
  sent: List<Int>,  // In this tick.
  within_rate: List<ClassId> = [],  // The leaves whose packets fitted their rates in this tick.
  largest_competing: Int = 0,  // The largest packet that has been ready within a due in this tick.
}

type Queue { sizes: List<Int> = [], sent: Int = 0 }

// No two ports may have packets of the same size, since the size tells which port sent one.
pub fn Referee.new(plan: Plan, ports: [Trace]) -> Referee {
  var port_of_size = Map<Int, Int>()
  for port, trace in ports {
    for packet in trace.packets { expect port_of_size.get_or_insert(packet.size, port) == port }
  }

  zeros = plan.classes.map(_ => 0)
  tokens = plan.classes.map(class => class.rate + class.ceiling)
  Referee { plan, ports: copy ports, port_of_size, tokens, owed: zeros, sent: zeros }
}

// It stands in front of the real buckets. The root's is the last that a refill sets.
pub Referee is Buckets {
  forward get

  fn set(edit self, class: Int, bucket: Bucket) {
    size = bucket.charged - Buckets.get(class).charged
    Buckets.set(class, bucket)
    if size > 0 and @plan.classes[class].is_leaf { @judge_send(class, size) }
    if size == 0 and class == 0 {
      @end_tick()
      @start_tick()
    }
  }
}

// Call this once the run is over.
pub fn Referee.judge_end(edit self) {
  @end_tick()
  expect @next_busy_tick() is none
}

// ## Tokens

// Each token that the tree started with or has earned is spent, lost, or in the right bucket.
pub fn Referee.accounts_for_every_token(self, buckets: [Bucket]) -> Bool {
  held = buckets.map(bucket => bucket.tokens)
  first_fill = @ids().sum(id => @capacity(id))
  earned = @plan.classes[0].rate * (@tick + 1)
  held == @tokens and held.sum() + buckets[0].charged + @lost_tokens == first_fill + earned
}

fn Referee.ids(self) -> List<ClassId> { List.filled_by(@plan.classes.size, id => id) }

fn Referee.capacity(self, id: ClassId) -> Int { @plan.classes[id].rate + @plan.classes[id].ceiling }

// Each token goes to the nearest bucket that has room for it, from the class that earned it up.
fn Referee.earn_one_tick(edit self) {
  for earner in @ids() {
    promised = @plan.classes.filter(child => child.parent == earner).sum(child => child.rate)
    var left = @plan.classes[earner].rate - promised
    for id in @plan.path(earner) {
      kept = min(left, @capacity(id) - @tokens[id])
      @tokens[id] += kept
      left -= kept
    }

    @lost_tokens += left
  }
}

fn Referee.pay(edit self, class: ClassId, size: Int) {
  for _ in 0..size {
    payer = @plan.path(class).first_where(id => @tokens[id] > 0) else panic("no token was left")
    @tokens[payer] -= 1
  }
}

// ## Ticks

fn Referee.leaves(self) -> List<ClassId> { @ids().filter(id => @plan.classes[id].is_leaf) }

fn Referee.waiting_bytes(self, class: ClassId) -> Int {
  @queues.map((key, queue) => if key.0 == class { queue.sizes.sum() } else { 0 }).sum()
}

fn Referee.next_busy_tick(self) -> Int? {
  if @queues.any((_, queue) => not queue.sizes.is_empty()) { return @tick + 1 }
  @ports.filter_map(trace => trace.packets.first_where(packet => packet.tick > @tick)?.tick).min()
}

fn Referee.start_tick(edit self) {
  tick = @next_busy_tick() else panic("the run went on after its last packet")
  for _ in @tick..tick { @earn_one_tick() }
  @tick = tick
  for port, trace in copy @ports {
    for packet in trace.packets {
      if packet.tick == tick { @admit(packet, port) }
    }
  }

  @within_rate = @leaves().filter(id => @waiting_bytes(id) <= @plan.classes[id].rate)
}

fn Referee.admit(edit self, packet: Packet, port: Int) {
  edit queue = @queues.get_or_insert((packet.class, port), Queue {})
  if @plan.path(packet.class).all(id => packet.size <= @plan.classes[id].ceiling)
      and queue.sizes.size < @plan.classes[packet.class].queue_limit {
    queue.sizes.push(packet.size)
  }
}

fn Referee.end_tick(edit self) {
  expect @sent_by_entitled().is_empty()
  if @owed.sum() == 0 { expect @within_rate.all(id => @waiting_bytes(id) == 0) }

  for id in @leaves() {
    short = min(max(@due(id) - @sent[id], 0), @plan.classes[id].ceiling)
    @owed[id] = if @waiting_bytes(id) > 0 { short } else { 0 }
  }

  @largest_competing = 0
  for edit sent in @sent { sent = 0 }
  for key in @queues.keys() { @queues[key].sent = 0 }
}

// ## Who may send

fn Referee.due(self, class: ClassId) -> Int { @plan.classes[class].rate + @owed[class] }

fn Referee.fits_ceilings(self, class: ClassId, size: Int) -> Bool {
  @plan.path(class).all(id => @sent[id] + size <= @plan.classes[id].ceiling)
}

// Returns what has been sent in this tick by each queue that could still send within its due. It
// doesn't look at tokens, so a lack of them is no excuse for a due that isn't met.
fn Referee.sent_by_entitled(self) -> List<Int> {
  @queues.filter_map(((class, _), queue) => {
    size = try queue.sizes.first()
    if @sent[class] + size > @due(class) or not @fits_ceilings(class, size) { return none }
    queue.sent
  })
}

fn Referee.judge_send(edit self, class: ClassId, size: Int) {
  expect @fits_ceilings(class, size)
  entitled = @sent_by_entitled()
  for (rival, _), queue in @queues {
    if queue.sizes.first() is some(next) and @sent[rival] + next <= @due(rival) {
      @largest_competing = max(@largest_competing, next)
    }
  }

  if @sent[class] + size > @due(class) { expect entitled.is_empty() }
  @pay(class, size)
  for id in @plan.path(class) { @sent[id] += size }
  edit queue = @queues[(class, @port_of_size[size])]
  expect queue.sizes.remove(0) == size
  queue.sent += size

  // A round may start with queues almost a packet apart, and one of them has to go first.
  largest_packet = @port_of_size.keys().max() else panic("a packet was just sent")
  packet = if @owed.sum() > 0 { @largest_competing } else { largest_packet }
  expect entitled.all(sent => queue.sent - sent < 2 * packet)
}
