// Judges a run of the shaper by the rules in README.md and NOTES.md, with none of the shaper's
// code.
import ./plan { ClassId, Plan }
import ./trace { Packet, Trace }
import ./tree { Buckets }

pub data Send { class: ClassId, size: Int }
pub data Tick { sends: List<Send>, is_anyone_owed: Bool }

pub fn Tick.sent_by(self, class: ClassId) -> Int {
  @sends.sum(send => if send.class == class { send.size } else { 0 })
}

// Returns what was charged, in order, in each tick that the test's one run didn't skip. The root's
// refill is the last of a tick.
pub fn recorded_ticks(plan: Plan) -> List<Tick> {
  var ticks = List<Tick>(), owed = plan.classes.map(_ => 0), charged = plan.classes.map(_ => 0)
  for call in Buckets.set.calls {
    (class, bucket) = (call.args.class, call.args.bucket)
    if bucket.sent_this_tick == 0 {
      owed[class] = bucket.owed
      if class == 0 {
        ticks.push(Tick { sends: [], is_anyone_owed: owed.sum() > 0 })
      }
    } else if plan.classes[class].is_leaf {
      ticks[ticks.size - 1].sends.push(Send { class, size: bucket.charged - charged[class] })
      charged[class] = bucket.charged
    }
  }

  ticks
}

// Follows a run with queues and dues of its own, and judges each packet that's sent. It knows
// nothing of tokens, so a lack of them is no excuse for a due that isn't met.
type Referee {
  plan: Plan,
  queues: Map<(ClassId, Int), RefereeQueue> = Map(),  // By class and port.
  owed: List<Int>,
  sent: List<Int>,             // In this tick.
  largest_competing: Int = 0,  // The largest packet that has been ready within a due in this tick.
}

type RefereeQueue { sizes: List<Int> = [], sent: Int = 0 }

fn Referee.due(self, class: ClassId) -> Int { @plan.classes[class].rate + @owed[class] }

fn Referee.waiting_bytes(self, class: ClassId) -> Int {
  @queues.map((key, queue) => if key.0 == class { queue.sizes.sum() } else { 0 }).sum()
}

fn Referee.fits_ceilings(self, class: ClassId, size: Int) -> Bool {
  @plan.path(class).all(id => @sent[id] + size <= @plan.classes[id].ceiling)
}

// Returns what has been sent in this tick by each queue that could still send within its due.
fn Referee.sent_by_entitled(self) -> List<Int> {
  @queues.filter_map(((class, _), queue) => {
    size = try queue.sizes.first()
    if @sent[class] + size > @due(class) or not @fits_ceilings(class, size) { return none }
    queue.sent
  })
}

fn Referee.next_busy_tick(self, ports: [Trace], after: Int) -> Int? {
  if @queues.any((_, queue) => not queue.sizes.is_empty()) { return after + 1 }
  ports.filter_map(trace => trace.packets.first_where(packet => packet.tick > after)?.tick).min()
}

fn Referee.admit(edit self, packet: Packet, port: Int) {
  edit queue = @queues.get_or_insert((packet.class, port), RefereeQueue {})
  if @plan.path(packet.class).all(id => packet.size <= @plan.classes[id].ceiling)
      and queue.sizes.size < @plan.classes[packet.class].queue_limit {
    queue.sizes.push(packet.size)
  }
}

fn Referee.judge_send(edit self, send: Send, port: Int, largest_packet: Int) {
  expect @fits_ceilings(send.class, send.size)
  entitled = @sent_by_entitled()
  for (class, _), queue in @queues {
    if queue.sizes.first() is some(size) and @sent[class] + size <= @due(class) {
      @largest_competing = max(@largest_competing, size)
    }
  }

  if @sent[send.class] + send.size > @due(send.class) { expect entitled.is_empty() }
  for id in @plan.path(send.class) { @sent[id] += send.size }
  edit queue = @queues[(send.class, port)]
  expect queue.sizes.remove(0) == send.size
  queue.sent += send.size

  // A round may start with queues almost a packet apart, and one of them has to go first.
  packet = if @owed.sum() > 0 { @largest_competing } else { largest_packet }
  expect entitled.all(sent => queue.sent - sent < 2 * packet)
}

fn Referee.judge_tick(edit self, sends: [Send], port_of_size: Map<Int, Int>) {
  leaves = List.filled_by(@plan.classes.size, id => id).filter(id => @plan.classes[id].is_leaf)
  within_rate = leaves.filter(id => @waiting_bytes(id) <= @plan.classes[id].rate)
  largest_packet = port_of_size.keys().max() else panic("a tick without packets is skipped")
  for send in sends { @judge_send(send, port_of_size[send.size], largest_packet) }
  expect @sent_by_entitled().is_empty()
  if @owed.sum() == 0 { expect within_rate.all(id => @waiting_bytes(id) == 0) }

  for id in leaves {
    short = min(max(@due(id) - @sent[id], 0), @plan.classes[id].ceiling)
    @owed[id] = if @waiting_bytes(id) > 0 { short } else { 0 }
  }

  @largest_competing = 0
  for edit sent in @sent { sent = 0 }
  for key in @queues.keys() { @queues[key].sent = 0 }
}

// No two ports may have packets of the same size, since the size tells which port sent one.
pub fn judge_run(plan: Plan, ports: [Trace], ticks: [Tick]) {
  var port_of_size = Map<Int, Int>()
  for port, trace in ports {
    for packet in trace.packets { expect port_of_size.get_or_insert(packet.size, port) == port }
  }

  zeros = plan.classes.map(_ => 0)
  var referee = Referee { plan, owed: zeros, sent: zeros }, tick = -1
  for recorded in ticks {
    tick = referee.next_busy_tick(ports, tick) else panic("the run went on after its last packet")
    for port, trace in ports {
      for packet in trace.packets {
        if packet.tick == tick { referee.admit(packet, port) }
      }
    }

    referee.judge_tick(recorded.sends, port_of_size)
  }

  expect referee.next_busy_tick(ports, tick) is none
}
