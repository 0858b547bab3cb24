// One egress port: its trace, and its own queue for each class that the trace names.
import random
import ./bucket { Bucket, PacketSize }
import ./plan { ClassId, ClassPath, Plan }
import ./tally { Tally }
import ./trace { Packet, Trace }
import ./tree { Buckets, Terms }

// What a class may spend in one part of a tick.
pub type Phase =
  | guaranteed                     // The tokens up to the nearest class whose due has room.
  | saved                          // All its own tokens.
  | borrowing(lender_depth: Size)  // Those of its ancestors too, up to the one at this depth.

type Queue { path: ClassPath, packets: Deque<Packet> = Deque(), tally: Tally = Tally() }
  claim every packet in @packets { packet.class == @path.ids[0] }
  claim @tally.offered == @tally.settled() + @packets.size

// A queue that has a packet, and what it has sent in this phase.
pub data Contender { port: Size, class: ClassId, sent_bytes: Int = 0 }

// A contender's place in a round. Its first packet could be sent on these terms as the round began.
pub data Turn {
  contender: Contender,
  terms: Terms,
  first_size: PacketSize,
  top_payer: ClassId,  // The highest class that may pay.

  // If its source has nominated it, this is what had then been sent beneath the source in the tick.
  // The first nominee to send changes that, which tells the others that they've lost the race.
  nominated_at: Int? = none,
}

// Returns the class whose due it sends on.
pub fn Turn.due(self) -> ClassId? {
  if @terms.within_due { @top_payer } else { none }
}

// A packet has no source if it's on its own class's due, or in the saved phase.
pub fn Turn.source(self) -> ClassId? {
  if @terms.payers > 1 { @top_payer } else { none }
}

// A nominee's packet that was sent, the buckets of its path just before, and what each one paid.
pub data Departure { turn: Turn, before: List<Bucket>, paid: List<Int> }

pub fn Departure.contender(self) -> Contender {
  Contender { ..@turn.contender, sent_bytes: @turn.contender.sent_bytes + @turn.first_size }
}

pub type Egress {
  pub readonly number: Size,
  trace: Trace,
  arrived: Size = 0,  // How many of the trace's packets have arrived.
  queues: Map<ClassId, Queue> = Map(),
  backlogged: List<ClassId> = [],    // The queues that aren't empty.
  too_large: List<Packet> = [],      // The packets that were dropped for their size in this tick.
  lineup: List<Turn> = [],           // Those that are still in this round. The last one goes next.
  finished: List<Contender> = [],    // Those that have had their turn, and may have more to send.
  departures: List<Departure> = [],  // Those of this round's nominees.
  rng: random.Rng,
}
  claim every class, queue in @queues { queue.path.ids[0] == class }
  claim every class, queue in @queues { queue.packets.is_empty() or @backlogged.has(class) }

  // Each packet that has arrived is counted once, as sent, dropped or still waiting.
  claim @arrived <= @trace.packets.size
  claim @arrived == @queues.values().sum(queue => queue.tally.offered)

pub fn Egress.new(take trace: Trace, number: Size) -> Egress {
  Egress { number, trace, rng: random.stream(0, number) }
}

pub fn Egress.is_done(self) -> Bool {
  // A port isn't done until every packet of its trace has been sent or dropped.
  claim if result {
    @queues.values().sum(queue => queue.tally.settled()) == @trace.packets.size
  }

  not @has_backlog() and @next_arrival() is none
}

pub fn Egress.has_backlog(self) -> Bool {
  claim if any _, queue in @queues { not queue.packets.is_empty() } { result }

  not @backlogged.is_empty()
}

// Returns the tick of the first packet that hasn't arrived yet.
pub fn Egress.next_arrival(self) -> Int? { @trace.packets.get(@arrived)?.tick }

// Queues or drops each packet that arrives in this tick.
pub fn Egress.admit_arrivals(edit self, plan: Plan, tick: Int) {
  @too_large.clear()
  while @trace.packets.get(@arrived) is some(packet) and packet.tick == tick {
    @arrived += 1
    class = plan.classes[packet.class]
    edit queue =
      @queues.get_or_insert_by(packet.class, () => Queue { path: plan.path(packet.class) })
    queue.tally.count_arrival(tick)
    if packet.size > class.largest_packet {
      queue.tally.count_drop(:too_large)
      @too_large.push(packet)
    } else if queue.packets.size >= class.queue_limit {
      queue.tally.count_drop(:queue_full)
    } else {
      if queue.packets.is_empty() { @backlogged.push(packet.class) }
      queue.packets.push_back(packet)
    }
  }
}

// Returns a turn for each queue that can send as the phase begins.
pub fn Egress.first_turns(self, phase: Phase) -> List<Turn> {
  // On a full link this rules out most queues, and it's much quicker than reading a whole path.
  room = Buckets.get(0).room()
  @backlogged.filter_map(class => {
    queue = @queues[class]
    if queue.packets[0].size > room { return none }
    queue.turn_for(Contender { port: @number, class }, phase)
  })
}

// Returns none if the queue has no first packet that could be sent in this phase.
pub fn Egress.turn_for(self, contender: Contender, phase: Phase) -> Turn? {
  @queues[contender.class].turn_for(contender, phase)
}

pub fn Egress.first_size(self, class: ClassId) -> PacketSize? {
  @queues[class].packets.first()?.size
}

fn Queue.turn_for(self, contender: Contender, phase: Phase) -> Turn? {
  first_size = try @packets.first()?.size
  terms = try terms_in(phase, @path, first_size)
  Turn { contender, terms, first_size, top_payer: @path.ids[terms.payers - 1] }
}

// Returns none if the packet would be refused, or its class has no ancestor at the phase's depth.
fn terms_in(phase: Phase, path: ClassPath, size: PacketSize) -> Terms? {
  payers = match phase {
    :guaranteed => {
      at = try tree.nearest_due(tree.snapshot(path), size)
      return Terms { payers: at + 1, within_due: true }
    }
    :saved => 1
    :borrowing(depth) if depth < path.ids.size - 1 => path.ids.size - depth
    :borrowing(_) => return none
  }

  if bucket.can_send(tree.snapshot(path), size, payers) { Terms { payers } } else { none }
}

pub fn Egress.line_up(edit self, turn: Turn) { @lineup.push(turn) }

pub fn Egress.has_lineup(self) -> Bool { not @lineup.is_empty() }

// Orders the lineup by lot.
pub fn Egress.start_round(edit self) { @rng.shuffle(edit @lineup) }

// Sends one packet, or returns false if this port has finished the round. Each queue sends until
// it's refused, or its total for this phase would go above `quota`. A nominee only tries once.
pub fn Egress.send_next(edit self, quota: Int, tick: Int) -> Bool {
  claim never uses Buckets except [Queue.send_first, tree.snapshot]

  while @lineup.pop() is some(turn) {
    edit queue = @queues[turn.contender.class]
    size = queue.packets.first()?.size else continue
    if turn.nominated_at is some(source_sent) {
      before = tree.snapshot(queue.path)
      if before[turn.terms.payers - 1].sent_this_tick != source_sent { continue }
      paid = queue.send_first(turn.terms, tick) else continue
      @departures.push(Departure { turn, before, paid })
      return true
    }

    sent_bytes = turn.contender.sent_bytes + size
    if sent_bytes <= quota and queue.send_first(turn.terms, tick) is not none {
      @lineup.push(Turn { ..turn, contender: Contender { ..turn.contender, sent_bytes } })
      return true
    }

    // A packet that's refused on one due may still go on a higher one.
    has_higher_due = turn.terms.within_due and turn.terms.payers < queue.path.ids.size - 1
    if sent_bytes > quota or has_higher_due { @finished.push(turn.contender) }
  }

  false
}

pub fn Egress.end_round(edit self) -> List<Contender> { replace(edit @finished, []) }

pub fn Egress.take_departures(edit self) -> List<Departure> { replace(edit @departures, []) }

pub fn Egress.end_phase(edit self) {
  @backlogged.retain(class => not @queues[class].packets.is_empty())
}

// Returns the tokens that each class of the path paid for the packet at the front, or none if the
// tree refuses it.
fn Queue.send_first(edit self, terms: Terms, tick: Int) -> List<Int>? {
  require not @packets.is_empty()

  // The packet is charged once, for its own size, to its class and that class's ancestors.
  claim never uses Buckets except [tree.charge]
  claim tree.charge.calls.size == 1
  claim before tree.charge(path, size, _) { path == old @path and size == (old @packets)[0].size }

  // It leaves the queue and counts as sent just if that charge was made.
  claim (result is not none) == tree.charge returned some(_)
  claim if result is not none {
    @packets.into_list() == (old @packets).into_list()[1..]
      and @tally.sent() == (old @tally).sent() + 1
  } else {
    identical(self, old self)
  }

  packet = @packets[0]
  paid = try tree.charge(@path, packet.size, terms)
  @tally.count_departure(packet.tick, tick)
  for i in 1..paid.size {
    if paid[i] > 0 { @tally.count_loan(@path.ids[i], paid[i]) }
  }

  _ = @packets.pop_front()
  paid
}

// Marks each class that has a packet in its queue, and those of its ancestors that have a due.
pub fn Egress.mark_waiting(self, plan: Plan, edit is_waiting: [Bool]) {
  for leaf in @backlogged {
    var class = leaf
    while not is_waiting[class] and plan.has_due(class) {
      is_waiting[class] = true
      class = plan.classes[class].parent else break
    }
  }
}

// Returns the packet at the front of each queue, and those that this tick dropped for their size.
pub fn Egress.unsent(self) -> List<Packet> {
  @backlogged.map(class => @queues[class].packets[0]) + @too_large
}

// Adds each queue's tally to its class's.
pub fn Egress.add_tallies(self, edit tallies: [Tally]) {
  for class, queue in @queues { tallies[class].include(queue.tally, class) }
}
