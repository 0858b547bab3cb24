// One egress port: its trace, and its own queue for each class that the trace names.
//
// A queue hands out its packets a piece at a time, and the other modules take each for a packet.
import random
import ./bucket { Bucket, PacketSize }
import ./fronts { Fronts }
import ./pieces
import ./plan { Class, ClassId, ClassPath, Plan }
import ./steps { Step }
import ./tally { Tally }
import ./trace { Packet, Trace }
import ./tree { Buckets, Terms }

// `rest` has the bytes of a packet's pieces that are queued. If any other piece was dropped, the
// packet isn't intact, and has already been counted as dropped.
data Queued { rest: Packet, is_intact: Bool }

type Queue {
  path: ClassPath,
  mtu: PacketSize,
  packets: Deque<Queued> = Deque(),
  places_taken: Int = 0,
  tally: Tally = Tally(),
}
  claim every packet in @packets { packet.rest.class == @path.ids[0] }
  claim @tally.offered == @tally.settled() + @packets.count(packet => packet.is_intact)
  claim @places_taken == pieces_of(@packets.into_list(), @mtu).size

// Returns the sizes of the pieces in a queue, from the front to the back.
spec fn pieces_of(packets: [Queued], mtu: PacketSize) -> [Int] {
  packets.flat_map(packet => pieces.cut(packet.rest.size, mtu))
}

spec fn Queue.queued_pieces(self) -> [Int] { pieces_of(@packets.into_list(), @mtu) }

// A queue that has a packet, and what it has sent in this step.
pub data Contender { port: Size, class: ClassId, sent_bytes: Int = 0 }

// A contender's place in a round. Its first packet could be sent on these terms as the round began.
pub data Turn {
  contender: Contender,
  terms: Terms,
  first_size: PacketSize,
  top_payer: ClassId,  // The highest class that may pay.
  kind: TurnKind = :up_to_quota,
}

// A nominee is a queue that its source has chosen. It carries the bytes that had then been sent
// beneath that source in the tick.
pub type TurnKind = up_to_quota | nominee(source_sent_bytes: Int)

// A nominee that sent its packet, the buckets of its path just before, and what each one paid.
pub data Win { turn: Turn, before: List<Bucket>, paid: List<Int> }

pub fn Win.contender(self) -> Contender {
  Contender { ..@turn.contender, sent_bytes: @turn.contender.sent_bytes + @turn.first_size }
}

pub type Egress {
  pub readonly number: Size,
  trace: Trace,
  mtu: PacketSize,
  arrived: Size = 0,  // How many of the trace's packets have arrived.
  queues: Map<ClassId, Queue> = Map(),
  backlog: Int = 0,                // The pieces in all its queues.
  turns: List<Turn> = [],          // Those that are still in this round. The last one goes next.
  finished: List<Contender> = [],  // Those that have had their turn, and may have more to send.
  wins: List<Win> = [],            // Those of this round's nominees.
  rng: random.Rng,

  // Each packet's smallest piece that was dropped for its size in this tick.
  pub readonly too_large: List<Packet> = [],
}
  claim every class, queue in @queues { queue.path.ids[0] == class }
  claim @backlog == @queues.values().sum(queue => queue.places_taken)

  // Each packet that has arrived is counted once, as sent, dropped or still queued.
  claim @arrived <= @trace.packets.size
  claim @arrived == @queues.values().sum(queue => queue.tally.offered)

pub fn Egress.new(take trace: Trace, number: Size, mtu: PacketSize) -> Egress {
  Egress { number, trace, mtu, rng: random.stream(0, number) }
}

pub fn Egress.is_done(self) -> Bool {
  // A port isn't done until every packet of its trace has been sent or dropped.
  claim if result {
    @queues.values().sum(queue => queue.tally.settled()) == @trace.packets.size
  }

  not @has_backlog() and @next_arrival() is none
}

pub fn Egress.has_backlog(self) -> Bool {
  claim if any _, queue in @queues { not queue.packets.is_empty() } { result }

  @backlog > 0
}

// Returns the tick of the first packet that hasn't arrived yet.
pub fn Egress.next_arrival(self) -> Int? { @trace.packets.get(@arrived)?.tick }

// Queues or drops the pieces of each packet that arrives in this tick.
pub fn Egress.admit_arrivals(edit self, plan: Plan, tick: Int, edit fronts: Fronts) {
  @too_large.clear()
  while @trace.packets.get(@arrived) is some(packet) and packet.tick == tick {
    @arrived += 1
    edit queue = @queues.get_or_insert_by(packet.class, () => Queue {
      path: plan.path(packet.class),
      mtu: @mtu,
    })

    places_before = queue.places_taken
    too_large = queue.admit(packet, plan.classes[packet.class])
    @backlog += queue.places_taken - places_before
    if too_large is some(size) { @too_large.push(Packet { ..packet, size }) }
    if places_before == 0 { fronts.set(packet.class, @number, queue.first_size()) }
  }
}

// Returns the size of the smallest piece that was dropped as too large.
fn Queue.admit(edit self, packet: Packet, class: Class) -> PacketSize? {
  proved require packet.class == @path.ids[0]
  require @places_taken <= class.queue_limit
  spec arriving = pieces.cut(packet.size, old @mtu)
  spec joining = arriving
    .filter(piece => piece <= class.lowest_ceiling)
    .first_items(class.queue_limit - (old self).queued_pieces().size)

  // The pieces that fit under the ceilings join the back, in order, until the queue is full.
  claim @queued_pieces() == (old self).queued_pieces() + joining

  // The packet counts once, and as dropped just if it lost a piece.
  claim @tally.offered == (old @tally).offered + 1 and @tally.sent() == (old @tally).sent()
  claim @tally.settled()
    == (old @tally).settled() + if joining.sum() == packet.size { 0 } else { 1 }

  free_places = class.queue_limit - @places_taken
  taken = pieces.admit(packet.size, @mtu, class.lowest_ceiling, free_places)
  is_intact = taken.bytes == packet.size
  @tally.count_arrival(packet.tick)
  if not is_intact {
    @tally.count_drop(if taken.too_large is none { :queue_full } else { :too_large })
  }

  if taken.bytes > 0 {
    @packets.push_back(Queued { rest: Packet { ..packet, size: taken.bytes }, is_intact })
    @places_taken += taken.places
  }

  taken.too_large
}

fn Queue.first_piece(self) -> Packet {
  require not @packets.is_empty()

  Packet { ..@packets[0].rest, size: min(@packets[0].rest.size, @mtu) }
}

fn Queue.first_size(self) -> PacketSize? {
  if @packets.is_empty() { none } else { @first_piece().size }
}

// Returns none if the queue has no first packet that could be sent in this step.
pub fn Egress.turn_for(self, contender: Contender, step: Step) -> Turn? {
  queue = @queues[contender.class]
  first_size = try queue.first_size()
  terms = try step.terms_for(tree.snapshot(queue.path), first_size)
  Turn { contender, terms, first_size, top_payer: queue.path.ids[terms.payers - 1] }
}

pub fn Egress.first_size(self, class: ClassId) -> PacketSize? { @queues[class].first_size() }

pub fn Egress.add_turn(edit self, turn: Turn) { @turns.push(turn) }

pub fn Egress.has_turns(self) -> Bool { not @turns.is_empty() }

pub fn Egress.shuffle_turns(edit self) { @rng.shuffle(edit @turns) }

// Sends one packet, or returns false if this port has finished the round.
pub fn Egress.send_next(edit self, quota: Int, tick: Int) -> Bool {
  claim never uses Buckets except [Queue.send_first, tree.snapshot]

  while @turns.pop() is some(turn) {
    has_sent = match turn.kind {
      :up_to_quota => @send_within_quota(turn, quota, tick)
      :nominee(source_sent_bytes) => @send_as_nominee(turn, source_sent_bytes, tick)
    }

    if has_sent { return true }
  }

  false
}

// The queue keeps its turn until it's refused, or its total for the step would go above `quota`.
fn Egress.send_within_quota(edit self, turn: Turn, quota: Int, tick: Int) -> Bool {
  edit queue = @queues[turn.contender.class]
  size = queue.first_size() else return false
  sent_bytes = turn.contender.sent_bytes + size
  if sent_bytes <= quota and queue.send_first(turn.terms, tick) is not none {
    @backlog -= 1
    @turns.push(Turn { ..turn, contender: Contender { ..turn.contender, sent_bytes } })
    return true
  }

  // A packet that's refused on one due may still go on a higher one.
  has_higher_due = turn.terms.within_due and turn.terms.payers < queue.path.ids.size - 1
  if sent_bytes > quota or has_higher_due { @finished.push(turn.contender) }
  false
}

// A source's nominees race for one packet. The first to send adds to the bytes that were sent
// beneath the source, which tells the others that they've lost.
fn Egress.send_as_nominee(edit self, turn: Turn, source_sent_bytes: Int, tick: Int) -> Bool {
  edit queue = @queues[turn.contender.class]
  if queue.packets.is_empty() { return false }
  before = tree.snapshot(queue.path)
  if before[turn.terms.payers - 1].sent_this_tick != source_sent_bytes { return false }
  paid = queue.send_first(turn.terms, tick) else return false
  @backlog -= 1
  @wins.push(Win { turn, before, paid })
  true
}

// Moves what came of its turns to the ends of these lists.
pub fn Egress.end_round(edit self, edit contenders: List<Contender>, edit wins: List<Win>) {
  contenders.extend(@finished)
  @finished.clear()
  wins.append(replace(edit @wins, []))
}

// Returns the tokens that each class of the path paid for the piece at the front, or none if the
// tree refuses it.
fn Queue.send_first(edit self, terms: Terms, tick: Int) -> List<Int>? {
  require not @packets.is_empty()

  // The piece is charged once, for its own size, to its class and that class's ancestors.
  claim never uses Buckets except [tree.charge]
  claim tree.charge.calls.size == 1
  claim before tree.charge(path, size, _) {
    path == old @path and size == (old self).queued_pieces()[0]
  }

  // It leaves the queue just if that charge was made. An intact packet is sent once all of it has.
  claim (result is not none) == tree.charge returned some(_)
  claim if result is not none {
    front = (old @packets)[0]
    is_last = front.rest.size <= @mtu
    @queued_pieces() == (old self).queued_pieces()[1..]
      and @packets.into_list()[if is_last { 0 } else { 1 }..] == (old @packets).into_list()[1..]
      and @tally.sent() == (old @tally).sent() + if is_last and front.is_intact { 1 } else { 0 }
  } else {
    identical(self, old self)
  }

  proof front_goes_first(@packets.into_list(), @mtu)
  paid = try tree.charge(@path, @first_piece().size, terms)
  @remove_first_piece(tick)
  for i in 1..paid.size {
    if paid[i] > 0 { @tally.count_loan(@path.ids[i], paid[i]) }
  }

  paid
}

fn Queue.remove_first_piece(edit self, tick: Int) {
  require not @packets.is_empty()
  claim @queued_pieces() == (old self).queued_pieces()[1..]

  piece = @first_piece()
  proof front_goes_first(@packets.into_list(), @mtu)
  @places_taken -= 1
  @tally.note_piece(tick)
  if piece.size < @packets[0].rest.size {
    @packets[0].rest.size -= piece.size
    prove @packets.into_list()[1..] == (old @packets).into_list()[1..]
    proof front_goes_first(@packets.into_list(), @mtu)
  } else {
    if @packets[0].is_intact { @tally.count_departure(piece.tick, tick) }
    _ = @packets.pop_front()
  }
}

proof fn front_goes_first(packets: [Queued], mtu: PacketSize) {
  require packets.size > 0
  claim pieces_of(packets, mtu)
    == pieces.cut(packets[0].rest.size, mtu) + pieces_of(packets[1..], mtu)
}

// Adds each queue's tally to its class's.
pub fn Egress.add_tallies(self, edit tallies: [Tally]) {
  for class, queue in @queues { tallies[class].include(queue.tally, class) }
}
