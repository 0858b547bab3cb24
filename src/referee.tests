// Follows a run as it happens, and judges it by the rules in README.md and NOTES.md. It has queues,
// dues and tokens of its own, and learns just one thing from the run: which packet was sent next.
// It cuts each packet as it arrives, and from then on takes each piece for a packet.
import ./bucket { Bucket }
import ./flows { lowest_ceiling, piece_sizes }
import ./history { Departure, Flag, History, Piece }
import ./plan { ClassId, Plan }
import ./trace { Packet, Trace }
import ./tree { Buckets }

pub shared type Referee {
  plan: Plan,
  ports: List<Trace>,
  mtu: Int,
  port_of: Map<(ClassId, Int), Int>,           // By class and size.
  queues: Map<(ClassId, Int), Queue> = Map(),  // By class and port.
  history: History = History {},
  tick: Int = -1,
  tokens: List<Int>,
  lost_tokens: Int = 0,  // Those that overflowed from the root.
  owed: List<Int>,
  sent: List<Int>,                  // In this tick.
  within_rate: List<ClassId> = [],  // The leaves whose packets fitted their rates in this tick.
  largest: Map<Step, Int> = Map(),  // The largest packet that could go in each step of this tick.
  used_dues: Set<ClassId> = Set(),  // In this tick.
  credit: List<Int>,
  last_cost: List<Int>,
  passed_over: Set<ClassId> = Set(),                     // In this tick.
  borrowers: Set<ClassId> = Set(),                       // In this tick.
  borrowed: List<Int>,                                   // In the whole run.
  furthest_ahead: Map<(ClassId, ClassId), Int> = Map(),  // See `judge_shares`.
}

// A part of a tick. They come in the order of their numbers, and the loans follow these two.
type Step = Size
const due_step = 0
const saved_step = 1

type Queue {
  packets: List<Piece> = [],
  sent_by_step: Map<Step, Int> = Map(),
  allowed_by_step: Map<Step, Int> = Map(),  // The most that its rivals have ever let it send.
}

// `due` is the class on whose due the packet could go, if any. Only a plan with priorities or
// weights has sources.
data Ready {
  key: (ClassId, Int),
  step: Step,
  due: ClassId?,
  source: ClassId?,
  size: Int,
  sent_in_step: Int,
}

// No class may have pieces of one size on two ports, since the size tells which port sent one.
pub fn Referee.new(plan: Plan, ports: [Trace], mtu: Int) -> Referee {
  var port_of = Map<(ClassId, Int), Int>()
  for port, trace in ports {
    for packet in trace.packets {
      for size in piece_sizes(packet.size, mtu) {
        expect port_of.get_or_insert((packet.class, size), port) == port
      }
    }
  }

  zeros = plan.classes.map(_ => 0)
  tokens = List.filled_by(plan.classes.size, id => plan.classes[id].rate + lowest_ceiling(plan, id))
  Referee {
    plan,
    ports: copy ports,
    mtu,
    port_of,
    tokens,
    owed: zeros,
    sent: zeros,
    credit: zeros,
    last_cost: zeros,
    borrowed: zeros,
  }
}

// It stands in front of the real buckets. The root's is the last that a refill sets.
pub Referee is Buckets {
  forward get

  fn set(edit self, class: Int, bucket: Bucket) {
    size = bucket.charged - Buckets.get(class).charged
    Buckets.set(class, bucket)
    if size > 0 and @plan.classes[class].is_leaf { @judge_send(class, size) }
    if size == 0 and class == 0 { @follow_refill() }
  }
}

// Call this once the run is over.
pub fn Referee.judge_end(edit self, report: Str) {
  @end_tick()
  expect @next_busy_tick() is none
  @history.judge_report(@plan, report)
}

// ## Tokens

// Each token that the tree started with or has earned is spent, lost, or in the right bucket.
pub fn Referee.accounts_for_every_token(self, buckets: [Bucket]) -> Bool {
  held = buckets.map(bucket => bucket.tokens)
  first_fill = @ids().sum(id => @capacity(id))
  earned = @plan.classes[0].rate * (@tick + 1)
  held == @tokens and held.sum() + buckets[0].charged + @lost_tokens == first_fill + earned
}

fn Referee.ids(self) -> List<ClassId> { List.filled_by(@plan.classes.size, id => id) }

fn Referee.capacity(self, id: ClassId) -> Int { @plan.classes[id].rate + lowest_ceiling(@plan, id) }

// Each token goes to the nearest bucket that has room for it, from the class that earned it up.
fn Referee.earn_one_tick(edit self) {
  for earner in @ids() {
    promised = @plan.classes.filter(child => child.parent == earner).sum(child => child.rate)
    var left = @plan.classes[earner].rate - promised
    for id in @plan.path(earner).ids {
      kept = min(left, @capacity(id) - @tokens[id])
      @tokens[id] += kept
      left -= kept
    }

    @lost_tokens += left
  }
}

// Returns the class that paid for each byte.
fn Referee.pay(edit self, class: ClassId, size: Int) -> List<ClassId> {
  var payers = List<ClassId>()
  for _ in 0..size {
    payer = @plan.path(class).ids.first_where(id => @tokens[id] > 0) else panic("no token was left")
    @tokens[payer] -= 1
    payers.push(payer)
  }

  payers
}

// ## Ticks

fn Referee.leaves(self) -> List<ClassId> { @ids().filter(id => @plan.classes[id].is_leaf) }

// This includes the packets of its descendants.
fn Referee.queued_bytes(self, class: ClassId) -> Int {
  @queues
    .map(((leaf, _), queue) => {
      if @plan.path(leaf).ids.has(class) { queue.packets.sum(packet => packet.size) } else { 0 }
    })
    .sum()
}

fn Referee.next_busy_tick(self) -> Int? {
  if @queues.any((_, queue) => not queue.packets.is_empty()) { return @tick + 1 }
  @ports.filter_map(trace => trace.packets.first_where(packet => packet.tick > @tick)?.tick).min()
}

// After a tick in which nothing was sent, the run skips to the next in which a packet arrives or
// can go. The referee goes through each tick that has a backlog, and judges it like any other.
fn Referee.follow_refill(edit self) {
  may_skip = @sent[0] == 0
  loop {
    @end_tick()
    @start_tick()
    has_arrivals = @history.offered.last()?.tick == @tick
    if not may_skip or has_arrivals or not @ready_queues().is_empty() { return }
  }
}

fn Referee.start_tick(edit self) {
  tick = @next_busy_tick() else panic("the run went on after its last packet")
  for _ in @tick..tick { @earn_one_tick() }
  @tick = tick
  for port, trace in copy @ports {
    for packet in trace.packets {
      if packet.tick == tick { @admit(packet, port) }
    }
  }

  @within_rate = @leaves().filter(id => @queued_bytes(id) <= @plan.classes[id].rate)
}

fn Referee.admit(edit self, packet: Packet, port: Int) {
  edit queue = @queues.get_or_insert((packet.class, port), Queue {})
  for size in piece_sizes(packet.size, @mtu) {
    piece = Piece { of: @history.offered.size, tick: packet.tick, class: packet.class, size }
    if @plan.path(packet.class).ids.any(id => size > @plan.classes[id].ceiling) {
      @history.too_large.push(piece)
    } else if queue.packets.size == @plan.classes[packet.class].queue_limit {
      @history.met_full_queue.push(piece)
    } else {
      queue.packets.push(piece)
    }
  }

  @history.offered.push(packet)
}

fn Referee.end_tick(edit self) {
  expect @ready_queues().is_empty()
  if @owed.sum() == 0 { expect @within_rate.all(id => @queued_bytes(id) == 0) }

  for id in @leaves() {
    for flag in @flags_for(id) { @history.flags.push((flag, @tick)) }
  }

  for id in @ids().filter(class => @has_due(class)) {
    short = min(max(@due(id) - @sent[id], 0), lowest_ceiling(@plan, id))
    @owed[id] = if @queued_bytes(id) > 0 { short } else { 0 }
  }

  @settle_credit()
  @largest.clear()
  @used_dues.clear()
  for edit sent in @sent { sent = 0 }
  for key in @queues.keys() { @queues[key] = Queue { packets: @queues[key].packets } }
}

// ## Who may send

fn Referee.has_due(self, class: ClassId) -> Bool {
  @plan.classes[class].is_leaf or @plan.classes[class].parent is not none
}

fn Referee.due(self, class: ClassId) -> Int { @plan.classes[class].rate + @owed[class] }

fn Referee.fits_ceilings(self, class: ClassId, size: Int) -> Bool {
  @plan.path(class).ids.all(id => @sent[id] + size <= @plan.classes[id].ceiling)
}

// Returns the nearest class on whose due the packet could go, if the ceilings let it. A lack of
// tokens is no excuse for not meeting the due of the packet's own class.
fn Referee.nearest_due(self, class: ClassId, size: Int) -> ClassId? {
  var tokens = 0
  for id in @plan.path(class).ids {
    tokens += @tokens[id]
    can_pay = id == class or tokens >= size
    if @has_due(id) and @sent[id] + size <= @due(id) and can_pay { return id }
  }

  none
}

// Returns the earliest step of a tick in which the packet could go now. `chosen` are the classes
// that a choice going down from their parents could go to.
fn Referee.earliest_step(self, class: ClassId, size: Int, chosen: Set<ClassId>) -> Step? {
  if not @fits_ceilings(class, size) { return none }
  path = @plan.path(class).ids
  within_reach = path[..=path.find_where(id => not chosen.has(id)) else path.size - 1]
  if @nearest_due(class, size) is some(due) and within_reach.has(due) { return due_step }
  var tokens = 0
  for id in within_reach {
    tokens += @tokens[id]
    if tokens >= size {
      return if id == class { saved_step } else { @loan_step(id) }
    }
  }

  none
}

// The deeper the lender, the earlier the step.
fn Referee.loan_step(self, lender: ClassId) -> Step {
  saved_step + 1 + @plan.classes.size - @plan.path(lender).ids.size
}

// Returns an entry for each queue that could send its first packet now.
fn Referee.ready_queues(self) -> List<Ready> {
  chosen = @chosen_classes()
  @queues.filter_map((key, queue) => {
    size = try queue.packets.first()?.size
    step = try @earliest_step(key.0, size, chosen)
    due = if step == due_step { @nearest_due(key.0, size) } else { none }
    source = if @plan.is_ranked { @source_of(key.0, step, due) } else { none }
    Ready { key, step, due, source, size, sent_in_step: queue.sent_by_step.get(step) else 0 }
  })
}

// Says whether the packet would go on a parent's due while another could go on a descendant's.
fn Referee.is_held_for_deeper_due(self, queue: Ready, ready: [Ready]) -> Bool {
  parent = queue.due else return false
  ready.any(other => other.due is some(due) and @plan.path(due).ids[1..].has(parent))
}

// Says whether the packet would go on a parent's due after an ancestor's has been used.
fn Referee.is_late(self, queue: Ready) -> Bool {
  queue.due is some(due)
    and due != queue.key.0
    and @plan.path(due).ids[1..].any(id => @used_dues.has(id))
}

fn Referee.judge_send(edit self, class: ClassId, size: Int) {
  key = (class, @port_of[(class, size)])
  ready = @ready_queues()
  step = ready.first_where(queue => queue.key == key)?.step
    else panic("it's above a ceiling, can't be paid for, or isn't of the chosen class")
  expect ready.all(rival => rival.step >= step)

  var in_step =
    ready.filter(rival => rival.step == step and not @is_held_for_deeper_due(rival, ready))
  if not in_step.all(rival => @is_late(rival)) { in_step.retain(rival => not @is_late(rival)) }
  rivals = in_step.filter(rival => may_be_chosen(rival, in_step))
  sender = rivals.first_where(rival => rival.key == key) else panic("it wasn't this queue's turn")
  @allow_one_packet_ahead(step, rivals)
  if sender.source is some(source) { @follow_choice(class, source, step) }

  if sender.due is some(due) { @used_dues.add(due) }
  payers = @pay(class, size)
  @judge_priorities(class, payers)
  @charge_credit(class, sender.source, payers)
  for id in @plan.path(class).ids { @sent[id] += size }
  edit queue = @queues[key]
  piece = queue.packets.remove(0)
  expect piece.size == size
  @history.departures.push(Departure { piece, tick: @tick, payers })
  queue.sent_by_step.get_or_insert(step, 0) += size
  expect queue.sent_by_step[step] <= queue.allowed_by_step[step]
}

// One of the queues has to go first, but a packet that couldn't go in this step is no excuse for
// getting further ahead. The limit only falls when a queue joins after being held for a deeper due,
// and that needn't hold back what was already allowed.
fn Referee.allow_one_packet_ahead(edit self, step: Step, rivals: [Ready]) {
  edit largest = @largest.get_or_insert(step, 0)
  for rival in rivals { largest = max(largest, rival.size) }
  for rival in rivals {
    counts = rivals.map(other => count_against(rival, other, rivals))
    least = counts.min() else panic("the sender is one of them")
    edit allowed = @queues[rival.key].allowed_by_step.get_or_insert(step, 0)
    allowed = max(allowed, least + largest)
  }
}

// Returns the bytes that `other` stands at, as a rival of `queue`. A source is only one rival, and
// there's no telling which of the queues that tie it has chosen, unless `queue` is one of them.
fn count_against(queue: Ready, other: Ready, rivals: [Ready]) -> Int {
  if other.source is none { return other.sent_in_step }
  if other.source == queue.source { return queue.sent_in_step }
  tied = rivals.filter(rival => rival.source == other.source)
  tied.map(rival => rival.sent_in_step).max() else panic("the other is one of them")
}

// ## Priorities and weights

fn Referee.source_of(self, class: ClassId, step: Step, due: ClassId?) -> ClassId? {
  if step == saved_step or due == class { return none }
  due else @plan.path(class).ids.first_where(id => @loan_step(id) == step)
}

// Returns those of `classes` that are the parent's children.
fn Referee.children_in(self, parent: ClassId, classes: Set<ClassId>) -> List<ClassId> {
  @ids().filter(id => @plan.classes[id].parent == parent and classes.has(id))
}

// Returns the classes from just below the source down to the leaf, each with its parent.
fn Referee.way_down(self, source: ClassId, leaf: ClassId) -> List<(ClassId, ClassId)> {
  path = @plan.path(leaf).ids.reversed()[@plan.classes[source].depth..].map(id => id)
  List.filled_by(path.size - 1, i => (path[i], path[i + 1]))
}

// This has the order that NOTES.md gives among the choices that `follow_choice` would accept. All
// the siblings that tie are chosen, so a source only waits if it can pay for none of them.
fn Referee.chosen_classes(self) -> Set<ClassId> {
  if not @plan.is_ranked { return Set.of(@ids()) }
  contenders = @contenders()
  contenders.filter(id => {
    parent = @plan.classes[id].parent else return true
    @children_in(parent, contenders).all(sibling => @rank(id) <= @rank(sibling))
  })
}

// Of a chosen class's queues, one that has sent the least goes.
fn may_be_chosen(queue: Ready, in_step: [Ready]) -> Bool {
  queue.source is none or in_step.all(other => {
    other.source != queue.source
      or other.key.0 != queue.key.0
      or queue.sent_in_step <= other.sent_in_step
  })
}

fn Referee.rank(self, id: ClassId) -> (Int, Int) { (@plan.classes[id].priority, -@lead(id)) }

fn Referee.lead(self, id: ClassId) -> Int { @credit[id].ceil_div(@plan.classes[id].weight) }

// Returns the classes with a packet at or beneath them that fits, and that the source could pay for
// in this step.
fn Referee.payable_classes(self, source: ClassId, step: Step) -> Set<ClassId> {
  var classes = Set<ClassId>()
  for (leaf, _), queue in @queues {
    size = queue.packets.first()?.size else continue
    path = @plan.path(leaf).ids
    tokens = path.filter(id => id >= source).sum(id => @tokens[id])
    is_within_due = step != due_step or @sent[source] + size <= @due(source)
    if path.has(source) and @fits_ceilings(leaf, size) and tokens >= size and is_within_due {
      classes.extend(path)
    }
  }

  classes
}

// Goes down from the source to the class that sent, one gain at a time.
fn Referee.follow_choice(edit self, leaf: ClassId, source: ClassId, step: Step) {
  (contenders, payable) = (@contenders(), @payable_classes(source, step))
  for (parent, child) in @way_down(source, leaf) {
    children = @children_in(parent, contenders)
    best = children.map(id => @plan.classes[id].priority).min() else panic("one of them sent")
    kept = children.filter(id => @plan.classes[id].priority == best)
    @passed_over.extend(children.filter(id => not kept.has(id) and payable.has(id)))
    while kept.all(id => @credit[id] <= 0) {
      for id, class in @plan.classes {
        if class.parent == parent and class.priority == best { @credit[id] += class.weight }
      }
    }

    expect kept.has(child) and @credit[child] > 0
    @judge_shares(child, kept)
  }
}

// Returns the classes that have a first packet at or beneath them which fits under its ceilings.
fn Referee.contenders(self) -> Set<ClassId> {
  var classes = Set<ClassId>()
  for (leaf, _), queue in @queues {
    if queue.packets.first() is some(packet) and @fits_ceilings(leaf, packet.size) {
      classes.extend(@plan.path(leaf).ids)
    }
  }

  classes
}

// This goes by who paid, and knows nothing of sources or steps.
fn Referee.judge_priorities(self, leaf: ClassId, payers: [ClassId]) {
  borrowers = @plan.path(leaf).ids.filter(id => payers.any(payer => payer < id))
  for id in @contenders() {
    rival = @plan.classes[id]
    for borrower in borrowers.map(other => @plan.classes[other]) {
      expect rival.parent != borrower.parent or rival.priority >= borrower.priority
    }
  }
}

// This goes by bytes and never by credit, so it would catch a wrong rule for credit too. It follows
// each pair of siblings for as long as both are backlogged and their packets fit at the same
// moments. If they borrow by weight, there's one difference in bytes per weight that they keep
// coming back to, and neither is chosen while it's a whole gain beyond that.
fn Referee.judge_shares(edit self, chosen: ClassId, kept: [ClassId]) {
  @furthest_ahead.retain((pair, _) => kept.has(pair.0) == kept.has(pair.1))
  for rival in kept.filter(id => id != chosen) {
    (weight, rival_weight) = (@plan.classes[chosen].weight, @plan.classes[rival].weight)
    ahead = @borrowed[chosen] * rival_weight - @borrowed[rival] * weight
    furthest = max(ahead, @furthest_ahead.get((chosen, rival)) else ahead)
    @furthest_ahead[(chosen, rival)] = furthest
    if @furthest_ahead.get((rival, chosen)) is some(rival_furthest) {
      expect furthest + rival_furthest < 2 * weight * rival_weight
    }
  }
}

// A class borrows each byte that a class above it pays for. Only those below the source were
// chosen.
fn Referee.charge_credit(edit self, leaf: ClassId, source: ClassId?, payers: [ClassId]) {
  path = @plan.path(leaf).ids
  for i, id in path {
    borrowed = payers.count(payer => path[i + 1..].has(payer))
    @credit[id] -= borrowed
    @borrowed[id] += borrowed
    if source is some(above) and path[i + 1..].has(above) { @last_cost[id] = borrowed }
    if borrowed > 0 { @borrowers.add(id) }
  }
}

// Call this at the end of a tick.
fn Referee.settle_credit(edit self) {
  for id in @ids() {
    is_backlogged = @queued_bytes(id) > 0
    if not is_backlogged { @credit[id] = min(@credit[id], 0) }
    if is_backlogged and @passed_over.has(id) and not @borrowers.has(id) {
      @history.outranked.push(id)
    }

    if not is_backlogged {
      @furthest_ahead.retain((pair, _) => pair.0 != id and pair.1 != id)
    }
  }

  tiers = @ids().group_by(id => (@plan.classes[id].parent, @plan.classes[id].priority))
  for _, siblings in tiers { @limit_credit(siblings) }
  @passed_over.clear()
  @borrowers.clear()
}

// Follows the limit on credit in NOTES.md, for a set of siblings with one priority.
fn Referee.limit_credit(edit self, siblings: [ClassId]) {
  highest = siblings.map(id => lowest_ceiling(@plan, id)).max() else panic("there's a sibling")
  heaviest = siblings.map(id => @plan.classes[id].weight).max() else panic("there's a sibling")
  var mark = highest.ceil_div(heaviest)
  backlogged = siblings.filter(id => @queued_bytes(id) > 0).sorted_by(id => @lead(id))
  for i, id in backlogged {
    excess = @lead(id) - mark
    if excess > 0 {
      for later in backlogged[i..] { @credit[later] -= excess * @plan.classes[later].weight }
    }

    mark = max(mark, (@credit[id] + @last_cost[id]).ceil_div(@plan.classes[id].weight))
  }
}

// ## Starvation

// Returns the packets that are first in the class's queues, or that this tick dropped as too large.
fn Referee.unsent(self, class: ClassId) -> List<Piece> {
  fronts = @queues.filter_map((_, queue) => queue.packets.first())
  dropped = @history.too_large.filter(packet => packet.tick == @tick)
  (fronts + dropped).filter(packet => packet.class == class)
}

fn Referee.could_pay(self, lender: ClassId, size: Int) -> Bool {
  @fits_ceilings(lender, size) and @plan.path(lender).ids.sum(id => @tokens[id]) >= size
}

// Call this at the end of a tick. It returns a flag for each ceiling, from the class's own upward.
fn Referee.flags_for(self, class: ClassId) -> List<Flag> {
  is_about_to_overflow = @tokens[class] + @plan.classes[class].rate > @capacity(class)
  if @sent[class] > 0 and not is_about_to_overflow { return [] }
  unsent = @unsent(class)

  // Such a packet only had to wait for another's turn.
  if unsent.any(packet => @could_pay(class, packet.size)) { return [] }
  path = @plan.path(class).ids
  lender =
    path[1..].first_where(id => unsent.any(packet => @could_pay(id, packet.size))) else return []

  // The report tells the user to raise these ceilings, so each has to be in the way of every
  // packet. One of them is always just below the lender.
  blockers = path.filter(id => {
    unsent.all(packet => @sent[id] + packet.size > @plan.classes[id].ceiling)
  })

  expect blockers.last() is some(highest) and @plan.classes[highest].parent == lender
  blockers.map(blocker => Flag { class, lender, blocker })
}
