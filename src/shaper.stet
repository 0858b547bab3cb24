// Drains all the ports through the tree, tick by tick.
import random
import tasks
import ./bucket { PacketSize }
import ./contest { Contest, Round }
import ./credit { Credits }
import ./egress { Contender, Departure, Egress, Turn }
import ./forecast
import ./fronts { Fronts }
import ./pieces { no_mtu }
import ./plan { ClassId, Plan }
import ./starvation { Starvation }
import ./steps { Step, steps_of }
import ./tally { Tally }
import ./trace { Trace }
import ./tree { Buckets, PathReader }

// What became of one class's traffic, including its descendants'. Only a leaf can starve.
pub data ClassResult {
  sent_bytes: Int,
  peak: Int,
  tally: Tally,
  starvation: Starvation,
  outranked_ticks: Int,
}

// How the ports go through each round. Concurrent ones race for the last tokens, and the runtime
// doesn't repeat the order of its tasks, so only ports that go in turn always give the same
// results.
pub type Mode = concurrent | in_turn

// Runs until every packet is sent or dropped, and returns a result for each class of the plan.
pub fn run(
  plan: Plan,
  take traces: List<Trace>,
  mode: Mode = :concurrent,
  mtu: PacketSize = no_mtu,
) -> List<ClassResult> {
  var cells = tree.full_buckets(plan)
  with Buckets = edit cells { drain(plan, traces, mode, mtu) }
}

// This ends because the root earns tokens in every tick, and each queued packet fits under all its
// ceilings. So if nothing else is sent, the root's bucket fills up and pays for it.
fn drain(plan: Plan, take traces: List<Trace>, mode: Mode, mtu: PacketSize) -> List<ClassResult> {
  // Only a refill or a packet that's sent changes a bucket.
  claim never uses Buckets.set except [tree.start_tick, Egress.send_next]

  var ports = List<Egress>()
  for trace in take traces { ports.push(Egress(trace, ports.size, mtu)) }
  steps = steps_of(plan)
  var starvation = List.filled(plan.classes.size, Starvation())
  var fronts = Fronts(plan), is_backlogged = backlog_by_class(plan, fronts)
  var credits = Credits(plan), rng = random.new(1), last_tick = -1
  while not ports.all(port => port.is_done()) {
    tick = start_next_tick(plan, edit ports, edit fronts, credits, is_backlogged, last_tick)
    is_any_source_waiting =
      drain_tick(plan, steps, edit ports, edit fronts, edit credits, tick, mode, edit rng)
    is_backlogged = backlog_by_class(plan, fronts)
    if plan.is_ranked { credits.end_tick(is_backlogged) }
    observe_starvation(plan, ports, fronts, is_any_source_waiting, edit starvation, tick)
    last_tick = tick
  }

  results(plan, ports, starvation, credits)
}

// Refills the buckets and queues the arrivals. Returns the tick that it started.
fn start_next_tick(
  plan: Plan,
  edit ports: [Egress],
  edit fronts: Fronts,
  credits: Credits,
  is_backlogged: [Bool],
  last_tick: Int,
) -> Int {
  tick = next_tick(plan, ports, fronts, credits, last_tick)
  tree.start_tick(plan, tick - last_tick, is_backlogged)
  for edit port in ports { port.admit_arrivals(plan, tick, edit fronts) }
  tick
}

// Skips the ticks in which no packet arrives or can be sent. No class is flagged in those, as every
// ceiling has room.
fn next_tick(plan: Plan, ports: [Egress], fronts: Fronts, credits: Credits, last_tick: Int) -> Int {
  arrival = ports.filter_map(port => port.next_arrival()).min()
  if not ports.any(port => port.has_backlog()) { return arrival else panic("a port isn't done") }

  // On a busy link, a forecast would only add to the cost of each tick.
  if Buckets.get(0).sent_this_tick > 0 { return last_tick + 1 }
  limit = (arrival else Int.max_value()) - last_tick
  last_tick + forecast.ticks_until_sendable(plan, fronts, credits, limit)
}

// Returns true if it ends with a source waiting for the class whose turn it is.
fn drain_tick(
  plan: Plan,
  steps: [Step],
  edit ports: [Egress],
  edit fronts: Fronts,
  edit credits: Credits,
  tick: Int,
  mode: Mode,
  edit rng: random.Rng,
) -> Bool {
  backlogged = fronts.backlogged_leaves()
  var contests = List<Contest>()
  for step in steps {
    contests.push(Contest(plan, fronts, step, backlogged, not contests.is_empty(), edit rng))
    drain_step(plan, edit ports, edit fronts, edit credits, edit contests, tick, mode, edit rng)
    contests.retain(contest => contest.has_waiting_source())
  }

  not contests.is_empty()
}

// The last of `contests` is this step's. The others are those of earlier steps in which a source
// is waiting, and they go first again if its wait ends.
//
// The order in each round is drawn by lot, as a rotation could fall into step with the traffic.
fn drain_step(
  plan: Plan,
  edit ports: [Egress],
  edit fronts: Fronts,
  edit credits: Credits,
  edit contests: [Contest],
  tick: Int,
  mode: Mode,
  edit rng: random.Rng,
) {
  while next_round(plan, credits, fronts, ports, edit contests) is some((at, round)) {
    count = line_up_at_front(edit ports, round.turns)
    edit contending = ports[..count]
    rng.shuffle(edit contending)
    drain_round(edit contending, round.quota, tick, mode)
    var departures = List<Departure>()
    for edit port in contending {
      for contender in port.end_round() { contests[at].enter(contender) }
      departures.append(port.take_departures())
    }

    put_back_in_order(edit ports, count)
    for turn in round.turns {
      Contender { class, port, .. } = turn.contender
      fronts.set(class, port, ports[port].first_size(class))
    }

    contests[at].end_round(plan, edit credits, fronts, round, departures)
    senders = round.possible_senders(departures)
    for edit contest in contests { contest.notice(plan, credits, senders) }
  }
}

// Returns the position of the first contest that has a round, and that round.
fn next_round(
  plan: Plan,
  credits: Credits,
  fronts: Fronts,
  ports: [Egress],
  edit contests: [Contest],
) -> (Size, Round)? {
  for at, edit contest in contests {
    if contest.next_round(plan, credits, fronts, ports) is some(round) { return (at, round) }
  }

  none
}

// In both modes, a port gives way to the others after each packet. One that's alone needs no task.
fn drain_round(edit ports: [Egress], quota: Int, tick: Int, mode: Mode) {
  for edit port in ports { port.start_round() }
  match mode {
    :concurrent if ports.size > 1 => tasks.each(edit ports, (_, port) => {
      while port.send_next(quota, tick) { give_way() }
    })
    :concurrent | :in_turn => {
      var turns = Deque.of(List.filled_by(ports.size, i => i))
      while turns.pop_front() is some(i) {
        if ports[i].send_next(quota, tick) { turns.push_back(i) }
      }
    }
  }
}

fn give_way() {
  if tasks.sleep(0s) is not :woke { panic("nothing cancels a port") }
}

// Gives each port its turns, moves those that have any to the front, and returns how many they are.
fn line_up_at_front(edit ports: [Egress], turns: [Turn]) -> Size {
  var numbers = List<Size>()
  for turn in turns {
    edit port = ports[turn.contender.port]
    if not port.has_turns() { numbers.push(port.number) }
    port.add_turn(turn)
  }

  numbers.sort()
  for i, number in numbers { ports.swap(i, number) }
  numbers.size
}

// Returns every port to the position of its number, after `count` were moved to the front.
fn put_back_in_order(edit ports: [Egress], count: Size) {
  for i in 0..count {
    while ports[i].number != i { ports.swap(i, ports[i].number) }
  }
}

// Says for each class whether it's backlogged, which is to have a packet in a queue at or beneath
// it on any port. A root with children is left out, as it has neither a due nor siblings.
fn backlog_by_class(plan: Plan, fronts: Fronts) -> List<Bool> {
  var is_backlogged = List.filled(plan.classes.size, false)
  for leaf in fronts.backlogged_leaves() {
    var class = leaf
    while not is_backlogged[class] and plan.has_due(class) {
      is_backlogged[class] = true
      class = plan.classes[class].parent else break
    }
  }

  is_backlogged
}

// Judges each class by its smallest packet that's first in a queue, or was dropped for its size.
fn observe_starvation(
  plan: Plan,
  ports: [Egress],
  fronts: Fronts,
  is_any_source_waiting: Bool,
  edit starvation: [Starvation],
  tick: Int,
) {
  // A packet that's in a queue is smaller than any that was too large for it.
  var dropped = Map<ClassId, PacketSize>()
  for port in ports {
    for packet in port.too_large {
      if fronts.smallest(packet.class) is not none { continue }
      edit smallest = dropped.get_or_insert(packet.class, packet.size)
      smallest = min(smallest, packet.size)
    }
  }

  // No ancestor can pay for a packet that the root has no room for.
  room = Buckets.get(0).room()
  var path = PathReader()
  for class in fronts.backlogged_leaves() + dropped.keys() {
    size = fronts.smallest(class) else dropped[class]
    if size > room { continue }
    path.move_to(plan, class)

    // A packet that only had to wait for another's turn raises no flag.
    if is_any_source_waiting and bucket.can_send(path.buckets, size, path.buckets.size) { continue }
    starvation[class].observe(path, size, tick)
  }
}

fn results(
  plan: Plan,
  ports: [Egress],
  starvation: [Starvation],
  credits: Credits,
) -> List<ClassResult> {
  var tallies = List.filled(plan.classes.size, Tally())
  for port in ports { port.add_tallies(edit tallies) }
  for id, class in reverse plan.classes {
    if class.parent is some(parent) { tallies[parent].include(tallies[id], parent) }
  }

  List.filled_by(plan.classes.size, id => {
    bucket = Buckets.get(id)
    ClassResult {
      sent_bytes: bucket.charged,
      peak: bucket.peak,
      tally: tallies[id],
      starvation: starvation[id],
      outranked_ticks: credits.outranked(id),
    }
  })
}
