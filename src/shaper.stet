// Drains all the ports through the tree, tick by tick. contest.stet tells who sends when in a tick.
import random
import ./bucket { Bucket, PacketSize }
import ./contest { Contest, play_round }
import ./credit { Credits }
import ./egress { Egress }
import ./forecast
import ./fronts { Fronts }
import ./pieces { no_mtu }
import ./plan { ClassId, Plan }
import ./ports { Mode, Ports, race }
import ./starvation { Starvation }
import ./steps { Step, steps_of }
import ./tally { Tally }
import ./trace { Trace }
import ./tree { Buckets, PathReader }

// What became of one class's traffic, including its descendants'. Only a leaf can starve.
pub data ClassResult {
  sent_bytes: Int,
  peak: Int,
  tally: Tally,
  starvation: Starvation,
  outranked_ticks: Int,
}

// Runs until every packet is sent or dropped, and returns a result for each class of the plan.
pub fn run(
  plan: Plan,
  take traces: List<Trace>,
  mode: Mode = :concurrent,
  mtu: PacketSize = no_mtu,
) -> List<ClassResult> {
  var cells = tree.full_buckets(plan)
  with Buckets = edit cells { drain(plan, traces, mode, mtu) }
}

// This ends because the root earns tokens in every tick, and each queued packet fits under all its
// ceilings. So if nothing else is sent, the root's bucket fills up and pays for it.
fn drain(plan: Plan, take traces: List<Trace>, mode: Mode, mtu: PacketSize) -> List<ClassResult> {
  // Only a refill or a packet that's sent changes a bucket.
  claim never uses Buckets.set except [tree.start_tick, Egress.send_next]

  steps = steps_of(plan)
  var ports = Ports(plan, traces, mtu), is_backlogged = backlog_by_class(plan, ports.fronts)
  var starvation = List.filled(plan.classes.size, Starvation())
  var credits = Credits(plan), rng = random.new(1), last_tick = -1
  while not ports.are_done() {
    tick = start_next_tick(plan, edit ports, credits, is_backlogged, last_tick)
    is_any_source_waiting = drain_tick(plan, steps, edit ports, edit credits, tick, mode, edit rng)
    is_backlogged = backlog_by_class(plan, ports.fronts)
    if plan.is_ranked { credits.end_tick(is_backlogged) }
    judge_unsent_packets(plan, ports, is_any_source_waiting, edit starvation, tick)
    last_tick = tick
  }

  results(plan, ports, starvation, credits)
}

// Refills the buckets and queues the arrivals. Returns the tick that it started.
fn start_next_tick(
  plan: Plan,
  edit ports: Ports,
  credits: Credits,
  is_backlogged: [Bool],
  last_tick: Int,
) -> Int {
  tick = next_tick(plan, ports, credits, last_tick)
  tree.start_tick(plan, tick - last_tick, is_backlogged)
  ports.admit_arrivals(plan, tick)
  tick
}

// Skips the ticks in which no packet arrives or can be sent. No class is flagged in those, as every
// ceiling has room.
fn next_tick(plan: Plan, ports: Ports, credits: Credits, last_tick: Int) -> Int {
  arrival = ports.next_arrival()
  if not ports.has_backlog() { return arrival else panic("a port isn't done") }

  // On a busy link, a forecast would only add to the cost of each tick.
  if Buckets.get(0).sent_this_tick > 0 { return last_tick + 1 }
  limit = (arrival else Int.max_value()) - last_tick
  last_tick + forecast.ticks_until_sendable(plan, ports.fronts, credits, limit)
}

// Returns true if it ends with a source waiting for the class whose turn it is.
fn drain_tick(
  plan: Plan,
  steps: [Step],
  edit ports: Ports,
  edit credits: Credits,
  tick: Int,
  mode: Mode,
  edit rng: random.Rng,
) -> Bool {
  backlogged = ports.fronts.backlogged_leaves()
  var contests = List<Contest>()
  for step in steps {
    is_interruptible = not contests.is_empty()
    contests.push(Contest(plan, ports.fronts, step, backlogged, is_interruptible, edit rng))
    loop {
      has_played = play_round(plan, edit contests, edit ports, edit credits, (playing, quota) => {
        race(edit playing, quota, tick, mode, edit rng)
      })

      if not has_played { break }
    }

    contests.retain(contest => contest.has_waiting_source())
  }

  not contests.is_empty()
}

// Says for each class whether it's backlogged, which is to have a packet in a queue at or beneath
// it on any port. A root with children is left out, as it has neither a due nor siblings.
fn backlog_by_class(plan: Plan, fronts: Fronts) -> List<Bool> {
  var is_backlogged = List.filled(plan.classes.size, false)
  for leaf in fronts.backlogged_leaves() {
    var class = leaf
    while not is_backlogged[class] and plan.has_due(class) {
      is_backlogged[class] = true
      class = plan.classes[class].parent else break
    }
  }

  is_backlogged
}

// At a tick's end, checks that each class sent all it could, and flags those that starved. It goes
// by the class's smallest packet that's first in a queue, or was dropped for its size.
fn judge_unsent_packets(
  plan: Plan,
  ports: Ports,
  is_any_source_waiting: Bool,
  edit starvation: [Starvation],
  tick: Int,
) {
  fronts = ports.fronts

  // A packet that's in a queue is smaller than any that was too large for it.
  var dropped = Map<ClassId, PacketSize>()
  for port in ports.egresses {
    for packet in port.too_large {
      if fronts.smallest(packet.class) is not none { continue }
      edit smallest = dropped.get_or_insert(packet.class, packet.size)
      smallest = min(smallest, packet.size)
    }
  }

  // Neither its class nor an ancestor could send a packet that the root has no room for.
  room = Buckets.get(0).room()
  var path = PathReader()
  for class in fronts.backlogged_leaves() + dropped.keys() {
    size = fronts.smallest(class) else dropped[class]
    if size > room { continue }
    path.move_to(plan, class)
    if bucket.can_send(path.buckets, size, path.buckets.size) {
      // It only had to wait for another's turn, which raises no flag.
      check_left_by_wait(path.buckets, size, is_any_source_waiting)
    } else {
      starvation[class].observe(path, size, tick)
    }
  }
}

// The run-time check that no sendable packet is left. If one fits its ceilings and could be paid
// for, only a source's wait can excuse it, and no wait holds back what its class's own tokens
// cover.
fn check_left_by_wait(path: [Bucket], size: PacketSize, is_any_source_waiting: Bool) {
  if not is_any_source_waiting { panic("a tick left a packet that could have been sent") }
  if bucket.can_send(path, size, payers: 1) {
    panic("a tick left a packet that its class's own tokens could have paid for")
  }
}

fn results(
  plan: Plan,
  ports: Ports,
  starvation: [Starvation],
  credits: Credits,
) -> List<ClassResult> {
  var tallies = List.filled(plan.classes.size, Tally())
  for port in ports.egresses { port.add_tallies(edit tallies) }
  for id, class in reverse plan.classes {
    if class.parent is some(parent) { tallies[parent].include(tallies[id], parent) }
  }

  List.filled_by(plan.classes.size, id => {
    bucket = Buckets.get(id)
    ClassResult {
      sent_bytes: bucket.charged,
      peak: bucket.peak,
      tally: tallies[id],
      starvation: starvation[id],
      outranked_ticks: credits.outranked(id),
    }
  })
}
