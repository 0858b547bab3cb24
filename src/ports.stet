// All the egress ports, and how they send their packets in a round.
import random
import tasks
import ./bucket { PacketSize }
import ./egress { Contender, Egress, Turn, Win }
import ./fronts { Fronts }
import ./plan { ClassId, Plan }
import ./trace { Trace }

// Only this module changes a queue, so `fronts` always has the first packet of each.
pub type Ports {
  // Each is at the position of its number, except during a round.
  pub readonly egresses: List<Egress>,
  pub readonly fronts: Fronts,
}

pub fn Ports.new(plan: Plan, take traces: List<Trace>, mtu: PacketSize) -> Ports {
  var egresses = List<Egress>()
  for trace in take traces { egresses.push(Egress(trace, egresses.size, mtu)) }
  Ports { egresses, fronts: Fronts(plan) }
}

pub fn Ports.are_done(self) -> Bool { @egresses.all(port => port.is_done()) }

pub fn Ports.has_backlog(self) -> Bool { @egresses.any(port => port.has_backlog()) }

pub fn Ports.next_arrival(self) -> Int? {
  var first: Int? = none
  for port in @egresses {
    if port.next_arrival() is some(tick) { first = min(tick, first else tick) }
  }

  first
}

pub fn Ports.admit_arrivals(edit self, plan: Plan, tick: Int) {
  for edit port in @egresses { port.admit_arrivals(plan, tick, edit @fronts) }
}

// ## Rounds

// Each queue that has a turn may send until its total for the step would go above `quota`, but a
// source's nominees only send one packet between them.
pub data Round { turns: List<Turn>, quota: Int }

// `contenders` are the queues that have had their turns, and may have more to send in the step.
pub data Outcome { contenders: List<Contender> = [], wins: List<Win> = [] }

// Returns the classes of its turns, but for the nominees that lost their races.
pub fn Round.possible_senders(self, outcome: Outcome) -> List<ClassId> {
  var classes = outcome.wins.map(win => win.turn.contender.class)
  for turn in @turns {
    if turn.kind is :up_to_quota { classes.push(turn.contender.class) }
  }

  classes
}

// Hands out a round's turns, and calls `send` with the ports that got any and the round's quota. It
// may reorder them, and has to call each one's `send_next` until that returns false.
pub fn Ports.play(edit self, round: Round, send: fn(edit [Egress], Int)) -> Outcome {
  var numbers = List<Size>()
  for turn in round.turns {
    edit port = @egresses[turn.contender.port]
    if not port.has_turns() { numbers.push(port.number) }
    port.add_turn(turn)
  }

  var outcome = Outcome {}
  @with_side_by_side(numbers, playing => {
    send(edit playing, round.quota)
    for edit port in playing { port.end_round(edit outcome.contenders, edit outcome.wins) }
  })

  for turn in round.turns {
    Contender { class, port, .. } = turn.contender
    @fronts.set(class, port, @egresses[port].first_size(class))
  }

  outcome
}

// Calls `use` with the ports that have these numbers, lowest first, as one slice.
//
// Tasks can only edit ports at the same time if they're each given an item of one slice. A slice of
// all the ports would make every round cost a task for each idle one. So these are swapped to the
// front, and afterward each goes back to where its number finds it.
fn Ports.with_side_by_side(edit self, take numbers: List<Size>, use: fn(edit [Egress])) {
  numbers.sort()
  for i, number in numbers { @egresses.swap(i, number) }
  use(edit @egresses[..numbers.size])
  for i in 0..numbers.size {
    while @egresses[i].number != i { @egresses.swap(i, @egresses[i].number) }
  }
}

// How the ports go through each round. Concurrent ones race for the last tokens, and the runtime
// doesn't repeat the order of its tasks, so only ports that go in turn always give the same
// results.
pub type Mode = concurrent | in_turn

// Has the ports send all that their turns allow. In both modes, a port gives way to the others
// after each packet, and one that's alone needs no task.
//
// Their order is drawn by lot, as a rotation could fall into step with the traffic.
pub fn race(edit ports: [Egress], quota: Int, tick: Int, mode: Mode, edit rng: random.Rng) {
  rng.shuffle(edit ports)
  for edit port in ports { port.shuffle_turns() }
  if ports.size == 1 {
    while ports[0].send_next(quota, tick) {}
    return
  }

  match mode {
    :concurrent => tasks.each(edit ports, (_, port) => {
      while port.send_next(quota, tick) { give_way() }
    })
    :in_turn => {
      var sending = Deque.of(List.filled_by(ports.size, i => i))
      while sending.pop_front() is some(i) {
        if ports[i].send_next(quota, tick) { sending.push_back(i) }
      }
    }
  }
}

fn give_way() {
  if tasks.sleep(0s) is not :woke { panic("nothing cancels a port") }
}
