// Decides which queues take part in each round of a phase, so that they get equal bytes.
import sorted { SortedMap }
import ./egress { Contender, Egress, Phase, Turn }
import ./holds { Holds }
import ./plan { Plan }

// It holds the contenders of all the ports, between their turns.
pub type Contest {
  phase: Phase,
  first_turns: List<Turn>,  // This is empty after the first round.
  by_sent_bytes: SortedMap<Int, List<Contender>> = SortedMap(),
  holds: Holds,
}

// Each queue that has a turn may send until its total for the phase would go above `quota`.
pub data Round { turns: List<Turn>, quota: Int }

pub fn Contest.new(plan: Plan, phase: Phase, ports: [Egress]) -> Contest {
  first_turns = ports.flat_map(port => port.first_turns(phase))
  Contest { phase, holds: Holds(plan, first_turns), first_turns }
}

// Returns none if no queue can send any more in this phase. A queue that can't send is out for
// good, as tokens only come with a tick.
//
// A round is for the queues that have sent the least, and lets them get ahead by the largest of
// their packets. With mixed sizes there are many small rounds, so one mustn't visit every queue.
pub fn Contest.next_round(edit self, ports: [Egress]) -> Round? {
  var turns = replace(edit @first_turns, [])
  loop {
    turns.retain(turn => not @holds.hold(turn, ports))
    if turns.map(turn => turn.contender.sent_bytes + turn.first_size).max() is some(quota) {
      return Round { turns, quota }
    }

    least = try @by_sent_bytes.pop_first()
    turns = least.value.filter_map(queue => ports[queue.port].turn_for(queue, @phase))
  }
}

// A queue that was held keeps its count of bytes, so it catches up once it's released.
pub fn Contest.end_round(edit self, plan: Plan, round: Round, ports: [Egress]) {
  for contender in @holds.release(plan, round.turns, ports) { @enter(contender) }
}

pub fn Contest.enter(edit self, contender: Contender) {
  @by_sent_bytes.get_or_insert(contender.sent_bytes, []).push(contender)
}
