// Decides which queues take part in each round of a phase, so that they get equal bytes.
import random
import sorted { SortedMap }
import ./credit { Credits }
import ./egress { Contender, Departure, Egress, Phase, Turn }
import ./holds { Holds }
import ./plan { Plan }
import ./sources { Sources }

// It holds the contenders of all the ports, between their turns.
pub type Contest {
  phase: Phase,
  first_turns: List<Turn>,  // This is empty after the first round.
  by_sent_bytes: SortedMap<Int, List<Contender>> = SortedMap(),
  holds: Holds,
  sources: Sources?,  // Only a plan with priorities or weights has these.
}

// Each queue that has a turn may send until its total for the phase would go above `quota`.
pub data Round { turns: List<Turn>, quota: Int }

pub fn Contest.new(plan: Plan, phase: Phase, ports: [Egress], edit rng: random.Rng) -> Contest {
  first_turns = ports.flat_map(port => port.first_turns(phase))
  sources = if plan.is_ranked { Sources(phase, first_turns, rng.next()) } else { none }
  Contest { phase, holds: Holds(plan, first_turns), sources, first_turns }
}

// Returns none if no queue can send any more in this phase. A queue that can't send is out for
// good, as tokens only come with a tick.
//
// A round is for the queues that have sent the least, and lets them get ahead by the largest of
// their packets. With mixed sizes there are many small rounds, so one mustn't visit every queue.
pub fn Contest.next_round(edit self, plan: Plan, credits: Credits, ports: [Egress]) -> Round? {
  var turns = replace(edit @first_turns, [])
  loop {
    turns.retain(turn => not @holds.hold(turn, ports))
    if edit @sources is some(sources) {
      turns.retain(turn => not sources.take_over(plan, credits, turn, ports))

      // A nominee joins the queues that have sent the same, or goes first if it has sent less.
      below_next = @by_sent_bytes.first().map(next => next.key - 1)
      limit = turns.first()?.contender.sent_bytes else below_next
      turns.append(sources.start_round(plan, limit))
    }

    if turns.map(turn => turn.contender.sent_bytes + turn.first_size).max() is some(quota) {
      return Round { turns, quota }
    }

    least = try @by_sent_bytes.pop_first()
    turns = least.value.filter_map(queue => ports[queue.port].turn_for(queue, @phase))
  }
}

// A queue that was held keeps its count of bytes, so it catches up once it's released.
pub fn Contest.end_round(
  edit self,
  plan: Plan,
  edit credits: Credits,
  round: Round,
  departures: [Departure],
  ports: [Egress],
) {
  var contenders = @holds.release(plan, round.turns, ports)
  if edit @sources is some(sources) {
    contenders.append(sources.end_round(plan, edit credits, round.turns, departures, ports))
  }

  for contender in contenders { @wait(contender) }
}

// Takes back a queue that has had its turn.
pub fn Contest.enter(edit self, contender: Contender) {
  if edit @sources is some(sources) { sources.note(contender) }
  @wait(contender)
}

fn Contest.wait(edit self, contender: Contender) {
  @by_sent_bytes.get_or_insert(contender.sent_bytes, []).push(contender)
}
