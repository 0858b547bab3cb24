// Decides which queues take part in each round of a phase, so that they get equal bytes.
import sorted { SortedMap }
import ./egress { Contender, Egress, Phase, Turn }

// It holds the contenders of all the ports, between their turns.
pub type Contest { phase: Phase, by_sent_bytes: SortedMap<Int, List<Contender>> = SortedMap() }

// Each queue that has a turn may send until its total for the phase would go above `quota`.
pub data Round { turns: List<Turn>, quota: Int }

pub fn Contest.new(phase: Phase, ports: [Egress]) -> Contest {
  var contest = Contest { phase }
  _ = contest.by_sent_bytes.put(0, ports.flat_map(port => port.contenders()))
  contest
}

// Returns none if no queue can send any more in this phase. A queue that can't send is out for
// good, as tokens only come with a tick.
//
// A round is for the queues that have sent the least, and lets them get ahead by the largest of
// their packets. With mixed sizes there are many small rounds, so one mustn't visit every queue.
pub fn Contest.next_round(edit self, ports: [Egress]) -> Round? {
  while @by_sent_bytes.pop_first() is some(least) {
    turns = least.value.filter_map(contender => ports[contender.port].turn_for(contender, @phase))
    largest = turns.map(turn => turn.first_size).max() else continue
    return Round { turns, quota: least.key + largest }
  }

  none
}

pub fn Contest.enter(edit self, contender: Contender) {
  @by_sent_bytes.get_or_insert(contender.sent_bytes, []).push(contender)
}
