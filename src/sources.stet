// The sources of one phase, in a plan with priorities or weights. Each stands in the contest for
// the queues beneath it, as the one that it has chosen, and sends one packet in a round.
import random
import sorted { SortedMap, SortedSet }
import ./credit { Credits }
import ./egress { Contender, Departure, Egress, Phase, Turn }
import ./plan { ClassId, Plan }
import ./ranking { Ranking }

pub type Sources {
  phase: Phase,
  sent_bytes: SortedMap<(ClassId, Size), Int> = SortedMap(),  // By class and port.
  rankings: Map<ClassId, Ranking> = Map(),
  by_sent_bytes: SortedSet<(Int, ClassId)> = SortedSet(),  // Those that are waiting for a round.
  in_round: List<ClassId> = [],
  rng: random.Rng,
}

// `turns` are those of all the queues that can send as the phase begins.
pub fn Sources.new(phase: Phase, turns: [Turn], seed: u64) -> Sources {
  var sources = Sources { phase, rng: random.new(seed) }
  for turn in turns { sources.note(turn.contender) }
  sources
}

// Records what a queue has sent, since it takes that count with it from one due to the next.
pub fn Sources.note(edit self, queue: Contender) {
  _ = @sent_bytes.put((queue.class, queue.port), queue.sent_bytes)
}

// Returns true if the turn has a source, which then decides when its queue sends. The turn mustn't
// be waiting for a deeper due, so no other queue beneath the source is either.
pub fn Sources.take_over(
  edit self,
  plan: Plan,
  credits: Credits,
  turn: Turn,
  ports: [Egress],
) -> Bool {
  source = turn.source() else return false
  if not @rankings.has(source) {
    queues = @queues_beneath(plan, source)
    @rankings[source] = Ranking(plan, credits, source, @phase, queues, @rng.next())
    _ = @nominate(plan, source, ports)
  }

  true
}

fn Sources.queues_beneath(self, plan: Plan, source: ClassId) -> List<Contender> {
  @sent_bytes.iter()
    .at_least((source, 0))
    .less_than((plan.last_descendant(source) + 1, 0))
    .map(((class, port), sent_bytes) => Contender { port, class, sent_bytes })
}

// Returns false, and forgets the source, if it has no more packets that can go.
fn Sources.nominate(edit self, plan: Plan, source: ClassId, ports: [Egress]) -> Bool {
  edit ranking = @rankings[source]
  ranking.nominate(plan, ports)
  if ranking.turns().map(turn => turn.contender.sent_bytes).min() is some(least) {
    return @by_sent_bytes.add((least, source))
  }

  _ = @rankings.swap_remove(source)
  false
}

// Returns the turns of the chosen queues that have sent the least, if that's at most `limit`.
pub fn Sources.start_round(edit self, limit: Int) -> List<Turn> {
  var turns = List<Turn>()
  least = min(@by_sent_bytes.first()?.0 else return turns, limit)
  while @by_sent_bytes.first() is some((sent_bytes, source)) and sent_bytes == least {
    _ = @by_sent_bytes.pop_first()
    @in_round.push(source)
    turns.append(@rankings[source].turns())
  }

  turns
}

// Returns the queues that are done with their source, and may still go on a higher due.
pub fn Sources.end_round(
  edit self,
  plan: Plan,
  edit credits: Credits,
  departures: [Departure],
  ports: [Egress],
) -> List<Contender> {
  for sent in departures {
    @rankings[sent.turn.source() else panic("a nominee has one")].count(plan, edit credits, sent)
    @note(sent.contender())
  }

  var freed = List<Contender>()
  for source in replace(edit @in_round, []) {
    has_higher_due = @phase is :guaranteed and plan.classes[source].depth > 1
    if not @nominate(plan, source, ports) and has_higher_due {
      freed.append(@queues_beneath(plan, source))
    }
  }

  freed
}
