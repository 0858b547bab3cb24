// The sources of one phase, in a plan with priorities or weights. Each stands in the contest for
// the queues beneath it, by its nominees, of which one sends one packet in a round.
import random
import sorted { SortedMap, SortedSet }
import ./credit { Credits }
import ./egress { Contender, Departure, Egress, Phase, Turn }
import ./plan { ClassId, Plan }
import ./ranking { Ranking }
import ./tree { Buckets }

pub type Sources {
  phase: Phase,
  sent_bytes: SortedMap<(ClassId, Size), Int> = SortedMap(),  // By class and port.
  rankings: Map<ClassId, Ranking> = Map(),
  by_sent_bytes: SortedSet<(Int, ClassId)> = SortedSet(),  // Those that are waiting for a round.
  needs: SortedSet<Need> = SortedSet(),
  withdrawn: List<ClassId> = [],  // Those that choose again when this round ends.
  rng: random.Rng,
}

// A source that's waiting needs this much room under the ceiling of an ancestor, or its choice
// changes. Packets from outside it can't affect it in any other way.
data Need { ancestor: ClassId, room: Int, source: ClassId }
Need is Ordered

// `turns` are those of all the queues that can send as the phase begins.
pub fn Sources.new(phase: Phase, turns: [Turn], seed: u64) -> Sources {
  var sources = Sources { phase, rng: random.new(seed) }
  for turn in turns { sources.note(turn.contender) }
  sources
}

// Records what a queue has sent, since it takes that count with it from one due to the next.
pub fn Sources.note(edit self, queue: Contender) {
  _ = @sent_bytes.put((queue.class, queue.port), queue.sent_bytes)
}

// Returns true if the turn has a source, which then decides when its queue sends. The turn mustn't
// be waiting for a deeper due, so no other queue beneath the source is either.
pub fn Sources.take_over(
  edit self,
  plan: Plan,
  credits: Credits,
  turn: Turn,
  ports: [Egress],
) -> Bool {
  source = turn.source() else return false
  if not @rankings.has(source) {
    queues = @queues_beneath(plan, source)
    @rankings[source] = Ranking(plan, credits, source, @phase, queues, @rng.next())
    _ = @nominate(plan, source, ports)
  }

  true
}

fn Sources.queues_beneath(self, plan: Plan, source: ClassId) -> List<Contender> {
  @sent_bytes.iter()
    .at_least((source, 0))
    .less_than((plan.last_descendant(source) + 1, 0))
    .map(((class, port), sent_bytes) => Contender { port, class, sent_bytes })
}

// Returns false, and forgets the source, if it has no more packets that can go.
fn Sources.nominate(edit self, plan: Plan, source: ClassId, ports: [Egress]) -> Bool {
  @rankings[source].nominate(plan, ports)
  turns = @rankings[source].turns()
  if turns.is_empty() {
    _ = @rankings.swap_remove(source)
    return false
  }

  _ = @by_sent_bytes.add((least_sent(turns), source))
  for need in needs_of(plan, source, turns) { _ = @needs.add(need) }
  true
}

// Takes a source out of those that are waiting, until the round ends and it chooses again.
fn Sources.withdraw(edit self, plan: Plan, source: ClassId) {
  turns = @rankings[source].turns()
  _ = @by_sent_bytes.remove((least_sent(turns), source))
  for need in needs_of(plan, source, turns) { _ = @needs.remove(need) }
  @withdrawn.push(source)
}

fn least_sent(turns: [Turn]) -> Int {
  turns.map(turn => turn.contender.sent_bytes).min() else panic("it has a nominee")
}

fn needs_of(plan: Plan, source: ClassId, turns: [Turn]) -> List<Need> {
  room = turns.map(turn => turn.first_size).max() else panic("it has a nominee")
  plan.path(source).ids[1..].map(ancestor => Need { ancestor, room, source })
}

// Returns the turns of the nominees that have sent the least, if that's at most `limit`, which is
// none if only sources are left in the contest. If just one is, all its nominees may race.
pub fn Sources.start_round(edit self, plan: Plan, limit: Int?) -> List<Turn> {
  var turns = List<Turn>()
  least = @by_sent_bytes.first()?.0 else return turns
  if limit is some(bytes) and least > bytes { return turns }
  is_alone = limit is none and @by_sent_bytes.size() == 1
  while @by_sent_bytes.first() is some((sent_bytes, source)) and sent_bytes == least {
    @withdraw(plan, source)
    nominees = @rankings[source].turns()
    turns.append(nominees.filter(turn => is_alone or turn.contender.sent_bytes == least))
  }

  turns
}

// Returns the queues that are done with their source, and may still go on a higher due.
pub fn Sources.end_round(
  edit self,
  plan: Plan,
  edit credits: Credits,
  turns: [Turn],
  departures: [Departure],
  ports: [Egress],
) -> List<Contender> {
  for sent in departures {
    source = sent.turn.source() else panic("a nominee has one")
    @rankings[source].count(plan, edit credits, sent, ports)
    @note(sent.contender())
  }

  for turn in turns { @withdraw_crowded_out(plan, turn.contender.class) }

  var freed = List<Contender>()
  for source in replace(edit @withdrawn, []) {
    has_higher_due = @phase is :guaranteed and plan.classes[source].depth > 1
    if not @nominate(plan, source, ports) and has_higher_due {
      freed.append(@queues_beneath(plan, source))
    }
  }

  freed
}

// Withdraws each source whose choice no longer fits under a ceiling that's above this class.
fn Sources.withdraw_crowded_out(edit self, plan: Plan, class: ClassId) {
  if @needs.is_empty() { return }
  for ancestor in plan.path(class).ids[1..] {
    too_much = Need { ancestor, room: Buckets.get(ancestor).room() + 1, source: 0 }
    while @needs.iter().at_least(too_much).first() is some(need) and need.ancestor == ancestor {
      @withdraw(plan, need.source)
    }
  }
}
