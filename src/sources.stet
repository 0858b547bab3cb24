// The sources of one phase, in a plan with priorities or weights. Each stands in the contest for
// the queues beneath it, by its nominees, of which one sends one packet in a round.
import random
import sorted { SortedSet }
import ./credit { Credits }
import ./draw { SentBytes }
import ./egress { Contender, Departure, Egress, Phase, Turn }
import ./fronts { Fronts }
import ./plan { ClassId, Plan }
import ./ranking { Ranking }
import ./tree { Buckets }

pub type Sources {
  phase: Phase,
  rankings: Map<ClassId, Ranking> = Map(),
  by_sent_bytes: SortedSet<(Int, ClassId)> = SortedSet(),  // Those that are waiting for a round.
  needs: SortedSet<Need> = SortedSet(),
  withdrawn: List<ClassId> = [],  // Those that choose again when this round ends.
  rng: random.Rng,
}

// A source that's waiting needs this much room under the ceiling of an ancestor, or its choice
// changes. Packets from outside it can't affect it in any other way.
data Need { ancestor: ClassId, room: Int, source: ClassId }
Need is Ordered

pub fn Sources.new(phase: Phase, seed: u64) -> Sources { Sources { phase, rng: random.new(seed) } }

// No queue beneath the source may be waiting for a deeper due.
pub fn Sources.take_over(
  edit self,
  plan: Plan,
  credits: Credits,
  fronts: Fronts,
  sent: SentBytes,
  source: ClassId,
  ports: [Egress],
) {
  if not @rankings.has(source) {
    queues = queues_beneath(plan, fronts, sent, source)
    @rankings[source] = Ranking(plan, credits, source, @phase, queues, @rng.next())
    _ = @nominate(plan, source, ports)
  }
}

fn queues_beneath(plan: Plan, fronts: Fronts, sent: SentBytes, source: ClassId) -> List<Contender> {
  var queues = List<Contender>()
  for class in source..=plan.last_descendant(source) {
    for front in fronts.of(class) { queues.push(sent.contender(class, front.port)) }
  }

  queues
}

// Returns false, and forgets the source, if it has no more packets that can go.
fn Sources.nominate(edit self, plan: Plan, source: ClassId, ports: [Egress]) -> Bool {
  @rankings[source].nominate(plan, ports)
  turns = @rankings[source].turns()
  if turns.is_empty() {
    _ = @rankings.swap_remove(source)
    return false
  }

  _ = @by_sent_bytes.add((least_sent(turns), source))
  for need in needs_of(plan, source, turns) { _ = @needs.add(need) }
  true
}

// Takes a source out of those that are waiting, until the round ends and it chooses again.
fn Sources.withdraw(edit self, plan: Plan, source: ClassId) {
  turns = @rankings[source].turns()
  _ = @by_sent_bytes.remove((least_sent(turns), source))
  for need in needs_of(plan, source, turns) { _ = @needs.remove(need) }
  @withdrawn.push(source)
}

fn least_sent(turns: [Turn]) -> Int {
  turns.map(turn => turn.contender.sent_bytes).min() else panic("it has a nominee")
}

fn needs_of(plan: Plan, source: ClassId, turns: [Turn]) -> List<Need> {
  room = turns.map(turn => turn.first_size).max() else panic("it has a nominee")
  plan.path(source).ids[1..].map(ancestor => Need { ancestor, room, source })
}

// Returns the turns of the nominees that have sent the least, if that's at most `limit`, which is
// none if only sources are left in the contest. If just one is, all its nominees may race.
pub fn Sources.start_round(edit self, plan: Plan, limit: Int?) -> List<Turn> {
  var turns = List<Turn>()
  least = @by_sent_bytes.first()?.0 else return turns
  if limit is some(bytes) and least > bytes { return turns }
  is_alone = limit is none and @by_sent_bytes.size() == 1
  while @by_sent_bytes.first() is some((sent_bytes, source)) and sent_bytes == least {
    @withdraw(plan, source)
    nominees = @rankings[source].turns()
    turns.append(nominees.filter(turn => is_alone or turn.contender.sent_bytes == least))
  }

  turns
}

// Returns the queues that are done with their source, and may still go on a higher due.
pub fn Sources.end_round(
  edit self,
  plan: Plan,
  edit credits: Credits,
  fronts: Fronts,
  sent: SentBytes,
  turns: [Turn],
  departures: [Departure],
  ports: [Egress],
) -> List<Contender> {
  for departure in departures {
    source = departure.turn.source() else panic("a nominee has one")
    @rankings[source].count(plan, edit credits, departure, ports)
  }

  for turn in turns { @withdraw_crowded_out(plan, turn.contender.class) }

  var freed = List<Contender>()
  for source in replace(edit @withdrawn, []) {
    has_higher_due = @phase is :guaranteed and plan.classes[source].depth > 1
    if not @nominate(plan, source, ports) and has_higher_due {
      freed.append(queues_beneath(plan, fronts, sent, source))
    }
  }

  freed
}

// Withdraws each source whose choice no longer fits under a ceiling that's above this class.
fn Sources.withdraw_crowded_out(edit self, plan: Plan, class: ClassId) {
  if @needs.is_empty() { return }
  for ancestor in plan.path(class).ids[1..] {
    too_much = Need { ancestor, room: Buckets.get(ancestor).room() + 1, source: 0 }
    while @needs.iter().at_least(too_much).first() is some(need) and need.ancestor == ancestor {
      @withdraw(plan, need.source)
    }
  }
}
