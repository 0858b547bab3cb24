// The sources of one phase, in a plan with priorities or weights. Each stands in the contest for
// the queues beneath it, by its nominees, of which one sends one packet in a round.
import random
import sorted { SortedSet }
import ./credit { Credits }
import ./draw { Opening, SentBytes }
import ./egress { Departure, Phase, Turn }
import ./fronts { Fronts }
import ./holds { Holds }
import ./plan { ClassId, Plan }
import ./ranking { Ranking }
import ./tree { Buckets }

pub type Sources {
  phase: Phase,
  open: List<ClassId>,  // The classes that could send as the phase began.
  rankings: Map<ClassId, Ranking> = Map(),
  undecided: SortedSet<ClassId> = SortedSet(),  // Those that choose before the next round.
  ready: SortedSet<ClassId> = SortedSet(),  // Those whose nominees are waiting for a round.
  by_sent_bytes: SortedSet<(Int, ClassId)> = SortedSet(),  // The same ones.
  needs: SortedSet<Need> = SortedSet(),
  rng: random.Rng,
}

// A source that's ready needs this much room under the ceiling of an ancestor, or its choice
// changes. Packets from outside it can't affect it in any other way.
data Need { ancestor: ClassId, room: Int, source: ClassId }
Need is Ordered

// `openings` are those of all the classes that can send as the phase begins.
pub fn Sources.new(plan: Plan, phase: Phase, openings: [Opening], seed: u64) -> Sources {
  var first = openings.filter_map(opening => {
    opening.source() else next_source(plan, phase, opening.class)
  })

  first.dedup()
  open = openings.map(opening => opening.class)
  Sources { phase, open, undecided: SortedSet.of(first), rng: random.new(seed) }
}

// Returns the parent whose due comes after this class's, if it has one and this is their phase.
fn next_source(plan: Plan, phase: Phase, class: ClassId) -> ClassId? {
  if phase is :guaranteed and plan.classes[class].depth > 1 {
    plan.classes[class].parent
  } else {
    none
  }
}

// Call this when no packet beneath the source can go on its own class's due any more.
pub fn Sources.release(edit self, source: ClassId) { _ = @undecided.add(source) }

// Has each source choose that may, deepest first. One that's left with nothing to send hands over
// to the next due above it.
pub fn Sources.choose(
  edit self,
  plan: Plan,
  credits: Credits,
  fronts: Fronts,
  sent: SentBytes,
  edit holds: Holds,
) {
  while @undecided.pop_last() is some(source) {
    if @phase is :guaranteed {
      if @has_ready_descendant(plan, source) { continue }
      if holds.hold(plan, fronts, source, :source(source)) { continue }
    }

    if not @rankings.has(source) {
      @rankings[source] = Ranking(plan, credits, fronts, source, @phase, @open, @rng.next())
    }

    @rankings[source].nominate(plan, fronts, sent)
    turns = @rankings[source].turns()
    if turns.is_empty() {
      if next_source(plan, @phase, source) is some(parent) { _ = @undecided.add(parent) }
    } else {
      _ = @ready.add(source)
      _ = @by_sent_bytes.add((least_sent(turns), source))
      for need in needs_of(plan, source, turns) { _ = @needs.add(need) }
    }
  }
}

// A class's descendants come straight after it.
fn Sources.has_ready_descendant(self, plan: Plan, source: ClassId) -> Bool {
  @ready.iter().greater_than(source).first() is some(next) and plan.path(next).ids.has(source)
}

// Takes back a source's nominees, if it has any, and has it choose again.
fn Sources.withdraw(edit self, plan: Plan, source: ClassId) {
  _ = @undecided.add(source)
  if not @ready.remove(source) { return }
  turns = @rankings[source].turns()
  _ = @by_sent_bytes.remove((least_sent(turns), source))
  for need in needs_of(plan, source, turns) { _ = @needs.remove(need) }
}

fn least_sent(turns: [Turn]) -> Int {
  turns.map(turn => turn.contender.sent_bytes).min() else panic("it has a nominee")
}

fn needs_of(plan: Plan, source: ClassId, turns: [Turn]) -> List<Need> {
  room = turns.map(turn => turn.first_size).max() else panic("it has a nominee")
  plan.path(source).ids[1..].map(ancestor => Need { ancestor, room, source })
}

// Returns the turns of the nominees that have sent the least, if that's at most `limit`, which is
// none if only sources are left in the contest. If just one is, all its nominees may race.
pub fn Sources.start_round(edit self, plan: Plan, limit: Int?) -> List<Turn> {
  var turns = List<Turn>()
  least = @by_sent_bytes.first()?.0 else return turns
  if limit is some(bytes) and least > bytes { return turns }
  is_alone = limit is none and @by_sent_bytes.size() == 1
  while @by_sent_bytes.first() is some((sent_bytes, source)) and sent_bytes == least {
    @withdraw(plan, source)
    nominees = @rankings[source].turns()
    turns.append(nominees.filter(turn => is_alone or turn.contender.sent_bytes == least))
  }

  turns
}

pub fn Sources.end_round(
  edit self,
  plan: Plan,
  edit credits: Credits,
  fronts: Fronts,
  turns: [Turn],
  departures: [Departure],
) {
  for sent in departures {
    source = sent.turn.source() else panic("a nominee has one")
    @rankings[source].count(plan, edit credits, fronts, sent)
  }

  for turn in turns { @withdraw_crowded_out(plan, turn.contender.class) }
}

// Withdraws each source whose choice no longer fits under a ceiling that's above this class.
fn Sources.withdraw_crowded_out(edit self, plan: Plan, class: ClassId) {
  if @needs.is_empty() { return }
  for ancestor in plan.path(class).ids[1..] {
    too_much = Need { ancestor, room: Buckets.get(ancestor).room() + 1, source: 0 }
    while @needs.iter().at_least(too_much).first() is some(need) and need.ancestor == ancestor {
      @withdraw(plan, need.source)
    }
  }
}
