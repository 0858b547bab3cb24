// The sources of one step, in a plan with priorities or weights. Each stands in the contest for
// the queues beneath it, by its nominees, of which one sends one packet in a round.
//
// A packet's source is its top payer, unless that's its own class.
import random
import sorted { SortedMap, SortedSet }
import ./credit { Credits }
import ./draw { Opening, SentBytes }
import ./egress { Turn }
import ./fronts { Fronts }
import ./holds { Holds }
import ./plan { ClassId, Plan }
import ./ports { Outcome, Round }
import ./ranking { Ranking }
import ./steps { Step }
import ./tree { Buckets }

pub type Sources {
  step: Step,
  open: List<ClassId>,  // The classes that could send as the step began.

  // A source is held for the packets that can go on their own classes' dues. Those that could go on
  // a deeper parent's are another source's, which `choose` lets go first.
  holds: Holds<ClassId>,
  rankings: Map<ClassId, Ranking> = Map(),
  undecided: SortedSet<ClassId> = SortedSet(),  // Those that choose before the next round.
  ready: SortedMap<ClassId, PlaceInLine> = SortedMap(),  // Those that have nominees for a round.
  line: SortedSet<PlaceInLine> = SortedSet(),  // The same ones, in the order in which they go.
  waiting: SortedSet<ClassId> = SortedSet(),  // Those that could pay, but not for their choice.
  needs: SortedSet<Need> = SortedSet(),
  rng: random.Rng,
}

// Sources go in the order of these fields.
data PlaceInLine {
  // A due above it was used while it waited, so the two may add up to more than that one. It then
  // goes after the other dues, or it could take the room that their guarantees need.
  is_late: Bool,
  sent_bytes: Int,    // The least of its nominees'.
  sent_packets: Int,  // With this, sources that go alone take turns.
  lot: u64,
  source: ClassId,

  // It's late, or a source beneath it is waiting, and any packet may end that wait. So no other
  // source or queue shares its round.
  goes_alone: Bool,
}

PlaceInLine is Ordered

// A source needs this much room under an ancestor's ceiling, or its choice changes. Packets from
// outside it can't affect it in any other way.
data Need {
  ancestor: ClassId,
  room: Int,
  source: ClassId,
  class: ClassId,  // The leaf that it waits for, or the source itself if it's for its nominees.
}

Need is Ordered

// `openings` are those of all the classes that can send as the step begins.
pub fn Sources.new(plan: Plan, step: Step, openings: [Opening], seed: u64) -> Sources {
  var first = openings.filter_map(opening => {
    if opening.terms.payers > 1 {
      opening.top_payer
    } else {
      next_source(plan, step, opening.class)
    }
  })

  first.dedup()
  open = openings.map(opening => opening.class)
  holds = Holds<ClassId>.new(plan, openings, :of_leaves)
  Sources { step, open, holds, undecided: SortedSet.of(first), rng: random.new(seed) }
}

pub fn Sources.is_any_waiting(self) -> Bool { not @waiting.is_empty() }

// Returns the parent whose due comes after this class's, if it has one and this is their step.
fn next_source(plan: Plan, step: Step, class: ClassId) -> ClassId? {
  if step is :dues and plan.classes[class].depth > 1 { plan.classes[class].parent } else { none }
}

// Call this before each round. It has each source choose that may, deepest first. One that waits,
// or is done, hands over to the next due above it.
pub fn Sources.choose(edit self, plan: Plan, credits: Credits, fronts: Fronts, sent: SentBytes) {
  while @undecided.pop_last() is some(source) {
    if @step is :dues {
      if is_beneath(plan, @ready.iter().greater_than(source).first()?.key, source) { continue }
      if @holds.hold(plan, fronts, source, source) { continue }
    }

    if not @rankings.has(source) {
      @rankings[source] = Ranking(plan, credits, fronts, source, @step, @open, @rng.next())
    }

    for leaf in @rankings[source].nominate(plan, fronts, sent) {
      room = fronts.smallest(leaf) else panic("its packet fits")
      for need in needs_of(plan, source, leaf, room) { _ = @needs.add(need) }
    }

    _ = @waiting.remove(source)
    if @rankings[source].nominees.is_empty() {
      if not @rankings[source].is_done() { _ = @waiting.add(source) }
      if next_source(plan, @step, source) is some(parent) { @withdraw(plan, parent) }
    } else {
      @join_line(plan, source)
    }
  }
}

// A class's descendants come straight after it, so of any set, only the next need be asked about.
fn is_beneath(plan: Plan, class: ClassId?, ancestor: ClassId) -> Bool {
  class is some(id) and plan.path(id).ids.has(ancestor)
}

fn Sources.join_line(edit self, plan: Plan, source: ClassId) {
  // If it was waiting, the dues above it may have gone ahead. They give way to it again.
  var class = source, is_late = false
  while next_source(plan, @step, class) is some(parent) {
    if @rankings.get(parent) is some(above) and above.sent_packets > 0 { is_late = true }
    if @ready.has(parent) { @withdraw(plan, parent) }
    class = parent
  }

  ranking = @rankings[source]
  least = ranking.nominees.min_by(turn => turn.contender.sent_bytes) else panic("it has one")
  place = PlaceInLine {
    is_late,
    sent_bytes: least.contender.sent_bytes,
    sent_packets: ranking.sent_packets,
    lot: @rng.next(),
    source,
    goes_alone: is_late or is_beneath(plan, @waiting.iter().greater_than(source).first(), source),
  }

  if @ready.put(source, place) is not none { panic("a source is withdrawn before it chooses") }
  _ = @line.add(place)
  for need in @needs_of_nominees(plan, source) { _ = @needs.add(need) }
}

// Takes back a source's nominees, if it has any, and has it choose again.
fn Sources.withdraw(edit self, plan: Plan, source: ClassId) {
  _ = @undecided.add(source)
  place = @ready.remove(source) else return
  _ = @line.remove(place)
  for need in @needs_of_nominees(plan, source) { _ = @needs.remove(need) }
}

fn Sources.needs_of_nominees(self, plan: Plan, source: ClassId) -> List<Need> {
  largest = @rankings[source].nominees.max_by(turn => turn.first_size) else panic("it has one")
  needs_of(plan, source, source, largest.first_size)
}

fn needs_of(plan: Plan, source: ClassId, class: ClassId, room: Int) -> List<Need> {
  plan.path(class).ids[1..].map(ancestor => Need { ancestor, room, source, class })
}

// Adds the turns of the nominees that have sent the least to those of the round's queues, if that's
// at most `limit`, which is none if only sources are left in the contest.
pub fn Sources.add_nominees(edit self, plan: Plan, limit: Int?, edit turns: List<Turn>) {
  first = @line.first() else return
  least = first.sent_bytes
  if limit is some(bytes) and (least > bytes or first.is_late) { return }
  has_rivals = limit is not none or @line.size() > 1
  while @line.first() is some(next) and next.sent_bytes == least {
    place = copy next
    if place.goes_alone and not turns.is_empty() { return }
    turns.append(@take_nominees(plan, place, has_rivals))
    if place.goes_alone { return }
  }
}

// Returns the turns of just the first source's nominees, in a step in which only sources compete.
pub fn Sources.take_first_nominees(edit self, plan: Plan) -> List<Turn> {
  first = copy @line.first() else return []
  @take_nominees(plan, first, has_rivals: @line.size() > 1)
}

// Against rivals, only those that have sent the least may race.
fn Sources.take_nominees(
  edit self,
  plan: Plan,
  place: PlaceInLine,
  has_rivals: Bool,
) -> List<Turn> {
  @withdraw(plan, place.source)
  nominees = @rankings[place.source].nominees
  nominees.filter(turn => not has_rivals or turn.contender.sent_bytes == place.sent_bytes)
}

// Call this after a round of this step. It frees the sources that needn't be held any more, and
// settles the credit for the packets that its nominees sent.
pub fn Sources.end_round(
  edit self,
  plan: Plan,
  edit credits: Credits,
  fronts: Fronts,
  round: Round,
  outcome: Outcome,
) {
  for source in @holds.release(plan, fronts, round.turns) { _ = @undecided.add(source) }
  for win in outcome.wins {
    @rankings[win.turn.top_payer].count(plan, edit credits, fronts, win)
  }
}

// Call this after a round of any step. It has each source choose again whose choice may have
// changed.
pub fn Sources.notice(edit self, plan: Plan, credits: Credits, round: Round, outcome: Outcome) {
  if @rankings.is_empty() { return }

  // They're sorted so that a ceiling which can't bind has no say in the lots.
  var changed = SortedSet<(ClassId, ClassId)>()
  for leaf in round.possible_senders(outcome) {
    for ancestor in plan.path(leaf).ids[1..] {
      if @rankings.get(ancestor) is some(ranking) and not ranking.is_done() {
        _ = changed.add((ancestor, leaf))
      }

      while @unmet_need(ancestor) is some(need) {
        for each in needs_of(plan, need.source, need.class, need.room) { _ = @needs.remove(each) }
        _ = changed.add((need.source, need.class))
      }
    }
  }

  for (source, class) in changed.keys() {
    @withdraw(plan, source)
    @rankings[source].reconsider(plan, credits, class)
  }
}

fn Sources.unmet_need(self, ancestor: ClassId) -> Need? {
  too_much = Need { ancestor, room: Buckets.get(ancestor).room() + 1, source: 0, class: 0 }
  need = try @needs.iter().at_least(too_much).first()
  if need.ancestor == ancestor { need } else { none }
}
