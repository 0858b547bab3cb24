// Chooses, by priority and credit, which of the queues with one source sends next.
import random
import sorted { SortedSet }
import ./bucket { Bucket }
import ./credit { Credits }
import ./draw { SentBytes }
import ./egress { Departure, Phase, Turn }
import ./fronts { Fronts }
import ./plan { ClassId, Plan }
import ./tree { Buckets, PathReader, Terms }

// Only one nominee sends, so racing all of thousands of tied queues would be too slow.
const max_nominees = 4

// Where a child stands among its parent's. The lowest goes first.
data Place {
  parent: ClassId,
  rank: (Int, Int),  // Its priority, and the gains that it needs.
  lot: u64,
  class: ClassId,
}

Place is Ordered

// Returns a place that's below all the parent's of this priority or a worse one, and above the
// rest.
fn start_of(parent: ClassId, priority: Int = 0) -> Place {
  Place { parent, rank: (priority, Int.min_value()), lot: 0, class: 0 }
}

// A queue that may be chosen, and the places on the way up from it to the source.
data Nominee { turn: Turn, places: List<Place> }

// It may hold classes that can't send any more. Each is only found out as it comes to the front, so
// that the work for a packet doesn't grow with the siblings.
pub type Ranking {
  source: ClassId,
  phase: Phase,
  payable: List<ClassId>,  // These include each class with a packet that the source could pay for.
  places: SortedSet<Place> = SortedSet(),
  nominees: List<Nominee> = [],
  visited: Set<ClassId> = Set(),  // The parents beneath which it has sent a packet.
  rng: random.Rng,
}

// `open` has the classes that could send as the phase began, in the plan's order.
pub fn Ranking.new(
  plan: Plan,
  credits: Credits,
  fronts: Fronts,
  source: ClassId,
  phase: Phase,
  open: [ClassId],
  seed: u64,
) -> Ranking {
  last = plan.last_descendant(source)
  payable = open[open.partition_point(id => id < source)..open.partition_point(id => id <= last)]
  var ranking = Ranking { source, phase, payable, rng: random.new(seed) }
  if not ranking.can_pay_for_any(plan, fronts) { return ranking }

  var placed = Set.of([source])
  for leaf in copy ranking.payable {
    var class = leaf
    while placed.add(class) {
      ranking.place(plan, credits, class)
      class = plan.classes[class].parent else panic("it's beneath the source")
    }
  }

  ranking
}

fn Ranking.place(edit self, plan: Plan, credits: Credits, class: ClassId) {
  parent = plan.classes[class].parent else panic("it's beneath the source")
  rank = (Int(plan.classes[class].priority), credits.gains_needed(class))
  _ = @places.add(Place { parent, rank, lot: @rng.next(), class })
}

// Returns the terms on which a packet goes from this source, if these are the buckets of its path.
fn Ranking.terms(self, plan: Plan, path: [Bucket]) -> Terms {
  Terms { payers: path.size - plan.classes[@source].depth, within_due: @phase is :guaranteed }
}

// A class that the source can't pay for is out for good, as tokens only come with a tick.
fn Ranking.can_pay_for_any(edit self, plan: Plan, fronts: Fronts) -> Bool {
  source_room = Buckets.get(@source).room()
  var path = PathReader()
  while @payable.last() is some(class) {
    if fronts.smallest(class) is some(size) and size <= source_room {
      path.move_to(plan, class)
      if @terms(plan, path.buckets).allow(path.buckets, size) { return true }
    }

    _ = @payable.pop()
  }

  false
}

// Works out who may send next. It changes no credit, as the packet may never be sent. No packet
// beneath the source may be able to go on a deeper due, or in an earlier phase.
pub fn Ranking.nominate(edit self, plan: Plan, fronts: Fronts, sent: SentBytes) {
  @nominees = []
  if @can_pay_for_any(plan, fronts) {
    @nominees = @nominees_beneath(@source, max_nominees, plan, fronts, sent)
  }
}

// This is empty if no packet with this source can go any more.
pub fn Ranking.turns(self) -> List<Turn> { @nominees.map(nominee => nominee.turn) }

// Returns up to `wanted` queues that tie for the choice, spread over the children that tie.
fn Ranking.nominees_beneath(
  edit self,
  class: ClassId,
  wanted: Size,
  plan: Plan,
  fronts: Fronts,
  sent: SentBytes,
) -> List<Nominee> {
  if plan.classes[class].is_leaf { return @nominees_in(class, wanted, plan, fronts, sent) }
  var nominees = List<Nominee>()
  loop {
    tied = @first_places(class, wanted)
    for place in tied {
      var found = @nominees_beneath(place.class, wanted / tied.size, plan, fronts, sent)
      if found.is_empty() { _ = @places.remove(place) }
      for edit nominee in found { nominee.places.push(place) }
      nominees.append(found)
    }

    if tied.is_empty() or not nominees.is_empty() { return nominees }
  }
}

// Of the class's queues whose packets could go now, draws up to `wanted` that have sent the least.
fn Ranking.nominees_in(
  edit self,
  class: ClassId,
  wanted: Size,
  plan: Plan,
  fronts: Fronts,
  sent: SentBytes,
) -> List<Nominee> {
  path = tree.snapshot(plan.path(class))
  terms = @terms(plan, path)
  (largest, nominated_at) = (terms.largest(path), path[terms.payers - 1].sent_this_tick)
  var turns = fronts.of(class).filter_map(front => {
    if front.size > largest { return none }
    contender = sent.contender(class, front.port)
    Turn { contender, terms, first_size: front.size, top_payer: @source, nominated_at }
  })

  least = turns.map(turn => turn.contender.sent_bytes).min() else return []
  turns.retain(turn => turn.contender.sent_bytes == least)
  @rng.sample(turns, min(wanted, turns.size)).map(turn => Nominee { turn, places: [] })
}

// Returns up to `wanted` of the places that have the lowest rank among the parent's children.
fn Ranking.first_places(self, parent: ClassId, wanted: Size) -> List<Place> {
  var tied = List<Place>()
  for place in @places.iter().at_least(start_of(parent)) {
    is_behind = tied.first() is some(first) and first.rank < place.rank
    if place.parent != parent or is_behind or tied.size == wanted { break }
    tied.push(place)
  }

  tied
}

// Settles the credit of each class on the way to a nominee whose packet was sent, and notes whom
// it passed over.
pub fn Ranking.count(
  edit self,
  plan: Plan,
  edit credits: Credits,
  fronts: Fronts,
  sent: Departure,
) {
  winner = @nominees.first_where(nominee => nominee.turn == sent.turn) else panic("it's a nominee")
  var borrowed: Int = sent.turn.first_size
  for i, place in copy winner.places {
    borrowed -= sent.paid[i]
    credits.gain_for(place.class)
    credits.spend(place.class, borrowed)
    _ = @places.remove(place)
    @place(plan, credits, place.class)

    // Queues only drop out during a phase, so a later packet can't pass over anyone new.
    if @visited.add(place.parent) {
      var path = copy sent.before[i..]
      for sibling in @children(place.parent, from_priority: place.rank.0 + 1) {
        if @could_send(sibling, edit path, plan, fronts) { credits.pass_over(sibling) }
      }
    }
  }
}

// Says whether a packet at or beneath the class could go with this source, if its ancestors'
// buckets were those in `path`. It puts the class's own at the start.
fn Ranking.could_send(
  self,
  class: ClassId,
  edit path: [Bucket],
  plan: Plan,
  fronts: Fronts,
) -> Bool {
  path[0] = Buckets.get(class)
  if plan.classes[class].is_leaf {
    return fronts.smallest(class) is some(size) and @terms(plan, path).allow(path, size)
  }

  var longer: List<Bucket> = [path[0]] + path
  @children(class).any(child => @could_send(child, edit longer, plan, fronts))
}

fn Ranking.children(self, parent: ClassId, from_priority: Int = 0) -> List<ClassId> {
  @places.iter()
    .at_least(start_of(parent, from_priority))
    .less_than(start_of(parent + 1))
    .map(place => place.class)
}
