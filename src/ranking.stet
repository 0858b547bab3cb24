// Chooses, by priority and credit, which of the queues with one source sends next.
import random
import sorted { SortedSet }
import ./bucket { Bucket }
import ./credit { Credits }
import ./egress { Contender, Departure, Egress, Phase, Turn }
import ./plan { ClassId, Plan }
import ./tree { Buckets, Terms }

// Only one nominee sends, so racing all of thousands of tied queues would be too slow.
const max_nominees = 4

// Where a child stands among its parent's, or a queue among its class's. The lowest goes first.
data Place {
  owner: ClassId,
  rank: (Int, Int),  // A child's priority and the gains that it needs, or 0 and a queue's bytes.
  lot: u64,
  member: Size,  // The child, or the queue's port.
}

Place is Ordered

// Returns a place that's below all the owner's of this priority or a worse one, and above the rest.
fn start_of(owner: ClassId, priority: Int = 0) -> Place {
  Place { owner, rank: (priority, Int.min_value()), lot: 0, member: 0 }
}

// A queue that may be chosen, and the places on the way up from it to the source.
data Nominee { turn: Turn, places: List<Place> }

// It may hold queues that can't send any more. Each is only found out as it comes to the front, so
// that the work for a packet doesn't grow with the siblings.
pub type Ranking {
  source: ClassId,
  phase: Phase,
  places: SortedSet<Place> = SortedSet(),
  nominees: List<Nominee> = [],
  visited: Set<ClassId> = Set(),  // The parents beneath which it has sent a packet.
  rng: random.Rng,
}

// `queues` include all those that have this source.
pub fn Ranking.new(
  plan: Plan,
  credits: Credits,
  source: ClassId,
  phase: Phase,
  queues: [Contender],
  seed: u64,
) -> Ranking {
  var ranking = Ranking { source, phase, rng: random.new(seed) }, placed = Set.of([source])
  for queue in queues {
    ranking.place_queue(queue)
    var class = queue.class
    while placed.add(class) {
      ranking.place_class(plan, credits, class)
      class = plan.classes[class].parent else panic("it's beneath the source")
    }
  }

  ranking
}

fn Ranking.place_queue(edit self, queue: Contender) {
  rank = (0, queue.sent_bytes)
  _ = @places.add(Place { owner: queue.class, rank, lot: @rng.next(), member: queue.port })
}

fn Ranking.place_class(edit self, plan: Plan, credits: Credits, class: ClassId) {
  owner = plan.classes[class].parent else panic("it's beneath the source")
  rank = (Int(plan.classes[class].priority), credits.gains_needed(class))
  _ = @places.add(Place { owner, rank, lot: @rng.next(), member: class })
}

// Works out who may send next. It changes no credit, as the packet may never be sent.
pub fn Ranking.nominate(edit self, plan: Plan, ports: [Egress]) {
  @nominees = @nominees_beneath(@source, max_nominees, plan, ports)
}

// This is empty if no packet with this source can go any more.
pub fn Ranking.turns(self) -> List<Turn> { @nominees.map(nominee => nominee.turn) }

// Returns up to `wanted` queues that tie for the choice, spread over the children that tie.
fn Ranking.nominees_beneath(
  edit self,
  class: ClassId,
  wanted: Size,
  plan: Plan,
  ports: [Egress],
) -> List<Nominee> {
  var nominees = List<Nominee>()
  loop {
    tied = @first_places(class, wanted)
    for place in tied {
      var found = if plan.classes[class].is_leaf {
        @nominees_at(place, ports)
      } else {
        @nominees_beneath(place.member, wanted / tied.size, plan, ports)
      }

      if found.is_empty() { _ = @places.remove(place) }
      for edit nominee in found { nominee.places.push(place) }
      nominees.append(found)
    }

    if tied.is_empty() or not nominees.is_empty() { return nominees }
  }
}

// Returns the queue in this place, unless it has no packet that could go now with this source.
fn Ranking.nominees_at(self, place: Place, ports: [Egress]) -> List<Nominee> {
  queue = Contender { port: place.member, class: place.owner, sent_bytes: place.rank.1 }
  turn = ports[queue.port].turn_for(queue, @phase) else return []
  if turn.source() != @source { return [] }
  nominated_at = Buckets.get(@source).sent_this_tick
  [Nominee { turn: Turn { ..turn, nominated_at }, places: [] }]
}

// Returns up to `wanted` of the owner's places that have the lowest rank.
fn Ranking.first_places(self, owner: ClassId, wanted: Size) -> List<Place> {
  var tied = List<Place>()
  for place in @places.iter().at_least(start_of(owner)) {
    is_behind = tied.first() is some(first) and first.rank < place.rank
    if place.owner != owner or is_behind or tied.size == wanted { break }
    tied.push(place)
  }

  tied
}

// Settles the credit of each class on the way to a nominee whose packet was sent, and notes whom
// it passed over.
pub fn Ranking.count(
  edit self,
  plan: Plan,
  edit credits: Credits,
  sent: Departure,
  ports: [Egress],
) {
  winner = @nominees.first_where(nominee => nominee.turn == sent.turn) else panic("it's a nominee")
  places = copy winner.places
  for place in places { _ = @places.remove(place) }
  @place_queue(sent.contender())

  var borrowed: Int = sent.turn.first_size
  for i, place in places[1..] {
    borrowed -= sent.paid[i]
    credits.gain_for(place.member)
    credits.spend(place.member, borrowed)
    @place_class(plan, credits, place.member)

    // Queues only drop out during a phase, so a later packet can't pass over anyone new.
    if @visited.add(place.owner) {
      for sibling in @members(place.owner, from_priority: place.rank.0 + 1) {
        if @could_send(sibling, sent.before[i + 1..], plan, ports) { credits.pass_over(sibling) }
      }
    }
  }
}

// Says whether a packet at or beneath the class could go with this source, if its ancestors'
// buckets were those in `above`.
fn Ranking.could_send(self, class: ClassId, above: [Bucket], plan: Plan, ports: [Egress]) -> Bool {
  path: List<Bucket> = [Buckets.get(class)] + above
  if not plan.classes[class].is_leaf {
    return @members(class).any(child => @could_send(child, path, plan, ports))
  }

  payers = path.size - plan.classes[@source].depth
  terms = Terms { payers, within_due: @phase is :guaranteed }
  @members(class)
    .any(port => ports[port].first_size(class) is some(size) and terms.allow(path, size))
}

fn Ranking.members(self, owner: ClassId, from_priority: Int = 0) -> List<Size> {
  @places.iter()
    .at_least(start_of(owner, from_priority))
    .less_than(start_of(owner + 1))
    .map(place => place.member)
}
