// Chooses, by priority and credit, which of the queues with one source sends next.
//
// The choice is among all the classes whose packets fit under their ceilings, whether or not the
// source can pay for them. If it can't pay for the chosen one, it waits. Where classes tie, it only
// waits if it can pay for none of them, so that no lot decides how long a wait is.
import random
import ./bucket { Bucket }
import ./credit { Credits }
import ./draw { SentBytes }
import ./egress { Turn, TurnKind, Win }
import ./fronts { Fronts }
import ./plan { ClassId, Plan }
import ./steps { Step }
import ./tree { Buckets, PathReader, Terms }

// Only one nominee sends, so racing all of thousands of tied queues would be too slow.
const max_nominees = 4

// Returns where a class stands among its siblings, by its priority and then its lead. The lowest
// goes first.
pub fn rank_of(plan: Plan, credits: Credits, class: ClassId) -> (Int, Int) {
  (plan.classes[class].priority, credits.gains_needed(class))
}

// A class is stalled if the source is known to wait for a packet at or beneath it.
data Place { rank: (Int, Int), is_stalled: Bool = false, lot: u64, class: ClassId }
Place is Ordered

fn goes_before(a: Place, b: Place) -> Bool { a < b }

// It may hold classes whose packets don't fit any more. Each is only found out as it comes to the
// front, so that the work for a packet doesn't grow with the siblings.
pub type Ranking {
  source: ClassId,
  step: Step,
  payable: List<ClassId>,  // These include each class with a packet that the source could pay for.
  places: Map<ClassId, Heap<Place>> = Map(),  // By parent.
  new_lots: Map<ClassId, u64> = Map(),  // If a class is here, its other places are out of date.
  visited: Set<ClassId> = Set(),  // The parents beneath which it has sent a packet.
  rng: random.Rng,
  pub readonly nominees: List<Turn> = [],
  pub readonly sent_packets: Int = 0,
}

// `open` has the classes that could send as the step began, in the plan's order.
pub fn Ranking.new(
  plan: Plan,
  credits: Credits,
  fronts: Fronts,
  source: ClassId,
  step: Step,
  open: [ClassId],
  seed: u64,
) -> Ranking {
  last = plan.last_descendant(source)
  payable = open[open.partition_point(id => id < source)..open.partition_point(id => id <= last)]
  var ranking = Ranking { source, step, payable, rng: random.new(seed) }
  if not ranking.can_pay_for_any(plan, fronts) { return ranking }

  // This goes by every ceiling, so that one which can't bind has no say in the lots.
  room = tree.snapshot(plan.path(source)).map(above => above.room()).min() else panic("it has one")
  for leaf in fronts.backlogged_leaves_between(source, last) {
    if fronts.smallest(leaf) is some(size) and size > room { continue }
    var class = leaf
    loop {
      parent = parent_of(plan, class)
      is_parent_placed = parent == source or ranking.places.has(parent)
      ranking.put(parent, Place {
        rank: rank_of(plan, credits, class),
        lot: ranking.rng.next(),
        class,
      })

      if is_parent_placed { break }
      class = parent
    }
  }

  ranking
}

fn parent_of(plan: Plan, class: ClassId) -> ClassId {
  plan.classes[class].parent else panic("it's beneath the source")
}

fn Ranking.put(edit self, parent: ClassId, place: Place) {
  @places.get_or_insert(parent, Heap()).push(place, goes_before)
}

// Gives new places to the classes on the way up from a leaf. Call this after the leaf has sent a
// packet, from any source or none, or when one that was awaited no longer fits.
pub fn Ranking.reconsider(edit self, plan: Plan, credits: Credits, leaf: ClassId) {
  var class = leaf
  while class != @source {
    lot = @rng.next()
    @new_lots[class] = lot
    @put(parent_of(plan, class), Place { rank: rank_of(plan, credits, class), lot, class })
    class = parent_of(plan, class)
  }
}

// Says whether it was found that the source can't pay for any more packets in this tick.
pub fn Ranking.is_done(self) -> Bool { @payable.is_empty() }

// Returns the terms on which a packet goes from this source, if these are the buckets of its path.
fn Ranking.terms(self, plan: Plan, path: [Bucket]) -> Terms {
  Terms { payers: path.size - plan.classes[@source].depth, within_due: @step is :dues }
}

// A class that the source can't pay for is out for good, as tokens only come with a tick.
fn Ranking.can_pay_for_any(edit self, plan: Plan, fronts: Fronts) -> Bool {
  source_room = Buckets.get(@source).room()
  var path = PathReader()
  while @payable.last() is some(class) {
    if fronts.smallest(class) is some(size) and size <= source_room {
      path.move_to(plan, class)
      if @terms(plan, path.buckets).allow(path.buckets, size) { return true }
    }

    _ = @payable.pop()
  }

  false
}

// Works out who may send next. It changes no credit, as the packet may never be sent. No packet
// beneath the source may be free to go on a deeper due, or in an earlier step.
//
// Returns the leaves that it was found to wait for. Its choice rests on their packets still
// fitting.
pub fn Ranking.nominate(edit self, plan: Plan, fronts: Fronts, sent: SentBytes) -> List<ClassId> {
  var awaited = List<ClassId>()
  @nominees = if @can_pay_for_any(plan, fronts) {
    @nominees_beneath(@source, max_nominees, plan, fronts, sent, edit awaited)
  } else {
    []
  }

  awaited
}

// Returns up to `wanted` queues that tie for the choice, spread over the children that tie. If it
// returns none, the parent either has no places left, or its first is stalled.
fn Ranking.nominees_beneath(
  edit self,
  parent: ClassId,
  wanted: Size,
  plan: Plan,
  fronts: Fronts,
  sent: SentBytes,
  edit awaited: List<ClassId>,
) -> List<Turn> {
  var nominees = List<Turn>(), path = PathReader()
  while nominees.is_empty() {
    tied = @take_first_places(parent, wanted)
    if tied.is_empty() { break }
    for place in tied {
      is_leaf = plan.classes[place.class].is_leaf
      if is_leaf {
        size = fronts.smallest(place.class) else continue
        path.move_to(plan, place.class)
        if path.buckets.any(above => size > above.room()) { continue }
      }

      if place.is_stalled {
        @put(parent, place)
        if is_leaf { awaited.push(place.class) }
        return []
      }

      found = if is_leaf {
        @nominees_in(place.class, path.buckets, wanted / tied.size, plan, fronts, sent)
      } else {
        @nominees_beneath(place.class, wanted / tied.size, plan, fronts, sent, edit awaited)
      }

      if is_leaf or not @places[place.class].is_empty() {
        @put(parent, Place { ..place, is_stalled: found.is_empty() })
      }

      nominees.append(found)
    }
  }

  nominees
}

// Of the class's queues whose packets could go now, draws up to `wanted` that have sent the least.
fn Ranking.nominees_in(
  edit self,
  class: ClassId,
  path: [Bucket],
  wanted: Size,
  plan: Plan,
  fronts: Fronts,
  sent: SentBytes,
) -> List<Turn> {
  terms = @terms(plan, path)
  largest = terms.largest(path)
  kind = TurnKind.nominee(path[terms.payers - 1].sent_this_tick)
  var turns = fronts.of(class).filter_map(front => {
    if front.size > largest { return none }
    contender = sent.contender(class, front.port)
    Turn { contender, terms, first_size: front.size, top_payer: @source, kind }
  })

  least = turns.min_by(turn => turn.contender.sent_bytes)?.contender.sent_bytes else return []
  turns.retain(turn => turn.contender.sent_bytes == least)
  @rng.sample(turns, min(wanted, turns.size))
}

// Removes and returns up to `wanted` places that tie for the first among the parent's children, or
// just one if that's stalled.
fn Ranking.take_first_places(edit self, parent: ClassId, wanted: Size) -> List<Place> {
  var tied = List<Place>()
  edit places = @places[parent]
  while tied.size < wanted and places.peek() is some(next) {
    if tied.first() is some(first) and (first.rank < next.rank or next.is_stalled) { break }
    place = places.pop(goes_before) else panic("it's there")
    if place.lot == (@new_lots.get(place.class) else place.lot) { tied.push(place) }
  }

  tied
}

// Settles the credit of each class on the way to a nominee whose packet was sent, and notes whom
// it passed over.
pub fn Ranking.count(edit self, plan: Plan, edit credits: Credits, fronts: Fronts, win: Win) {
  @sent_packets += 1
  var borrowed: Int = win.turn.first_size, class = win.turn.contender.class
  for i in 0..win.turn.terms.payers - 1 {
    borrowed -= win.paid[i]
    credits.gain_for(class)
    credits.spend(class, borrowed)

    // Queues only drop out during a tick, so a later packet can't pass over anyone new.
    parent = parent_of(plan, class)
    if @visited.add(parent) {
      var path = copy win.before[i..]
      for sibling in @places[parent].unordered() {
        is_worse = plan.classes[sibling.class].priority > plan.classes[class].priority
        if is_worse and @could_send(sibling.class, edit path, plan, fronts) {
          credits.pass_over(sibling.class)
        }
      }
    }

    class = parent
  }
}

// Says whether a packet at or beneath the class could be paid for by this source, if its ancestors'
// buckets were those in `path`. It puts the class's own at the start.
fn Ranking.could_send(
  self,
  class: ClassId,
  edit path: [Bucket],
  plan: Plan,
  fronts: Fronts,
) -> Bool {
  path[0] = Buckets.get(class)
  if plan.classes[class].is_leaf {
    return fronts.smallest(class) is some(size) and @terms(plan, path).allow(path, size)
  }

  var longer: List<Bucket> = [path[0]] + path
  @places[class].unordered().any(child => @could_send(child.class, edit longer, plan, fronts))
}
