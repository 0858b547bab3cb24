// Keeps queues or sources off a parent's due while a packet could go on a deeper one.
//
// A queue's nearest due only moves up during a tick, since a packet that passes over a due leaves
// it with no room or no tokens. So once a parent's due may be used, it may for the rest of the
// tick.
import sorted { SortedSet }
import ./draw { Opening }
import ./egress { Turn }
import ./fronts { Fronts }
import ./plan { ClassId, Plan }
import ./tree { Buckets, PathReader }

// Which of the dues beneath a parent it's held for.
pub type DeeperDues = of_all_descendants | of_leaves

// Says whether these include the due of the class at `at` in a path that goes through `parent`. Of
// two classes on one path, the deeper has the higher id.
fn DeeperDues.include(self, path: [ClassId], at: Size, parent: ClassId) -> Bool {
  match self {
    :of_all_descendants => path[at] > parent
    :of_leaves => at == 0
  }
}

pub type Holds<T> {
  dues: DeeperDues,

  // For each parent, the classes that may still have a packet for a descendant's due.
  deeper: Map<ClassId, List<ClassId>> = Map(),
  held: Map<ClassId, List<T>> = Map(),  // By the parent whose due they're kept off.
  largest_deeper: Int = 0,              // The largest packet that anything has been held for.
}

// `openings` are those of all the classes that can send as the step begins.
pub fn Holds.new(plan: Plan, openings: [Opening], dues: DeeperDues) -> Holds<T> {
  var holds = Holds<T> { dues }
  for opening in openings {
    if not opening.terms.within_due { continue }
    var class = opening.top_payer
    while plan.classes[class].parent is some(parent) and plan.has_due(parent) {
      holds.deeper.get_or_insert(parent, []).push(opening.class)
      class = parent
    }
  }

  holds
}

// Returns true, and keeps it, if it has to give way to a deeper due than this parent's.
pub fn Holds.hold(edit self, plan: Plan, fronts: Fronts, parent: ClassId, take held: T) -> Bool {
  if not @held.has(parent) and not @has_deeper_packet(plan, fronts, parent) { return false }
  @held.get_or_insert(parent, []).push(held)
  true
}

// Returns those that needn't be held any more, after a round of these turns.
pub fn Holds.release(edit self, plan: Plan, fronts: Fronts, turns: [Turn]) -> List<T> {
  var released = List<T>()
  if @held.is_empty() { return released }
  for parent in @affected_by(plan, turns).iter() {
    if not @has_deeper_packet(plan, fronts, parent) {
      released.append(@held.swap_remove(parent) else panic("it's held"))
    }
  }

  released
}

// Returns the parents whose holds a round may have ended, as looking at all of them after every
// round would be too slow. A deeper packet is only stopped by what's sent beneath its parent, or
// by a higher ceiling that runs out of room. They're sorted so that a ceiling which can't bind has
// no say in their order, and so in the lots.
fn Holds.affected_by(self, plan: Plan, turns: [Turn]) -> SortedSet<ClassId> {
  var charged = Set<ClassId>(), affected = SortedSet<ClassId>()
  for turn in turns { charged.extend(plan.path(turn.contender.class).ids) }
  for class in charged {
    is_nearly_full = Buckets.get(class).room() < @largest_deeper
    last = if is_nearly_full { plan.last_descendant(class) } else { class }
    for id in class..=last {
      if @held.has(id) { _ = affected.add(id) }
    }
  }

  affected
}

// Says whether some packet could go on one of the dues that the parent is held for.
fn Holds.has_deeper_packet(edit self, plan: Plan, fronts: Fronts, parent: ClassId) -> Bool {
  edit classes = @deeper.get(parent) else return false
  var path = PathReader()
  while classes.last() is some(class) {
    path.move_to(plan, class)
    if fronts.smallest(class) is some(size)
        and tree.nearest_due(path.buckets, size) is some(at)
        and @dues.include(path.ids, at, parent) {
      @largest_deeper = max(@largest_deeper, size)
      return true
    }

    _ = classes.pop()
  }

  false
}
