// Keeps queues off a parent's due while a packet could go on the due of one of its descendants.
//
// A queue's nearest due only moves up during a tick, since a packet that passes over a due leaves
// it with no room or no tokens. So once a parent's due may be used, it may for the rest of the
// tick.
import ./egress { Contender, Egress, Turn }
import ./plan { ClassId, Plan }
import ./tree { Buckets }

pub type Holds {
  // For each parent, the queues that may still have a packet for a descendant's due.
  deeper: Map<ClassId, List<Contender>> = Map(),
  held: Map<ClassId, List<Contender>> = Map(),  // By the parent whose due they're waiting for.
  largest_awaited: Int = 0,  // The largest packet that any queue has had to wait for.
}

// `turns` are those of all the queues that can send as the phase begins.
pub fn Holds.new(plan: Plan, turns: [Turn]) -> Holds {
  var holds = Holds {}
  for turn in turns {
    var class = turn.due() else continue
    while plan.classes[class].parent is some(parent) and plan.has_due(parent) {
      holds.deeper.get_or_insert(parent, []).push(turn.contender)
      class = parent
    }
  }

  holds
}

// Returns true, and keeps the contender, if its turn has to wait for a deeper due.
pub fn Holds.hold(edit self, turn: Turn, ports: [Egress]) -> Bool {
  due = turn.due() else return false
  if not @held.has(due) and not @has_deeper_packet(due, ports) { return false }
  @held.get_or_insert(due, []).push(turn.contender)
  true
}

// Returns the contenders that needn't wait any more, after a round of these turns.
pub fn Holds.release(edit self, plan: Plan, turns: [Turn], ports: [Egress]) -> List<Contender> {
  var released = List<Contender>()
  if @held.is_empty() { return released }
  for parent in @affected_by(plan, turns) {
    if not @has_deeper_packet(parent, ports) {
      released.append(@held.swap_remove(parent) else panic("it's held"))
    }
  }

  released
}

// Returns the parents whose holds a round may have ended, as looking at all of them after every
// round would be too slow. An awaited packet is only stopped by what's sent beneath its parent, or
// by a higher ceiling that runs out of room.
fn Holds.affected_by(self, plan: Plan, turns: [Turn]) -> Set<ClassId> {
  var charged = Set<ClassId>(), affected = Set<ClassId>()
  for turn in turns { charged.extend(plan.path(turn.contender.class).ids) }
  for class in charged {
    is_nearly_full = Buckets.get(class).room() < @largest_awaited
    last = if is_nearly_full { plan.last_descendant(class) } else { class }
    for id in class..=last {
      if @held.has(id) { affected.add(id) }
    }
  }

  affected
}

// Says whether some packet could go on the due of one of the parent's descendants.
fn Holds.has_deeper_packet(edit self, parent: ClassId, ports: [Egress]) -> Bool {
  edit queues = @deeper.get(parent) else return false
  while queues.last() is some(queue) {
    // Of two classes on one path, the deeper has the higher id.
    if ports[queue.port].turn_for(queue, :guaranteed) is some(turn)
        and turn.due() is some(due)
        and due > parent {
      @largest_awaited = max(@largest_awaited, turn.first_size)
      return true
    }

    _ = queues.pop()
  }

  false
}
