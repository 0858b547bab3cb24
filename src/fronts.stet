// The first packet of every queue, by class. If a class's smallest can't go then none of its others
// can, so most of a tick's work needn't look at each queue.
import sorted { SortedSet }
import ./bucket { PacketSize }
import ./plan { ClassId, Plan }

pub data Front { size: PacketSize, port: Size }

// The last two follow from the first. They're kept apart since each tick reads them several times.
pub type Fronts {
  by_class: List<List<Front>>,
  smallest_sizes: List<PacketSize?>,
  backlogged: SortedSet<ClassId> = SortedSet(),
}

pub fn Fronts.new(plan: Plan) -> Fronts {
  count = plan.classes.size
  Fronts { by_class: List.filled(count, []), smallest_sizes: List.filled(count, none) }
}

// Call this whenever a queue's first packet changes. `size` is none if the queue is empty.
pub fn Fronts.set(edit self, class: ClassId, port: Size, size: PacketSize?) {
  edit fronts = @by_class[class]
  if fronts.is_empty() { _ = @backlogged.add(class) }
  if fronts.find_where(front => front.port == port) is some(at) { _ = fronts.remove(at) }
  if size is some(bytes) {
    fronts.insert(fronts.partition_point(front => front.size <= bytes), Front { size: bytes, port })
  }

  if fronts.is_empty() { _ = @backlogged.remove(class) }
  @smallest_sizes[class] = fronts.first()?.size
}

// The smallest comes first.
pub fn Fronts.of(self, class: ClassId) -> [Front] { @by_class[class] }

pub fn Fronts.smallest(self, class: ClassId) -> PacketSize? { @smallest_sizes[class] }

// Returns the classes that have a packet in a queue of their own, in the plan's order.
pub fn Fronts.backlogged_leaves(self) -> List<ClassId> { @backlogged.keys() }

pub fn Fronts.backlogged_leaves_between(self, first: ClassId, last: ClassId) -> List<ClassId> {
  @backlogged.iter().at_least(first).at_most(last).map(class => ClassId(class))
}
