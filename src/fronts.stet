// The first packet of every queue, by class. If a class's smallest can't go then none of its others
// can, so most of a tick's work needn't look at each queue.
import ./bucket { PacketSize }
import ./plan { ClassId, Plan }

pub data Front { size: PacketSize, port: Size }

pub type Fronts { by_class: List<List<Front>> }

pub fn Fronts.new(plan: Plan) -> Fronts {
  Fronts { by_class: plan.classes.map(_ => List<Front>()) }
}

// Call this whenever a queue's first packet changes. `size` is none if the queue is empty.
pub fn Fronts.set(edit self, class: ClassId, port: Size, size: PacketSize?) {
  edit fronts = @by_class[class]
  if fronts.find_where(front => front.port == port) is some(at) { _ = fronts.remove(at) }
  if size is some(bytes) {
    fronts.insert(fronts.partition_point(front => front.size <= bytes), Front { size: bytes, port })
  }
}

pub fn Fronts.smallest(self, class: ClassId) -> PacketSize? { @by_class[class].first()?.size }

// Returns the classes that have a packet in a queue, in the plan's order.
pub fn Fronts.waiting(self) -> List<ClassId> {
  var classes = List<ClassId>()
  for class, fronts in @by_class {
    if not fronts.is_empty() { classes.push(class) }
  }

  classes
}
